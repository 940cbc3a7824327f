// Asking why people didn't marry is about their jilting.
import ../plot { Beat }
import ../testing/evening { evening }
import ../testing/staging { castings, plot_of, story_of_plots, subject_of }

test "not marrying is a jilting" {
  story = story_of_plots([plot_of(:jilting, castings[0], 0)])
  expect subject_of("why didn't Bev marry Ken?", story) == :event(0)
  expect subject_of("why did Bev marry Ken?", story) == :nothing_shown
}

test "why people didn't marry is their jilting, however it's put and whoever did it" {
  (who, whom) = each(
    ("they", ""),
    ("Bev and Ken", ""),
    ("Ken and Bev", ""),
    ("she and Ken", ""),
    ("the two of them", ""),
    ("those two", ""),
    ("the couple", ""),
    ("Bev", "Ken"),
    ("Ken", "Bev"),
    ("he", "her"),
    ("Ken", ""),
  )

  form = each(
    "why didn't X Y",
    "why didn’t X ever Y",
    "why didnt X Y",
    "why did X not Y",
    "why did not X Y",
    "tell me why X didn't Y",
    "how come X did not Y",
  )

  // They have been married before, so a question that's misheard gets the wedding.
  story = story_of_plots([Beat.jilting, :wedding].map(beat => plot_of(beat, castings[0], 0)))
  for deed in if whom == "" { ["marry", "get married"] } else { ["marry Z", "get married to Z"] } {
    line = "{form.replace("X", who).replace("Y", deed).replace("Z", whom)}?"
    expect (line, subject_of(line, story)) == (line, :event(0))
  }
}

test "a not that belongs to another verb leaves it a wedding" {
  line = each(
    "why didn't you tell me that Bev married Ken?",
    "why did Bev marry Ken if she didn't want to?",
    "why don't you say, did Bev marry Ken?",
    "didn't Bev marry Ken?",
  )

  story = story_of_plots([Beat.wedding, :jilting].map(beat => plot_of(beat, castings[0], 0)))
  expect (line, subject_of(line, story)) == (line, :event(0))
}

test "why they didn't get married is the jilting on the screen" {
  var roof = evening(20, ["wait"])
  expect roof.respond("why didn't they get married?") == [
    "Gran: Right, listen.",
    "- To begin with, Joyce pulled Ken out of the canal, and ruined a good coat doing it.",
    "- Then Ken went round to thank Joyce with a hotpot, and they started courting.",
    "- And you saw the upshot: Joyce jilted Ken.",
    "Gran: And all that ham went to waste.",
  ]

  for shout in ["why didn't Joyce and Ken marry?", "why did Joyce not marry Ken?"] {
    expect roof.respond(shout) == [
      "Gran: You know all this.",
      "- I told you how Ken won Joyce's heart with a hotpot.",
      "- And you saw the upshot: Joyce jilted Ken.",
    ]
  }
}
