// Rule 9: "any mysteries?" lists just the open ones, and tells you no scene.
import ../gran
import ../recap
import ../roof { memory_on, story_on }
import ../testing/evening {
  OnRecord, answer_after, evening, keeping_us_guessing, no_mysteries, times, waits,
}
import ../testing/mysteries { awaiting_flashbacks }
import ../wording

expect answer_after(1, ["any mysteries?"]) == [no_mysteries]

test "two postcards are listed, oldest first, however you ask" {
  var roof = evening(7, times(6, "left"))
  for shout in ["any mysteries?", "mysteries"] {
    expect roof.respond(shout) == [
      keeping_us_guessing,
      "- Remember how Norris got an unsigned postcard of a gasworks? That was scene 46.",
      "- Remember how Bev got an unsigned postcard of a floral clock? That was scene 52.",
    ]
  }
}

test "any mysteries left isn't about somebody leaving" {
  expect answer_after(2, ["any mysteries left?"])
    == [keeping_us_guessing, "- Bev got some nasty letters. That was scene 48."]
}

test "a flashback that you missed still solves its mystery" {
  expect answer_after(10, times(4, "left") + ["any mysteries?"])
    == [keeping_us_guessing, "- Remember how Clive got some nasty letters? That was scene 54."]
  expect answer_after(10, times(4, "left") + ["any mysteries?", "left", "any mysteries?"])
    == [no_mysteries]
}

test "a flashback solves just its own mystery" {
  letters: Text = "- Remember how Joyce got some nasty letters? That was scene 136."
  ransom: Text = "- Remember how Ken's show rabbit was held to ransom? That was scene 150."
  expect answer_after(57, waits(5) + ["any mysteries?"]) == [keeping_us_guessing, letters, ransom]
  expect answer_after(57, waits(5) + ["any mysteries?", "wait", "any mysteries?"])
    == [keeping_us_guessing, ransom]
}

test "mysteries that you were told of come in the order that they aired" {
  expect answer_after(26, ["scene 86", "scene 83", "scene 78", "Gran, any mysteries please"]) == [
    keeping_us_guessing,
    "- Remember how Derek got an unsigned postcard of a donkey? That was scene 78.",
    "- Remember how Frank had a fire at the pub? That was scene 83.",
    "- Remember how Meena found a hotel key on Elsie? That was scene 86.",
  ]
}

test "a mystery that you missed is listed, but you're never asked to remember it" {
  expect answer_after(26, ["any mysteries?", "scene 83", "any mysteries?"]) == [
    keeping_us_guessing,
    "- Derek got an unsigned postcard of a donkey. That was scene 78.",
    "- Remember how Frank had a fire at the pub? That was scene 83.",
    "- Meena found a hotel key on Elsie. That was scene 86.",
  ]
}

test "newcomer or addict, you hear of just the open mysteries, in no time, and learn no scene" {
  var record = OnRecord.new(each(0..6)), sources = List<recap.Source?>()
  for _ in 0..100 {
    story = copy story_on(record.roof)
    var expected: List<Text> = [keeping_us_guessing]
    for (number, id) in awaiting_flashbacks(story) {
      gist = wording.gist(story.event(id).plot)
      words = if record.ledger.known.has(id) { "Remember how {gist}?" } else { "{gist}." }
      expected.push("- {words} That was scene {number}.")
      sources.push_unique(record.ledger.known.get(id))
    }

    if expected.size == 1 { expected = [no_mysteries] }
    expect record.roof.respond("any mysteries?") == expected
    expect record.agrees() and story_on(record.roof) == story
    for shout in ["what else?", "wait"] { _ = record.respond(shout) }
  }

  expect gran.listener_with(memory_on(record.roof)) == :addict and sources.size == 3
}

test "for everything else, a mystery that she has only listed is still unknown" {
  var roof = evening(each(0..4))
  var twin = copy roof
  for _ in 0..40 {
    var fresh = copy twin
    expect roof.respond("any mysteries?") == fresh.respond("any mysteries?")
    for shout in [
      "who did it?",
      "what about the fire?",
      "why was it set alight?",
      "what else?",
      "wait",
    ] {
      expect (shout, roof.respond(shout)) == (shout, twin.respond(shout))
    }
  }

  expect roof.respond("quit") == twin.respond("quit")
}
