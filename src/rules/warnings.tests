// Rules 1 and 2: Gran owns up to guessing at a scene, and says when an old crime isn't the open
// mystery, but only if you've heard of that.
import ../cast { Person }
import ../roof { secret_behind, story_on }
import ../testing/evening {
  OnRecord, answer_after, evening, keeping_us_guessing, lips_are_sealed, not_that_one, owning_up,
  waits,
}
import ../testing/mysteries { awaiting_flashbacks, guesses_at, sounds_solved }

test "Gran owns up to guessing which scene it was" {
  expect answer_after(2, ["wait", "why did Ken leave?"]) == [
    owning_up,
    "Gran: Right, listen.",
    "- To begin with, Ken pulled Bev out of the canal, and ruined a good coat doing it.",
    "- Then Bev came to trust Ken, and let on that she has been dipping into the roof fund.",
    "- So Ken went and repeated what Bev had confided, out loud, at the harvest supper.",
    "- You saw how Bev threw a tray of barm cakes at Ken.",
    "- After that, Ken stormed off from Bev, vanished on the moors, and was given up for dead.",
    "Gran: They did a lovely buffet.",
  ]
}

test "she doesn't for the latest scene, for anger, or on top of another warning" {
  (shout, opening) = each(
    ("what about the garage?", "Gran: There's no more to tell than this."),
    ("why is Bev angry with Ken?", "Gran: You know all this."),
    ("did Joyce start the fire?", not_that_one),
  )

  lines = answer_after(2, ["wait", "why did Ken leave?", shout])
  expect lines[0] == opening and not lines.has(owning_up)
}

const shouts_with_no_deed: List<Text> = [
  "why?",
  "why did Ken insult Bev?",
  "why did he rob her?",
  "why did she leave?",
  "why are they kissing?",
  "what about Joyce?",
  "what about the pub?",
  "who did it?",
  "did Clive start the fire?",
]

const plain_shouts: List<Text> = [
  "who swindled him?",
  "why did she go to prison?",
  "why did they get married?",
  "who set fire to it?",
  "why is she angry with him?",
  "why are they fighting?",
  "what else?",
  "scene 12",
]

test "she owns up to every guess at an earlier scene, and to nothing else" {
  var record = OnRecord.new(each(0..5)), guesses = 0
  for _ in 0..20 {
    for shout in shouts_with_no_deed + plain_shouts {
      target = record.target_of(shout)
      lines = record.respond(shout)
      is_due = shouts_with_no_deed.has(shout)
        and target is not none
        and target != story_on(record.roof).broadcast.last()
        and not lines[0].contains("not the one they're keeping us guessing about")

      expect (shout, lines[0] == owning_up) == (shout, is_due) and not lines[1..].has(owning_up)
      if is_due { guesses += 1 }
    }

    _ = record.respond("wait")
  }

  expect guesses >= 20
}

test "an old arson at the garage doesn't pass for the new one" {
  lines = answer_after(188, waits(10) + ["did Clive set fire to the garage?"])
  expect lines[0] == not_that_one
}

test "she doesn't allude to an open mystery until you've heard of it" {
  shout = "why did Ken kidnap Derek's pet?"
  expect answer_after(18, [shout]) == [
    "Gran: Right, listen.",
    "- To begin with, Ken (the cardigan) took Derek (him with the wig) on as a partner at the cafe, with the contract on the back of a hymn sheet.",
    "- Then Derek got Ken to sign the cafe away, by passing the deeds off as a sponsor form.",
    "- So Ken smuggled Derek's pet away in a tuba case.",
    "Gran: It had put weight on, if anything.",
  ]

  expect answer_after(18, [shout, "scene 31", shout]) == [
    not_that_one,
    "Gran: You know all this.",
    "- I told you how Derek swindled Ken out of the cafe.",
    "- And as I told you, Ken kidnapped Derek's pet.",
  ]
}

test "once she has listed the fire at the chippy, Gloria's old one doesn't sound like a yes" {
  var roof = evening(52, waits(3))
  expect roof.respond("who kidnapped the Pekinese?").last_items(2) == [
    "- After that, Derek smuggled Gloria's pet away in a shopping trolley.",
    "Gran: It had put weight on, if anything.",
  ]

  expect roof.respond("did Gloria set fire to the chippy?")[0] == "Gran: Right, listen."
  expect roof.respond("any mysteries?") == [
    keeping_us_guessing,
    "- Meena's ferret was held to ransom. That was scene 63.",
    "- Norris had a fire at the chippy. That was scene 75.",
  ]

  expect roof.respond("did Gloria set fire to the chippy?") == [
    not_that_one,
    "Gran: You know all this.",
    "- I told you how Norris inherited the fortune, and Gloria got the commode.",
    "- And as I told you, Gloria set fire to the chippy to spite Norris.",
  ]

  expect roof.respond("who set fire to the chippy?") == [
    "Gran: You've only missed one thing.",
    "- To begin with, Norris watched the chippy go up in flames, and saved nothing but the budgie.",
    lips_are_sealed,
  ]
}

test "no guess at a mystery that she has listed sounds like its solution" {
  var roof = evening(each(0..3))
  for _ in 0..40 {
    _ = roof.respond("any mysteries?")
    for (_, mystery) in awaiting_flashbacks(story_on(roof)) {
      for guess in guesses_at(secret_behind(mystery, roof)) {
        for person in Person.all {
          var guesser = copy roof
          shout = guess.replace("X", person.called)
          expect (shout, sounds_solved(guesser.respond(shout))) == (shout, false)
        }
      }
    }

    for shout in waits(2) { _ = roof.respond(shout) }
  }
}
