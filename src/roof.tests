import ./aerial { Picture }
import ./testing/evening {
  answer_after, evening, lips_are_sealed, not_shown, not_that_one, other_channel, waits, you_what,
}

// Only the tests get to look inside.
pub fn story_on(roof: Roof) -> read Story { roof.serial.story }

pub fn memory_on(roof: Roof) -> read Memory { roof.memory }

// Does as Gran says, and returns the way to turn next.
pub fn obey(edit roof: Roof, way: Str) -> Text {
  if roof.aerial.picture() == :clear {
    _ = roof.respond("wait")
    return way
  }

  if not roof.respond(way)[0].contains("Worse") {
    way
  } else if way == "left" {
    "right"
  } else {
    "left"
  }
}

test "doing as Gran says clears the picture" {
  var roof = Roof.new(each(0..20)), way = "left", pictures = List<Picture>()
  for _ in 0..12 {
    way = obey(edit roof, way)
    pictures.push(roof.aerial.picture())
  }

  expect pictures.has(:clear)
}

test "a seed tells the same story, whatever you do" {
  var still = Roof.new(7), busy = Roof.new(7)
  for _ in 0..60 {
    _ = still.respond("wait")
    _ = busy.respond("right")
  }

  for at in 0..100 {
    (a, b) = (story_on(still), story_on(busy))
    expect a.event(a.broadcast[at]) == b.event(b.broadcast[at])
  }
}

// Reads ahead in a copy of the serial, to find what the writers are holding back.
pub fn secret_behind(mystery: EventId, roof: Roof) -> Plot {
  var serial = copy roof.serial
  secret = serial.story.event(mystery).causes.first_where(id => not serial.story.has_aired(id))
    else panic("it's unsolved")
  while not serial.story.has_aired(secret) { _ = serial.advance() }
  serial.story.event(secret).plot
}

test "any line gets an answer" (line: Text) {
  var roof = evening(1)
  expect not roof.respond(line).is_empty()
}

test "you can call her Gran" {
  expect answer_after(2, ["who is Bev, Gran?"]) == ["Gran: Bev: all leopard print."]
  expect answer_after(2, ["what was that about, Gran?"]) == answer_after(2, ["why?"])
  expect answer_after(0, ["wait", "Gran, who did it?"]) == answer_after(0, ["wait", "who did it?"])
}

test "whoever upsets somebody isn't the angry one" {
  expect answer_after(20, ["wait", "why did Joyce upset Ken?"])
    == answer_after(20, ["wait", "why is Ken upset with Joyce?"])
}

test "what will happen isn't about a will" {
  expect answer_after(2, ["what will happen?"]) == answer_after(2, ["what happens next?"])
}

test "a number isn't always a scene's" {
  shout = each("what happened 1 scene ago?", "scene 1,000")
  expect answer_after(2, [shout]) == [you_what]
}

test "Ken never married Rita" {
  expect answer_after(2, ["why did Ken marry Rita?"]) == [other_channel]
}

test "the trial needn't have been at the salon, but the fire has to have been at the pub" {
  expect answer_after(2, ["Why was Joyce sent to prison for the fire at the salon?"])
    == answer_after(2, ["scene 38"])
  expect answer_after(2, ["why did Joyce set fire to the pub?"]) == [not_shown]
}

test "the help and the opening give the questions, just before the cast" {
  var roof = Roof.new(2)
  for lines in [roof.climb_up(), roof.respond("help")] {
    cast = lines.find_where(line => line.starts_with("cast, ")) else panic("it has a cast line")
    expect lines[cast - 2..cast] == [
      "how do things stand? where is Ken? who is Ken with? who owns the pub?",
      "any mysteries?: hear what they're keeping us guessing about.",
    ]
  }
}

test "Ken took the rabbit, and the tortoise is still a mystery" {
  var roof = evening(115, waits(5))
  expect roof.respond("who kidnapped the tortoise?") == [
    "Gran: There's no more to tell than this.",
    "- You saw how Bev's tortoise was held to ransom.",
    lips_are_sealed,
  ]

  expect roof.respond("did Ken kidnap the tortoise?") == [not_shown]
  expect roof.respond("who kidnapped the ferret?") == [not_shown]
  expect roof.respond("who kidnapped the rabbit?") == [
    "Gran: Right, listen.",
    "- To begin with, Ken lent Meena (her on the motorbike) every penny he had, for a timeshare.",
    "- Then Meena swore blind there'd never been a loan, and let Ken see her buy a new fur coat.",
    "- So Ken smuggled Meena's pet away in a shopping trolley.",
    "Gran: It had put weight on, if anything.",
  ]
}

test "she only warns of an open ransom if it could be for the animal that you named" {
  expect answer_after(115, waits(5) + ["did Ken kidnap the rabbit?"])[0] == "Gran: Right, listen."
  expect answer_after(115, waits(5) + ["did Ken kidnap the pet?"])[0] == not_that_one
}

test "an order to turn the aerial down doesn't end the evening" {
  var roof = evening(2)
  for shout in ["turn the aerial down", "turn it down a bit", "down"] {
    expect (shout, roof.respond(shout)) == (shout, [you_what]) and not roof.has_climbed_down
  }

  expect roof.respond("Gran, climb down please")
    == ["Gran: Mind the gutter. Same time tomorrow?", "(Of 59 scenes, you saw 1 and were told 0.)"]
  expect roof.has_climbed_down
}

test "Audrey was in Leeds, so she only found out about the fire" {
  lines = answer_after(52, waits(3) + ["scene 26", "scene 28", "scene 49"])
  expect lines[lines.size - 2].ends_with(
    " Audrey had found out what Gloria did, and wanted the good allotment to keep quiet."
  )
}

test "a blackmailer on the screen knows what you did" {
  var roof = evening(21)
  expect roof.respond("wait")
    .has(`Scene 74: "I know what you did, Elsie." Clive names his price: a conservatory.`)
  expect roof.respond("why?") == [
    "Gran: Right, listen.",
    "- To begin with, Ken (the cardigan) showed Elsie up at the flower show, with the whole street listening.",
    "- Then Elsie took to sending Ken poison-pen letters, cut out of the racing pages.",
    "- So Ken started getting unsigned letters that said I KNOW ABOUT MORECAMBE.",
    "- And you saw the upshot: Clive blackmailed Elsie.",
    "Gran: I'd have asked for more.",
  ]
}

test "there's no scene -1, and !!! isn't a wait" {
  expect answer_after(2, [each("scene -1", "!!!")]) == [you_what]
}
