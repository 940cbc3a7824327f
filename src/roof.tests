import ./aerial { Picture }
import ./testing/evening { evening, lips_are_sealed }

// Only the tests get to look inside.
pub fn story_on(roof: Roof) -> read Story { roof.serial.story }

pub fn memory_on(roof: Roof) -> read Memory { roof.memory }

// Does as Gran says, and returns the way to turn next.
pub fn obey(edit roof: Roof, way: Str) -> Text {
  if roof.aerial.picture() == :clear {
    _ = roof.respond("wait")
    return way
  }

  if not roof.respond(way)[0].contains("Worse") {
    way
  } else if way == "left" {
    "right"
  } else {
    "left"
  }
}

test "doing as Gran says clears the picture" {
  var roof = Roof.new(each(0..20)), way = "left", pictures = List<Picture>()
  for _ in 0..12 {
    way = obey(edit roof, way)
    pictures.push(roof.aerial.picture())
  }

  expect pictures.has(:clear)
}

test "you miss less as the picture clears, until a pigeon lands" {
  var roof = evening(17)
  expect roof.respond("right") == [
    "Gran: Better! It's rolling like a ferry.",
    "(You miss 2 scenes, hanging on to the chimney.)",
    `Scene 41: Audrey and Hassan are stuck on the big wheel all night. "Life's too short," says Audrey. They hug.`,
  ]

  expect roof.respond("right") == [
    "Gran: Better! It's only a bit grainy.",
    "(You miss 2 scenes, chasing a washer along the gutter.)",
    `Scene 44: "You're the only one I trust, Elsie." Clive admits that he ran over the vicar's tortoise.`,
  ]

  expect roof.respond("right") == [
    "Gran: Better! Clear as a bell. Don't breathe.",
    `Scene 45: Flashback. Something scratches inside a shopping trolley. "Gloria will miss you," says Hassan.`,
  ]

  expect roof.respond("wait") == [
    "(You miss 1 scene, staring down a seagull.)",
    `Scene 47: "What's this, Joyce?" Ken holds up a receipt for two scampi. Joyce has never seen it before.`,
    "(A fat pigeon lands on one end of the aerial.)",
    "Gran: Oi! It's rolling like a ferry.",
  ]

  expect roof.respond("what did I miss?") == [
    "Gran: Right, listen.",
    "- To begin with, Ken pulled Joyce out of a collapsed marquee, and ruined a good coat doing it.",
    "- Then Joyce went round to thank Ken with a dozen carnations, and they started courting.",
    "- So Joyce married Ken on Christmas Day, and for once nobody burst in.",
    "- And you saw the upshot: Ken found a receipt for two scampi on Joyce.",
    lips_are_sealed,
  ]
}

test "a seed tells the same story, whatever you do" {
  var still = Roof.new(7), busy = Roof.new(7)
  for _ in 0..60 {
    _ = still.respond("wait")
    _ = busy.respond("right")
  }

  for at in 0..100 {
    (a, b) = (story_on(still), story_on(busy))
    expect a.event(a.broadcast[at]) == b.event(b.broadcast[at])
  }
}

// Reads ahead in a copy of the serial, to find what the writers are holding back.
pub fn secret_behind(mystery: EventId, roof: Roof) -> Plot {
  var serial = copy roof.serial
  secret = serial.story.event(mystery).causes.first_where(id => not serial.story.has_aired(id))
    else panic("it's unsolved")
  while not serial.story.has_aired(secret) { _ = serial.advance() }
  serial.story.event(secret).plot
}

test "any line gets an answer" (line: Text) {
  var roof = evening(1)
  expect not roof.respond(line).is_empty()
}

test "the help and the opening give the questions, just before the cast" {
  var roof = Roof.new(2)
  for lines in [roof.climb_up(), roof.respond("help")] {
    cast = lines.find_where(line => line.starts_with("cast, ")) else panic("it has a cast line")
    expect lines[cast - 2..cast] == [
      "how do things stand? where is Ken? who is Ken with? who owns the pub?",
      "any mysteries?: hear what they're keeping us guessing about.",
    ]
  }
}
