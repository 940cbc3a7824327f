// Rules 2, 4 and 5: a recap tells all that you're missing, and only reminds you of what you know.
import random
import ../gran
import ../roof { Roof, memory_on, obey, story_on }
import ../testing/evening { OnRecord, answer_after, evening, lips_are_sealed, no_such_scene, times }
import ../testing/ledger { Ledger, without_introductions }
import ../wording

fn says_you_saw(line: Str) -> Bool { line.lower_ascii().contains("you saw") }

fn says_i_told(line: Str) -> Bool { line.contains("I told you") }

fn is_news(line: Str) -> Bool {
  line.starts_with("- ") and not says_you_saw(line) and not says_i_told(line)
}

test "the spec's own question works on the first scene" {
  var roof = evening(each(0..30))
  lines = roof.respond("why is she angry with him?")
  expect lines.count(line => is_news(line)) >= 1
  expect lines.any(line => line.starts_with("- And you saw the upshot:"))
}

test "a scene can be asked about by its number, once it has aired" {
  var roof = evening(1)
  first = wording.telling(story_on(roof).event(0).plot)
  expect without_introductions(roof.respond("scene 1")[1]) == "- To begin with, {first}"
  latest = story_on(roof).broadcast.size
  expect roof.respond("scene {latest}") != [no_such_scene]
  expect roof.respond(each("scene 0", "scene {latest + 1}")) == [no_such_scene]
}

test "you know just the scenes that were printed" {
  var roof = Roof.new(each(0..5))
  var lines = roof.climb_up()
  for _ in 0..30 { lines.append(roof.respond("left")) }

  story = story_on(roof)
  for at, id in story.broadcast {
    was_printed = lines.has("Scene {at + 1}: {wording.scene(story.event(id).plot)}")
    expect memory_on(roof).known.has(id) == was_printed
  }
}

test "asking what else, for long enough, tells you everything once" {
  var roof = evening(each(0..5)), news = 0
  missed = story_on(roof).broadcast.size - 1
  for _ in 0..missed {
    news += roof.respond("what else?").count(line => is_news(line))
  }

  expect news == missed
  expect roof.respond("what else?") == ["Gran: That's the lot. You know as much as I do."]
}

const things_to_shout: List<Text> = [
  "left",
  "right",
  "wait",
  "why?",
  "what else?",
  "who did it?",
  "why did she leave?",
  "what about Ken?",
  "did he die?",
  "why is she angry with him?",
  "scene 45",
  "scene 150",
  "what happens next?",
]

// Shouts at random for a whole evening, checking every answer.
fn ledger_of_evening(seed: Int, shouts: [Text]) -> Ledger {
  var record = OnRecord.new(seed), rng = random.new(seed)
  for _ in 0..200 {
    shout = rng.choice(shouts) else panic("there are choices")
    _ = record.respond(shout)
  }

  expect gran.listener_with(memory_on(record.roof)) == :addict
  record.ledger
}

test "she tells just what you're missing, and only reminds you of what was printed" {
  var lookalikes = 0
  for seed in 0..10 {
    lookalikes += ledger_of_evening(seed, things_to_shout).lookalikes
  }

  expect lookalikes >= 10  // Those are where a mix-up of two events would show.
}

test "an evening agrees with the ledger, whatever the seed" (seed: Int) {
  _ = ledger_of_evening(seed, things_to_shout)
}

const standing_shouts: List<Text> = [
  "is he dead?", "where is Bev?", "who is she with?", "is Ken single?", "who owns the pub?",
]

test "hearing how things stand tells you no scene but those in the recap" {
  _ = ledger_of_evening(each(0..4), things_to_shout + standing_shouts)
}

test "recaps grow shorter over an evening" {
  var early = 0, late = 0
  for seed in 0..20 {
    var roof = evening(seed), way = "left"
    for turn in 0..60 {
      size = roof.respond("why?").sum(line => line.size)
      if turn < 10 { early += size } else if turn >= 50 { late += size }
      way = obey(edit roof, way)
    }
  }

  expect late * 2 < early
}

test "a newcomer is told who the whippet's owner is" {
  expect answer_after(37, ["what else?"]) == [
    "Gran: You've only missed one thing.",
    "- To begin with, Ken's whippet disappeared, and somebody wanted a ransom.",
    "Gran: Ken: the cardigan.",
    lips_are_sealed,
  ]
}

test "a headline doesn't speak of letters as if you knew of them" {
  lines = times(16, "what else?") + ["wait", "what else?"]
  expect answer_after(184, lines)
    == ["Gran: You've only missed one thing.", "- Meena got some nasty letters.", lips_are_sealed]
}

test "a courtship is told as something that began, since it may be over" {
  expect answer_after(184, times(6, "what else?")) == [
    "Gran: Right, listen.",
    "- To begin with, Derek pulled Meena out of a runaway milk float, and ruined a good coat doing it.",
    "- Then Meena went round to thank Derek with a poem, and they started courting.",
    "Gran: A card would have done.",
  ]
}
