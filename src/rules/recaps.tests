// Rules 2, 4 and 5: a recap tells all that you're missing, and only reminds you of what you know.
import random
import ../gran
import ../roof { Roof, memory_on, obey, story_on }
import ../testing/evening { OnRecord, answer_after, evening, lips_are_sealed, no_such_scene, times }
import ../testing/ledger { Ledger, without_introductions }
import ../wording

fn says_you_saw(line: Str) -> Bool { line.lower_ascii().contains("you saw") }

fn says_i_told(line: Str) -> Bool { line.contains("I told you") }

fn is_news(line: Str) -> Bool {
  line.starts_with("- ") and not says_you_saw(line) and not says_i_told(line)
}

test "the spec's own question works on the first scene" {
  var roof = evening(each(0..30))
  lines = roof.respond("why is she angry with him?")
  expect lines.count(line => is_news(line)) >= 1
  expect lines.any(line => line.starts_with("- And you saw the upshot:"))
}

test "a scene can be asked about by its number, once it has aired" {
  var roof = evening(1)
  first = wording.telling(story_on(roof).event(0).plot)
  expect without_introductions(roof.respond("scene 1")[1]) == "- To begin with, {first}"
  latest = story_on(roof).broadcast.size
  expect roof.respond("scene {latest}") != [no_such_scene]
  expect roof.respond(each("scene 0", "scene {latest + 1}")) == [no_such_scene]
}

test "you know just the scenes that were printed" {
  var roof = Roof.new(each(0..5))
  var lines = roof.climb_up()
  for _ in 0..30 { lines.append(roof.respond("left")) }

  story = story_on(roof)
  for at, id in story.broadcast {
    was_printed = lines.has("Scene {at + 1}: {wording.scene(story.event(id).plot)}")
    expect memory_on(roof).known.has(id) == was_printed
  }
}

test "asking what else, for long enough, tells you everything once" {
  var roof = evening(each(0..5)), news = 0
  missed = story_on(roof).broadcast.size - 1
  for _ in 0..missed {
    news += roof.respond("what else?").count(line => is_news(line))
  }

  expect news == missed
  expect roof.respond("what else?") == ["Gran: That's the lot. You know as much as I do."]
}

test "what else works back through all that you missed, as you become a regular" {
  var roof = evening(7)
  expect roof.respond("what else?") == [
    "Gran: Ooh, you are behind.",
    "- To begin with, Norris (sucks mints) pulled Clive (him with the pigeons) out of the old mine shaft, and ruined a good coat doing it.",
    "- Then Clive came to trust Norris, and let on that he never passed his driving test.",
    "- So Norris went and repeated what Clive had confided, out loud, at the quiz night.",
    "- Next thing, Clive had it out with Norris in the street, and threw a wet haddock at him.",
    "- After that, Clive took to sending Norris poison-pen letters, cut out of the racing pages.",
    "Gran: It was the spelling that told me.",
  ]

  expect roof.respond("what else?") == [
    "Gran: Ooh, you are behind.",
    "- To begin with, Norris started taking soup round to Hassan's rich uncle, who had a cough.",
    "- Meanwhile, Norris and Ken (the cardigan) fell for each other at a funeral, in front of everybody.",
    "- Meanwhile, the old dear died and left Norris the lot, and all Hassan got was a stuffed owl.",
    "- Next thing, Ken was carrying on with Hassan, when Norris thought he was at night school.",
    "- After that, Norris found a hotel key in Ken's coat.",
    "- And then Norris caught Ken with Hassan in the airing cupboard, and those two went off together.",
    "Gran: I dropped a stitch.",
  ]

  expect roof.respond("what else?") == [
    "Gran: Right, listen.",
    "- To begin with, Norris lent Audrey (her with the beehive) every penny he had, for an ostrich farm.",
    "- Then Audrey did a moonlight flit to Torquay, and took Norris's money with her.",
    "- So Audrey came back, bold as brass, with a small dog, and walked straight into Norris.",
    "- Next thing, Norris had it out with Audrey in the street, and threw a tray of barm cakes at her.",
    "Gran: Lovely aim.",
  ]

  expect roof.respond("what else?") == [
    "Gran: Right, listen.",
    "- To begin with, Hassan started taking soup round to Elsie's rich godmother, who had a cough.",
    "- Then the old dear died and left Hassan the lot, and all Elsie (the chapel organist) got was a rude parrot.",
    "- So Elsie smuggled Hassan's pet away in a tuba case.",
    "Gran: It had put weight on, if anything.",
  ]

  expect roof.respond("what else?") == [
    "Gran: Right, listen.",
    "- To begin with, Bev took Hassan on as a partner at the chippy, with the contract on the back of a hymn sheet.",
    "- Then Hassan got Bev to sign the chippy away, by passing the deeds off as a sponsor form.",
    "Gran: It's the eyes. Too close together.",
    "Gran: You're getting quite the regular. You'll know who's who by now.",
  ]

  expect roof.respond("what else?") == [
    "Gran: Ooh, you are behind.",
    "- To begin with, Bev lent Ken every penny she had, for a new set of teeth.",
    "- Meanwhile, Ken started taking soup round to Frank's rich second cousin, who had a cough.",
    "- Meanwhile, Ken swore blind there'd never been a loan, and let Bev see him buy a cocktail cabinet.",
    "- Next thing, Bev had it out with Ken in the street, and threw a pint of mild at him.",
    "- Meanwhile, the old dear died and left Ken the lot, and all Frank got was the commode.",
    "- And then Bev and Frank met in the snug, and found that they'd both had enough of Ken.",
    "- Then Bev and Frank planted the Christmas club money on Ken, and cried thief.",
    "- So Ken reported Bev to the tax office, and didn't care who knew.",
    "Gran: Nobody likes a grass.",
  ]

  expect roof.respond("what else?") == [
    "Gran: You've only missed one thing.",
    "- I told you how Clive sent Norris poison-pen letters.",
    "- Then Norris started getting unsigned letters that said I KNOW ABOUT MORECAMBE.",
    "Gran: At least somebody still writes.",
  ]

  expect roof.respond("what else?") == [
    "Gran: You've only missed one thing.",
    "- I told you how Elsie kidnapped Hassan's pet.",
    "- Then Hassan's tortoise disappeared, and somebody wanted a ransom.",
    "Gran: Best actor in it, that animal.",
  ]

  expect roof.respond("what else?") == [
    "Gran: Right, listen.",
    "- To begin with, Bev showed Gloria up at the christening, with the whole street listening.",
    "- Then Gloria forgave Bev, after a long heart-to-heart in Casualty.",
    "Gran: I wouldn't have.",
  ]

  expect roof.respond("what else?") == ["Gran: That's the lot. You know as much as I do."]

  expect roof.respond("quit")[1] == "(Of 33 scenes, you saw 1 and were told 32.)"
}

const things_to_shout: List<Text> = [
  "left",
  "right",
  "wait",
  "why?",
  "what else?",
  "who did it?",
  "why did she leave?",
  "what about Ken?",
  "did he die?",
  "why is she angry with him?",
  "scene 45",
  "scene 150",
  "what happens next?",
]

// Shouts at random for a whole evening, checking every answer.
fn ledger_of_evening(seed: Int, shouts: [Text]) -> Ledger {
  var record = OnRecord.new(seed), rng = random.new(seed)
  for _ in 0..200 {
    shout = rng.choice(shouts) else panic("there are choices")
    _ = record.respond(shout)
  }

  expect gran.listener_with(memory_on(record.roof)) == :addict
  record.ledger
}

test "she tells just what you're missing, and only reminds you of what was printed" {
  var lookalikes = 0
  for seed in 0..10 {
    lookalikes += ledger_of_evening(seed, things_to_shout).lookalikes
  }

  expect lookalikes >= 10  // Those are where a mix-up of two events would show.
}

test "an evening agrees with the ledger, whatever the seed" (seed: Int) {
  _ = ledger_of_evening(seed, things_to_shout)
}

const standing_shouts: List<Text> = [
  "is he dead?", "where is Bev?", "who is she with?", "is Ken single?", "who owns the pub?",
]

test "hearing how things stand tells you no scene but those in the recap" {
  _ = ledger_of_evening(each(0..4), things_to_shout + standing_shouts)
}

test "recaps grow shorter over an evening" {
  var early = 0, late = 0
  for seed in 0..20 {
    var roof = evening(seed), way = "left"
    for turn in 0..60 {
      size = roof.respond("why?").sum(line => line.size)
      if turn < 10 { early += size } else if turn >= 50 { late += size }
      way = obey(edit roof, way)
    }
  }

  expect late * 2 < early
}

test "a newcomer is told who the whippet's owner is" {
  expect answer_after(37, ["what else?"]) == [
    "Gran: You've only missed one thing.",
    "- To begin with, Ken's whippet disappeared, and somebody wanted a ransom.",
    "Gran: Ken: the cardigan.",
    lips_are_sealed,
  ]
}

test "a headline doesn't speak of letters as if you knew of them" {
  lines = times(16, "what else?") + ["wait", "what else?"]
  expect answer_after(184, lines)
    == ["Gran: You've only missed one thing.", "- Meena got some nasty letters.", lips_are_sealed]
}

test "a courtship is told as something that began, since it may be over" {
  expect answer_after(184, times(6, "what else?")) == [
    "Gran: Right, listen.",
    "- To begin with, Derek pulled Meena out of a runaway milk float, and ruined a good coat doing it.",
    "- Then Meena went round to thank Derek with a poem, and they started courting.",
    "Gran: A card would have done.",
  ]
}
