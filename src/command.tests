import ./plot { Plot }
import ./testing/evening { answer_after, evening, other_channel, you_what }
import ./testing/staging { question_of }
import ./wording

// One of each kind of line that Gran understands.
const plain_lines: List<Text> = [
  "left",
  "wait",
  "what else",
  "cast",
  "any mysteries",
  "mysteries",
  "why",
  "what was that about",
  "who did it",
  "who is Bev",
  "who is he",
  "who is that",
  "who is Rita",
  "who is he angry with",
  "why is he angry with her",
  "why did he jilt her",
  "how did he find out",
  "what about Ken's kidnapping",
  "what happened in scene 12",
  "will she marry him",
]

test "manners make no difference to what a line means" {
  line = each(plain_lines)
  polite = each("Gran, {line}?", "{line}, Gran?", "please, {line}?", "{line} please gran?")
  expect (polite, parse(polite)) == (polite, parse(line))
}

test "you can call her Gran" {
  expect answer_after(2, ["who is Bev, Gran?"]) == ["Gran: Bev: all leopard print."]
  expect answer_after(2, ["what was that about, Gran?"]) == answer_after(2, ["why?"])
  expect answer_after(0, ["wait", "Gran, who did it?"]) == answer_after(0, ["wait", "who did it?"])
}

fn mentions_in(line: Str) -> List<Mention> { question_of(line).parties.all() }

test "in a reason, a pronoun for somebody who was just named is nobody new" {
  line = each(
    "why is Bev angry with Ken",
    "why does Ken hate Bev",
    "why did Bev throw a trifle at Ken",
    "why did Ken hit Bev",
  )

  reason = each(
    "for ignoring her",
    "for ignoring him",
    "because he ignored her",
    "after she ignored him",
    "when he likes her",
    "if she likes him",
  )

  expect (line, reason, mentions_in("{line} {reason}?")) == (line, reason, mentions_in(line))
}

test "any other pronoun is somebody on the screen" {
  line = each(
    "why is Ken angry with him?",
    "why did Ken fall for him?",
    "why did Ken and Derek frame him?",
    "why did Ken cheat on Bev with him?",
    "why is Joyce angry with Bev for kissing him?",
  )

  expect mentions_in(line).has(:pronoun(:male))
}

const afterthoughts: List<Text> = [
  "again", "already", "anyway", "before", "earlier", "exactly", "here", "now", "then", "there",
  "though", "today", "too", "yet",
]

test "her is heard wherever him would be" {
  line = each(
    "why is he angry with X",
    "why did he jilt X",
    "why did he leave X",
    "what about X",
    "what made X",
  )

  endings: List<Text> = [
    "after all",
    "all the time",
    "and Ken",
    "angry",
    "as well",
    "at the bingo",
    "because of that",
    "but not Ken",
    "if it was nothing",
    "just now",
    "last time",
    "like that",
    "or Ken",
    "over the pub",
    "so much",
    "this time",
    "upset",
    "when it rained",
  ]

  ending = each(endings + afterthoughts)
  with_her = "{line.replace("X", "her")} {ending}?"
  with_him = "{line.replace("X", "him")} {ending}?"
  expect (with_her, mentions_in(with_her).size) == (with_her, mentions_in(with_him).size)
}

expect mentions_in("why is he angry with her husband?") == [:pronoun(:male)]

test "the angry one is the subject, however the question is put" {
  (bev, ken) = (Mention.name(:bev), Mention.name(:ken))
  (wording, has_bev, has_ken) = each(
    ("why is Bev X with Ken?", true, true),
    ("why's Bev X by Ken?", true, true),
    ("why isn't Bev X with Ken?", true, true),
    ("why did Bev get X with Ken?", true, true),
    ("why is Bev X Ken left?", true, true),
    ("why has Ken X Bev?", true, true),
    ("how did Ken X Bev?", true, true),
    ("what did Ken do to X Bev?", true, true),
    ("why is Bev X?", true, false),
    ("who is Bev X with?", true, false),
    ("who X Bev?", true, false),
    ("what's X Bev?", true, false),
    ("what has X Bev?", true, false),
    ("who is X with Ken?", false, true),
    ("who has Ken X?", false, true),
  )

  line = wording.replace("X", each("upset", "annoyed"))
  subjects: List<Mention> = if has_bev { [bev] } else { [] }
  objects: List<Mention> = if has_ken { [ken] } else { [] }
  expect (line, parse(line))
    == (line, :shout(:ask(Question { topic: :anger, parties: Parties { subjects, objects } })))
}

test "will is only a document if it's somebody's" {
  owned = each("the", "a", "that", "Ken's", "his", "her", "whose")
  expect parse("what about {owned} will?")
    is :shout(:ask(Question { topic: some(:inheritance), .. }))
}

test "any other will is about the future" {
  line =
    "{each("", "what", "who", "when", "how", "so")} will {each("she do", "Ken marry", "happen")}?"
  expect (line, parse(line)) == (line, :shout(:what_next))
}

test "what will happen isn't about a will" {
  expect answer_after(2, ["what will happen?"]) == answer_after(2, ["what happens next?"])
}

test "will changes nothing in a request, or in asking why" {
  question = each("tell me who did it", "explain", "tell me why he left", "say why Ken jilted Bev")
  expect parse("will you {question}?") == parse(question)
  expect parse("why will he not leave?") == parse("why does he not leave?")
}

test "a scene is only picked by a whole number that follows the word" (number: u16, other: u8) {
  for line in [
    "scene {number}",
    "scene number {number}",
    "after {other} years, why scene {number}?",
  ] {
    expect (line, parse(line)) == (line, :shout(:ask_about_scene(number)))
  }

  for line in ["why {number} scene ago?", "scene {other},{number}", "scene {number}.{other}"] {
    expect (line, parse(line)) == (line, :shout(:unclear))
  }
}

test "a number isn't always a scene's" {
  shout = each("what happened 1 scene ago?", "scene 1,000")
  expect answer_after(2, [shout]) == [you_what]
}

test "a strange name is noticed in any part of a deed" {
  plot = Plot { beat: each(Beat.all), who: :bev, whom: :ken, other: :joyce, place: :cafe }
  line = "why did {wording.gist(plot)}?"
  for name in ["Bev", "Ken", "Joyce"].filter(name => line.contains(name)) {
    with_stranger = line.replace(name, "Rita")
    expect (with_stranger, parse(with_stranger)) == (with_stranger, :shout(:unknown_name))
  }
}

test "Ken never married Rita" {
  expect answer_after(2, ["why did Ken marry Rita?"]) == [other_channel]
}

test "nothing that Gran says herself is a strange name" {
  plot = Plot {
    beat: each(Beat.all),
    who: :bev,
    whom: :ken,
    other: :joyce,
    place: :cafe,
    variation: each(0..5),
  }

  for line in [wording.gist(plot), wording.telling(plot), "Ken left. Can you say why?"] {
    expect (line, parse(line) == :shout(:unknown_name)) == (line, false)
  }
}

// Each way to ask how things stand, with X for a person.
fn standing_questions(mention: Mention) -> List<(Text, Shout)> {
  [
    ("where is X", :where_is(mention)),
    ("is X dead", :where_is(mention)),
    ("is X alive", :where_is(mention)),
    ("is X in prison", :where_is(mention)),
    ("is X in jail", :where_is(mention)),
    ("who is X with", :who_is_with(mention)),
    ("who is X married to", :who_is_with(mention)),
    ("is X married", :who_is_with(mention)),
    ("is X single", :who_is_with(mention)),
  ]
}

test "now, still and 's change nothing in a question about how things stand" {
  (name, mention) = each(
    ("Ken", Mention.name(:ken)),
    ("bev", Mention.name(:bev)),
    ("he", Mention.pronoun(:male)),
    ("she", Mention.pronoun(:female)),
  )

  (form, shout) = each(standing_questions(mention))
  for line in [
    form,
    "{form} now?",
    "Now, {form}, Gran?",
    form.replace("X", "X still"),
    " {form}".replace(" is ", "'s "),
    " {form}".replace(" is ", "’s "),
  ] {
    expect (line, parse(line.replace("X", name))) == (line, :shout(shout))
  }
}

test "a business goes by its whole name, or by its word" {
  place = each(Place.all)
  name = each(Text(place.called), "the {place.word}")
  form = each("who owns X?", "who still owns X?", "whose is X now?", "Whose's X, Gran?")
  expect parse(form.replace("X", name)) == :shout(:who_owns(place))
}

expect parse("who owns the café?") == :shout(:who_owns(:cafe))

expect parse("Gran, how do things stand now?") == :shout(:how_things_stand)

test "a question that only comes close is still about a scene" {
  line = each(
    "why is Ken in prison?",
    "why is Ken alive?",
    "why is Ken in jail?",
    "is Ken out of jail?",
    "are they dead?",
    "is Ken's ferret dead?",
    "where did Ken go?",
    "where is the pub?",
    "who is Ken angry with?",
    "is Ken married to Bev?",
    "who is married to Ken?",
    "who was Ken married to?",
    "are they married?",
    "who owns the ferret?",
    "who owns the pub and the cafe?",
    "who owned the pub?",
    "how do things stand with Ken?",
  )

  expect (line, parse(line) is :shout(:ask(_))) == (line, true)
}

test "any line with the word mysteries asks for the list" {
  other = each(plain_lines + ways_to_leave + ["", "any", "the", "scene -1"])
  for line in ["{other} mysteries?", "MYSTERIES, {other}", "{other} (Mysteries) {other} now"] {
    expect (line, parse(line)) == (line, :shout(:any_mysteries))
  }
}

expect parse("any") == :shout(:unclear)
  and parse("any mystery?") == :shout(:ask(Question { topic: :whodunit }))

const ways_to_leave: List<Text> = ["quit", "q", "exit", "bye", "climb down"]

test "only asking to leave, with nothing else but manners and punctuation, ends the evening" {
  words = "quit q exit bye climb down turn it the aerial to a bit go left wait why Ken 1 👋".words()
    .list()
  (first, second) = (each(words), each(words))
  for said in [Text(first), "{first} {second}"] + words.map(third => "{first} {second} {third}") {
    for line in [said, "Gran, {said.upper_ascii()}, please!", "“{said}…” :)"] {
      expect (line, parse(line) == :quit) == (line, ways_to_leave.has(said))
    }
  }
}

test "an order to turn the aerial down doesn't end the evening" {
  var roof = evening(2)
  for shout in ["turn the aerial down", "turn it down a bit", "down"] {
    expect (shout, roof.respond(shout)) == (shout, [you_what]) and not roof.has_climbed_down
  }

  expect roof.respond("Gran, climb down please")
    == ["Gran: Mind the gutter. Same time tomorrow?", "(Of 59 scenes, you saw 1 and were told 0.)"]
  expect roof.has_climbed_down
}

test "a negative number is never a scene's, but a dash isn't always a minus" (number: u16) {
  for form in [
    "scene X",
    "what about Scene X?",
    "why scene number X, Gran?",
    "scene #X",
    "scene:X",
  ] {
    for minus in ["-", "--", "−", "–"] {
      line = form.replace("X", "{minus}{number}")
      expect (line, parse(line)) == (line, :shout(:unclear))
    }
  }

  for line in ["scene-{number}", "scene - {number}", "- scene {number} -"] {
    expect (line, parse(line)) == (line, :shout(:ask_about_scene(number)))
  }
}

test "scene-12 is a scene, a question mark is the latest, and bye ends the evening" {
  var roof = evening(2)
  expect roof.respond("scene-12") == [
    "Gran: Right, listen.",
    "- To begin with, Norris (sucks mints) pulled Hassan (lovely forearms) out of the old mine shaft, and ruined a good coat doing it.",
    "- Then Hassan came to trust Norris, and let on that he never passed his driving test.",
    "Gran: Some things you take to the grave.",
  ]

  expect roof.respond("?") == [
    "Gran: Right, listen.",
    "- To begin with, Ken pulled Bev out of the canal, and ruined a good coat doing it.",
    "- Then Bev came to trust Ken, and let on that she has been dipping into the roof fund.",
    "- So Ken went and repeated what Bev had confided, out loud, at the harvest supper.",
    "- And you saw the upshot: Bev threw a tray of barm cakes at Ken.",
    "Gran: Lovely aim.",
  ]

  expect roof.respond("bye")
    == ["Gran: Mind the gutter. Same time tomorrow?", "(Of 59 scenes, you saw 1 and were told 5.)"]

  expect roof.has_climbed_down
}

test "a line with no words only runs the serial on if it's blank" {
  spaces: List<Text> = ["", " ", "\t", "\u{a0}"]
  marks = spaces + ["!", ".", "-", "…", "\\", "👋", "\u{fffd}", "?"]
  pieces = [each(marks), each(marks), each(marks)]
  due: Command = if pieces.has("?") {
    :shout(:ask(Question {}))
  } else if pieces.all(piece => spaces.has(piece)) {
    :wait
  } else {
    :shout(:unclear)
  }

  expect parse(pieces.join("")) == due
}

test "there's no scene -1, and !!! isn't a wait" {
  expect answer_after(2, [each("scene -1", "!!!")]) == [you_what]
}
