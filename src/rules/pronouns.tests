// Who "he", "she" and "they" are, and when two mentions have to be two people.
import random
import ../anger
import ../cast { Person, Sex }
import ../gran
import ../mention { Mention }
import ../plot { Beat, Plot }
import ../recap { Memory }
import ../roof { Roof }
import ../serial { Serial }
import ../story { Event, EventId, Story }
import ../subject
import ../testing/evening { answer_after, cats_mother, evening, lips_are_sealed, not_shown, waits }
import ../testing/staging { id_of, plot_of, question_of, story_of_plots, story_with, subject_of }

test "a pronoun needs someone that you saw" {
  story = story_with([
    Event { plot: Plot { beat: :loan, who: :bev, whom: :ken }, causes: [] },
    Event { plot: Plot { beat: :snub, who: :clive, whom: :ken }, causes: [] },
  ])

  expect subject_of("what did she do?", story) == :unclear_pronoun
  expect subject_of("what did they do?", story) == :event(1)
}

fn described(people: [Person], but_not: Sex?) -> List<Text> {
  people.filter(person => person.sex != but_not).map(person => "Gran: {gran.describe(person)}")
}

test "who is he, when there's only a woman on the screen?" {
  expect answer_after(2, ["who is she?"]) == ["Gran: Bev: all leopard print."]
  expect answer_after(2, ["wait", "who is he?"]) == ["Gran: Ken: the cardigan."]
  expect answer_after(2, ["wait", "who is she?"]) == ["Gran: Elsie: the chapel organist."]
}

test "who is that is everybody on the screen, and the cast is everybody there is" {
  var roof = evening(2)
  expect roof.respond("who is that?")
    == ["Gran: Bev: all leopard print.", "Gran: Ken: the cardigan."]

  expect roof.respond("who is Meena?") == ["Gran: Meena: her on the motorbike."]

  expect roof.respond("cast") == [
    "- Audrey: her with the beehive.",
    "- Bev: all leopard print.",
    "- Clive: him with the pigeons.",
    "- Derek: him with the wig.",
    "- Elsie: the chapel organist.",
    "- Frank: used to be a wrestler.",
    "- Gloria: did a season on the cruise ships.",
    "- Hassan: lovely forearms.",
    "- Joyce: reads tea leaves.",
    "- Ken: the cardigan.",
    "- Meena: her on the motorbike.",
    "- Norris: sucks mints.",
  ]
}

test "he and she are the men and the women of the last printed scene that had any" {
  var roof = Roof.new(each(0..5)), men = List<Text>(), women = List<Text>()
  var printed = roof.climb_up()
  for _ in 0..60 {
    scene = printed.first_where(line => line.starts_with("Scene ")) else panic("you caught one")
    named = Person.all.filter(person => scene.contains(person.called))
    if named.any(person => person.sex == :male) { men = described(named, but_not: :female) }
    if named.any(person => person.sex == :female) { women = described(named, but_not: :male) }

    _ = roof.respond("what else?")  // A scene that you were only told of doesn't count.
    expect roof.respond("who is he?").sorted() == men
    expect roof.respond("who's she?").sorted() == women
    expect roof.respond("who is that?").sorted() == described(named, but_not: none)
    printed = roof.respond("wait")
  }
}

test "her is still heard with a word after it" {
  expect answer_after(6, ["wait", "why is he angry with her now?"])
    == answer_after(6, ["wait", "why is he angry with her?"])
}

const love_scenes: List<Beat> = [:romance, :devotion, :wedding, :caught]

// The kinds of scene that may answer each question.
fn questions_about_a_pair() -> List<(Text, List<Beat>)> {
  [
    ("why are they kissing?", love_scenes),
    ("is it love between them?", love_scenes),
    ("why did they fall in love?", [:romance]),
    ("why did they get married?", [:wedding]),
    ("why did they marry after the fire?", [:wedding]),
    ("why did they have a wedding?", [:wedding, :jilting]),
    ("why didn't they marry?", [:jilting]),
    ("why are they splitting up?", [:parting]),
    ("why did they split?", [:parting, :jilting, :caught]),
    ("why did they break up?", [:parting, :jilting, :caught]),
    ("why are they fighting?", Beat.all),
  ]
}

test "in a real serial, they are two of the last people that you saw together" {
  var serial = Serial.new(random.new(each(0..3))), memory = Memory.new(), together: EventId? = none
  for scenes in 0..240 {
    latest = serial.advance()
    if scenes % 4 != 0 { continue }
    story = serial.story
    memory.mark_seen(latest)
    if story.event(latest).plot.whom is not none { together = latest }
    context = together else panic("a serial opens with two people")
    them = story.event(context).plot.people()

    for (line, beats) in questions_about_a_pair() {
      theirs = story.broadcast.filter(id => {
        plot = story.event(id).plot
        is_one_angry = anger.shown_in(plot).any(shown => them.has(shown.from))
        beats.has(plot.beat)
          and plot.people().count(person => them.has(person)) >= 2
          and (is_one_angry or not line.contains("fighting"))
      })

      in_storyline = story.trace_causes(context).filter(id => theirs.has(id))
      picked = subject.find(story, memory, question_of(line))
      if theirs.is_empty() { expect (line, picked) == (line, :nothing_shown) }
      if not theirs.is_empty() {
        :event(id) | :best_guess(id) | :old_quarrel(id) | :another_time(id) =
          picked else panic("she denied it")
        expect (line, theirs.has(id)) == (line, true)
        if in_storyline.last() is some(due) { expect (line, id) == (line, due) }
      }
    }
  }
}

test "in any other question, they may be one person" {
  story = story_of_plots([
    Plot { beat: :wedding, who: :bev, whom: :ken },
    Plot { beat: :jilting, who: :joyce, whom: :ken },
    Plot { beat: :swindle, who: :ken, whom: :clive, place: :cafe },
    Plot { beat: :ransom, who: :ken },
  ])

  expect subject_of("why did they marry Bev?", story) == :event(0)
  expect subject_of("why is Clive angry with them?", story) == :event(2)
  expect subject_of("why is he in love with them?", story) == :best_guess(0)
  expect subject_of("why did they swindle somebody at the wedding?", story) == :event(2)
  expect subject_of("what did they do?", story) == :event(3)
}

test "they are the two who are kissing, and not one of them and somebody else" {
  expect answer_after(94, waits(5) + ["why did they get married?"]) == [
    "Gran: Right, listen.",
    "- To begin with, Audrey and Joyce fell for each other at the bus stop, in front of everybody.",
    "- Then Audrey married Joyce on Christmas Day, and for once nobody burst in.",
    "Gran: I wore a hat for it.",
  ]
}

test "it takes two to fight or marry, but not to burn a garage" {
  expect answer_after(2, ["wait", "why are they fighting?"])
    == answer_after(2, ["wait", "scene 59"])
  expect answer_after(2, ["wait", "why did they get married?"]) == [not_shown]
  expect answer_after(2, ["wait", "why did they burn the garage?"]) == [
    "Gran: There's no more to tell than this.",
    "- You saw how Elsie had a fire at the garage.",
    lips_are_sealed,
  ]
}

// X and Y are two people.
const questions_about_two: List<Text> = [
  "why did X marry Y?",
  "why did X fall in love with Y?",
  "why did X split up with Y?",
  "why didn't X marry Y?",
  "why did X throw that trifle at Y?",
  "why did X go looking for Y?",
  "why did X cheat with Y?",
  "why did X gang up with Y?",
  "why was X caught with Y?",
  "why did X give Y up for dead?",
  "why is X angry with Y?",
]

// The pairs that the two mentions could be, in the last of the scenes that allows any.
fn pairs_meant(first: Mention, second: Mention, seen: [Plot]) -> List<(Person, Person)> {
  for plot in reverse seen {
    pairs = people_for(first, plot)
      .flat_map(one => people_for(second, plot).map(other => (one, other)))
      .filter(((one, other)) => one != other)
    if not pairs.is_empty() { return pairs }
  }

  []
}

fn people_for(mention: Mention, plot: Plot) -> List<Person> {
  match mention {
    :name(person) => [person]
    :pronoun(sex) => plot.people().filter(person => person.sex == sex)
  }
}

test "in a real serial, a question with a pronoun gets a scene that the two names would" {
  var serial = Serial.new(random.new(each(0..3))), memory = Memory.new(), seen = List<Plot>()
  var answered = 0
  for scenes in 0..200 {
    latest = serial.advance()
    if scenes % 5 != 0 { continue }
    story = serial.story
    memory.mark_seen(latest)
    seen.push(story.event(latest).plot)
    named = story.event(latest).plot.who
    (name, pronoun) = (Mention.name(named), Mention.pronoun(named.sex))
    for (first, x, second, y) in [
      (pronoun, named.sex.he, pronoun, named.sex.him),
      (pronoun, named.sex.he, name, named.called),
      (name, named.called, pronoun, named.sex.him),
    ] {
      for form in questions_about_two {
        line = form.replace("X", x).replace("Y", y)
        by_name = pairs_meant(first, second, seen)
          .map(((one, other)) => { form.replace("X", one.called).replace("Y", other.called) })

        picked = subject.find(story, memory, question_of(line))
        expect (line, picked == :unclear_pronoun) == (line, by_name.is_empty())
        if id_of(picked) is some(id) {
          alone = story_of_plots([story.event(id).plot])
          expect (line, by_name.any(each => subject_of(each, alone) != :nothing_shown))
            == (line, true)
          answered += 1
        } else {
          expect by_name.filter(each => subject_of(each, story) != :nothing_shown) == []
        }
      }
    }
  }

  expect answered >= 50
}

// Joyce does it to Frank, with any third person being Ken. You then see her kiss Audrey.
fn before_a_kiss(beat: Beat) -> Story {
  story_of_plots([
    plot_of(beat, [:joyce, :frank, :ken], 0),
    Plot { beat: :romance, who: :audrey, whom: :joyce },
  ])
}

test "Joyce isn't two of the people in a question, however it's put" {
  (beat, line) = each(
    (Beat.wedding, "why did she and Joyce marry?"),
    (:wedding, "why did Joyce and she get married?"),
    (:wedding, "why is she married to her?"),
    (:wedding, "why did they marry Joyce?"),
    (:wedding, "why did she marry them?"),
    (:affair, "why did Joyce cheat on Frank with her?"),
    (:framing, "why did she frame Frank with Joyce?"),
    (:row, "why are she and Joyce fighting?"),
  )

  expect (line, subject_of(line, before_a_kiss(beat))) == (line, :nothing_shown)
}

test "she and her are the two who are kissing, and not one of them and somebody else" {
  expect answer_after(94, waits(5) + ["why did she marry her?"]) == [
    "Gran: Right, listen.",
    "- To begin with, Audrey and Joyce fell for each other at the bus stop, in front of everybody.",
    "- Then Audrey married Joyce on Christmas Day, and for once nobody burst in.",
    "Gran: I wore a hat for it.",
  ]

  expect answer_after(94, waits(5) + ["why did she marry her?", "why did she marry Joyce?"]) == [
    "Gran: You know all this.",
    "- I told you how Audrey and Joyce fell in love at the bus stop.",
    "- And as I told you, Audrey married Joyce on Christmas Day.",
  ]

  expect answer_after(176, ["wait", "did he marry him?"]) == [not_shown]
}

test "she asks for a name if you've seen no two women together" {
  expect answer_after(2, ["why did she marry her?"]) == [cats_mother]
}

test "a pronoun in a reason or another clause may be Joyce again, and they may be anybody" {
  (beat, line) = each(
    (Beat.row, "why is Joyce angry with Frank for leaving her?"),
    (:affair, "why did she cheat on Frank after somebody insulted her?"),
    (:affair, "why did she cheat on Frank, given that somebody likes her?"),
    (:row, "what happened to Joyce to make her angry?"),
    (:wedding, "what did Joyce do before she married Frank?"),
    (:wedding, "why did she say she married Frank?"),
    (:framing, "why did she frame Frank for insulting her?"),
    (:framing, "why did Joyce frame Frank for her?"),
    (:letters, "why did Joyce get letters about her?"),
    (:arrest, "why did they send Joyce to prison?"),
    (:caught, "why did they catch Joyce?"),
  )

  expect (line, subject_of(line, before_a_kiss(beat))) == (line, :event(0))
}

test "her is Bev, in a question about what was done to Bev" {
  expect answer_after(2, ["wait", "why is Bev angry with Ken for betraying her?"])
    == answer_after(2, ["wait", "why is Bev angry with Ken?"])
}
