import random
import ./plot { Beat }
import ./serial { Serial }
import ./story { Event }
import ./testing/staging {
  add_scene, both_ways, castings, id_of, plot_of, question_of, story_of_plots, story_with,
  subject_of, two_storylines,
}

test "a question finds its event" {
  story = two_storylines()
  expect subject_of("why?", story) == :event(5)
  expect subject_of("What did I miss?", story) == :event(5)
  expect subject_of("WHY IS HE BACK", story) == :event(5)
  expect subject_of("why did he leave?", story) == :best_guess(1)
  expect subject_of("who left?", story) == :best_guess(1)
  expect subject_of("why did Clive leave?", story) == :best_guess(4)
  expect subject_of("what about Derek?", story) == :best_guess(4)
  expect subject_of("who betrayed Clive?", story) == :best_guess(3)
  expect subject_of("who's got the café?", story) == :best_guess(3)
}

test "a question about what hasn't happened finds nothing" {
  line = each("why did Derek leave?", "did Ken die?", "who did it?", "Ken and Clive?", "Meena?")
  expect subject_of(line, two_storylines()) == :nothing_shown
}

test "a pronoun needs someone that you saw" {
  story = story_with([
    Event { plot: Plot { beat: :loan, who: :bev, whom: :ken }, causes: [] },
    Event { plot: Plot { beat: :snub, who: :clive, whom: :ken }, causes: [] },
  ])

  expect subject_of("what did she do?", story) == :unclear_pronoun
  expect subject_of("what did they do?", story) == :event(1)
}

test "why is she angry with him?" {
  var story = two_storylines()
  expect subject_of("why is she angry with him?", story) == :event(5)
  expect subject_of("why is he angry with her?", story) == :other_way_round(5)
  expect subject_of("why does Clive hate Derek?", story) == :event(4)
  expect subject_of("who's cross with Derek?", story) == :event(4)
  expect subject_of("why are Ken and Bev fighting?", story) == :event(5)
  expect subject_of("why is Bev angry with Derek?", story) == :nothing_shown

  add_scene(edit story, Plot { beat: :reconciliation, who: :bev, whom: :ken }, [5])

  expect subject_of("why is she angry with him?", story) == :old_quarrel(5)
}

test "a vague question is about what you saw, before what you missed" {
  story = story_with([
    Event { plot: Plot { beat: :letters, who: :bev }, causes: [] },
    Event { plot: Plot { beat: :ransom, who: :ken }, causes: [] },
    Event { plot: Plot { beat: :snub, who: :clive, whom: :ken }, causes: [] },
  ])

  var memory = Memory.new()
  for id in [0, 2] { memory.see(id) }
  expect find(story, memory, Question { topic: :whodunit }) == :best_guess(0)
}

test "a deed is looked for in the storyline that you were watching, and then it's the latest" {
  snub = Event { plot: Plot { beat: :snub, who: :bev, whom: :ken }, causes: [] }
  row = Plot { beat: :row, who: :ken, whom: :bev }
  line = "why did Bev show Ken up?"
  expect subject_of(line, story_with([snub, snub, Event { plot: row, causes: [0] }])) == :event(0)
  expect subject_of(line, story_with([snub, snub, Event { plot: row, causes: [] }])) == :event(1)
}

const love_scenes: List<Beat> = [:romance, :devotion, :wedding, :caught]

// The kinds of scene that may answer each question.
fn questions_about_a_pair() -> List<(Text, List<Beat>)> {
  [
    ("why are they kissing?", love_scenes),
    ("is it love between them?", love_scenes),
    ("why did they fall in love?", [:romance]),
    ("why did they get married?", [:wedding]),
    ("why did they marry after the fire?", [:wedding]),
    ("why did they have a wedding?", [:wedding, :jilting]),
    ("why didn't they marry?", [:jilting]),
    ("why are they splitting up?", [:parting]),
    ("why did they split?", [:parting, :jilting, :caught]),
    ("why did they break up?", [:parting, :jilting, :caught]),
    ("why are they fighting?", Beat.all),
  ]
}

test "in a real serial, they are two of the last people that you saw together" {
  var serial = Serial.new(random.new(each(0..3))), memory = Memory.new(), together: EventId? = none
  for scenes in 0..240 {
    latest = serial.advance()
    if scenes % 4 != 0 { continue }
    story = serial.story
    memory.see(latest)
    if story.event(latest).plot.whom is not none { together = latest }
    context = together else panic("a serial opens with two people")
    them = story.event(context).plot.people()

    for (line, beats) in questions_about_a_pair() {
      theirs = story.broadcast.filter(id => {
        plot = story.event(id).plot
        is_one_angry = anger.shown_in(plot).any(shown => them.has(shown.from))
        beats.has(plot.beat)
          and plot.people().count(person => them.has(person)) >= 2
          and (is_one_angry or not line.contains("fighting"))
      })

      in_storyline = story.trace_causes(context).filter(id => theirs.has(id))
      picked = find(story, memory, question_of(line))
      if theirs.is_empty() { expect (line, picked) == (line, :nothing_shown) }
      if not theirs.is_empty() {
        :event(id) | :best_guess(id) | :old_quarrel(id) | :another_time(id) =
          picked else panic("she denied it")
        expect (line, theirs.has(id)) == (line, true)
        if in_storyline.last() is some(due) { expect (line, id) == (line, due) }
      }
    }
  }
}

test "in any other question, they may be one person" {
  story = story_of_plots([
    Plot { beat: :wedding, who: :bev, whom: :ken },
    Plot { beat: :jilting, who: :joyce, whom: :ken },
    Plot { beat: :swindle, who: :ken, whom: :clive, place: :cafe },
    Plot { beat: :ransom, who: :ken },
  ])

  expect subject_of("why did they marry Bev?", story) == :event(0)
  expect subject_of("why is Clive angry with them?", story) == :event(2)
  expect subject_of("why is he in love with them?", story) == :best_guess(0)
  expect subject_of("why did they swindle somebody at the wedding?", story) == :event(2)
  expect subject_of("what did they do?", story) == :event(3)
}

// This goes by what the writers stage, and not by Gran's tables.
fn beats_at_a_business() -> Set<Beat> {
  var serial = Serial.new(random.new(1))
  for _ in 0..3000 { _ = serial.advance() }
  plots = serial.story.broadcast.map(id => serial.story.event(id).plot)
  Set.of(plots.filter(plot => plot.place is not none).map(plot => plot.beat))
}

test "a business only counts if the deed can happen at one" {
  at_a_business = beats_at_a_business()
  for beat in Beat.all {
    plot = plot_of(beat, castings[0], 0)
    line = "why {wording.gist(plot)}, after that business at the salon?"
    due: Subject = if at_a_business.has(beat) { :nothing_shown } else { :event(0) }
    expect (line, subject_of(line, story_of_plots([plot]))) == (line, due)
  }
}

test "a business counts if there's no deed, or if only some scenes of the deed are at one" {
  (beat, line) = each(
    (Beat.homecoming, "why did Bev come back to the salon?"),
    (:legacy, "why did Bev inherit the salon?"),
    (:row, "why is Bev angry about the salon?"),
    (:row, "what about Bev and the salon?"),
  )

  expect (line, subject_of(line, both_ways(beat))) == (line, :nothing_shown)
}

test "a business is ignored however the deed comes up" {
  (beat, line) = each(
    (Beat.arrest, "why is Bev in jail for the fire at the salon?"),
    (:gossip, "why is Ken angry with Bev for blabbing at the pub?"),
  )

  expect (line, subject_of(line, both_ways(beat))) == (line, :event(0))
}

const animals: List<Text> = ["whippet", "ferret", "rabbit", "show rabbit", "tortoise", "Pekinese"]

test "in a real serial, a question about an animal only ever gets that animal" {
  var serial = Serial.new(random.new(each(0..4))), memory = Memory.new(), answered = 0
  for scenes in 0..400 {
    latest = serial.advance()
    if scenes % 3 == 0 { memory.see(latest) }
    if scenes % 12 != 0 { continue }
    story = serial.story
    for animal in animals {
      ransoms = story.broadcast.filter(id => {
        story.event(id).plot.beat == :ransom
          and wording.scene(story.event(id).plot).contains(animal)
      })

      open_or_behind =
        ransoms.map(id => if story.is_unsolved(id) { id } else { story.event(id).causes[0] })
      for (line, due) in [
        ("who kidnapped the {animal}?", open_or_behind),
        ("who ran off with the {animal}?", open_or_behind),
        ("why was the {animal} kidnapped?", open_or_behind),
        ("who stole the {animal}?", open_or_behind),
        ("is the {animal} dead?", open_or_behind),
        ("why was the {animal} held to ransom?", ransoms),
      ] {
        picked = find(story, memory, question_of(line))
        is_right = if id_of(picked) is some(id) { due.has(id) } else { due.is_empty() }
        expect (line, is_right) == (line, true)
        if picked != :nothing_shown { answered += 1 }
      }
    }
  }

  expect answered >= 100
}

test "an animal is ignored if the question is about something else" {
  (beat, line) = each(
    (Beat.confidence, "why did Bev tell Ken about the tortoise?"),
    (:confidence, "why did Bev run over a tortoise?"),
    (:confidence, "what about the vicar's tortoise?"),
    (:blackmail, "why did Bev blackmail Ken over the ferret?"),
    (:row, "why is Bev angry about the rabbit?"),
  )

  story = story_of_plots([plot_of(beat, castings[0], 2)])
  expect (line, subject_of(line, story)) == (line, :event(0))
}

// X and Y are two people.
const questions_about_two: List<Text> = [
  "why did X marry Y?",
  "why did X fall in love with Y?",
  "why did X split up with Y?",
  "why didn't X marry Y?",
  "why did X throw that trifle at Y?",
  "why did X go looking for Y?",
  "why did X cheat with Y?",
  "why did X gang up with Y?",
  "why was X caught with Y?",
  "why did X give Y up for dead?",
  "why is X angry with Y?",
]

// The pairs that the two mentions could be, in the last of the scenes that allows any.
fn pairs_meant(first: Mention, second: Mention, seen: [Plot]) -> List<(Person, Person)> {
  for plot in reverse seen {
    pairs = people_for(first, plot)
      .flat_map(one => people_for(second, plot).map(other => (one, other)))
      .filter(((one, other)) => one != other)
    if not pairs.is_empty() { return pairs }
  }

  []
}

fn people_for(mention: Mention, plot: Plot) -> List<Person> {
  match mention {
    :name(person) => [person]
    :pronoun(sex) => plot.people().filter(person => person.sex == sex)
  }
}

test "in a real serial, a question with a pronoun gets a scene that the two names would" {
  var serial = Serial.new(random.new(each(0..3))), memory = Memory.new(), seen = List<Plot>()
  var answered = 0
  for scenes in 0..200 {
    latest = serial.advance()
    if scenes % 5 != 0 { continue }
    story = serial.story
    memory.see(latest)
    seen.push(story.event(latest).plot)
    named = story.event(latest).plot.who
    (name, pronoun) = (Mention.name(named), Mention.pronoun(named.sex))
    for (first, x, second, y) in [
      (pronoun, named.sex.he, pronoun, named.sex.him),
      (pronoun, named.sex.he, name, named.called),
      (name, named.called, pronoun, named.sex.him),
    ] {
      for form in questions_about_two {
        line = form.replace("X", x).replace("Y", y)
        by_name = pairs_meant(first, second, seen)
          .map(((one, other)) => { form.replace("X", one.called).replace("Y", other.called) })

        picked = find(story, memory, question_of(line))
        expect (line, picked == :unclear_pronoun) == (line, by_name.is_empty())
        if id_of(picked) is some(id) {
          alone = story_of_plots([story.event(id).plot])
          expect (line, by_name.any(each => subject_of(each, alone) != :nothing_shown))
            == (line, true)
          answered += 1
        } else {
          expect by_name.filter(each => subject_of(each, story) != :nothing_shown) == []
        }
      }
    }
  }

  expect answered >= 50
}

// Joyce does it to Frank, with any third person being Ken. You then see her kiss Audrey.
fn before_a_kiss(beat: Beat) -> Story {
  story_of_plots([
    plot_of(beat, [:joyce, :frank, :ken], 0),
    Plot { beat: :romance, who: :audrey, whom: :joyce },
  ])
}

test "Joyce isn't two of the people in a question, however it's put" {
  (beat, line) = each(
    (Beat.wedding, "why did she and Joyce marry?"),
    (:wedding, "why did Joyce and she get married?"),
    (:wedding, "why is she married to her?"),
    (:wedding, "why did they marry Joyce?"),
    (:wedding, "why did she marry them?"),
    (:affair, "why did Joyce cheat on Frank with her?"),
    (:framing, "why did she frame Frank with Joyce?"),
    (:row, "why are she and Joyce fighting?"),
  )

  expect (line, subject_of(line, before_a_kiss(beat))) == (line, :nothing_shown)
}

test "a pronoun in a reason or another clause may be Joyce again, and they may be anybody" {
  (beat, line) = each(
    (Beat.row, "why is Joyce angry with Frank for leaving her?"),
    (:affair, "why did she cheat on Frank after somebody insulted her?"),
    (:affair, "why did she cheat on Frank, given that somebody likes her?"),
    (:row, "what happened to Joyce to make her angry?"),
    (:wedding, "what did Joyce do before she married Frank?"),
    (:wedding, "why did she say she married Frank?"),
    (:framing, "why did she frame Frank for insulting her?"),
    (:framing, "why did Joyce frame Frank for her?"),
    (:letters, "why did Joyce get letters about her?"),
    (:arrest, "why did they send Joyce to prison?"),
    (:caught, "why did they catch Joyce?"),
  )

  expect (line, subject_of(line, before_a_kiss(beat))) == (line, :event(0))
}
