import random
import ./plot { Beat }
import ./serial { Serial }
import ./story { Event }
import ./testing/staging {
  add_scene, both_ways, castings, id_of, plot_of, question_of, story_of_plots, story_with,
  subject_of, two_storylines,
}

test "a question finds its event" {
  story = two_storylines()
  expect subject_of("why?", story) == :event(5)
  expect subject_of("What did I miss?", story) == :event(5)
  expect subject_of("WHY IS HE BACK", story) == :event(5)
  expect subject_of("why did he leave?", story) == :best_guess(1)
  expect subject_of("who left?", story) == :best_guess(1)
  expect subject_of("why did Clive leave?", story) == :best_guess(4)
  expect subject_of("what about Derek?", story) == :best_guess(4)
  expect subject_of("who betrayed Clive?", story) == :best_guess(3)
  expect subject_of("who's got the café?", story) == :best_guess(3)
}

test "a question about what hasn't happened finds nothing" {
  line = each("why did Derek leave?", "did Ken die?", "who did it?", "Ken and Clive?", "Meena?")
  expect subject_of(line, two_storylines()) == :nothing_shown
}

test "why is she angry with him?" {
  var story = two_storylines()
  expect subject_of("why is she angry with him?", story) == :event(5)
  expect subject_of("why is he angry with her?", story) == :other_way_round(5)
  expect subject_of("why does Clive hate Derek?", story) == :event(4)
  expect subject_of("who's cross with Derek?", story) == :event(4)
  expect subject_of("why are Ken and Bev fighting?", story) == :event(5)
  expect subject_of("why is Bev angry with Derek?", story) == :nothing_shown

  add_scene(edit story, Plot { beat: :reconciliation, who: :bev, whom: :ken }, [5])

  expect subject_of("why is she angry with him?", story) == :old_quarrel(5)
}

test "a vague question is about what you saw, before what you missed" {
  story = story_with([
    Event { plot: Plot { beat: :letters, who: :bev }, causes: [] },
    Event { plot: Plot { beat: :ransom, who: :ken }, causes: [] },
    Event { plot: Plot { beat: :snub, who: :clive, whom: :ken }, causes: [] },
  ])

  var memory = Memory.new()
  for id in [0, 2] { memory.see(id) }
  expect find(story, memory, Question { topic: :whodunit }) == :best_guess(0)
}

test "a deed is looked for in the storyline that you were watching, and then it's the latest" {
  snub = Event { plot: Plot { beat: :snub, who: :bev, whom: :ken }, causes: [] }
  row = Plot { beat: :row, who: :ken, whom: :bev }
  line = "why did Bev show Ken up?"
  expect subject_of(line, story_with([snub, snub, Event { plot: row, causes: [0] }])) == :event(0)
  expect subject_of(line, story_with([snub, snub, Event { plot: row, causes: [] }])) == :event(1)
}

// This goes by what the writers stage, and not by Gran's tables.
fn beats_at_a_business() -> Set<Beat> {
  var serial = Serial.new(random.new(1))
  for _ in 0..3000 { _ = serial.advance() }
  plots = serial.story.broadcast.map(id => serial.story.event(id).plot)
  Set.of(plots.filter(plot => plot.place is not none).map(plot => plot.beat))
}

test "a business only counts if the deed can happen at one" {
  at_a_business = beats_at_a_business()
  for beat in Beat.all {
    plot = plot_of(beat, castings[0], 0)
    line = "why {wording.gist(plot)}, after that business at the salon?"
    due: Subject = if at_a_business.has(beat) { :nothing_shown } else { :event(0) }
    expect (line, subject_of(line, story_of_plots([plot]))) == (line, due)
  }
}

test "a business counts if there's no deed, or if only some scenes of the deed are at one" {
  (beat, line) = each(
    (Beat.homecoming, "why did Bev come back to the salon?"),
    (:legacy, "why did Bev inherit the salon?"),
    (:row, "why is Bev angry about the salon?"),
    (:row, "what about Bev and the salon?"),
  )

  expect (line, subject_of(line, both_ways(beat))) == (line, :nothing_shown)
}

test "a business is ignored however the deed comes up" {
  (beat, line) = each(
    (Beat.arrest, "why is Bev in jail for the fire at the salon?"),
    (:gossip, "why is Ken angry with Bev for blabbing at the pub?"),
  )

  expect (line, subject_of(line, both_ways(beat))) == (line, :event(0))
}

const animals: List<Text> = ["whippet", "ferret", "rabbit", "show rabbit", "tortoise", "Pekinese"]

test "in a real serial, a question about an animal only ever gets that animal" {
  var serial = Serial.new(random.new(each(0..4))), memory = Memory.new(), answered = 0
  for scenes in 0..400 {
    latest = serial.advance()
    if scenes % 3 == 0 { memory.see(latest) }
    if scenes % 12 != 0 { continue }
    story = serial.story
    for animal in animals {
      ransoms = story.broadcast.filter(id => {
        story.event(id).plot.beat == :ransom
          and wording.scene(story.event(id).plot).contains(animal)
      })

      open_or_behind =
        ransoms.map(id => if story.is_unsolved(id) { id } else { story.event(id).causes[0] })
      for (line, due) in [
        ("who kidnapped the {animal}?", open_or_behind),
        ("who ran off with the {animal}?", open_or_behind),
        ("why was the {animal} kidnapped?", open_or_behind),
        ("who stole the {animal}?", open_or_behind),
        ("is the {animal} dead?", open_or_behind),
        ("why was the {animal} held to ransom?", ransoms),
      ] {
        picked = find(story, memory, question_of(line))
        is_right = if id_of(picked) is some(id) { due.has(id) } else { due.is_empty() }
        expect (line, is_right) == (line, true)
        if picked != :nothing_shown { answered += 1 }
      }
    }
  }

  expect answered >= 100
}

test "an animal is ignored if the question is about something else" {
  (beat, line) = each(
    (Beat.confidence, "why did Bev tell Ken about the tortoise?"),
    (:confidence, "why did Bev run over a tortoise?"),
    (:confidence, "what about the vicar's tortoise?"),
    (:blackmail, "why did Bev blackmail Ken over the ferret?"),
    (:row, "why is Bev angry about the rabbit?"),
  )

  story = story_of_plots([plot_of(beat, castings[0], 2)])
  expect (line, subject_of(line, story)) == (line, :event(0))
}
