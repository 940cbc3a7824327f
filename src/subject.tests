import ./plot { Plot }
import ./story { Event }
import ./testing/staging { story_with, subject_of, two_storylines }

test "a question finds its event" {
  story = two_storylines()
  expect subject_of("why?", story) == :event(5)
  expect subject_of("What did I miss?", story) == :event(5)
  expect subject_of("WHY IS HE BACK", story) == :event(5)
  expect subject_of("why did he leave?", story) == :best_guess(1)
  expect subject_of("who left?", story) == :best_guess(1)
  expect subject_of("why did Clive leave?", story) == :best_guess(4)
  expect subject_of("what about Derek?", story) == :best_guess(4)
  expect subject_of("who betrayed Clive?", story) == :best_guess(3)
  expect subject_of("who's got the café?", story) == :best_guess(3)
}

test "a question about what hasn't happened finds nothing" {
  line = each("why did Derek leave?", "did Ken die?", "who did it?", "Ken and Clive?", "Meena?")
  expect subject_of(line, two_storylines()) == :nothing_shown
}

test "a vague question is about what you saw, before what you missed" {
  story = story_with([
    Event { plot: Plot { beat: :letters, who: :bev }, causes: [] },
    Event { plot: Plot { beat: :ransom, who: :ken }, causes: [] },
    Event { plot: Plot { beat: :snub, who: :clive, whom: :ken }, causes: [] },
  ])

  var memory = Memory.new()
  for id in [0, 2] { memory.mark_seen(id) }
  expect find(story, memory, Question { topic: :whodunit }) == :best_guess(0)
}

test "a deed is looked for in the storyline that you were watching, and then it's the latest" {
  snub = Event { plot: Plot { beat: :snub, who: :bev, whom: :ken }, causes: [] }
  row = Plot { beat: :row, who: :ken, whom: :bev }
  line = "why did Bev show Ken up?"
  expect subject_of(line, story_with([snub, snub, Event { plot: row, causes: [0] }])) == :event(0)
  expect subject_of(line, story_with([snub, snub, Event { plot: row, causes: [] }])) == :event(1)
}
