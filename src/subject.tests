import ./command
import ./story { Event }

fn story_with(events: [Event]) -> Story {
  var story = Story.new()
  for event in events { story.air(story.reserve(), event) }
  story
}

// You have seen only the latest scene.
fn subject_of(line: Str, story: Story) -> Subject {
  var memory = Memory.new()
  memory.see(story.broadcast.last() else panic("something has aired"))
  :ask(question) = command.parse(line) else panic("that isn't a question")
  find(story, memory, question)
}

fn two_storylines() -> Story {
  story_with([
    Event { plot: Plot { beat: :loan, who: :bev, whom: :ken }, causes: [] },
    Event { plot: Plot { beat: :absconding, who: :ken, whom: :bev }, causes: [0] },
    Event {
      plot: Plot { beat: :partnership, who: :clive, whom: :derek, place: :cafe },
      causes: [],
    },
    Event { plot: Plot { beat: :swindle, who: :derek, whom: :clive, place: :cafe }, causes: [2] },
    Event { plot: Plot { beat: :exile, who: :clive, whom: :derek }, causes: [3] },
    Event { plot: Plot { beat: :homecoming, who: :ken, whom: :bev }, causes: [1] },
  ])
}

test "a question finds its event" {
  story = two_storylines()
  expect subject_of("why?", story) == :event(5)
  expect subject_of("What did I miss?", story) == :event(5)
  expect subject_of("WHY IS HE BACK", story) == :event(5)
  expect subject_of("why did he leave?", story) == :event(1)
  expect subject_of("who left?", story) == :event(1)
  expect subject_of("why did Clive leave?", story) == :event(4)
  expect subject_of("what about Derek?", story) == :event(4)
  expect subject_of("who betrayed Clive?", story) == :event(3)
  expect subject_of("who's got the café?", story) == :event(3)
}

test "a question about what hasn't happened finds nothing" {
  line = each("why did Derek leave?", "is Ken dead?", "who did it?", "Ken and Clive?", "Meena?")
  expect subject_of(line, two_storylines()) == :nothing_shown
}

test "a pronoun needs someone that you saw" {
  story = story_with([
    Event { plot: Plot { beat: :loan, who: :bev, whom: :ken }, causes: [] },
    Event { plot: Plot { beat: :snub, who: :clive, whom: :ken }, causes: [] },
  ])

  expect subject_of("what did she do?", story) == :unclear_pronoun
  expect subject_of("what did they do?", story) == :event(1)
}

test "guessing the culprit gets you nowhere until the flashback" {
  var story = Story.new()
  secret = story.reserve()
  story.air(story.reserve(), Event {
    plot: Plot { beat: :fire, who: :ken, place: :cafe },
    causes: [secret],
  })

  expect subject_of("who did it?", story) == :event(1)
  expect subject_of("did Bev start the fire?", story) == :nothing_shown
  expect subject_of("did Joyce start the fire?", story) == :nothing_shown

  story.air(secret, Event {
    plot: Plot { beat: :arson, who: :bev, whom: :ken, place: :cafe },
    causes: [],
  })

  expect subject_of("did Bev start the fire?", story) == :event(0)
  expect subject_of("did Joyce start the fire?", story) == :nothing_shown
}

test "why is she angry with him?" {
  var story = two_storylines()
  expect subject_of("why is she angry with him?", story) == :event(5)
  expect subject_of("why is he angry with her?", story) == :other_way_round(5)
  expect subject_of("why does Clive hate Derek?", story) == :event(4)
  expect subject_of("who's cross with Derek?", story) == :event(4)
  expect subject_of("why are Ken and Bev fighting?", story) == :event(5)
  expect subject_of("why is Bev angry with Derek?", story) == :nothing_shown

  story.air(story.reserve(), Event {
    plot: Plot { beat: :reconciliation, who: :bev, whom: :ken },
    causes: [5],
  })

  expect subject_of("why is she angry with him?", story) == :old_quarrel(5)
}

test "a vague question is about what you saw, before what you missed" {
  story = story_with([
    Event { plot: Plot { beat: :letters, who: :bev }, causes: [] },
    Event { plot: Plot { beat: :ransom, who: :ken }, causes: [] },
    Event { plot: Plot { beat: :snub, who: :clive, whom: :ken }, causes: [] },
  ])

  var memory = Memory.new()
  for id in [0, 2] { memory.see(id) }
  expect find(story, memory, Question { topic: :whodunit }) == :event(0)
}
