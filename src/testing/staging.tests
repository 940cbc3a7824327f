// Stories that are staged by hand, and ways to put a question about one.
import ../cast { Person }
import ../command
import ../plot { Beat, Plot }
import ../question { Question }
import ../recap { Memory }
import ../scripts { script }
import ../story { Event, EventId, Story }
import ../subject { Subject, find }

// The beat, played by as many of the three as its reminder names.
pub fn plot_of(beat: Beat, cast: [Person], variation: Size) -> Plot {
  gist = script(beat).gist
  Plot {
    beat,
    who: cast[0],
    whom: if gist.contains("[B]") { cast[1] } else { none },
    other: if gist.contains("[C]") { cast[2] } else { none },
    place: if gist.contains("[place]") { :cafe } else { none },
    variation,
  }
}

pub const castings: List<List<Person>> = [
  [:bev, :ken, :joyce],
  [:bev, :joyce, :ken],
  [:ken, :bev, :joyce],
  [:ken, :joyce, :bev],
  [:joyce, :bev, :ken],
  [:joyce, :ken, :bev],
]

pub fn add_scene(edit story: Story, plot: Plot, causes: [EventId] = []) {
  story.air(story.reserve(), Event { plot, causes: copy causes })
}

// The secret behind it takes the event before, and doesn't air.
pub fn add_mystery(edit story: Story, plot: Plot) { add_scene(edit story, plot, [story.reserve()]) }

pub fn story_with(events: [Event]) -> Story {
  var story = Story.new()
  for event in events { add_scene(edit story, event.plot, event.causes) }
  story
}

pub fn story_of_plots(plots: [Plot]) -> Story {
  story_with(plots.map(plot => Event { plot, causes: [] }))
}

// Bev does it to Ken, and then they swap parts.
pub fn both_ways(beat: Beat) -> Story {
  story_of_plots([plot_of(beat, castings[0], 0), plot_of(beat, castings[2], 0)])
}

// The mystery is event 1, and the secret behind it hasn't aired.
pub fn unsolved(mystery: Beat) -> Story {
  var story = Story.new()
  add_mystery(edit story, plot_of(mystery, castings[0], 0))
  story
}

pub fn two_storylines() -> Story {
  story_with([
    Event { plot: Plot { beat: :loan, who: :bev, whom: :ken }, causes: [] },
    Event { plot: Plot { beat: :absconding, who: :ken, whom: :bev }, causes: [0] },
    Event {
      plot: Plot { beat: :partnership, who: :clive, whom: :derek, place: :cafe },
      causes: [],
    },
    Event { plot: Plot { beat: :swindle, who: :derek, whom: :clive, place: :cafe }, causes: [2] },
    Event { plot: Plot { beat: :exile, who: :clive, whom: :derek }, causes: [3] },
    Event { plot: Plot { beat: :homecoming, who: :ken, whom: :bev }, causes: [1] },
  ])
}

pub fn question_of(line: Str) -> Question {
  :shout(:ask(question)) = command.parse(line) else panic("that isn't a question")
  question
}

// You have seen only the latest scene.
pub fn subject_of(line: Str, story: Story) -> Subject {
  var memory = Memory.new()
  memory.mark_seen(story.broadcast.last() else panic("something has aired"))
  find(story, memory, question_of(line))
}

// Tests can't call `Subject.id`, which is only for claims.
pub fn id_of(subject: Subject) -> EventId? {
  match subject {
    :event(id) | :best_guess(id) | :another_time(id) => id
    :old_quarrel(id) | :other_way_round(id) => id
    :nothing_shown | :unclear_pronoun => none
  }
}
