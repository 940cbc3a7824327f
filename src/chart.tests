// The chart of how things stand that a viewer would keep by hand, by the rules in NOTES.md. It's
// marked up as each scene airs, where the program searches back from the latest.
import ./cast { Person }
import ./plot { Plot }
import ./story { Story }
import ./wording

// Scenes go by their numbers here.
pub data Entry { words: Text, scene: Size? = none }

// The sentences of an answer, and the scene that should be explained after them.
pub data Answer { sentences: List<Text>, scene: Size? }

pub type Chart {
  scenes: Size = 0,
  gone: Map<Person, Entry> = Map(),
  returned: Map<Person, Size> = Map(),
}

pub fn Chart.of(story: Story) -> Chart {
  var chart = Chart {}
  for id in story.broadcast { chart.mark(story.event(id).plot) }
  chart
}

fn Chart.mark(edit self, plot: Plot) {
  @scenes += 1
  a = plot.who
  if plot.beat.kind == :comeback {
    _ = @gone.swap_remove(a)
    @returned[a] = @scenes
  }

  match plot.beat {
    :absconding | :exile => @gone[a] = @entry("has gone to {wording.detail(plot)}")
    :arrest => @gone[a] = @entry("is in prison")
    :vanishing => @gone[a] = @entry("has been given up for dead")
    :survival => @gone[a] = @entry("is alive, and in hiding")
    else => {}
  }
}

fn Chart.entry(self, words: Str) -> Entry { Entry { words, scene: @scenes } }

pub fn Chart.where_is(self, person: Person) -> Answer {
  scene = @returned.get(person)
  entry = @gone.get(person) else Entry {
    words: if scene is none { "is in the street" } else { "is back in the street" },
    scene,
  }

  Answer { sentences: ["{person.called} {entry.words}"], scene: entry.scene }
}
