// The writers' room, which picks the next scene and puts it on the air.
import random
import ./cast { Person, Place }
import ./pitches
import ./plot { Beat, Plot }
import ./story { Event, EventId, Story }
import ./street { LooseEnd, Pitch, Street }

pub type Serial {
  pub readonly story: Story,
  street: Street,
  variations: Map<Beat, Size>,  // Each beat takes its wordings in turn, so they seldom repeat.
  rng: random.Rng,
}

// With fewer storylines on the go than this, the writers begin another.
const fewest_storylines = 4

pub fn Serial.new(take rng: random.Rng) -> Serial {
  var people = copy Person.all
  rng.shuffle(edit people)
  owners = Map.of(Place.all, place => (place, people[Int(place)]))
  variations = Map.of(Beat.all, beat => (beat, Size(rng.below(100))))
  Serial { story: Story.new(), street: Street { owners }, variations, rng }
}

// Airs one more scene, and returns its event.
pub fn Serial.advance(edit self) -> EventId {
  ready = @street.loose_ends.filter(end => not @allowed(pitches.follow_ups(end)).is_empty())
  if ready.size < fewest_storylines { return @stage(@opening()) }

  now = @story.broadcast.size
  waits = ready.map(end => end.thread.tie.urgency * (0.2 + F64(now - end.opened)))
  end = ready[@rng.weighted(waits) else panic("every weight is positive")]
  @stage(@choose(@allowed(pitches.follow_ups(end))))
}

fn Serial.opening(edit self) -> Pitch {
  loop {
    pair = @rng.sample(Person.all, 2)
    if not @street.are_unconnected(pair[0], pair[1]) { continue }
    ideas = @allowed(pitches.openers(@street, pair[0], pair[1]))
    if not ideas.is_empty() { return @choose(ideas) }
  }
}

fn Serial.allowed(self, ideas: [Pitch]) -> List<Pitch> {
  ideas.filter(idea => @street.allows(idea))
}

fn Serial.choose(edit self, ideas: [Pitch]) -> Pitch {
  ideas[@rng.weighted(ideas.map(idea => idea.weight)) else panic("there's an idea to choose")]
}

fn Serial.stage(edit self, pitch: Pitch) -> EventId {
  causes = pitch.closes.flat_map(end => end.causes)
  id = @story.reserve()

  // allow(slow-guard): few causes
  @story.air(id, Event { plot: @freshly_worded(pitch.plot), causes })

  @street.loose_ends.retain(end => not pitch.closes.has(end))
  (opened, past) = (@story.broadcast.size, @story.trace_causes(id).size)
  for thread in pitch.opens {
    @street.loose_ends.push(LooseEnd { thread, causes: [id], opened, past })
  }

  if pitch.changes_hands and pitch.plot.place is some(place) {
    @street.owners[place] = pitch.plot.who
  }

  id
}

fn Serial.freshly_worded(edit self, plot: Plot) -> Plot {
  @variations[plot.beat] += 1
  Plot { ..plot, variation: @variations[plot.beat] }
}
