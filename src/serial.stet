// The writers' room, which picks the next scene and puts it on the air.
import random
import ./cast { Person, Place }
import ./pitches
import ./plot { Beat, Plot }
import ./story { Event, EventId, Story }
import ./street { LooseEnd, Pitch, Secret, Street, Thread }

pub type Serial {
  pub readonly story: Story,
  street: Street,
  variations: Map<Beat, Size>,  // Each beat takes its wordings in turn, so they seldom repeat.
  rng: random.Rng,
}
  // Rule 6: only the opening of a storyline comes out of the blue.
  claim every slot in @story.events {
    if slot is some(event) { is_motivated(event) }
  }

  claim every end in @street.loose_ends {
    not end.causes.is_empty() and (if end.secret is some(secret) { is_motivated(secret.event) })
  }

spec fn is_motivated(event: Event) -> Bool {
  event.plot.beat.kind == :opener or not event.causes.is_empty()
}

// With fewer storylines on the go than this, the writers begin another.
const fewest_storylines = 4

// A mystery goes unexplained for at least this many scenes.
const shortest_suspense = 8

pub fn Serial.new(take rng: random.Rng) -> Serial {
  var people = copy Person.all
  rng.shuffle(edit people)
  owners = Map.of(Place.all, place => (place, people[Int(place)]))
  variations = Map.of(Beat.all, beat => (beat, Size(rng.below(100))))
  Serial { story: Story.new(), street: Street { owners }, variations, rng }
}

// Airs one more scene, and returns its event.
pub fn Serial.advance(edit self) -> EventId {
  claim @story.continues(old @story, result)

  ready = @street.loose_ends.filter(end => @is_ready(end))
  if ready.size < fewest_storylines { return @stage(@opening()) }

  waits = ready.map(end => end.thread.tie.urgency * (0.2 + F64(@age_of(end))))
  end = ready[@rng.weighted(waits) else panic("every weight is positive")]
  if end.secret is some(secret) { return @flash_back(end, secret) }
  @stage(@choose(@allowed(pitches.follow_ups(@street, end))))
}

fn Serial.age_of(self, end: LooseEnd) -> Int { @story.broadcast.size - end.opened }

fn Serial.is_ready(self, end: LooseEnd) -> Bool {
  if end.secret is not none { return @age_of(end) >= shortest_suspense }
  if @age_of(end) < end.thread.tie.rest { return false }
  pitches.follow_ups(@street, end).any(idea => @street.allows(idea))
}

fn Serial.opening(edit self) -> Pitch {
  claim result.plot.beat.kind == :opener and result.secret is none

  loop {
    pair = @rng.sample(Person.all, 2)
    if not @street.are_unconnected(pair[0], pair[1]) { continue }
    ideas = @allowed(pitches.openers(@street, pair[0], pair[1]))
    if not ideas.is_empty() { return @choose(ideas) }
  }
}

fn Serial.allowed(self, ideas: [Pitch]) -> List<Pitch> {
  ideas.filter(idea => @street.allows(idea))
}

// A beat that has aired lately is less likely to be chosen again.
fn Serial.choose(edit self, ideas: [Pitch]) -> Pitch {
  claim any idea in ideas { identical(idea, result) }

  lately = @story.broadcast.last_items(30).map(id => @story.event(id).plot.beat)
  weights =
    ideas.map(idea => idea.weight * F64(0.4).powi(lately.count(beat => beat == idea.plot.beat)))
  ideas[@rng.weighted(weights) else panic("there's an idea to choose")]
}

fn Serial.stage(edit self, pitch: Pitch) -> EventId {
  proved require (pitch.plot.beat.kind == :opener and pitch.secret is none)
    or (pitch.closes.first() is some(end) and not end.causes.is_empty())

  claim @story.continues(old @story, result)

  var causes = pitch.closes.flat_map(end => end.causes), secret: Secret? = none
  if pitch.secret is some(plot) {
    secret_id = @story.reserve()
    secret = Secret { id: secret_id, event: Event { plot: @freshly_worded(plot), causes } }
    causes = pitch.open_causes + [secret_id]
  }

  id = @story.reserve()
  @air(id, Event { plot: @freshly_worded(pitch.plot), causes })

  @street.loose_ends.retain(end => not pitch.closes.has(end))
  for thread in pitch.opens { @leave_loose(thread, [id], secret) }
  if pitch.changes_hands and pitch.plot.place is some(place) {
    @street.owners[place] = pitch.plot.who
  }

  id
}

fn Serial.flash_back(edit self, sealed: LooseEnd, secret: Secret) -> EventId {
  proved require is_motivated(secret.event)

  claim @story.continues(old @story, result)

  @air(secret.id, secret.event)
  @street.loose_ends.retain(end => end != sealed)
  @leave_loose(sealed.thread, [secret.id] + sealed.causes, none)
  secret.id
}

fn Serial.air(edit self, id: EventId, take event: Event) {
  proved require is_motivated(event)

  @story.air(id, event)  // allow(slow-guard): an event has only a few causes
}

// The last of the causes is the latest, and the others lead to it.
fn Serial.leave_loose(edit self, thread: Thread, causes: [EventId], secret: Secret?) {
  proved require if secret is some(kept) { is_motivated(kept.event) }

  past = @story.trace_causes(causes[causes.size - 1]).map(id => @story.event(id).plot.beat)
  @street.loose_ends.push(LooseEnd {
    thread,
    causes: copy causes,
    opened: @story.broadcast.size,
    past,
    secret,
  })
}

fn Serial.freshly_worded(edit self, plot: Plot) -> Plot {
  @variations[plot.beat] += 1
  Plot { ..plot, variation: @variations[plot.beat] }
}
