// The serial as it has been broadcast. This is all that Gran has to go on.
import ./plot { Plot }

// Events are numbered in the order in which they happen in the story. That's the order of the
// broadcast too, except for secrets, which air later as flashbacks.
pub type EventId = Size

// Where a scene comes in the broadcast, counting from 0. You see and shout its number instead.
pub type Position = Size

pub fn number_of(position: Position) -> Int { position + 1 }

pub data Event { plot: Plot, causes: List<EventId> }

// A secret leaves an empty slot in `events` until it airs. What goes there is kept by the writers,
// so nothing that reads a Story can give it away.
pub type Story {
  pub readonly events: List<Event?> = [],
  pub readonly broadcast: List<EventId> = [],
}
  // A cause happens before its effect.
  claim every id, slot in @events {
    if slot is some(event) {
      every cause in event.causes { cause < id }
    }
  }

  // The story holds an event only if it has been broadcast.
  claim every id in @broadcast { id < @events.size and @events[id] is not none }
  claim every id, slot in @events { slot is none or @broadcast.has(id) }

pub fn Story.new() -> Story { Story {} }

pub fn Story.has_aired(self, id: Int) -> Bool { 0 <= id < @events.size and @events[id] is not none }

pub fn Story.event(self, id: EventId) -> read Event {
  require @has_aired(id)

  @events[id] else panic("it has aired")
}

pub fn Story.scene_numbered(self, number: Int) -> EventId? { try @broadcast.get(number - 1) }

// What each scene showed, in the order of the broadcast.
pub fn Story.plots(self) -> List<Plot> {
  claim result.size == @broadcast.size
    and every at, id in @broadcast { result[at] == @event(id).plot }

  @broadcast.map(id => @event(id).plot)
}

// Only a mystery has a cause that hasn't aired, and any viewer can see that it's a mystery.
pub fn Story.is_unsolved(self, id: EventId) -> Bool {
  @event(id).causes.any(cause => not @has_aired(cause))
}

// Whether the scene at this position has something behind it that has yet to be broadcast. This is
// for claims, and is kept apart from `is_unsolved`, so that one slip can't change both.
pub spec fn Story.is_open_mystery(self, position: Int) -> Bool {
  0 <= position < @broadcast.size
    and any cause in @event(@broadcast[position]).causes { not @broadcast.has(cause) }
}

// The mysteries whose flashbacks haven't aired, oldest first.
pub fn Story.open_mysteries(self) -> List<Position> {
  claim every position in result { @is_open_mystery(position) }
  claim every position in 0..@broadcast.size {
    if @is_open_mystery(position) { result.has(position) }
  }

  claim is_rising(result)

  var positions = List<Position>()
  for position, id in @broadcast {
    if @is_unsolved(id) { positions.push(position) }
  }

  positions
}

// Makes room for an event that happens now, and will air later.
pub fn Story.reserve(edit self) -> EventId {
  claim result == old @events.size and @events == old @events + [none]
  claim @broadcast == old @broadcast

  @events.push(none)
  @events.size - 1
}

pub fn Story.air(edit self, id: EventId, take event: Event) {
  require id < @events.size and not @has_aired(id)
  require event.causes.all(cause => cause < id)

  claim @broadcast == old @broadcast + [id]
  claim @events == (old @events).with_item_at(id, event)

  @events[id] = event
  @broadcast.push(id)
}

// Whether this is the earlier story with one more scene, and nothing that had aired is rewritten.
pub spec fn Story.continues(self, earlier: Story, next: EventId) -> Bool {
  @broadcast == earlier.broadcast + [next]
    and not earlier.has_aired(next)
    and @events.size >= earlier.events.size
    and every id, slot in earlier.events { id == next or @events[id] == slot }
}

// Whether a chain of aired events runs from one to the other, each a cause of the next. An aired
// event leads to itself.
pub spec fn Story.leads_to(self, from: Int, to: Int) -> Bool {
  decreases to - from

  @has_aired(from)
    and (from == to or any next in from + 1..=to { @is_cause(from, next) and @leads_to(next, to) })
}

pub spec fn Story.is_cause(self, cause: Int, effect: Int) -> Bool {
  0 <= effect < @events.size
    and @events[effect] is some(event)
    and any listed in event.causes { listed == cause }
}

pub spec fn is_rising(ids: [EventId]) -> Bool {
  every i in 0..ids.size {
    every j in i + 1..ids.size { ids[i] < ids[j] }
  }
}

// Returns the events that lead to the target, in story order, ending with the target itself. The
// search stops at a secret, since a secret's causes would point to whoever is keeping it.
pub fn Story.trace_causes(self, target: EventId) -> List<EventId> {
  require @has_aired(target)

  claim every id in result { @leads_to(id, target) }
  claim every id: EventId {
    if @leads_to(id, target) { result.has(id) }
  }

  claim is_rising(result)

  var found = List<EventId>(), wanted = Set<EventId>.of([target])
  var at: Int = target, earliest: Int = target
  while at >= earliest {
    invariant at <= target and earliest >= 0 and wanted.has(target)
    invariant every id in found { id > at and @leads_to(id, target) }
    invariant every id in wanted {
      id >= earliest and (not @has_aired(id) or @leads_to(id, target))
    }

    invariant every id in wanted { id <= at or not @has_aired(id) or found.has(id) }
    invariant every id in found {
      every cause in @event(id).causes { wanted.has(cause) }
    }

    if wanted.has(at) and @events[at] is some(event) {
      found.insert(0, at)
      wanted.extend(event.causes)
      if event.causes.min() is some(first) { earliest = min(earliest, first) }
    }

    at -= 1
  }

  prove every id: EventId {
    if @leads_to(id, target) { found.has(id) }
  } by {
    holds_every_cause(self, found, id, target)
  }

  found
}

// A list that has the target, and the aired causes of all that it has, has all that leads there.
proof fn holds_every_cause(story: Story, ids: [EventId], from: EventId, target: EventId) {
  require ids.has(target)
  require every id in ids {
    story.has_aired(id)
      and every cause in story.event(id).causes { not story.has_aired(cause) or ids.has(cause) }
  }

  decreases target - from

  claim if story.leads_to(from, target) { ids.has(from) }

  prove every next in from + 1..=target {
    if story.leads_to(next, target) { ids.has(next) }
  } by {
    holds_every_cause(story, ids, next, target)
  }
}
