// What you know, and what Gran has to tell you so that you understand an event.
import ./story { EventId, Story }

pub type Source = seen | told

pub type Memory {
  pub readonly known: Map<EventId, Source> = Map(),
  // Gran has listed these, which doesn't make them known.
  pub readonly listed: Set<EventId> = Set(),
}

// Gran tells the event if `known_from` is none, and otherwise just reminds you of it.
pub data Step { id: EventId, known_from: Source? }

pub fn Memory.new() -> Memory {
  claim result.known.is_empty() and result.listed.is_empty()

  Memory {}
}

pub fn Memory.has_heard_of(self, mystery: EventId) -> Bool {
  @known.has(mystery) or @listed.has(mystery)
}

pub fn Memory.mark_listed(edit self, mysteries: [EventId]) { @listed.extend(mysteries) }

pub fn Memory.mark_seen(edit self, seen: EventId) {
  claim @known.get(seen) == :seen
  claim every id: EventId { id == seen or @known.get(id) == (old @known).get(id) }

  @known[seen] = :seen
}

// You learn what was told to you, and nothing else changes.
pub fn Memory.mark_told(edit self, steps: [Step]) {
  claim every id: EventId {
    if (old @known).has(id) or not steps.any(step => step.id == id) {
      @known.get(id) == (old @known).get(id)
    } else {
      @known.get(id) == :told
    }
  }

  for step in steps {
    if not @known.has(step.id) { @known[step.id] = :told }
  }
}

// Whether the event is a direct cause of the target, or of something unknown that leads there.
pub spec fn joins_on(story: Story, memory: Memory, id: EventId, target: EventId) -> Bool {
  any effect: EventId {
    story.is_cause(id, effect)
      and story.leads_to(effect, target)
      and (effect == target or not memory.known.has(effect))
  }
}

// Gives all that leads to the target and that you don't know, in story order. What you do know is
// skipped, apart from reminders of the target and of where the news joins on.
pub fn recap(story: Story, memory: Memory, target: EventId) -> List<Step> {
  require story.has_aired(target)

  // Rule 1: it all leads to what you asked about.
  claim every step in result { story.leads_to(step.id, target) }

  // Rule 2: an event is familiar exactly if you know it, and she's right about how you know.
  claim every step in result { step.known_from == memory.known.get(step.id) }

  // Rule 3: it has all been broadcast.
  claim every step in result { story.broadcast.has(step.id) }

  // Rule 4: nothing that you need is missing or repeated, and no effect comes before its cause.
  claim every id: EventId {
    if story.leads_to(id, target) and not memory.known.has(id) { result.any(step => step.id == id) }
  }

  claim every i in 0..result.size {
    every j in i + 1..result.size {
      result[i].id < result[j].id and not story.is_cause(result[j].id, result[i].id)
    }
  }

  // She skips what you know. You're reminded of just the target, and of the direct causes of what
  // she's explaining.
  claim every step in result {
    step.known_from is none or step.id == target or joins_on(story, memory, step.id, target)
  }

  claim every id: EventId {
    if story.has_aired(id) and joins_on(story, memory, id, target) {
      result.any(step => step.id == id)
    }
  }

  // She ends on what you asked about, whether or not you know it.
  claim result.last() is some(step) and step.id == target

  history = story.trace_causes(target)
  explained = history.filter(id => id == target or not memory.known.has(id))
  joins = Set<EventId>.of(explained.flat_map(id => story.event(id).causes))
  history
    .filter(id => id == target or not memory.known.has(id) or joins.has(id))
    .map(id => Step { id, known_from: memory.known.get(id) })
}

// Rule 5: whatever she tells someone who knows more, she'd also tell someone who knows less.
pub proof fn knowing_more_never_adds_news(story: Story, less: Memory, more: Memory, id: EventId) {
  require story.has_aired(id)
  require every known, _ in less.known { more.known.has(known) }

  claim every step in recap(story, more, id) {
    step.known_from is not none
      or recap(story, less, id).any(longer => longer.id == step.id and longer.known_from is none)
  }
}
