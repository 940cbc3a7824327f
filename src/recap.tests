import ./testing/sketch { Sketch, story_of }

fn tell(id: EventId) -> Step { Step { id, known_from: none } }

fn chain(size: Size) -> Story {
  story_of(List.filled_by(size, id => Sketch { causes: [u8(max(id - 1, 0))] }))
}

test "a scene that you saw is only a reminder, and she goes back past it" {
  var memory = Memory.new()
  for id in 1..=3 { memory.mark_seen(id) }
  expect recap(chain(6), memory, 4) == [tell(0), Step { id: 3, known_from: :seen }, tell(4)]
}

test "asking again brings only reminders" {
  story = chain(4)
  var memory = Memory.new()
  memory.mark_seen(3)
  memory.mark_told(recap(story, memory, 3))
  expect recap(story, memory, 3)
    == [Step { id: 2, known_from: :told }, Step { id: 3, known_from: :seen }]
}

// Follows every path, as the spec's words do.
fn slowly_leads_to(story: Story, from: EventId, to: EventId) -> Bool {
  event = story.events[to] else return false
  from == to or event.causes.any(cause => slowly_leads_to(story, from, cause))
}

type Sketches = List<Sketch> where 1 <= it.size <= 8 and it.all(sketch => sketch.causes.size <= 3)

test "she tells just what a slow search says that you're missing" (
  sketches: Sketches,
  seen: List<u8>,
) {
  story = story_of(sketches)
  var memory = Memory.new()
  for n in seen {
    if story.has_aired(n % 8) { memory.mark_seen(n % 8) }
  }

  for target in story.broadcast {
    var missing = List<EventId>()
    for id in 0..sketches.size {
      if slowly_leads_to(story, id, target) and not memory.known.has(id) { missing.push(id) }
    }

    steps = recap(story, memory, target)
    expect steps.filter(step => step.known_from is none).map(step => step.id) == missing
    expect steps.last()?.id == target
    memory.mark_told(steps)
  }
}
