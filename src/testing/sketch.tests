// Small stories for tests, in which only the causes matter.
import ../plot { Plot }
import ../story { Event, EventId, Story }

pub data Sketch { causes: List<u8>, is_secret: Bool = false }

pub fn event_after(causes: [EventId]) -> Event {
  Event { plot: Plot { beat: :row, who: :bev, whom: :ken }, causes: copy causes }
}

// Each cause is reduced to the number of an earlier event, so any list makes a story.
pub fn story_of(sketches: [Sketch]) -> Story {
  var story = Story.new()
  for sketch in sketches {
    id = story.reserve()
    if sketch.is_secret { continue }
    causes: List<EventId> = if id == 0 { [] } else { sketch.causes.map(n => Size(Int(n) % id)) }
    story.air(id, event_after(causes))
  }

  story
}
