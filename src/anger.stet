// Who is angry with whom, as far as a viewer can tell from the plots.
import ./cast { Person }
import ./plot { Beat, Plot }
import ./story { EventId, Story }

// A plot has two sides: its `whom`, and its `who` together with any `other`.
type Mood = who_is_angry | whom_is_angry | both_are_angry | warm | neutral

fn mood_of(beat: Beat) -> Mood {
  match beat {
    :suspicion | :arson | :poison_pen | :kidnapping | :unmasking | :conspiracy | :release =>
      :who_is_angry
    :snub | :jilting | :gossip | :swindle | :denial | :caught | :blackmail | :absconding =>
      :whom_is_angry
    :homecoming | :legacy | :spiteful_will => :whom_is_angry
    :row | :ruination | :framing | :exile | :arrest | :vanishing | :resurrection => :both_are_angry
    :romance | :rescue | :partnership | :loan | :wedding | :devotion | :confidence => :warm
    :reconciliation | :bequest => :warm
    :visiting | :parting | :affair | :survival | :fire | :letters | :ransom | :message => :neutral
  }
}

pub data Anger { from: Person, at: Person }

pub fn shown_in(plot: Plot) -> List<Anger> {
  whom = plot.whom else return []
  side = plot.people().filter(person => person != whom)
  outward = side.map(person => Anger { from: person, at: whom })
  inward = side.map(person => Anger { from: whom, at: person })
  match mood_of(plot.beat) {
    :who_is_angry => outward
    :whom_is_angry => inward
    :both_are_angry => outward + inward
    :warm | :neutral => []
  }
}

// Whether the two have been friendly since the event, and haven't fallen out again.
pub fn has_blown_over(story: Story, anger: Anger, since: EventId) -> Bool {
  for slot in reverse story.events[since + 1..] {
    event = slot else continue
    if shown_in(event.plot).has(anger) { return false }
    people = event.plot.people()
    if mood_of(event.plot.beat) == :warm and people.has(anger.from) and people.has(anger.at) {
      return true
    }
  }

  false
}
