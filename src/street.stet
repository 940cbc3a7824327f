// How things stand in Cinder Street, as the writers see it: who owns what, and what's unresolved.
import ./cast { Person, Place }
import ./plot { Beat, Plot }
import ./story { Event, EventId }

// What stands between two people. The writers leave it alone for `rest` scenes, and then come back
// to it sooner if it has more `urgency`. In an absence, it's the thread's `who` that is gone.
pub table Tie | is_couple: Bool | is_absence: Bool | rest: Size | urgency: F64 {
  courting    | true            | false            | 4          | 1.0
  married     | true            | false            | 25         | 0.3
  cheating    | true            | false            | 0          | 0.5  // `who` cheats.
  gratitude   | false           | false            | 0          | 1.0  // `who` was saved.
  confided    | false           | false            | 0          | 1.0  // `who` confided.
  partners    | false           | false            | 0          | 0.7  // `who` is the owner.
  debt        | false           | false            | 0          | 0.7  // `who` owes.
  prospects   | false           | false            | 0          | 0.7  // `who` may inherit.
  grudge      | false           | false            | 0          | 1.0  // `who` was wronged.
  feud        | false           | false            | 0          | 1.0  // `who` made a scene.
  plotting    | false           | false            | 0          | 1.0  // With `other`.
  guilt       | false           | false            | 0          | 0.5  // `who` did it.
  charges     | false           | false            | 0          | 2.0  // `who` faces trial.
  away        | false           | true             | 10         | 0.2
  jailed      | false           | true             | 10         | 0.2
  missing     | false           | true             | 0          | 2.0
  mourned     | false           | true             | 6          | 0.5  // `whom` is the heir.
  in_hiding   | false           | true             | 0          | 1.0
}

pub data Thread { tie: Tie, who: Person, whom: Person, other: Person? = none, place: Place? = none }

pub data Secret { id: EventId, event: Event }

pub data LooseEnd {
  thread: Thread,
  causes: List<EventId>,   // These become causes of the event that follows it up.
  opened: Size,            // How many scenes had aired by then.
  past: List<Beat>,        // The events that lead to it.
  secret: Secret? = none,  // This has to air before the thread can go any further.
}

// An idea for the next scene.
pub data Pitch {
  plot: Plot,
  secret: Plot? = none,  // What's behind the plot. The loose ends then cause this instead.
  open_causes: List<EventId> = [],  // Causes of the plot that give nothing of its secret away.
  closes: List<LooseEnd> = [],
  opens: List<Thread> = [],
  weight: F64 = 1.0,
  is_twist: Bool = false,       // It makes new trouble, where the storyline could have wound down.
  changes_hands: Bool = false,  // The plot's `who` gets its place.
}

pub data Street { owners: Map<Place, Person>, loose_ends: List<LooseEnd> = [] }

// A storyline with this many events behind it gets no more twists, which keeps recaps short.
const longest_past_for_twist = 9

// This leaves enough people in the street to begin a storyline with.
const most_absent = 3

fn Thread.involves(self, person: Person) -> Bool {
  @who == person or @whom == person or @other == person
}

pub fn Street.are_unconnected(self, a: Person, b: Person) -> Bool {
  a != b and not @loose_ends.any(end => end.thread.involves(a) and end.thread.involves(b))
}

// Those who have nothing going on with either of the thread's people.
pub fn Street.bystanders(self, thread: Thread) -> List<Person> {
  Person.all.filter(p => @are_unconnected(p, thread.who) and @are_unconnected(p, thread.whom))
}

pub fn Street.grudges_against(self, person: Person) -> List<LooseEnd> {
  @loose_ends.filter(end => end.thread.tie is :grudge | :feud and end.thread.whom == person)
}

// The ties to anyone whom the person loves, or owes their life to.
pub fn Street.affections_of(self, person: Person) -> List<LooseEnd> {
  @loose_ends.filter(end => match end.thread.tie {
    :courting | :married => end.thread.involves(person)
    :gratitude => end.thread.who == person
    else => false
  })
}

pub fn Street.places_of(self, person: Person) -> List<Place> {
  Place.all.filter(place => @owners.get(place) == person)
}

// Whether the pitch fits with all the loose ends that it leaves open.
pub fn Street.allows(self, pitch: Pitch) -> Bool {
  if pitch.is_twist and pitch.is_stale() { return false }
  others = @loose_ends.filter(end => not pitch.closes.has(end)).map(end => end.thread)
  absent = others.filter(thread => thread.tie.is_absence).map(thread => thread.who)
  if absent.size + pitch.opens.count(thread => thread.tie.is_absence) > most_absent { return false }
  if absent.any(person => pitch.needs(person)) { return false }
  not pitch.opens.any(new => others.any(other => clash(new, other)))
}

// A storyline has had enough twists once it's long, and never has the same one twice, or two
// whodunits.
fn Pitch.is_stale(self) -> Bool {
  past = @closes.flat_map(end => end.past)
  is_second_mystery = @secret is not none and past.any(beat => beat.kind == :mystery)
  past.size > longest_past_for_twist or past.has(@plot.beat) or is_second_mystery
}

fn Pitch.needs(self, person: Person) -> Bool {
  @plot.people().has(person) or (@secret is some(secret) and secret.people().has(person))
}

// Nobody is in two couples, and no business is in two storylines.
fn clash(a: Thread, b: Thread) -> Bool {
  (a.tie.is_couple and b.tie.is_couple and Person.all.any(p => a.involves(p) and b.involves(p)))
    or (a.place is not none and a.place == b.place)
}
