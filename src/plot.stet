// The kinds of thing that can happen in the serial.
import ./cast { Person, Place }

// Only an opener may happen without a cause. A secret happens off screen, and the mystery that it
// causes airs in its place, until a flashback shows it.
pub type Kind =
  | opener
  | development
  | betrayal
  | inheritance
  | departure
  | comeback
  | secret
  | mystery

pub table Beat   | kind: Kind {
  romance        | :opener
  rescue         | :opener
  partnership    | :opener
  loan           | :opener
  snub           | :opener
  visiting       | :opener
  wedding        | :development
  parting        | :development
  devotion       | :development
  confidence     | :development
  row            | :development
  reconciliation | :development
  jilting        | :betrayal
  gossip         | :betrayal
  swindle        | :betrayal
  denial         | :betrayal
  affair         | :secret
  suspicion      | :mystery
  caught         | :betrayal
  arson          | :secret
  fire           | :mystery
  poison_pen     | :secret
  letters        | :mystery
  kidnapping     | :secret
  ransom         | :mystery
  unmasking      | :development
  ruination      | :betrayal
  conspiracy     | :development
  framing        | :betrayal
  blackmail      | :betrayal
  absconding     | :departure
  exile          | :departure
  arrest         | :departure
  homecoming     | :comeback
  release        | :comeback
  legacy         | :inheritance
  vanishing      | :departure
  bequest        | :inheritance
  spiteful_will  | :inheritance
  survival       | :secret
  message        | :mystery
  resurrection   | :comeback
}

// What happens in one scene. It holds only the people and the place that the scene shows.
pub data Plot {
  beat: Beat,
  who: Person,
  whom: Person? = none,
  other: Person? = none,
  place: Place? = none,
  variation: Size = 0,  // Picks among the beat's wordings.
}

pub fn Plot.people(self) -> List<Person> {
  claim every person: Person {
    result.has(person) == (@who == person or @whom == person or @other == person)
  }

  var people: List<Person> = [@who]
  if @whom is some(person) { people.push(person) }
  if @other is some(person) { people.push(person) }
  people
}
