// How things stand, as a viewer can tell. It's worked out from the plots that have aired, in the
// order of the broadcast, and never from the writers' Street, which knows of secret affairs.
import ./bond { Bond }
import ./cast { Person, Place }
import ./plot { Plot }
import ./story { Position }
import ./truth { has_lasted, is_true }
import ./wording

pub type Whereabouts = never_left | gone_to(Text) | in_prison | presumed_dead | in_hiding | back

pub type Statement =
  | located(Person, Whereabouts)
  | joined(Person, Bond, Person)
  | single(Person)
  | owner(Person, Place)
  | partner(Person, Place)
  | owner_not_shown(Place)

// The position is that of the scene that last made it true.
pub data Fact { statement: Statement, position: Position? = none }

// What Gran says, and the position of the scene that she then explains.
pub data Report { facts: List<Fact>, position: Position? }

pub spec fn Report.is_true_of(self, aired: [Plot]) -> Bool {
  (every fact in @facts { is_true(fact, aired) })
    and (@position is none or any fact in @facts { fact.position == @position })
}

pub fn where_is(aired: [Plot], person: Person) -> Report {
  claim result.facts is [fact]
    and is_true(fact, aired)
    and result.position == fact.position
    and fact.statement is :located(named, _)
    and named == person

  fact = location_of(aired, person)
  Report { facts: [fact], position: fact.position }
}

pub fn who_is_with(aired: [Plot], person: Person) -> Report {
  claim result.is_true_of(aired)

  // It begins with the person that you asked about, and leaves out nobody that they're with.
  claim result.facts.first()?.statement is some(:single(named) | :joined(named, _, _))
    and named == person
  claim every bond: Bond, other: Person, position: Position {
    if has_lasted(aired, person, bond, other, position) {
      result.facts.has(Fact { statement: :joined(person, bond, other), position })
    }
  }

  bonds = bonds_of(aired, person)
  if not bonds.is_empty() { return with_absences(aired, bonds) }

  prove every bond: Bond, other: Person, since: Position {
    not bonds.has(Fact { statement: :joined(person, bond, other), position: since })
      and not has_lasted(aired, person, bond, other, since)
  }

  position = spells_of(aired, person).filter_map(spell => spell.ended).max()
  with_absences(aired, [Fact { statement: :single(person), position }])
}

pub fn who_owns(aired: [Plot], place: Place) -> Report {
  claim result.is_true_of(aired)

  // It begins with the business that you asked about, and leaves out no partner.
  claim result.facts.first()?.statement is some(:owner(_, named) | :owner_not_shown(named))
    and named == place
  claim every fact: Fact {
    if fact.statement is :partner(_, named) and named == place and is_true(fact, aired) {
      result.facts.has(fact)
    }
  }

  stakes = stakes_in(aired, place)
  if not stakes.is_empty() { return with_absences(aired, stakes) }
  with_absences(aired, [Fact { statement: :owner_not_shown(place) }])
}

pub fn whole_street(aired: [Plot]) -> List<Fact> {
  claim every fact: Fact {
    result.has(fact) == (is_true(fact, aired) and is_worth_listing(fact.statement))
  }

  alphabetical(absences(aired, Person.all))
    + alphabetical(all_pairs(aired))
    + alphabetical(all_stakes(aired))
}

// Each comes once, under the name that's first in the alphabet.
fn all_pairs(aired: [Plot]) -> List<Fact> {
  claim every fact: Fact {
    result.has(fact)
      == (fact.statement is :joined(first, _, second)
        and first.called < second.called
        and is_true(fact, aired))
  }

  Person.all
    .flat_map(person => bonds_of(aired, person))
    .filter(fact => fact.statement is :joined(first, _, second) and first.called < second.called)
}

fn all_stakes(aired: [Plot]) -> List<Fact> {
  claim every fact: Fact {
    result.has(fact) == (fact.statement is :owner(_, _) | :partner(_, _) and is_true(fact, aired))
  }

  Place.all.flat_map(place => stakes_in(aired, place))
}

spec fn is_worth_listing(statement: Statement) -> Bool {
  match statement {
    :located(_, whereabouts) => whereabouts is not :never_left | :back
    :joined(first, _, second) => first.called < second.called
    :owner(_, _) | :partner(_, _) => true
    :single(_) | :owner_not_shown(_) => false
  }
}

fn alphabetical(facts: [Fact]) -> List<Fact> {
  claim every fact: Fact { result.has(fact) == facts.has(fact) }

  facts.sorted_by(fact => fact.statement.sentence())
}

// Adds where each person named is, if they're gone. That doesn't affect the scene to explain.
fn with_absences(aired: [Plot], facts: [Fact]) -> Report {
  claim result.facts.size >= facts.size and result.facts[..facts.size] == facts
  claim every fact in result.facts { facts.has(fact) or is_true(fact, aired) }
  claim result.position is none or any fact in facts { fact.position == result.position }
  claim every fact in facts {
    if fact.position is some(position) { result.position is some(latest) and position <= latest }
  }

  var named = List<Person>()
  for person in facts.flat_map(fact => fact.statement.people()) { named.push_unique(person) }
  Report {
    facts: facts + absences(aired, named),
    position: facts.filter_map(fact => fact.position).max(),
  }
}

fn absences(aired: [Plot], people: [Person]) -> List<Fact> {
  claim every fact: Fact {
    result.has(fact)
      == (fact.statement is :located(person, whereabouts)
        and people.has(person)
        and whereabouts is not :never_left | :back
        and is_true(fact, aired))
  }

  people
    .map(person => location_of(aired, person))
    .filter(fact => fact.statement is not :located(_, :never_left | :back))
}

fn location_of(aired: [Plot], person: Person) -> Fact {
  claim every fact: Fact {
    (fact == result)
      == (fact.statement is :located(named, _) and named == person and is_true(fact, aired))
  }

  position = aired.find_last_where(plot => move_in(plot, person) is not none)
    else return Fact { statement: :located(person, :never_left) }
  whereabouts = move_in(aired[position], person) else panic("the scene has a move")
  Fact { statement: :located(person, whereabouts), position }
}

// Where the plot leaves the person, if it changes that.
pub fn move_in(plot: Plot, person: Person) -> Whereabouts? {
  if plot.who != person { return none }
  match plot.beat {
    :absconding | :exile => :gone_to(wording.detail(plot))
    :arrest => :in_prison
    :vanishing => :presumed_dead
    :survival => :in_hiding
    :homecoming | :release | :resurrection => :back
    else => none
  }
}

fn bonds_of(aired: [Plot], person: Person) -> List<Fact> {
  claim every fact: Fact {
    result.has(fact)
      == (fact.statement is :joined(named, _, _) and named == person and is_true(fact, aired))
  }

  spells = spells_of(aired, person)
  bonds = spells.filter(spell => spell.ended is none).map(spell => Fact {
    statement: :joined(person, spell.bond, spell.other),
    position: spell.began,
  })

  prove every bond: Bond, other: Person, position: Position {
    if has_lasted(aired, person, bond, other, position) {
      spells.has(Spell { bond, other, began: position, ended: none })
        and bonds.has(Fact { statement: :joined(person, bond, other), position })
    }
  }

  bonds
}

// The latest time that somebody had this bond with this other person.
data Spell { bond: Bond, other: Person, began: Position, ended: Position? }

fn spells_of(aired: [Plot], person: Person) -> List<Spell> {
  claim every spell in result {
    if spell.ended is some(position) { position < aired.size }
  }

  claim every bond: Bond, other: Person, position: Position {
    has_lasted(aired, person, bond, other, position)
      == result.has(Spell { bond, other, began: position, ended: none })
  }

  Bond.all.flat_map(bond => Person.all.filter_map(other => last_spell(aired, person, bond, other)))
}

// It's the first ending that counts, since a will may name somebody who is already an ex.
fn last_spell(aired: [Plot], person: Person, bond: Bond, other: Person) -> Spell? {
  claim if result is some(spell) {
    spell.bond == bond
      and spell.other == other
      and (if spell.ended is some(position) { position < aired.size })
  }

  claim every position: Position {
    has_lasted(aired, person, bond, other, position)
      == (result == Spell { bond, other, began: position, ended: none })
  }

  began = try aired.find_last_where(plot => bond.begins_in(plot, person, other))
  lasted = aired[began + 1..].find_where(plot => bond.ends_in(plot, person, other))
  Spell { bond, other, began, ended: lasted.map(scenes => began + 1 + scenes) }
}

fn stakes_in(aired: [Plot], place: Place) -> List<Fact> {
  claim every fact: Fact {
    result.has(fact)
      == (fact.statement is :owner(_, named) | :partner(_, named)
        and named == place
        and is_true(fact, aired))
  }

  var stakes = List<Fact>()
  if owner_of(aired, place) is some(owner) { stakes.push(owner) }
  if partner_at(aired, place) is some(partner) { stakes.push(partner) }
  stakes
}

fn owner_of(aired: [Plot], place: Place) -> Fact? {
  shown = try aired.find_last_where(plot => shows_owner(plot, place))
  position = aired.find_last_where(plot => changes_hands(plot, place))
  Fact { statement: :owner(aired[shown].who, place), position }
}

// In each such plot, the owner is its `who`.
pub fn shows_owner(plot: Plot, place: Place) -> Bool {
  changes_hands(plot, place) or (plot.place == place and plot.beat is :partnership | :fire)
}

pub fn changes_hands(plot: Plot, place: Place) -> Bool {
  plot.place == place and plot.beat is :swindle | :bequest | :spiteful_will | :resurrection
}

fn partner_at(aired: [Plot], place: Place) -> Fact? {
  position =
    try aired.find_last_where(plot => plot.place == place and plot.beat is :partnership | :swindle)
  if aired[position].beat == :swindle { return none }
  partner = aired[position].whom else panic("a partnership has a partner")
  Fact { statement: :partner(partner, place), position }
}

// In the order that its sentence names them.
fn Statement.people(self) -> List<Person> {
  match self {
    :located(person, _) | :single(person) | :owner(person, _) | :partner(person, _) => [person]
    :joined(person, _, other) => [person, other]
    :owner_not_shown(_) => []
  }
}

pub fn Statement.sentence(self) -> Text {
  match self {
    :located(person, whereabouts) => "{person.called} {whereabouts.words()}"
    :joined(person, bond, other) => "{person.called} {bond.words} {other.called}"
    :single(person) => "{person.called} isn't with anybody"
    :owner(person, place) => "{person.called} owns {place.called}"
    :partner(person, place) => "{person.called} is a partner at {place.called}"
    :owner_not_shown(place) => "They haven't shown who owns {place.called}"
  }
}

fn Whereabouts.words(self) -> Text {
  match self {
    :never_left => "is in the street"
    :gone_to(destination) => "has gone to {destination}"
    :in_prison => "is in prison"
    :presumed_dead => "has been given up for dead"
    :in_hiding => "is alive, and in hiding"
    :back => "is back in the street"
  }
}
