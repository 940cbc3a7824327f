// How things stand, as a viewer can tell. It's worked out from the plots that have aired, in the
// order of the broadcast, and never from the writers' Street, which knows of secret affairs.
import ./bond { Bond }
import ./cast { Person }
import ./plot { Plot }
import ./wording

// A position in the broadcast, which is one less than the scene's number.
pub type Scene = Size

pub type Whereabouts = never_left | gone_to(Text) | in_prison | presumed_dead | in_hiding | back

pub type Statement = located(Person, Whereabouts) | joined(Person, Bond, Person) | single(Person)

// Its scene is the one that last made it true.
pub data Fact { statement: Statement, scene: Scene? = none }

// What Gran says, and the scene that she then explains.
pub data Report { facts: List<Fact>, scene: Scene? }

pub fn where_is(aired: [Plot], person: Person) -> Report {
  fact = location_of(aired, person)
  Report { facts: [fact], scene: fact.scene }
}

pub fn who_is_with(aired: [Plot], person: Person) -> Report {
  spells = spells_of(aired, person)
  current = spells.filter(spell => spell.ended is none)
  facts: List<Fact> = if current.is_empty() {
    [Fact { statement: :single(person), scene: spells.filter_map(spell => spell.ended).max() }]
  } else {
    current.map(spell => Fact {
      statement: :joined(person, spell.bond, spell.other),
      scene: spell.began,
    })
  }

  with_absences(aired, facts)
}

// Adds where each person named is, if they're gone. That doesn't affect the scene to explain.
fn with_absences(aired: [Plot], facts: [Fact]) -> Report {
  var named = List<Person>()
  for person in facts.flat_map(fact => fact.statement.people()) { named.push_unique(person) }
  Report {
    facts: facts + absences(aired, named),
    scene: facts.filter_map(fact => fact.scene).max(),
  }
}

fn absences(aired: [Plot], people: [Person]) -> List<Fact> {
  people
    .map(person => location_of(aired, person))
    .filter(fact => fact.statement is not :located(_, :never_left | :back))
}

fn location_of(aired: [Plot], person: Person) -> Fact {
  scene = aired.find_last_where(plot => move_in(plot, person) is not none)
    else return Fact { statement: :located(person, :never_left) }
  whereabouts = move_in(aired[scene], person) else panic("the scene has a move")
  Fact { statement: :located(person, whereabouts), scene }
}

// Where the plot leaves the person, if it changes that.
fn move_in(plot: Plot, person: Person) -> Whereabouts? {
  if plot.who != person { return none }
  match plot.beat {
    :absconding | :exile => :gone_to(wording.detail(plot))
    :arrest => :in_prison
    :vanishing => :presumed_dead
    :survival => :in_hiding
    :homecoming | :release | :resurrection => :back
    else => none
  }
}

// The latest time that somebody had this bond with this other person.
data Spell { bond: Bond, other: Person, began: Scene, ended: Scene? }

fn spells_of(aired: [Plot], person: Person) -> List<Spell> {
  Bond.all.flat_map(bond => Person.all.filter_map(other => last_spell(aired, person, bond, other)))
}

// It's the first ending that counts, since a will may name somebody who is already an ex.
fn last_spell(aired: [Plot], person: Person, bond: Bond, other: Person) -> Spell? {
  began = try aired.find_last_where(plot => bond.begins_in(plot, person, other))
  lasted = aired[began..].find_where(plot => bond.ends_in(plot, person, other))
  Spell { bond, other, began, ended: lasted.map(scenes => began + scenes) }
}

// In the order that its sentence names them.
fn Statement.people(self) -> List<Person> {
  match self {
    :located(person, _) | :single(person) => [person]
    :joined(person, _, other) => [person, other]
  }
}

pub fn Statement.sentence(self) -> Text {
  match self {
    :located(person, whereabouts) => "{person.called} {whereabouts.words()}"
    :joined(person, bond, other) => "{person.called} {bond.words} {other.called}"
    :single(person) => "{person.called} isn't with anybody"
  }
}

fn Whereabouts.words(self) -> Text {
  match self {
    :never_left => "is in the street"
    :gone_to(destination) => "has gone to {destination}"
    :in_prison => "is in prison"
    :presumed_dead => "has been given up for dead"
    :in_hiding => "is alive, and in hiding"
    :back => "is back in the street"
  }
}
