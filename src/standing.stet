// How things stand, as a viewer can tell. It's worked out from the plots that have aired, in the
// order of the broadcast, and never from the writers' Street, which knows of secret affairs.
import ./cast { Person }
import ./plot { Plot }
import ./wording

// A position in the broadcast, which is one less than the scene's number.
pub type Scene = Size

pub type Whereabouts = never_left | gone_to(Text) | in_prison | presumed_dead | in_hiding | back

pub type Statement = located(Person, Whereabouts)

// Its scene is the one that last made it true.
pub data Fact { statement: Statement, scene: Scene? = none }

// What Gran says, and the scene that she then explains.
pub data Report { facts: List<Fact>, scene: Scene? }

pub fn where_is(aired: [Plot], person: Person) -> Report {
  fact = location_of(aired, person)
  Report { facts: [fact], scene: fact.scene }
}

fn location_of(aired: [Plot], person: Person) -> Fact {
  scene = aired.find_last_where(plot => move_in(plot, person) is not none)
    else return Fact { statement: :located(person, :never_left) }
  whereabouts = move_in(aired[scene], person) else panic("the scene has a move")
  Fact { statement: :located(person, whereabouts), scene }
}

// Where the plot leaves the person, if it changes that.
fn move_in(plot: Plot, person: Person) -> Whereabouts? {
  if plot.who != person { return none }
  match plot.beat {
    :absconding | :exile => :gone_to(wording.detail(plot))
    :arrest => :in_prison
    :vanishing => :presumed_dead
    :survival => :in_hiding
    :homecoming | :release | :resurrection => :back
    else => none
  }
}

pub fn Statement.sentence(self) -> Text {
  match self {
    :located(person, whereabouts) => "{person.called} {whereabouts.words()}"
  }
}

fn Whereabouts.words(self) -> Text {
  match self {
    :never_left => "is in the street"
    :gone_to(destination) => "has gone to {destination}"
    :in_prison => "is in prison"
    :presumed_dead => "has been given up for dead"
    :in_hiding => "is alive, and in hiding"
    :back => "is back in the street"
  }
}
