// The chart of how things stand that a viewer would keep by hand, by the rules in NOTES.md. It's
// marked up as each scene airs, where the program searches back from the latest.
import ../cast { Person, Place }
import ../plot { Plot }
import ../story { Story }
import ../wording

// Scenes go by their numbers here, and not by their positions.
pub data Entry { words: Text, number: Size? = none }

data Link { words: Text, other: Person, number: Size }

data Stake { holder: Person, number: Size? }

// The sentences of an answer, and the number of the scene that should be explained after them.
pub data Answer { sentences: List<Text>, number: Size? }

pub type Chart {
  scenes: Size = 0,
  gone: Map<Person, Entry> = Map(),
  returned: Map<Person, Size> = Map(),
  sweethearts: Map<Person, Link> = Map(),
  lovers: Map<Person, Link> = Map(),
  left_alone: Map<Person, Size> = Map(),
  owners: Map<Place, Stake> = Map(),
  partners: Map<Place, Stake> = Map(),
}

pub fn Chart.of(story: Story) -> Chart {
  var chart = Chart {}
  for id in story.broadcast { chart.mark(story.event(id).plot) }
  chart
}

fn Chart.mark(edit self, plot: Plot) {
  @scenes += 1
  (a, b, c) = (plot.who, plot.whom else plot.who, plot.other else plot.who)
  if plot.beat.kind == :comeback {
    _ = @gone.swap_remove(a)
    @returned[a] = @scenes
  }

  match plot.beat {
    :absconding | :exile => @gone[a] = @entry("has gone to {wording.detail(plot)}")
    :arrest => @gone[a] = @entry("is in prison")
    :vanishing => @gone[a] = @entry("has been given up for dead")
    :survival => @gone[a] = @entry("is alive, and in hiding")
    :romance | :devotion => @couple(a, "is courting", b)
    :wedding => @couple(a, "is married to", b)
    :parting | :jilting => @uncouple(a, b)
    :bequest | :spiteful_will => if @sweethearts.get(a)?.other == b { @uncouple(a, b) }
    :affair => for (one, other) in [(a, c), (c, a)] {
      expect not @lovers.has(one)
      @lovers[one] = Link { words: "is carrying on with", other, number: @scenes }
    }
    :caught => {
      expect @lovers.swap_remove(a)?.other == c and @lovers.swap_remove(c)?.other == a
      @uncouple(a, b)
      @couple(a, "is courting", c)
    }
    else => {}
  }

  place = plot.place else return
  match plot.beat {
    :partnership | :fire =>
      expect @owners.get_or_insert(place, Stake { holder: a, number: none }).holder == a
    :swindle | :bequest | :spiteful_will | :resurrection => @owners[place] = Stake {
      holder: a,
      number: @scenes,
    }
    else => {}
  }

  if plot.beat == :partnership {
    expect not @partners.has(place)
    @partners[place] = Stake { holder: b, number: @scenes }
  }

  if plot.beat == :swindle { expect @partners.swap_remove(place)?.holder == a }
}

fn Chart.couple(edit self, a: Person, words: Str, b: Person) {
  for (one, other) in [(a, b), (b, a)] {
    expect (@sweethearts.get(one)?.other else other) == other
    @sweethearts[one] = Link { words, other, number: @scenes }
  }
}

fn Chart.uncouple(edit self, a: Person, b: Person) {
  for (one, other) in [(a, b), (b, a)] {
    expect @sweethearts.swap_remove(one)?.other == other
    @left_alone[one] = @scenes
  }
}

fn Chart.entry(self, words: Str) -> Entry { Entry { words, number: @scenes } }

pub fn Chart.where_is(self, person: Person) -> Answer {
  number = @returned.get(person)
  entry = @gone.get(person) else Entry {
    words: if number is none { "is in the street" } else { "is back in the street" },
    number,
  }

  Answer { sentences: ["{person.called} {entry.words}"], number: entry.number }
}

pub fn Chart.who_is_with(self, person: Person) -> Answer {
  links = @links_of(person)
  absences = @absences([person] + links.map(link => link.other))
  if links.is_empty() {
    return Answer {
      sentences: ["{person.called} isn't with anybody"] + absences,
      number: @left_alone.get(person),
    }
  }

  Answer {
    sentences: links.map(link => "{person.called} {link.words} {link.other.called}") + absences,
    number: links.map(link => link.number).max(),
  }
}

fn Chart.links_of(self, person: Person) -> List<Link> {
  var links = List<Link>()
  if @sweethearts.get(person) is some(link) { links.push(link) }
  if @lovers.get(person) is some(link) { links.push(link) }
  links
}

pub fn Chart.who_owns(self, place: Place) -> Answer {
  owner = @owners.get(place)
    else return Answer { sentences: ["They haven't shown who owns {place.called}"], number: none }
  owns: List<Text> = ["{owner.holder.called} owns {place.called}"]
  partner = @partners.get(place)
    else return Answer { sentences: owns + @absences([owner.holder]), number: owner.number }

  // A business doesn't change hands while it has a partner.
  expect (owner.number else 0) < (partner.number else 0)
  shares: List<Text> = ["{partner.holder.called} is a partner at {place.called}"]
  Answer {
    sentences: owns + shares + @absences([owner.holder, partner.holder]),
    number: partner.number,
  }
}

fn Chart.absences(self, named: [Person]) -> List<Text> {
  named.filter_map(person => "{person.called} {(try @gone.get(person)).words}")
}

// Each entry here is a whole sentence.
pub fn Chart.whole_street(self) -> List<Entry> {
  gone = @gone.map((person, entry) => Entry { ..entry, words: "{person.called} {entry.words}" })
  var pairs = List<Entry>(), done = Set<Person>()
  for person in Person.all.sorted_by(person => person.called) {
    for link in @links_of(person).filter(link => not done.has(link.other)) {
      pairs.push(Entry {
        words: "{person.called} {link.words} {link.other.called}",
        number: link.number,
      })
    }

    done.add(person)
  }

  stakes = @owners.map((place, stake) => stake.entry("owns", place))
    + @partners.map((place, stake) => stake.entry("is a partner at", place))
  [gone, pairs, stakes].flat_map(group => group.sorted_by(entry => entry.words))
}

fn Stake.entry(self, words: Str, place: Place) -> Entry {
  Entry { words: "{@holder.called} {words} {place.called}", number: @number }
}
