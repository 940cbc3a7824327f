import ./anger
import ./bond { Bond }
import ./standing { Statement }
import ./testing/evening { answer_after, evening, waits }
import ./wording

fn serial_after(seed: Int, scenes: Int) -> Serial {
  var serial = Serial.new(random.new(seed))
  for _ in 0..scenes { _ = serial.advance() }
  serial
}

fn aired_plots(story: Story) -> List<Plot> { story.broadcast.map(id => story.event(id).plot) }

test "a seed decides the serial" {
  expect aired_plots(serial_after(1, 50).story) == aired_plots(serial_after(1, 50).story)
  expect aired_plots(serial_after(1, 50).story) != aired_plots(serial_after(2, 50).story)
}

test "every beat comes up" {
  plots = aired_plots(serial_after(1, 3000).story)
  expect Beat.all.filter(beat => not plots.any(plot => plot.beat == beat)) == []
}

test "all but the openers have a cause, and it involves one of the same people" {
  story = serial_after(each(0..10), 500).story
  for id in story.broadcast {
    event = story.event(id)
    expect event.causes.is_empty() == (event.plot.beat.kind == :opener)
    for cause in event.causes {
      if not story.has_aired(cause) {
        expect event.plot.beat.kind == :mystery
        continue
      }

      // A blackmailer needn't meet the victim, and is tied to the mystery by the secret behind it.
      if event.plot.beat == :blackmail and story.event(cause).plot.beat.kind == :mystery {
        expect story.event(cause).causes.all(secret => event.causes.has(secret))
        continue
      }

      expect story.event(cause).plot.people().any(person => event.plot.people().has(person))
    }
  }
}

test "a scene, its telling and its gist name just the people in the plot" {
  for plot in aired_plots(serial_after(3, 1000).story) {
    for text in [wording.scene(plot), wording.telling(plot), wording.gist(plot)] {
      named = Person.all.filter(person => text.contains(person.called))
      expect Set.of(named) == Set.of(plot.people()) and named.size == plot.people().size
    }
  }
}

// This keeps its own books from the aired plots, as a viewer would.
test "the serial has no continuity errors" {
  var serial = Serial.new(random.new(each(0..10)))
  var owners = copy serial.street.owners, sweethearts = Map<Person, Person>()
  for _ in 0..1000 {
    id = serial.advance()
    plot = serial.story.event(id).plot
    (a, b) = (plot.who, plot.whom else plot.who)
    match plot.beat {
      :romance | :devotion => {
        expect not sweethearts.has(a) and not sweethearts.has(b)
        sweethearts[a] = b
        sweethearts[b] = a
      }
      :caught => {
        lover = plot.other else panic("there's a lover")
        expect sweethearts.swap_remove(b) == a and not sweethearts.has(lover)
        sweethearts[a] = lover
        sweethearts[lover] = a
      }
      :bequest if sweethearts.get(a) == b => {
        _ = sweethearts.swap_remove(a)
        _ = sweethearts.swap_remove(b)
      }
      :wedding | :suspicion => expect sweethearts.get(a) == b
      :jilting | :parting => {
        expect sweethearts.swap_remove(a) == b and sweethearts.swap_remove(b) == a
      }
      else => {}
    }

    place = plot.place else continue
    match plot.beat {
      :partnership | :fire => expect owners[place] == a
      :swindle | :bequest | :spiteful_will | :resurrection =>
        expect replace(edit owners[place], a) == b
      else => {}
    }
  }
}

test "no loose end is forgotten, and no storyline's past grows without end" {
  var serial = Serial.new(random.new(each(0..3)))
  for scenes in 1..=3000 {
    id = serial.advance()
    expect serial.story.trace_causes(id).size <= 25
    expect serial.street.loose_ends.all(end => scenes - end.opened < 300)
  }
}

test "until a secret airs, its mystery shows neither the hidden party nor a motive" {
  var serial = Serial.new(random.new(each(0..5))), checked = 0
  for _ in 0..500 {
    _ = serial.advance()
    for end in serial.street.loose_ends {
      secret = end.secret else continue
      mystery = serial.story.event(end.causes[0])
      hidden = secret.event.plot.other else secret.event.plot.who
      expect not serial.story.has_aired(secret.id) and not mystery.plot.people().has(hidden)
      for cause in mystery.causes {
        expect cause == secret.id
          or serial.story.event(cause).plot.beat is :romance | :devotion | :wedding | :caught
      }

      checked += 1
    }
  }

  expect checked > 100
}

test "nobody appears while they're gone, or comes back without leaving" {
  var gone = Set<Person>()
  for plot in aired_plots(serial_after(each(0..10), 1000).story) {
    if plot.beat.kind == :secret { continue }  // A flashback shows an earlier time.
    if plot.beat is :bequest | :spiteful_will {
      expect not gone.has(plot.who) and plot.whom is some(departed) and gone.has(departed)
      continue
    }

    if plot.beat.kind == :comeback { expect gone.swap_remove(plot.who) }
    expect not gone.has_any(Set.of(plot.people()))
    if plot.beat.kind == :departure { gone.add(plot.who) }
  }
}

test "no beat takes up more than a tenth of the serial" {
  plots = aired_plots(serial_after(each(0..3), 2000).story)
  expect Beat.all.filter(beat => plots.count(plot => plot.beat == beat) > 200) == []
}

test "whoever holds a grudge has been shown to be angry" {
  var serial = Serial.new(random.new(each(0..3)))
  for _ in 0..1000 {
    _ = serial.advance()
    for end in serial.street.loose_ends.filter(end => end.thread.tie is :grudge | :feud) {
      grudge = anger.Anger { from: end.thread.who, at: end.thread.whom }
      expect anger.shown_in(serial.story.event(end.causes[0]).plot).has(grudge)
      expect not anger.has_blown_over(serial.story, grudge, since: end.causes[0])
    }
  }
}

// What the writers' own books say, but for a secret that they're still keeping. They don't note
// where somebody has gone to.
fn LooseEnd.as_a_viewer_knows_it(self) -> List<Statement> {
  (who, whom, is_secret) = (@thread.who, @thread.whom, @secret is not none)
  match @thread.tie {
    :away => [:located(who, :gone_to(""))]
    :jailed => [:located(who, :in_prison)]
    :missing | :mourned => [:located(who, :presumed_dead)]
    :in_hiding => [:located(who, if is_secret { :presumed_dead } else { :in_hiding })]
    :courting => [pair(who, :courting, whom)]
    :married => [pair(who, :married, whom)]
    :cheating => {
      couple = pair(who, if @past.has(:wedding) { :married } else { :courting }, whom)
      lover = @thread.other else panic("an affair has a lover")
      if is_secret { [couple] } else { [couple, pair(who, :affair, lover)] }
    }
    :partners => [:partner(whom, @thread.place else panic("partners have a business"))]
    else => []
  }
}

fn pair(a: Person, bond: Bond, b: Person) -> Statement {
  if a.called < b.called { :joined(a, bond, b) } else { :joined(b, bond, a) }
}

test "how things stand is what the writers have in their books, but for their secrets" {
  var serial = Serial.new(random.new(each(0..8)))
  for _ in 0..500 {
    _ = serial.advance()
    var said = List<Text>()
    for fact in standing.whole_street(serial.story.plots()) {
      match fact.statement {
        :owner(person, place) => expect serial.street.owners[place] == person
        :located(person, :gone_to(_)) => said.push("{person.called} has gone to ")
        else => said.push(fact.statement.sentence())
      }
    }

    in_books = serial.street.loose_ends.flat_map(end => end.as_a_viewer_knows_it())
    expect said.sorted() == in_books.map(statement => statement.sentence()).sorted()
  }
}

test "the open mysteries are those whose secrets the writers are still keeping" {
  var serial = Serial.new(random.new(each(0..8)))
  for _ in 0..500 {
    _ = serial.advance()
    sealed = serial.street.loose_ends.filter(end => end.secret is not none)
    expect serial.story.open_mysteries().map(position => serial.story.broadcast[position])
      == sealed.map(end => end.causes[0]).sorted()
  }
}

const words_for_witnessing: List<Text> = [
  "saw", "seen", "watched", "witnessed", "spotted", "noticed", "overheard",
]

test "nobody is said to have witnessed what happened while they were gone" {
  story = serial_after(each(0..4), 2000).story
  var gone = Set<Person>(), gone_during = Map<EventId, Set<Person>>(), checked = 0
  for id, slot in story.events {
    event = slot else continue
    plot = event.plot
    gone_during[id] = gone
    if plot.beat.kind == :departure { gone.add(plot.who) }
    if plot.beat.kind == :comeback { _ = gone.swap_remove(plot.who) }

    causes = event.causes.filter(cause => story.has_aired(cause))
    if not causes.any(cause => gone_during[cause].has_any(Set.of(plot.people()))) { continue }
    for text in [wording.scene(plot), wording.telling(plot), wording.gist(plot)] {
      expect (text, text.words().any(word => words_for_witnessing.has(word))) == (text, false)
    }

    if plot.beat == :blackmail { checked += 1 }
  }

  expect checked > 0
}

test "Audrey was in Leeds, so she only found out about the fire" {
  lines = answer_after(52, waits(3) + ["scene 26", "scene 28", "scene 49"])
  expect lines[lines.size - 2].ends_with(
    " Audrey had found out what Gloria did, and wanted the good allotment to keep quiet."
  )
}

test "a blackmailer on the screen knows what you did" {
  var roof = evening(21)
  expect roof.respond("wait")
    .has(`Scene 74: "I know what you did, Elsie." Clive names his price: a conservatory.`)
  expect roof.respond("why?") == [
    "Gran: Right, listen.",
    "- To begin with, Ken (the cardigan) showed Elsie up at the flower show, with the whole street listening.",
    "- Then Elsie took to sending Ken poison-pen letters, cut out of the racing pages.",
    "- So Ken started getting unsigned letters that said I KNOW ABOUT MORECAMBE.",
    "- And you saw the upshot: Clive blackmailed Elsie.",
    "Gran: I'd have asked for more.",
  ]
}
