import ./wording

fn serial_after(seed: Int, scenes: Int) -> Serial {
  var serial = Serial.new(random.new(seed))
  for _ in 0..scenes { _ = serial.advance() }
  serial
}

fn aired_plots(story: Story) -> List<Plot> { story.broadcast.map(id => story.event(id).plot) }

test "a seed decides the serial" {
  expect aired_plots(serial_after(1, 50).story) == aired_plots(serial_after(1, 50).story)
  expect aired_plots(serial_after(1, 50).story) != aired_plots(serial_after(2, 50).story)
}

test "every beat comes up" {
  plots = aired_plots(serial_after(1, 3000).story)
  expect Beat.all.filter(beat => not plots.any(plot => plot.beat == beat)) == []
}

test "all but the openers have a cause, and it involves one of the same people" {
  story = serial_after(each(0..10), 500).story
  for id in story.broadcast {
    event = story.event(id)
    expect event.causes.is_empty() == (event.plot.beat.kind == :opener)
    for cause in event.causes {
      expect story.event(cause).plot.people().any(person => event.plot.people().has(person))
    }
  }
}

test "a scene, its telling and its gist name just the people in the plot" {
  for plot in aired_plots(serial_after(3, 1000).story) {
    for text in [wording.scene(plot), wording.telling(plot), wording.gist(plot)] {
      named = Person.all.filter(person => text.contains(person.called))
      expect Set.of(named) == Set.of(plot.people()) and named.size == plot.people().size
    }
  }
}

// This keeps its own books from the aired plots, as a viewer would.
test "the serial has no continuity errors" {
  var serial = Serial.new(random.new(each(0..10)))
  var owners = copy serial.street.owners, sweethearts = Map<Person, Person>()
  for _ in 0..1000 {
    id = serial.advance()
    plot = serial.story.event(id).plot
    (a, b) = (plot.who, plot.whom else plot.who)
    match plot.beat {
      :romance | :devotion => {
        expect not sweethearts.has(a) and not sweethearts.has(b)
        sweethearts[a] = b
        sweethearts[b] = a
      }
      :wedding => expect sweethearts.get(a) == b
      :jilting | :parting => {
        expect sweethearts.swap_remove(a) == b and sweethearts.swap_remove(b) == a
      }
      else => {}
    }

    place = plot.place else continue
    match plot.beat {
      :partnership => expect owners[place] == a
      :swindle => expect replace(edit owners[place], a) == b
      else => {}
    }
  }
}

test "no loose end is forgotten, and no storyline's past grows without end" {
  var serial = Serial.new(random.new(each(0..3)))
  for scenes in 1..=3000 {
    id = serial.advance()
    expect serial.story.trace_causes(id).size <= 25
    expect serial.street.loose_ends.all(end => scenes - end.opened < 300)
  }
}
