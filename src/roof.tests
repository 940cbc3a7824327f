import ./aerial { Picture }

// Does as Gran says, and returns the way to turn next.
fn Roof.obey(edit self, way: Str) -> Text {
  if @aerial.picture() == :clear {
    _ = @respond("wait")
    return way
  }

  if not @respond(way)[0].contains("Worse") {
    way
  } else if way == "left" {
    "right"
  } else {
    "left"
  }
}

test "doing as Gran says clears the picture" {
  var roof = Roof.new(each(0..20)), way = "left", pictures = List<Picture>()
  for _ in 0..12 {
    way = roof.obey(way)
    pictures.push(roof.aerial.picture())
  }

  expect pictures.has(:clear)
}

test "you know just the scenes that were printed" {
  var roof = Roof.new(each(0..5))
  var lines = roof.climb_up()
  for _ in 0..30 { lines.append(roof.respond("left")) }

  story = roof.serial.story
  for at, id in story.broadcast {
    was_printed = lines.has("Scene {at + 1}: {wording.scene(story.event(id).plot)}")
    expect roof.memory.known.has(id) == was_printed
  }
}

test "a seed tells the same story, whatever you do" {
  var still = Roof.new(7), busy = Roof.new(7)
  for _ in 0..60 {
    _ = still.respond("wait")
    _ = busy.respond("right")
  }

  for at in 0..100 {
    (a, b) = (still.serial.story, busy.serial.story)
    expect a.event(a.broadcast[at]) == b.event(b.broadcast[at])
  }
}
