import ./testing/sketch { Sketch, event_after, story_of }

test "a shared cause is traced once, and a bystander not at all" {
  story = story_of([
    Sketch { causes: [] },
    Sketch { causes: [0] },
    Sketch { causes: [0] },
    Sketch { causes: [0] },
    Sketch { causes: [3, 1] },
    Sketch { causes: [4] },
  ])

  expect story.trace_causes(4) == [0, 1, 3, 4]
  expect story.trace_causes(0) == [0]
}

test "a secret and its motive are left out until it airs, and then take their places" {
  var story = story_of([
    Sketch { causes: [] },
    Sketch { causes: [], is_secret: true },
    Sketch { causes: [1] },
  ])

  expect story.trace_causes(2) == [2]
  story.air(1, event_after([0]))
  expect story.trace_causes(2) == [0, 1, 2]
  expect story.broadcast == [0, 2, 1]
}
