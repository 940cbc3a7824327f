import ./plot { Beat }

test "names, pronouns and details are filled in" {
  plot = Plot { beat: :confidence, who: :bev, whom: :ken }
  expect gist(plot) == "Bev told Ken that she buys her prize marrows"
  expect gist(Plot { ..plot, who: :clive, variation: 3 })
    == "Clive told Ken that he never passed his driving test"
}

test "every script can be filled in" {
  plot = Plot {
    beat: each(Beat.all),
    who: :bev,
    whom: :ken,
    other: :joyce,
    place: :garage,
    variation: each(0..10),
  }

  for text in [scene(plot), telling(plot), gist(plot), opinion(plot)] {
    expect not text.is_empty() and not text.contains("[") and not text.contains("]")
  }
}

test "a postcard is introduced as something new" {
  expect gist(Plot { beat: :message, who: :audrey, variation: 1 })
    == "Audrey got an unsigned postcard of a gasworks"
}
