import ./plot { Beat }

test "names, pronouns and details are filled in" {
  plot = Plot { beat: :confidence, who: :bev, whom: :ken }
  expect gist(plot) == "Bev told Ken that she buys her prize marrows"
  expect gist(Plot { ..plot, who: :clive, variation: 3 })
    == "Clive told Ken that he never passed his driving test"
}

test "every script can be filled in" {
  plot = Plot {
    beat: each(Beat.all),
    who: :bev,
    whom: :ken,
    other: :joyce,
    place: :garage,
    variation: each(0..10),
  }

  for text in [scene(plot), telling(plot), gist(plot), opinion(plot)] {
    expect not text.is_empty() and not text.contains("[") and not text.contains("]")
  }
}

test "a postcard is introduced as something new" {
  expect gist(Plot { beat: :message, who: :audrey, variation: 1 })
    == "Audrey got an unsigned postcard of a gasworks"
}

// Words that point back to something, along with the word after, as in "that postcard".
fn back_references(text: Str) -> List<Text> {
  words = text.lower_ascii().split_in(punctuation).filter(word => not word.is_empty())
  var found = List<Text>()
  for at, word in words {
    if word is not "that" | "those" | "this" | "these" | "again" | "another" | "same" { continue }
    next = words.get(at + 1) else ""

    // These begin a clause, or mean people who were named in the same sentence.
    if next is not "he" | "she" | "they" | "ken" | "said" | "two" { found.push("{word} {next}") }
  }

  found
}

const punctuation = ascii_set(" ,.'")

test "what may be told as news doesn't point back to anything" {
  plot = Plot {
    beat: each(Beat.all),
    who: :bev,
    whom: :ken,
    other: :joyce,
    place: :garage,
    variation: each(0..5),
  }

  expect back_references(telling(plot)) + back_references(gist(plot)) == []
}

const words_for_now: List<Text> = [
  "since", "still", "now", "today", "nowadays", "has", "hasn", "have", "haven", "ve", "is", "isn",
  "are", "aren", "re",
]

// A detail is left out, since it may be what somebody said or wrote at the time.
test "an event is told in the past, and never says how things stand now" {
  beat = each(Beat.all)
  for template in [script(beat).telling, script(beat).gist] {
    words = template.lower_ascii().split_in(punctuation)
    expect (template, words.any(word => words_for_now.has(word))) == (template, false)
  }
}
