// What it means for a printed line to show an event, tell it or remind you of it. This is for
// claims, and is kept apart from the code that words the lines, so that one slip can't change both.
import ./cast { Person }
import ./plot { Plot }
import ./recap { Memory, Source }
import ./story { EventId, Story }
import ./wording

// Whether the line gives the plot as news, or as something that you know from that source.
pub spec fn says(line: [u8], plot: Plot, known_from: Source?) -> Bool {
  any plain: Text {
    are_words_for(plain, plot, known_from) and reads_as(line, plain)
  }
}

// Rule 2: your memory changes only by what these lines show you or tell you.
pub spec fn account_for(lines: [Text], story: Story, before: Memory, after: Memory) -> Bool {
  every id: EventId {
    after.known.get(id) == before.known.get(id)
      or (story.has_aired(id) and not before.known.has(id) and match after.known.get(id) {
        some(:seen) => story.broadcast.last() == id
          and any line in lines { shows(line, story.broadcast.size, story.event(id).plot) }
        some(:told) => any line in lines { says(line, story.event(id).plot, none) }
        none => false
      })
  }
}

spec fn shows(line: [u8], number: Size, plot: Plot) -> Bool {
  line == "Scene {number}: {wording.scene(plot)}"
}

// None of these makes out that you know what follows.
const news_openings: List<Text> = [
  "To begin with,", "Meanwhile,", "Then", "So", "Next thing,", "After that,", "And then",
]

pub spec fn are_words_for(plain: [u8], plot: Plot, known_from: Source?) -> Bool {
  gist = wording.gist(plot)
  match known_from {
    none => plain == "- {gist}."
      or any opening in news_openings { plain == "- {opening} {wording.telling(plot)}" }
    some(:seen) => plain == "- You saw how {gist}." or plain == "- And you saw the upshot: {gist}."
    some(:told) => plain == "- I told you how {gist}." or plain == "- And as I told you, {gist}."
  }
}

// Whether the line gives the mystery and its scene's number, as familiar just if you know it.
pub spec fn lists_mystery(line: [u8], number: Int, plot: Plot, is_known: Bool) -> Bool {
  gist = wording.gist(plot)
  if is_known {
    line == "- Remember how {gist}? That was scene {number}."
  } else {
    line == "- {gist}. That was scene {number}."
  }
}

// Whether the line is `plain`, but for asides that say who somebody is.
pub spec fn reads_as(line: [u8], plain: [u8]) -> Bool {
  decreases line.size

  line == plain or any person: Person {
    any at in 0..line.size {
      appears_at(line, aside(person), at)
        and reads_as(line[..at] + line[at + aside(person).size..], plain)
    }
  }
}

spec fn aside(person: Person) -> [u8] { " ({person.known_as})".bytes }

pub proof fn an_aside_changes_nothing(
  before: [u8],
  plain: [u8],
  after: [u8],
  person: Person,
  at: Int,
) {
  require reads_as(before, plain) and 0 <= at <= before.size
  require after == before[..at] + aside(person) + before[at..]

  claim reads_as(after, plain)

  prove appears_at(after, aside(person), at)
}
