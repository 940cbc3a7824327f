// Gran's side of the conversation. She's only ever given the Story, which has no secrets in it.
import ./cast { Person }
import ./recap { Memory, Step, recap }
import ./story { EventId, Story }
import ./wording

const follow_ons: List<Text> = ["Then", "So", "Next thing,", "After that,", "And then"]

pub fn describe(person: Person) -> Text { "{person.called}: {person.known_as}." }

// Shouts up the recap of an event, a line for each step, and you remember it.
pub fn explain(story: Story, edit memory: Memory, target: EventId) -> List<Text> {
  require story.has_aired(target)

  steps = recap(story, memory, target)
  memory.hear(steps)

  var lines: List<Text> = ["Gran: {preamble(steps)}"]
  for at in 0..steps.size { lines.push("- {sentence(story, steps, at)}") }
  if is_unsolved(story, target) {
    lines.push("Gran: They haven't shown who's behind it. I've read ahead, but my lips are sealed.")
  } else if news_in(steps) > 0 {
    lines.push("Gran: {wording.opinion(story.event(target).plot)}")
  }

  lines
}

// Only a mystery has a cause that hasn't aired, and any viewer can see that it's a mystery.
fn is_unsolved(story: Story, id: EventId) -> Bool {
  story.event(id).causes.any(cause => not story.has_aired(cause))
}

fn news_in(steps: [Step]) -> Size { steps.count(step => step.known_from is none) }

fn preamble(steps: [Step]) -> Str {
  match news_in(steps) {
    0 => if steps.size == 1 { "There's no more to tell than this." } else { "You know all this." }
    1 => "You've only missed one thing."
    2..=4 => "Right, listen."
    5..=8 => "Ooh, you are behind."
    else => "Hook your leg round the chimney, love. This goes back a bit."
  }
}

fn sentence(story: Story, steps: [Step], at: Size) -> Text {
  event = story.event(steps[at].id)
  is_ending = at > 0 and at == steps.size - 1
  gist = wording.gist(event.plot)
  match steps[at].known_from {
    some(:seen) => if is_ending { "And you saw the upshot: {gist}." } else { "You saw how {gist}." }
    some(:told) => if is_ending { "And as I told you, {gist}." } else { "I told you how {gist}." }
    none => "{link(story, steps, at)} {wording.telling(event.plot)}"
  }
}

// She only says "then" or "so" of an event that the one before it caused.
fn link(story: Story, steps: [Step], at: Size) -> Text {
  if at == 0 { return "To begin with," }
  if not story.event(steps[at].id).causes.has(steps[at - 1].id) { return "Meanwhile," }
  follow_ons[(at - 1) % follow_ons.size]
}
