// Gran's side of the conversation. She's only ever given the Story, which has no secrets in it.
import ./cast { Person }
import ./plot { Plot }
import ./recap { Memory, Source, Step, recap }
import ./story { EventId, Story }
import ./wording

const follow_ons: List<Text> = ["Then", "So", "Next thing,", "After that,", "And then"]

// Gran takes you for one of these once you know so many events, and says so in `welcome`.
pub table Listener | knows: Size | welcome: Str {
  newcomer         | 0           | ""
  regular          | 20          | "You're getting quite the regular. You'll know who's who by now."
  addict           | 80          | "You're as bad as me now. You'll just be getting the headlines."
}

pub fn listener_with(memory: Memory) -> Listener {
  Listener.all.last_where(listener => memory.known.size >= listener.knows) else :newcomer
}

pub fn describe(person: Person) -> Text { "{person.called}: {person.known_as}." }

// Shouts up the recap of an event, a line for each step, and you remember it.
pub fn explain(story: Story, edit memory: Memory, target: EventId) -> List<Text> {
  require story.has_aired(target)

  listener = listener_with(memory)
  var strangers = if listener == :newcomer { strangers_to(story, memory) } else { [] }
  steps = recap(story, memory, target)
  memory.hear(steps)

  said = if listener == :addict { headlines(story, steps, target) } else { in_full(story, steps) }
  var lines: List<Text> = ["Gran: {preamble(steps)}"]
  for line in said { lines.push("- {introduce(line, edit strangers)}") }
  if story.is_unsolved(target) {
    lines.push("Gran: They haven't shown who's behind it. I've read ahead, but my lips are sealed.")
  } else if news_in(steps) > 0 {
    lines.push("Gran: {wording.opinion(story.event(target).plot)}")
  }

  lines
}

fn news_in(steps: [Step]) -> Size { steps.count(step => step.known_from is none) }

fn preamble(steps: [Step]) -> Str {
  match news_in(steps) {
    0 => if steps.size == 1 { "There's no more to tell than this." } else { "You know all this." }
    1 => "You've only missed one thing."
    2..=4 => "Right, listen."
    5..=8 => "Ooh, you are behind."
    else => "Hook your leg round the chimney, love. This goes back a bit."
  }
}

fn in_full(story: Story, steps: [Step]) -> List<Text> {
  List.filled_by(steps.size, at => {
    plot = story.event(steps[at].id).plot
    match steps[at].known_from {
      none => "{link(story, steps, at)} {wording.telling(plot)}"
      some(source) if at > 0 and at == steps.size - 1 => upshot(plot, source)
      some(source) => reminder(plot, source)
    }
  })
}

// A fellow addict gets all the news in brief. The only reminders are of the target's own causes,
// and of the target, unless that's still on the screen.
fn headlines(story: Story, steps: [Step], target: EventId) -> List<Text> {
  needs_naming = steps.size == 1 or story.broadcast.last() != target
  steps.filter_map(step => {
    plot = story.event(step.id).plot
    source = step.known_from else return "{wording.gist(plot)}."
    is_wanted = if step.id == target {
      needs_naming
    } else {
      story.event(target).causes.has(step.id)
    }

    if is_wanted { reminder(plot, source) } else { none }
  })
}

fn reminder(plot: Plot, source: Source) -> Text {
  match source {
    :seen => "You saw how {wording.gist(plot)}."
    :told => "I told you how {wording.gist(plot)}."
  }
}

fn upshot(plot: Plot, source: Source) -> Text {
  match source {
    :seen => "And you saw the upshot: {wording.gist(plot)}."
    :told => "And as I told you, {wording.gist(plot)}."
  }
}

// She only says "then" or "so" of an event that the one before it caused.
fn link(story: Story, steps: [Step], at: Size) -> Text {
  if at == 0 { return "To begin with," }
  if not story.event(steps[at].id).causes.has(steps[at - 1].id) { return "Meanwhile," }
  follow_ons[(at - 1) % follow_ons.size]
}

fn strangers_to(story: Story, memory: Memory) -> List<Person> {
  met = memory.known.keys().flat_map(id => story.event(id).plot.people())
  Person.all.filter(person => not met.has(person))
}

// Says who each stranger is, the first time that there's room to after their name.
fn introduce(take line: Text, edit strangers: List<Person>) -> Text {
  for person in copy strangers {
    at = line.find_bytes("{person.called} ") else line.find_bytes("{person.called}.") else continue
    line.insert(at + person.called.size, " ({person.known_as})")
    strangers.retain(stranger => stranger != person)
  }

  line
}
