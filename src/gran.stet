// Gran's side of the conversation. She's only ever given the Story, which has no secrets in it.
import ./cast { Person }
import ./plot { Plot }
import ./recap { Memory, Source, Step, recap }
import ./said { an_aside_changes_nothing, are_words_for, lists_mystery, reads_as, says }
import ./standing { Fact, Report }
import ./story { EventId, Story }
import ./truth { is_true }
import ./wording

const follow_ons: List<Text> = ["Then", "So", "Next thing,", "After that,", "And then"]

// Gran takes you for one of these once you know so many events, and says so in `welcome`.
pub table Listener | knows: Size | welcome: Str {
  newcomer         | 0           | ""
  regular          | 20          | "You're getting quite the regular. You'll know who's who by now."
  addict           | 80          | "You're as bad as me now. You'll just be getting the headlines."
}

pub fn listener_with(memory: Memory) -> Listener {
  Listener.all.last_where(listener => memory.known.size >= listener.knows) else :newcomer
}

pub fn describe(person: Person) -> Text { "{person.called}: {person.known_as}." }

// Says how things stand, which tells you no scene, and then explains the report's scene.
pub fn give_report(story: Story, edit memory: Memory, report: Report) -> List<Text> {
  proved require report.is_true_of(story.plots())

  // The sentences come first, and you only learn what leads to the scene that she explains.
  claim result.size >= report.facts.size
    and every at, fact in report.facts { result[at] == "Gran: {fact.statement.sentence()}." }

  claim every id: EventId {
    memory.known.has(id)
      == ((old memory).known.has(id)
        or (report.scene is some(scene) and story.leads_to(id, story.broadcast[scene])))
  }

  sentences = report.facts.map(fact => "Gran: {fact.statement.sentence()}.")
  scene = report.scene else return sentences
  sentences + explain(story, edit memory, story.broadcast[scene])
}

// This isn't a recap, and tells you no scene.
pub fn list_facts(story: Story, memory: Memory, facts: [Fact]) -> List<Text> {
  proved require every fact in facts { is_true(fact, story.plots()) }

  claim result.size == facts.size + 1
    and every at, fact in facts { result[at + 1].starts_with("- {fact.statement.sentence()}") }

  heading: List<Text> = ["Gran: Here's how things stand."]
  heading + facts.map(fact => listed(story, memory, fact))
}

fn listed(story: Story, memory: Memory, fact: Fact) -> Text {
  sentence = fact.statement.sentence()
  scene = fact.scene else return "- {sentence}."
  if memory.known.has(story.broadcast[scene]) {
    "- {sentence} (scene {scene + 1})."
  } else {
    "- {sentence} (ask me about scene {scene + 1})."
  }
}

// This isn't a recap either, and tells you no scene.
pub fn list_mysteries(story: Story, memory: Memory) -> List<Text> {
  spec open = story.open_mysteries()

  // Rule 9: she says that there are none just if none is open.
  claim result.has("Gran: No mysteries just now. Give it five minutes.")
    == every scene in 0..story.broadcast.size { not story.is_open_mystery(scene) }

  // Rules 2 and 9: after her first line comes one for each open mystery, and nothing else.
  claim result.size == open.size + 1 and every at, scene in open {
    story.is_open_mystery(scene)
      and lists_mystery(
        result[at + 1],
        scene + 1,
        story.event(story.broadcast[scene]).plot,
        memory.known.has(story.broadcast[scene]),
      )
  }

  scenes = story.open_mysteries()
  if scenes.is_empty() {
    return ["Gran: No mysteries just now. Give it five minutes."]
  }

  heading: List<Text> = ["Gran: They're keeping us guessing."]
  heading + scenes.map(scene => mystery_line(story, memory, scene))
}

// Rule 2: she can't ask you to remember one that you neither saw nor were told.
fn mystery_line(story: Story, memory: Memory, scene: Size) -> Text {
  id = story.broadcast[scene]
  gist = wording.gist(story.event(id).plot)
  if memory.known.has(id) {
    "- Remember how {gist}? That was scene {scene + 1}."
  } else {
    "- {gist}. That was scene {scene + 1}."
  }
}

// Shouts up the recap of an event, a line for each step, and you remember it.
pub fn explain(story: Story, edit memory: Memory, target: EventId) -> List<Text> {
  require story.has_aired(target)

  spec plan =
    worth_saying(story, recap(story, old memory, target), target, listener_with(old memory))

  // Rules 2 and 4: after her first line come the steps, one to a line and in story order. Each is
  // worded as news or as a reminder according to what you knew. The other lines are just remarks.
  claim result.size > plan.size and is_in_order(plan) and every at, step in plan {
    story.leads_to(step.id, target)
      and says(result[at + 1], story.event(step.id).plot, (old memory).known.get(step.id))
  }

  claim every at, line in result { 1 <= at <= plan.size or line.starts_with("Gran: ") }

  // You learn just the causes that you were missing, and each has a line that tells it as news.
  claim every id: EventId {
    if story.leads_to(id, target) and not (old memory).known.has(id) {
      memory.known.get(id) == :told
        and any line in result { says(line, story.event(id).plot, none) }
    } else {
      memory.known.get(id) == (old memory).known.get(id)
    }
  }

  listener = listener_with(memory)
  var strangers = if listener == :newcomer { strangers_to(story, memory) } else { [] }
  steps = recap(story, memory, target)
  spoken = worth_saying(story, steps, target, listener)
  memory.hear(spoken)

  var lines: List<Text> = ["Gran: {preamble(steps)}"]
  for at in 0..spoken.size {
    invariant lines.size == at + 1 and lines[0].starts_with("Gran: ")
    invariant every done in 0..at {
      says(lines[done + 1], story.event(spoken[done].id).plot, spoken[done].known_from)
    }

    plain = if listener == :addict {
      headline(story, spoken[at])
    } else {
      in_full(story, spoken, at)
    }

    lines.push(introduce(plain, edit strangers))
  }

  // A name in "Ken's whippet" leaves no room for an aside.
  mentioned = spoken.flat_map(step => story.event(step.id).plot.people())
  left_over = strangers.filter(person => mentioned.has(person))
  lines.append(left_over.map(person => "Gran: {describe(person)}"))

  if story.is_unsolved(target) {
    lines.push("Gran: They haven't shown who's behind it. I've read ahead, but my lips are sealed.")
  } else if news_in(steps) > 0 {
    lines.push("Gran: {wording.opinion(story.event(target).plot)}")
  }

  lines
}

// A fellow addict gets all the news, but the only reminders are of the target's own causes, and of
// the target, unless that's still on the screen.
fn worth_saying(story: Story, steps: [Step], target: EventId, listener: Listener) -> List<Step> {
  claim every step in result { steps.has(step) }
  claim every step in steps {
    result.has(step)
      or (listener == :addict
        and step.known_from is not none
        and (step.id != target or story.broadcast.last() == target))
  }

  claim if is_in_order(steps) { is_in_order(result) }

  needs_naming = steps.size == 1 or story.broadcast.last() != target
  steps.filter(step => {
    if listener != :addict or step.known_from is none { return true }
    if step.id == target { needs_naming } else { story.event(target).causes.has(step.id) }
  })
}

spec fn is_in_order(steps: [Step]) -> Bool {
  every i in 0..steps.size {
    every j in i + 1..steps.size { steps[i].id < steps[j].id }
  }
}

fn news_in(steps: [Step]) -> Size { steps.count(step => step.known_from is none) }

fn preamble(steps: [Step]) -> Str {
  match news_in(steps) {
    0 => if steps.size == 1 { "There's no more to tell than this." } else { "You know all this." }
    1 => "You've only missed one thing."
    2..=4 => "Right, listen."
    5..=8 => "Ooh, you are behind."
    else => "Hook your leg round the chimney, love. This goes back a bit."
  }
}

fn in_full(story: Story, steps: [Step], at: Size) -> Text {
  require at < steps.size
  claim are_words_for(result, story.event(steps[at].id).plot, steps[at].known_from)

  plot = story.event(steps[at].id).plot
  match steps[at].known_from {
    none => "- {link(story, steps, at)} {wording.telling(plot)}"
    some(source) if at > 0 and at == steps.size - 1 => upshot(plot, source)
    some(source) => reminder(plot, source)
  }
}

fn headline(story: Story, step: Step) -> Text {
  claim are_words_for(result, story.event(step.id).plot, step.known_from)

  plot = story.event(step.id).plot
  if step.known_from is some(source) { reminder(plot, source) } else { "- {wording.gist(plot)}." }
}

fn reminder(plot: Plot, source: Source) -> Text {
  match source {
    :seen => "- You saw how {wording.gist(plot)}."
    :told => "- I told you how {wording.gist(plot)}."
  }
}

fn upshot(plot: Plot, source: Source) -> Text {
  match source {
    :seen => "- And you saw the upshot: {wording.gist(plot)}."
    :told => "- And as I told you, {wording.gist(plot)}."
  }
}

// She only says "then" or "so" of an event that the one before it caused.
fn link(story: Story, steps: [Step], at: Size) -> Text {
  if at == 0 { return "To begin with," }
  if not story.event(steps[at].id).causes.has(steps[at - 1].id) { return "Meanwhile," }
  follow_ons[(at - 1) % follow_ons.size]
}

fn strangers_to(story: Story, memory: Memory) -> List<Person> {
  met = memory.known.keys().flat_map(id => story.event(id).plot.people())
  Person.all.filter(person => not met.has(person))
}

// Says who each stranger is, the first time that there's room to after their name.
fn introduce(take line: Text, edit strangers: List<Person>) -> Text {
  claim reads_as(result, old line)

  for person in copy strangers {
    at = line.find_bytes("{person.called} ") else line.find_bytes("{person.called}.") else continue
    spec before = line
    line.insert(at + person.called.size, " ({person.known_as})")
    proof an_aside_changes_nothing(before, old line, line, person, at + person.called.size)
    strangers.retain(stranger => stranger != person)
  }

  line
}
