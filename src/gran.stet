// All that Gran says. She's only ever given the Story, which has no secrets in it.
import ./aerial { Picture }
import ./cast { Person }
import ./command { Shout }
import ./plot { Plot }
import ./pronouns
import ./question { Question }
import ./recap { Memory, Source, Step, recap }
import ./said {
  account_for, an_aside_changes_nothing, are_words_for, lists_mystery, reads_as, says,
}
import ./standing { Fact, Report }
import ./story { EventId, Position, Story, number_of }
import ./subject
import ./truth { is_true }
import ./wording

const cats_mother: Text = "Gran: Who's that, the cat's mother? Give me a name."
const only_guessing: Text = "Gran: I think I know the one you mean. If not, shout its scene number."
pub const goodbye: Text = "Gran: Mind the gutter. Same time tomorrow?"

const follow_ons: List<Text> = ["Then", "So", "Next thing,", "After that,", "And then"]

// Gran takes you for one of these once you know so many events, and says so in `welcome`.
pub table Listener | knows: Size | welcome: Str {
  newcomer         | 0           | ""
  regular          | 20          | "You're getting quite the regular. You'll know who's who by now."
  addict           | 80          | "You're as bad as me now. You'll just be getting the headlines."
}

pub fn listener_with(memory: Memory) -> Listener {
  Listener.all.last_where(listener => memory.known.size >= listener.knows) else :newcomer
}

pub fn on_finding_you(listener: Listener) -> Text { "Gran: {listener.welcome}" }

table looks(picture: Picture) -> Str {
  :clear   => "Clear as a bell. Don't breathe."
  :grainy  => "It's only a bit grainy."
  :rolling => "It's rolling like a ferry."
  :snow    => "It's all snow. I'm going by the hats."
}

pub fn on_first_seeing(picture: Picture) -> Text { "Gran: {looks(picture)}" }
pub fn on_a_knock(picture: Picture) -> Text { "Gran: Oi! {looks(picture)}" }

pub fn on_a_turn(picture: Picture, is_better: Bool) -> Text {
  verdict = if is_better { "Better!" } else { "Worse! Other way!" }
  "Gran: {verdict} {looks(picture)}"
}

pub fn reply(story: Story, edit memory: Memory, shout: Shout) -> List<Text> {
  claim account_for(result, story, old memory, memory)

  // The list of mysteries is all of her answer, and tells you no scene.
  claim if shout == :any_mysteries {
    result == list_mysteries(story, old memory) and identical(memory.known, (old memory).known)
  }

  // Rule 2: a mystery counts as listed just once she has listed it.
  claim every id: EventId {
    memory.listed.has(id)
      == ((old memory).listed.has(id)
        or (shout == :any_mysteries
          and any position in story.open_mysteries() { story.broadcast[position] == id }))
  }

  match shout {
    :ask(question) => answer(story, edit memory, question)
    :ask_about_scene(number) => match story.scene_numbered(number) {
      some(id) => explain(story, edit memory, id)
      none => ["Gran: They've not shown that one."]
    }
    :where_is(mention) => {
      person = pronouns.person_meant(story, memory, mention) else return [cats_mother]
      give_report(story, edit memory, standing.where_is(story.plots(), person))
    }
    :who_is_with(mention) => {
      person = pronouns.person_meant(story, memory, mention) else return [cats_mother]
      give_report(story, edit memory, standing.who_is_with(story.plots(), person))
    }
    :who_owns(place) => give_report(story, edit memory, standing.who_owns(story.plots(), place))
    :how_things_stand => list_facts(story, memory, standing.whole_street(story.plots()))
    :any_mysteries => {
      lines = list_mysteries(story, memory)
      memory.mark_listed(story.open_mysteries().map(position => story.broadcast[position]))
      lines
    }
    :what_next => ["Gran: I've read ahead, and wild horses wouldn't drag it out of me."]
    :who_is(mention) => match pronouns.people_meant(story, memory, mention) {
      some(people) => people.map(person => "Gran: {describe(person)}")
      none => [cats_mother]
    }
    :who_is_that => on_screen(story).map(person => "Gran: {describe(person)}")
    :unknown_name => ["Gran: You're thinking of the other channel. Shout for the cast."]
    :cast_list => Person.all.map(person => "- {describe(person)}")
    :what_else => match story.broadcast.last_where(id => not memory.known.has(id)) {
      some(id) => explain(story, edit memory, id)
      none => ["Gran: That's the lot. You know as much as I do."]
    }
    :unclear => ["Gran: You what? Ask me why, or shout for help."]
  }
}

// This is `reply` in a form that a claim can call.
pub fn replied(story: Story, take memory: Memory, shout: Shout) -> (List<Text>, Memory) {
  lines = reply(story, edit memory, shout)
  (lines, memory)
}

fn on_screen(story: Story) -> List<Person> {
  latest = story.broadcast.last() else panic("the serial has begun")
  story.event(latest).plot.people()
}

fn answer(story: Story, edit memory: Memory, question: Question) -> List<Text> {
  claim account_for(result, story, old memory, memory)

  // Rules 1 and 4: you learn all that leads to the question's subject, and nothing else.
  claim every id: EventId {
    memory.known.has(id)
      == ((old memory).known.has(id)
        or (subject.find(story, old memory, question).id() is some(target)
          and story.leads_to(id, target)))
  }

  // Rule 1: if she's guessing, that's the first thing that she says.
  claim if subject.find(story, old memory, question) is :best_guess(_) {
    result.first() == only_guessing
  }

  match subject.find(story, memory, question) {
    :event(id) => explain(story, edit memory, id)
    :best_guess(id) => [only_guessing] + explain(story, edit memory, id)
    :old_quarrel(id) => ["Gran: They've made it up since, mind."] + explain(story, edit memory, id)
    :other_way_round(id) => ["Gran: It's the other way round."] + explain(story, edit memory, id)
    :another_time(id) => ["Gran: That's not the one they're keeping us guessing about, mind."]
      + explain(story, edit memory, id)
    :nothing_shown => ["Gran: Not that they've shown."]
    :unclear_pronoun => [cats_mother]
  }
}

pub fn describe(person: Person) -> Text { "{person.called}: {person.known_as}." }

// Says how things stand, which tells you no scene, and then explains the report's scene.
fn give_report(story: Story, edit memory: Memory, report: Report) -> List<Text> {
  proved require report.is_true_of(story.plots())

  // The sentences come first, and you only learn what leads to the scene that she explains.
  claim result.size >= report.facts.size
    and every at, fact in report.facts { result[at] == "Gran: {fact.statement.sentence()}." }

  claim every id: EventId {
    memory.known.has(id)
      == ((old memory).known.has(id)
        or (report.position is some(position) and story.leads_to(id, story.broadcast[position])))
  }

  sentences = report.facts.map(fact => "Gran: {fact.statement.sentence()}.")
  position = report.position else return sentences
  sentences + explain(story, edit memory, story.broadcast[position])
}

// This isn't a recap, and tells you no scene.
fn list_facts(story: Story, memory: Memory, facts: [Fact]) -> List<Text> {
  proved require every fact in facts { is_true(fact, story.plots()) }

  claim result.size == facts.size + 1
    and every at, fact in facts { result[at + 1].starts_with("- {fact.statement.sentence()}") }

  heading: List<Text> = ["Gran: Here's how things stand."]
  heading + facts.map(fact => fact_line(story, memory, fact))
}

fn fact_line(story: Story, memory: Memory, fact: Fact) -> Text {
  sentence = fact.statement.sentence()
  position = fact.position else return "- {sentence}."
  if memory.known.has(story.broadcast[position]) {
    "- {sentence} (scene {number_of(position)})."
  } else {
    "- {sentence} (ask me about scene {number_of(position)})."
  }
}

// This isn't a recap either, and tells you no scene.
fn list_mysteries(story: Story, memory: Memory) -> List<Text> {
  spec open = story.open_mysteries()

  // Rule 9: she says that there are none just if none is open.
  claim result.has("Gran: No mysteries just now. Give it five minutes.")
    == every position in 0..story.broadcast.size { not story.is_open_mystery(position) }

  // Rules 2 and 9: after her first line comes one for each open mystery, and nothing else.
  claim result.size == open.size + 1 and every at, position in open {
    story.is_open_mystery(position)
      and lists_mystery(
        result[at + 1],
        position + 1,
        story.event(story.broadcast[position]).plot,
        memory.known.has(story.broadcast[position]),
      )
  }

  positions = story.open_mysteries()
  if positions.is_empty() {
    return ["Gran: No mysteries just now. Give it five minutes."]
  }

  heading: List<Text> = ["Gran: They're keeping us guessing."]
  heading + positions.map(position => mystery_line(story, memory, position))
}

// Rule 2: she can't ask you to remember one that you neither saw nor were told.
fn mystery_line(story: Story, memory: Memory, position: Position) -> Text {
  id = story.broadcast[position]
  gist = wording.gist(story.event(id).plot)
  if memory.known.has(id) {
    "- Remember how {gist}? That was scene {number_of(position)}."
  } else {
    "- {gist}. That was scene {number_of(position)}."
  }
}

// Shouts up the recap of an event, a line for each step, and you remember it.
fn explain(story: Story, edit memory: Memory, target: EventId) -> List<Text> {
  require story.has_aired(target)

  spec plan =
    worth_saying(story, recap(story, old memory, target), target, listener_with(old memory))

  // Rules 2 and 4: after her first line come the steps, one to a line and in story order. Each is
  // worded as news or as a reminder according to what you knew. The other lines are just remarks.
  claim result.size > plan.size and is_in_order(plan) and every at, step in plan {
    story.leads_to(step.id, target)
      and says(result[at + 1], story.event(step.id).plot, (old memory).known.get(step.id))
  }

  claim every at, line in result { 1 <= at <= plan.size or line.starts_with("Gran: ") }

  // You learn just the causes that you were missing, and each has a line that tells it as news.
  claim every id: EventId {
    if story.leads_to(id, target) and not (old memory).known.has(id) {
      memory.known.get(id) == :told
        and any line in result { says(line, story.event(id).plot, none) }
    } else {
      memory.known.get(id) == (old memory).known.get(id)
    }
  }

  listener = listener_with(memory)
  var strangers = if listener == :newcomer { strangers_to(story, memory) } else { [] }
  steps = recap(story, memory, target)
  spoken = worth_saying(story, steps, target, listener)
  memory.mark_told(spoken)

  var lines: List<Text> = ["Gran: {preamble(steps)}"]
  for at in 0..spoken.size {
    invariant lines.size == at + 1 and lines[0].starts_with("Gran: ")
    invariant every done in 0..at {
      says(lines[done + 1], story.event(spoken[done].id).plot, spoken[done].known_from)
    }

    plain = if listener == :addict {
      headline(story, spoken[at])
    } else {
      in_full(story, spoken, at)
    }

    lines.push(introduce(plain, edit strangers))
  }

  // A name in "Ken's whippet" leaves no room for an aside.
  mentioned = spoken.flat_map(step => story.event(step.id).plot.people())
  left_over = strangers.filter(person => mentioned.has(person))
  lines.append(left_over.map(person => "Gran: {describe(person)}"))

  if story.is_unsolved(target) {
    lines.push("Gran: They haven't shown who's behind it. I've read ahead, but my lips are sealed.")
  } else if news_in(steps) > 0 {
    lines.push("Gran: {wording.opinion(story.event(target).plot)}")
  }

  lines
}

// A fellow addict gets all the news, but the only reminders are of the target's own causes, and of
// the target, unless that's still on the screen.
fn worth_saying(story: Story, steps: [Step], target: EventId, listener: Listener) -> List<Step> {
  claim every step in result { steps.has(step) }
  claim every step in steps {
    result.has(step)
      or (listener == :addict
        and step.known_from is not none
        and (step.id != target or story.broadcast.last() == target))
  }

  claim if is_in_order(steps) { is_in_order(result) }

  needs_naming = steps.size == 1 or story.broadcast.last() != target
  steps.filter(step => {
    if listener != :addict or step.known_from is none { return true }
    if step.id == target { needs_naming } else { story.event(target).causes.has(step.id) }
  })
}

spec fn is_in_order(steps: [Step]) -> Bool {
  every i in 0..steps.size {
    every j in i + 1..steps.size { steps[i].id < steps[j].id }
  }
}

fn news_in(steps: [Step]) -> Size { steps.count(step => step.known_from is none) }

fn preamble(steps: [Step]) -> Str {
  match news_in(steps) {
    0 => if steps.size == 1 { "There's no more to tell than this." } else { "You know all this." }
    1 => "You've only missed one thing."
    2..=4 => "Right, listen."
    5..=8 => "Ooh, you are behind."
    else => "Hook your leg round the chimney, love. This goes back a bit."
  }
}

fn in_full(story: Story, steps: [Step], at: Size) -> Text {
  require at < steps.size
  claim are_words_for(result, story.event(steps[at].id).plot, steps[at].known_from)

  plot = story.event(steps[at].id).plot
  match steps[at].known_from {
    none => "- {link(story, steps, at)} {wording.telling(plot)}"
    some(source) if at > 0 and at == steps.size - 1 => upshot(plot, source)
    some(source) => reminder(plot, source)
  }
}

fn headline(story: Story, step: Step) -> Text {
  claim are_words_for(result, story.event(step.id).plot, step.known_from)

  plot = story.event(step.id).plot
  if step.known_from is some(source) { reminder(plot, source) } else { "- {wording.gist(plot)}." }
}

fn reminder(plot: Plot, source: Source) -> Text {
  match source {
    :seen => "- You saw how {wording.gist(plot)}."
    :told => "- I told you how {wording.gist(plot)}."
  }
}

fn upshot(plot: Plot, source: Source) -> Text {
  match source {
    :seen => "- And you saw the upshot: {wording.gist(plot)}."
    :told => "- And as I told you, {wording.gist(plot)}."
  }
}

// She only says "then" or "so" of an event that the one before it caused.
fn link(story: Story, steps: [Step], at: Size) -> Text {
  if at == 0 { return "To begin with," }
  if not story.event(steps[at].id).causes.has(steps[at - 1].id) { return "Meanwhile," }
  follow_ons[(at - 1) % follow_ons.size]
}

fn strangers_to(story: Story, memory: Memory) -> List<Person> {
  met = memory.known.keys().flat_map(id => story.event(id).plot.people())
  Person.all.filter(person => not met.has(person))
}

// Says who each stranger is, the first time that there's room to after their name.
fn introduce(take line: Text, edit strangers: List<Person>) -> Text {
  claim reads_as(result, old line)

  for person in copy strangers {
    at = line.find_bytes("{person.called} ") else line.find_bytes("{person.called}.") else continue
    spec before = line
    line.insert(at + person.called.size, " ({person.known_as})")
    proof an_aside_changes_nothing(before, old line, line, person, at + person.called.size)
    strangers.retain(stranger => stranger != person)
  }

  line
}
