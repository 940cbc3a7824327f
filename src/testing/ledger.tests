// What a player knows from the printed lines, kept without the program's Memory or its search. Two
// events may have the same words, so it goes by their ids: a scene's comes from its number, and
// those in a recap from their places among the causes of what was asked about.
import ../cast { Person }
import ../recap { Source }
import ../story { EventId, Story }
import ../wording

pub data Ledger {
  known: Map<EventId, Source> = Map(),

  // How many steps of recaps had the gist of another event, which you knew differently.
  lookalikes: Size = 0,
}

pub fn without_introductions(take line: Text) -> Text {
  for person in Person.all { line = line.replace(" ({person.known_as})", "") }
  line
}

// `target` is the event that the lines should explain, if there is one.
pub fn Ledger.read(edit self, story: Story, lines: [Text], target: EventId?) {
  for line in lines {
    (number, some(scene)) =
      (line.strip_prefix("Scene ") else continue).cut_text(": ") else panic("it has words")
    id = story.broadcast[(number.to_int() else panic("it has a number")) - 1]
    expect scene == wording.scene(story.event(id).plot) and not @known.has(id)
    @known[id] = :seen
  }

  if lines.any(line => line.starts_with("Gran: ") and line.contains("keeping us guessing")) {
    expect @known.any((id, _) => story.is_unsolved(id))
  }

  printed = lines.filter(line => line.starts_with("- ")).map(line => without_introductions(line))
  due: List<EventId> = if target is some(id) { @due_for(story, id) } else { [] }
  expect printed.size == due.size
  for at, id in due {
    expect @ways_to_say(story, id).has(printed[at])
    if @has_lookalike(story, id) { @lookalikes += 1 }
  }

  for id in due { _ = @known.get_or_insert(id, :told) }
}

// Follows every path back from the event, as far as it has aired.
fn history_of(story: Story, id: EventId) -> List<EventId> {
  event = story.events[id] else return []
  event.causes.flat_map(cause => history_of(story, cause)) + [id]
}

fn Ledger.is_addict(self) -> Bool { @known.size >= 80 }

// The events that the recap has to have a line for, by the rules in NOTES.md.
fn Ledger.due_for(self, story: Story, target: EventId) -> List<EventId> {
  history = Set.of(history_of(story, target)).keys().sorted()
  news = history.filter(id => not @known.has(id))
  explained: List<EventId> = if @is_addict() { [target] } else { news + [target] }
  is_on_screen = history.size > 1 and story.broadcast.last() == target
  history.filter(id => {
    news.has(id)
      or explained.any(effect => story.event(effect).causes.has(id))
      or (id == target and not (@is_addict() and is_on_screen))
  })
}

const openings: List<Text> = [
  "To begin with,", "Meanwhile,", "Then", "So", "Next thing,", "After that,", "And then",
]

fn Ledger.ways_to_say(self, story: Story, id: EventId) -> List<Text> {
  plot = story.event(id).plot
  gist = wording.gist(plot)
  match @known.get(id) {
    some(:seen) => ["- You saw how {gist}.", "- And you saw the upshot: {gist}."]
    some(:told) => ["- I told you how {gist}.", "- And as I told you, {gist}."]
    none if @is_addict() => ["- {gist}."]
    none => openings.map(opening => "- {opening} {wording.telling(plot)}")
  }
}

fn Ledger.has_lookalike(self, story: Story, id: EventId) -> Bool {
  plot = story.event(id).plot
  @known.any((other, source) => {
    like = story.event(other).plot
    source != @known.get(id) and like.beat == plot.beat and wording.gist(like) == wording.gist(plot)
  })
}
