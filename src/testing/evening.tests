// Evenings on the roof, with a real serial.
import ../command { Shout }
import ../pronouns
import ../question { Question }
import ../roof { Roof, memory_on, story_on }
import ../story { EventId }
import ../subject
import ./chart { Answer, Chart }
import ./ledger { Ledger }
import ./staging { id_of }

// The tests spell out Gran's words for themselves, so that a slip in hers shows.
pub const not_shown: Text = "Gran: Not that they've shown."
pub const not_that_one: Text = "Gran: That's not the one they're keeping us guessing about, mind."
pub const owning_up: Text = "Gran: I think I know the one you mean. If not, shout its scene number."
pub const no_such_scene: Text = "Gran: They've not shown that one."
pub const cats_mother: Text = "Gran: Who's that, the cat's mother? Give me a name."
pub const other_channel: Text = "Gran: You're thinking of the other channel. Shout for the cast."
pub const you_what: Text = "Gran: You what? Ask me why, or shout for help."
pub const keeping_us_guessing: Text = "Gran: They're keeping us guessing."
pub const no_mysteries: Text = "Gran: No mysteries just now. Give it five minutes."

pub const lips_are_sealed: Text =
  "Gran: They haven't shown who's behind it. I've read ahead, but my lips are sealed."

pub fn times(count: Size, line: Str) -> List<Text> { List.filled(count, Text(line)) }
pub fn waits(count: Size) -> List<Text> { times(count, "wait") }

// You've climbed up, and typed these lines.
pub fn evening(seed: Int, lines: [Text] = []) -> Roof {
  var roof = Roof.new(seed)
  _ = roof.climb_up()
  for line in lines { _ = roof.respond(line) }
  roof
}

// What Gran says to the last of the lines.
pub fn answer_after(seed: Int, lines: [Text]) -> List<Text> {
  var roof = evening(seed, lines[..lines.size - 1])
  roof.respond(lines[lines.size - 1])
}

// An evening with a ledger of all that has been printed.
pub data OnRecord { roof: Roof, ledger: Ledger }

pub fn OnRecord.new(seed: Int) -> OnRecord {
  var roof = Roof.new(seed), ledger = Ledger {}
  welcome = roof.climb_up()
  ledger.read(story_on(roof), welcome, none)
  OnRecord { roof, ledger }
}

// Responds, and checks the answer and your memory against the ledger.
pub fn OnRecord.respond(edit self, line: Str) -> List<Text> {
  target = @target_of(line)
  lines = @roof.respond(line)
  @ledger.read(story_on(@roof), lines, target)
  expect @agrees()
  lines
}

pub fn OnRecord.agrees(self) -> Bool { memory_on(@roof).known == @ledger.known }

// The event that a line is about. Which one a question means is left to `subject.find`.
pub fn OnRecord.target_of(self, line: Str) -> EventId? {
  story = story_on(@roof)
  :shout(shout) = command.parse(line) else return none
  match shout {
    :ask_about_scene(number) => try story.broadcast.get(number - 1)
    :what_else => try story.broadcast.last_where(id => not @ledger.known.has(id))
    :ask(question) if question == Question {} => try story.broadcast.last()
    :ask(question) => id_of(subject.find(story, memory_on(@roof), question))
    else => story.broadcast[(try (try charted(@roof, shout)).number) - 1]
  }
}

// What the chart says, if it's a question about how things stand.
fn charted(roof: Roof, shout: Shout) -> Answer? {
  (story, memory) = (story_on(roof), memory_on(roof))
  match shout {
    :where_is(mention) =>
      Chart.of(story).where_is(try pronouns.person_meant(story, memory, mention))
    :who_is_with(mention) =>
      Chart.of(story).who_is_with(try pronouns.person_meant(story, memory, mention))
    :who_owns(place) => Chart.of(story).who_owns(place)
    else => none
  }
}
