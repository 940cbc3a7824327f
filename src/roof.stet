// An evening on the roof. It takes a line at a time, and answers with paragraphs.
import random
import ./aerial { Aerial, Way }
import ./cast { Person }
import ./command { Command }
import ./gran
import ./plot { Plot }
import ./pronouns
import ./question { Question }
import ./recap { Memory }
import ./said { says }
import ./serial { Serial }
import ./standing
import ./story { EventId, Story }
import ./subject
import ./wording

pub type Roof {
  serial: Serial,
  aerial: Aerial,
  memory: Memory,
  rng: random.Rng,
  pub readonly has_climbed_down: Bool = false,
}
  // Rule 3: you only know what has aired.
  claim every id, _ in @memory.known { @serial.story.has_aired(id) }

const fewest_scenes_before_you_arrive = 30

const cats_mother: Text = "Gran: Who's that, the cat's mother? Give me a name."
const only_guessing: Text = "Gran: I think I know the one you mean. If not, shout its scene number."

const instructions: List<Text> = [
  "left, right: turn the aerial. The better the picture, the less you miss.",
  "wait, or an empty line: hold it still and watch.",
  "why? or what did I miss?: have Gran explain the latest scene.",
  "what else?: hear about the last scene that you missed.",
  "Or shout your own: why is she angry with him? why did Ken leave? who did it?",
  "what about the pub? who is Bev? what happened in scene 12?",
  "how do things stand? where is Ken? who is Ken with? who owns the pub?",
  "any mysteries?: hear what they're keeping us guessing about.",
  "cast, help, quit: see who's who, see this again, or climb down.",
]

const distractions: List<Text> = [
  "wrestling with a wing nut",
  "with a spanner in your teeth",
  "staring down a seagull",
  "hanging on to the chimney",
  "wiping the skylight with your sleeve",
  "chasing a washer along the gutter",
  "waving back at next door",
]

const mishaps: List<Text> = [
  "A gust swings the aerial round.",
  "A fat pigeon lands on one end of the aerial.",
  "You sneeze, and the aerial slips.",
]

// Rule 2: your memory changes only by what these lines show you or tell you.
spec fn account_for(lines: [Text], story: Story, before: Memory, after: Memory) -> Bool {
  every id: EventId {
    after.known.get(id) == before.known.get(id)
      or (story.has_aired(id) and not before.known.has(id) and match after.known.get(id) {
        some(:seen) => story.broadcast.last() == id
          and any line in lines { shows(line, story.broadcast.size, story.event(id).plot) }
        some(:told) => any line in lines { says(line, story.event(id).plot, none) }
        none => false
      })
  }
}

spec fn shows(line: [u8], number: Size, plot: Plot) -> Bool {
  line == "Scene {number}: {wording.scene(plot)}"
}

spec fn Roof.has_seen_the_latest(self) -> Bool {
  @serial.story.broadcast.last() is some(id) and @memory.known.get(id) == :seen
}

// The serial has a generator to itself, so a seed tells the same story whatever you do.
pub fn Roof.new(seed: Int) -> Roof {
  claim result.memory.known.is_empty() and result.memory.listed.is_empty()

  var serial = Serial.new(random.stream(seed, 0)), rng = random.stream(seed, 1)
  for _ in 0..fewest_scenes_before_you_arrive { _ = serial.advance() }
  Roof { serial, aerial: Aerial.new(edit rng), memory: Memory.new(), rng }
}

pub fn Roof.climb_up(edit self) -> List<Text> {
  claim account_for(result, @serial.story, old @memory, @memory)
  claim @has_seen_the_latest()

  welcome: List<Text> = [
    "WHAT DID I MISS",
    "You're on Gran's roof, seeing to the aerial. Through the skylight you can",
    "make out a corner of her television, where Cinder Street has already begun.",
    "",
  ]

  var first = @serial.advance()
  while not is_hook(@serial.story.event(first).plot) { first = @serial.advance() }

  welcome + instructions + ["", "Gran: {@aerial.picture().looks}", @catch_scene(first)]
}

// The first scene that you catch makes you wonder why she's angry with him.
fn is_hook(plot: Plot) -> Bool {
  plot.beat == :row and plot.who.sex == :female and plot.whom?.sex == :male
}

pub fn Roof.respond(edit self, line: Str) -> List<Text> {
  claim account_for(result, @serial.story, old @memory, @memory)
  claim @serial.story.broadcast == old @serial.story.broadcast or @has_seen_the_latest()
  claim command.parse(line) == :any_mysteries or @memory.listed == old @memory.listed

  // Rule 10: you only climb down if you ask to.
  claim @has_climbed_down == (old @has_climbed_down or command.parse(line) == :quit)

  before = gran.listener_with(@memory)
  var lines = @carry_out(command.parse(line))
  after = gran.listener_with(@memory)
  if after != before { lines.push("Gran: {after.welcome}") }
  lines
}

fn Roof.carry_out(edit self, order: Command) -> List<Text> {
  claim account_for(result, @serial.story, old @memory, @memory)
  claim @serial.story.broadcast == old @serial.story.broadcast or @has_seen_the_latest()
  claim @has_climbed_down == (old @has_climbed_down or order == :quit)
  claim order == :any_mysteries or @memory.listed == old @memory.listed
  claim if order is not :turn(_) | :wait {
    identical(@serial.story, old @serial.story)
      and identical((result, @memory), replied(old @serial.story, old @memory, order))
  }

  match order {
    :turn(way) => [@turn(way)] + @watch()
    :wait => @watch() + @weather()
    else => {
      if order == :quit { @has_climbed_down = true }
      reply(@serial.story, edit @memory, order)
    }
  }
}

// Rule 3: take two evenings on which the same has aired, and you know the same. Whatever secrets
// the writers hold in each, a line that doesn't run the serial on gets the same answer in both.
pub fn secrets_make_no_difference(edit one: Roof, edit other: Roof, line: Str) -> ProofOnly<Bool>
    fails nothing {
  claim result

  if command.parse(line) is :turn(_) | :wait { return proof_only(true) }
  spec began_alike = are_alike_to_a_viewer(one, other)
  lines = one.respond(line)
  other_lines = other.respond(line)
  proof_only(not began_alike or (lines == other_lines and are_alike_to_a_viewer(one, other)))
}

spec fn are_alike_to_a_viewer(one: Roof, other: Roof) -> Bool {
  identical(one.serial.story, other.serial.story) and identical(one.memory, other.memory)
}

// Answers whatever takes no time. It isn't given the Serial, which holds the secrets.
fn reply(story: Story, edit memory: Memory, order: Command) -> List<Text> {
  claim account_for(result, story, old memory, memory)

  // The list of mysteries is all of her answer, and tells you no scene.
  claim if order == :any_mysteries {
    result == gran.list_mysteries(story, old memory) and identical(memory.known, (old memory).known)
  }

  // Rule 2: a mystery counts as listed just once she has listed it.
  claim every id: EventId {
    memory.listed.has(id)
      == ((old memory).listed.has(id)
        or (order == :any_mysteries
          and any scene in story.open_mysteries() { story.broadcast[scene] == id }))
  }

  match order {
    :turn(_) | :wait => panic("that takes time")
    :ask(question) => answer(story, edit memory, question)
    :ask_about_scene(number) => match story.broadcast.get(number - 1) {
      some(id) => gran.explain(story, edit memory, id)
      none => ["Gran: They've not shown that one."]
    }
    :where_is(mention) => {
      person = pronouns.person_meant(story, memory, mention) else return [cats_mother]
      gran.give_report(story, edit memory, standing.where_is(story.plots(), person))
    }
    :who_is_with(mention) => {
      person = pronouns.person_meant(story, memory, mention) else return [cats_mother]
      gran.give_report(story, edit memory, standing.who_is_with(story.plots(), person))
    }
    :who_owns(place) =>
      gran.give_report(story, edit memory, standing.who_owns(story.plots(), place))
    :how_things_stand => gran.list_facts(story, memory, standing.whole_street(story.plots()))
    :any_mysteries => {
      lines = gran.list_mysteries(story, memory)
      memory.hear_of(story.open_mysteries().map(scene => story.broadcast[scene]))
      lines
    }
    :what_next => ["Gran: I've read ahead, and wild horses wouldn't drag it out of me."]
    :who_is(mention) => match pronouns.people_meant(story, memory, mention) {
      some(people) => people.map(person => "Gran: {gran.describe(person)}")
      none => [cats_mother]
    }
    :who_is_that => on_screen(story).map(person => "Gran: {gran.describe(person)}")
    :unknown_name => ["Gran: You're thinking of the other channel. Shout for the cast."]
    :cast_list => Person.all.map(person => "- {gran.describe(person)}")
    :what_else => match story.broadcast.last_where(id => not memory.known.has(id)) {
      some(id) => gran.explain(story, edit memory, id)
      none => ["Gran: That's the lot. You know as much as I do."]
    }
    :help => instructions
    :quit => ["Gran: Mind the gutter. Same time tomorrow?", tally(story, memory)]
    :unclear => ["Gran: You what? Ask me why, or shout for help."]
  }
}

// This is `reply` in a form that a claim can call.
fn replied(story: Story, take memory: Memory, order: Command) -> (List<Text>, Memory) {
  lines = reply(story, edit memory, order)
  (lines, memory)
}

fn on_screen(story: Story) -> List<Person> {
  latest = story.broadcast.last() else panic("the serial has begun")
  story.event(latest).plot.people()
}

fn answer(story: Story, edit memory: Memory, question: Question) -> List<Text> {
  claim account_for(result, story, old memory, memory)

  // Rules 1 and 4: you learn all that leads to the question's subject, and nothing else.
  claim every id: EventId {
    memory.known.has(id)
      == ((old memory).known.has(id)
        or (subject.find(story, old memory, question).id() is some(target)
          and story.leads_to(id, target)))
  }

  // Rule 1: if she's guessing, that's the first thing that she says.
  claim if subject.find(story, old memory, question) is :best_guess(_) {
    result.first() == only_guessing
  }

  match subject.find(story, memory, question) {
    :event(id) => gran.explain(story, edit memory, id)
    :best_guess(id) => [only_guessing] + gran.explain(story, edit memory, id)
    :old_quarrel(id) =>
      ["Gran: They've made it up since, mind."] + gran.explain(story, edit memory, id)
    :other_way_round(id) =>
      ["Gran: It's the other way round."] + gran.explain(story, edit memory, id)
    :another_time(id) => ["Gran: That's not the one they're keeping us guessing about, mind."]
      + gran.explain(story, edit memory, id)
    :nothing_shown => ["Gran: Not that they've shown."]
    :unclear_pronoun => [cats_mother]
  }
}

fn Roof.turn(edit self, way: Way) -> Text {
  before = @aerial.notches_off()
  @aerial.turn(way)
  verdict = if @aerial.notches_off() < before { "Better!" } else { "Worse! Other way!" }
  "Gran: {verdict} {@aerial.picture().looks}"
}

// The serial runs on until you next catch a scene.
fn Roof.watch(edit self) -> List<Text> {
  claim account_for(result, @serial.story, old @memory, @memory)
  claim @has_seen_the_latest()

  var lines = List<Text>()
  picture = @aerial.picture()
  missed = @rng.between(picture.fewest_missed, picture.most_missed)
  for _ in 0..missed { _ = @serial.advance() }
  if missed > 0 {
    lines.push("(You miss {missed.with_noun("scene", "scenes")}, {@any_of(distractions)}.)")
  }

  lines.push(@catch_scene(@serial.advance()))
  lines
}

// This only follows a wait, so that a clear picture isn't lost in the turn that finds it.
fn Roof.weather(edit self) -> List<Text> {
  if not @aerial.suffer_weather(edit @rng) { return [] }
  ["({@any_of(mishaps)})", "Gran: Oi! {@aerial.picture().looks}"]
}

fn Roof.catch_scene(edit self, id: EventId) -> Text {
  proved require @serial.story.broadcast.last() == id and not @memory.known.has(id)

  claim account_for([result], @serial.story, old @memory, @memory)
  claim @memory.known.get(id) == :seen

  @memory.see(id)
  "Scene {@serial.story.broadcast.size}: {wording.scene(@serial.story.event(id).plot)}"
}

fn tally(story: Story, memory: Memory) -> Text {
  seen = memory.known.values().count(source => source == :seen)
  told = memory.known.size - seen
  "(Of {story.broadcast.size} scenes, you saw {seen} and were told {told}.)"
}

fn Roof.any_of(edit self, choices: [Text]) -> Text {
  @rng.choice(choices) else panic("there are choices")
}
