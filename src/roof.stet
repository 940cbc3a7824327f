// An evening on the roof. It takes a line at a time, and answers with paragraphs. It runs the
// serial and the aerial, and leaves all that Gran says to `gran`.
import random
import ./aerial { Aerial, Way }
import ./command { Command }
import ./gran
import ./plot { Plot }
import ./recap { Memory }
import ./said { account_for }
import ./serial { Serial }
import ./story { EventId, Story }
import ./wording

pub type Roof {
  serial: Serial,
  aerial: Aerial,
  memory: Memory,
  rng: random.Rng,
  pub readonly has_climbed_down: Bool = false,
}
  // Rule 3: you only know what has aired.
  claim every id, _ in @memory.known { @serial.story.has_aired(id) }

const fewest_scenes_before_you_arrive = 30

const instructions: List<Text> = [
  "left, right: turn the aerial. The better the picture, the less you miss.",
  "wait, or an empty line: hold it still and watch.",
  "why? or what did I miss?: have Gran explain the latest scene.",
  "what else?: hear about the last scene that you missed.",
  "Or shout your own: why is she angry with him? why did Ken leave? who did it?",
  "what about the pub? who is Bev? what happened in scene 12?",
  "how do things stand? where is Ken? who is Ken with? who owns the pub?",
  "any mysteries?: hear what they're keeping us guessing about.",
  "cast, help, quit: see who's who, see this again, or climb down.",
]

const distractions: List<Text> = [
  "wrestling with a wing nut",
  "with a spanner in your teeth",
  "staring down a seagull",
  "hanging on to the chimney",
  "wiping the skylight with your sleeve",
  "chasing a washer along the gutter",
  "waving back at next door",
]

const mishaps: List<Text> = [
  "A gust swings the aerial round.",
  "A fat pigeon lands on one end of the aerial.",
  "You sneeze, and the aerial slips.",
]

spec fn Roof.has_seen_the_latest(self) -> Bool {
  @serial.story.broadcast.last() is some(id) and @memory.known.get(id) == :seen
}

// The serial has a generator to itself, so a seed tells the same story whatever you do.
pub fn Roof.new(seed: Int) -> Roof {
  claim result.memory.known.is_empty() and result.memory.listed.is_empty()

  var serial = Serial.new(random.stream(seed, 0)), rng = random.stream(seed, 1)
  for _ in 0..fewest_scenes_before_you_arrive { _ = serial.advance() }
  Roof { serial, aerial: Aerial.new(edit rng), memory: Memory.new(), rng }
}

pub fn Roof.climb_up(edit self) -> List<Text> {
  claim account_for(result, @serial.story, old @memory, @memory)
  claim @has_seen_the_latest()

  welcome: List<Text> = [
    "WHAT DID I MISS",
    "You're on Gran's roof, seeing to the aerial. Through the skylight you can",
    "make out a corner of her television, where Cinder Street has already begun.",
    "",
  ]

  var first = @serial.advance()
  while not is_hook(@serial.story.event(first).plot) { first = @serial.advance() }

  welcome + instructions + ["", gran.on_first_seeing(@aerial.picture()), @catch_scene(first)]
}

// The first scene that you catch makes you wonder why she's angry with him.
fn is_hook(plot: Plot) -> Bool {
  plot.beat == :row and plot.who.sex == :female and plot.whom?.sex == :male
}

pub fn Roof.respond(edit self, line: Str) -> List<Text> {
  claim account_for(result, @serial.story, old @memory, @memory)
  claim @serial.story.broadcast == old @serial.story.broadcast or @has_seen_the_latest()
  claim command.parse(line) == :shout(:any_mysteries) or @memory.listed == old @memory.listed

  // Rule 10: you only climb down if you ask to.
  claim @has_climbed_down == (old @has_climbed_down or command.parse(line) == :quit)

  before = gran.listener_with(@memory)
  var lines = @carry_out(command.parse(line))
  after = gran.listener_with(@memory)
  if after != before { lines.push(gran.on_finding_you(after)) }
  lines
}

fn Roof.carry_out(edit self, order: Command) -> List<Text> {
  claim account_for(result, @serial.story, old @memory, @memory)
  claim @serial.story.broadcast == old @serial.story.broadcast or @has_seen_the_latest()
  claim @has_climbed_down == (old @has_climbed_down or order == :quit)
  claim order == :shout(:any_mysteries) or @memory.listed == old @memory.listed

  // Rule 3: if the serial doesn't run on, only what has aired and what you know decide the answer.
  claim order is :turn(_) | :wait or identical(@serial.story, old @serial.story)
  claim if order is :shout(shout) {
    identical((result, @memory), gran.replied(old @serial.story, old @memory, shout))
  }

  claim if order is :help | :quit { identical(@memory, old @memory) }
  claim if order == :help { result == instructions }
  claim if order == :quit { result == leave_taking(old @serial.story, old @memory) }

  match order {
    :turn(way) => [@turn(way)] + @watch()
    :wait => @watch() + @weather()
    :shout(shout) => gran.reply(@serial.story, edit @memory, shout)
    :help => instructions
    :quit => {
      @has_climbed_down = true
      leave_taking(@serial.story, @memory)
    }
  }
}

// Rule 3: take two evenings on which the same has aired, and you know the same. Whatever secrets
// the writers hold in each, a line that doesn't run the serial on gets the same answer in both.
pub fn secrets_make_no_difference(edit one: Roof, edit other: Roof, line: Str) -> ProofOnly<Bool>
    fails nothing {
  claim result

  if command.parse(line) is :turn(_) | :wait { return proof_only(true) }
  spec began_alike = are_alike_to_a_viewer(one, other)
  lines = one.respond(line)
  other_lines = other.respond(line)
  proof_only(not began_alike or (lines == other_lines and are_alike_to_a_viewer(one, other)))
}

spec fn are_alike_to_a_viewer(one: Roof, other: Roof) -> Bool {
  identical(one.serial.story, other.serial.story) and identical(one.memory, other.memory)
}

fn Roof.turn(edit self, way: Way) -> Text {
  before = @aerial.notches_off()
  @aerial.turn(way)
  gran.on_a_turn(@aerial.picture(), is_better: @aerial.notches_off() < before)
}

// The serial runs on until you next catch a scene.
fn Roof.watch(edit self) -> List<Text> {
  claim account_for(result, @serial.story, old @memory, @memory)
  claim @has_seen_the_latest()

  var lines = List<Text>()
  picture = @aerial.picture()
  missed = @rng.between(picture.fewest_missed, picture.most_missed)
  for _ in 0..missed { _ = @serial.advance() }
  if missed > 0 {
    lines.push("(You miss {missed.with_noun("scene", "scenes")}, {@any_of(distractions)}.)")
  }

  lines.push(@catch_scene(@serial.advance()))
  lines
}

// This only follows a wait, so that a clear picture isn't lost in the turn that finds it.
fn Roof.weather(edit self) -> List<Text> {
  if not @aerial.suffer_weather(edit @rng) { return [] }
  ["({@any_of(mishaps)})", gran.on_a_knock(@aerial.picture())]
}

fn Roof.catch_scene(edit self, id: EventId) -> Text {
  proved require @serial.story.broadcast.last() == id and not @memory.known.has(id)

  claim account_for([result], @serial.story, old @memory, @memory)
  claim @memory.known.get(id) == :seen

  @memory.mark_seen(id)
  "Scene {@serial.story.broadcast.size}: {wording.scene(@serial.story.event(id).plot)}"
}

fn leave_taking(story: Story, memory: Memory) -> List<Text> {
  seen = memory.known.values().count(source => source == :seen)
  told = memory.known.size - seen
  [gran.goodbye, "(Of {story.broadcast.size} scenes, you saw {seen} and were told {told}.)"]
}

fn Roof.any_of(edit self, choices: [Text]) -> Text {
  @rng.choice(choices) else panic("there are choices")
}
