// Reads a line that the player typed.
import unicode
import ./aerial { Way }
import ./cast { Person, Place, Sex }
import ./mention { Mention, Parties }
import ./phrase
import ./plot { Beat }
import ./question { Question }
import ./scripts { script }
import ./topic { Topic }

pub type Command = turn(Way) | wait | shout(Shout) | help | quit

// What you can shout down for Gran to answer. None of it takes any time.
pub type Shout =
  | ask(Question)
  | ask_about_scene(number: Int)
  | where_is(Mention)
  | who_is_with(Mention)
  | who_owns(Place)
  | how_things_stand
  | any_mysteries
  | what_else
  | what_next
  | who_is(Mention)
  | who_is_that
  | unknown_name
  | cast_list
  | unclear

const question_words: List<Text> = [
  "why", "what", "how", "who", "eh", "huh", "explain", "recap", "catch",
]

const future_words: List<Text> = ["next", "spoiler", "spoilers", "spoil", "tomorrow"]

// These can go anywhere in a line, and change nothing.
const manners: List<Text> = ["please", "gran"]

const fillers: List<Text> = ["turn", "it", "the", "aerial", "to", "a", "bit", "go"]

// A name may also follow a deed's verb, or a topic's word.
const before_names: List<Text> = [
  "is", "was", "did", "does", "about", "and", "at", "by", "for", "from", "of", "off", "on", "spite",
  "to", "with",
]

// These include names that aren't anybody's, such as Torquay.
const words_in_details: Set<Text> = Set.of(Beat.all.flat_map(beat => {
  script(beat).details.flat_map(detail => detail.words().map(word => Text(word)))
}))

// The narrowest readings are tried first, since almost anything can pass for a question.
pub fn parse(line: Str) -> Command {
  words = without_manners(line).map(word => unicode.lower(word).replace("é", "e"))

  // This one word outranks all the rest, or "any mysteries left?" would be about a departure.
  if words.has("mysteries") { return :shout(:any_mysteries) }
  parse_set_phrase(line, words) else :shout(parse_standing(words) else parse_question(line, words))
}

// Each of these has to be the whole line.
fn parse_set_phrase(line: Str, words: [Text]) -> Command? {
  if asks_to_leave(line, words) { return :quit }

  // The aerial only goes a notch at a time, and "left 3" isn't about who left.
  if words is ["left" | "right", count] and count[0].is_digit() { return :shout(:unclear) }
  match words.filter(word => not fillers.has(word)).join(" ") {
    "left" | "l" => :turn(:left)
    "right" | "r" => :turn(:right)
    "" if line.contains("?") => :shout(:ask(Question {}))
    "" => if unicode.trim(line).is_empty() { :wait } else { :shout(:unclear) }
    "wait" | "w" | "watch" | "hold" => :wait
    "what else" | "what else did i miss" | "anything else" | "more" => :shout(:what_else)
    "cast" | "who" | "who s who" | "who is who" => :shout(:cast_list)
    "help" | "h" => :help
    else => none
  }
}

// Nothing is saved, so the line may have nothing else on it but manners and punctuation.
fn asks_to_leave(line: Str, words: [Text]) -> Bool {
  words is ["quit" | "q" | "exit" | "bye"] | ["climb", "down"]
    and line.chars.all(
      c => c is ' '..='~' or c.is_space() or unicode.category(c).label.starts_with("P")
    )
}

// A question about how things stand has to be in just these words, since "why is Ken in prison?"
// and "who is Ken angry with?" are about scenes.
fn parse_standing(words: [Text]) -> Shout? {
  kept = words.filter(word => word is not "now" | "still")
  match kept {
    ["where", "is" | "s", name]
      | ["is" | "s", name, "dead" | "alive"]
      | ["is" | "s", name, "in", "prison" | "jail"] => :where_is(try one_person(name))
    ["who", "is" | "s", name, "with"]
      | ["who", "is" | "s", name, "married", "to"]
      | ["is" | "s", name, "married" | "single"] => :who_is_with(try one_person(name))
    ["who", "owns", ..] | ["whose", "is" | "s", ..] => :who_owns(try business(kept[2..]))
    ["how", "do", "things", "stand"] => :how_things_stand
    else => none
  }
}

fn one_person(word: Str) -> Mention? {
  if Sex.all.first_where(sex => sex.he == word) is some(sex) { return :pronoun(sex) }
  :name(try Person.from_name(word))
}

// "The knicker factory" is also just "the factory".
fn business(words: [Text]) -> Place? {
  try Place.all.first_where(
    place => words == words_of(place.called) or words == words_of("the {place.word}")
  )
}

// Whether the word is "will" as in "what will happen?", and not as in "Ken's will".
fn is_future_will(words: [Text], at: Size) -> Bool {
  words[at] == "will"
    and words.get(at - 1) is not some("the" | "a" | "that" | "s" | "his" | "her" | "whose")
}

// "Will you tell me?" and "why will he not pay?" are about what has aired.
fn asks_for_spoilers(words: [Text]) -> Bool {
  if words.any(word => future_words.has(word)) { return true }
  if words.has("why") { return false }
  for at in 0..words.size {
    if is_future_will(words, at) and words.get(at + 1) != "you" { return true }
  }

  false
}

fn without_future_wills(words: [Text]) -> List<Text> {
  var kept = List<Text>()
  for at, word in words {
    if not is_future_will(words, at) { kept.push(word) }
  }

  kept
}

fn parse_question(line: Str, words: [Text]) -> Shout {
  number = scene_number(words)

  // Gran refuses these whatever else the line asks, so they come first. She objects to what she
  // can't make out before she objects to what she won't tell.
  if number is some(digits) and has_minus_before(line, digits) { return :unclear }
  if names_a_stranger(line) { return :unknown_name }
  if asks_for_spoilers(words) { return :what_next }

  if words is ["who", "is" | "s", name] {
    if one_person(name) is some(mention) { return :who_is(mention) }
    if name is "that" | "this" { return :who_is_that }
    if Question.of(words) == Question {} { return :unknown_name }
  }

  if words.has("scene") and words.any(word => word[0].is_digit()) {
    return :ask_about_scene(number else return :unclear)
  }

  question = Question.of(without_future_wills(words))
  is_question = question != Question {} or words.any(word => question_words.has(word))
  if is_question { :ask(question) } else { :unclear }
}

// Reads the number after "scene". "1,000" is two words by now, and mustn't pass for 1.
fn scene_number(words: [Text]) -> Int? {
  after = words[(try words.find("scene")) + 1..]
  rest = if after.first() is some("number" | "no") { after[1..] } else { after }
  if rest.get(1) is some(next) and next[0].is_digit() { return none }
  (try rest.first()).to_int()
}

// The words have lost any minus sign, so this looks for it in the line. It has to be right before
// the number, and not join it to a word, as the hyphen in "scene-12" does.
fn has_minus_before(line: Str, number: Int) -> Bool {
  unicode.split_where(line, c => not is_in_word(c) and not is_minus(c)).any(piece => {
    (sign, rest) = unicode.split_prefix_where(piece, c => is_minus(c))
    not sign.is_empty() and words_of(rest).first()?.to_int() == number
  })
}

fn is_minus(c: Char) -> Bool { c is '-' | '−' | '–' }

const sentence_ends = ascii_set(".?!")

// Whether a word is written as a name, where a name would go, and means nothing to Gran.
fn names_a_stranger(line: Str) -> Bool {
  for sentence in line.split_in(sentence_ends) {
    written = without_manners(sentence)
    for at in 1..written.size {
      if is_strange_name(written[at]) and may_come_before_name(written[at - 1]) { return true }
    }
  }

  false
}

fn is_strange_name(word: Text) -> Bool {
  is_capitalized = word.size > 1 and word[0] is 'A'..='Z' and word[1] is 'a'..='z'
  is_capitalized
    and not words_in_details.has(word)
    and not question_words.has(word.lower_ascii())
    and Question.of([word.lower_ascii()]) == Question {}
}

fn may_come_before_name(word: Str) -> Bool {
  before_names.has(word) or phrase.is_known_verb(word) or Topic.of_word(word) is not none
}

fn without_manners(line: Str) -> List<Text> {
  words_of(line).filter(word => not manners.has(word.lower_ascii()))
}

// Punctuation is dropped, so "Who's Bev?" is Who, s and Bev.
fn words_of(line: Str) -> List<Text> {
  pieces = unicode.split_where(line, c => not is_in_word(c))
  pieces.filter(piece => not piece.is_empty()).map(piece => Text(piece))
}

fn is_in_word(c: Char) -> Bool { unicode.is_letter(c) or c.is_digit() }

expect parse("  Turn LEFT! ") == :turn(:left) and parse("r") == :turn(:right)
expect parse("") == :wait and parse("climb down") == :quit
expect parse("What did I miss?") == :shout(:ask(Question {}))
expect parse("?") == :shout(:ask(Question {}))
expect parse("Who's Bev?") == :shout(:who_is(:name(:bev)))
expect parse("what happened in scene 12?") == :shout(:ask_about_scene(12))
expect parse("Will she marry him?") == :shout(:what_next)
expect parse("what happens next") == :shout(:what_next)
expect parse("custard") == :shout(:unclear)
expect parse("scene 99999999999999999999") == :shout(:unclear)
expect parse("turn the aerial a bit to the left") == :turn(:left)
expect parse("left 3") == :shout(:unclear)
expect parse("who is she?") == :shout(:who_is(:pronoun(:female)))
expect parse("who's that?") == :shout(:who_is_that)
expect parse("who is rita?") == :shout(:unknown_name)
expect parse("why is Rita angry with Ken?") == :shout(:unknown_name)
expect parse("WHY IS THAT?") == :shout(:ask(Question {})) and parse("Gran!") == :shout(:unclear)

expect parse("why did Ken go to Torquay?")
  == :shout(:ask(Question { parties: Parties { subjects: [:name(:ken)] } }))

expect parse("who is it?") == :shout(:ask(Question { topic: :whodunit }))
