// Reads a line that the player typed.
import unicode
import ./aerial { Way }
import ./cast { Person }
import ./question { Question }

pub type Command =
  | turn(Way)
  | wait
  | ask(Question)
  | ask_about_scene(number: Int)
  | what_else
  | what_next
  | who_is(Person)
  | cast_list
  | help
  | quit
  | unclear

const question_words: List<Text> = [
  "why", "what", "how", "who", "eh", "huh", "explain", "recap", "catch",
]

const future_words: List<Text> = ["next", "spoiler", "spoilers", "spoil", "tomorrow"]

pub fn parse(line: Str) -> Command {
  words = words_of(line)
  match words.join(" ").trim_prefix("turn ") {
    "left" | "l" => :turn(:left)
    "right" | "r" => :turn(:right)
    "" if line.contains("?") => :ask(Question {})
    "" | "wait" | "w" | "watch" | "hold" => :wait
    "what else" | "what else did i miss" | "anything else" | "more" => :what_else
    "cast" | "who" | "who s who" | "who is who" => :cast_list
    "help" | "h" => :help
    "quit" | "q" | "exit" | "bye" | "down" | "climb down" => :quit
    else => parse_question(words)
  }
}

fn parse_question(words: [Text]) -> Command {
  if words.first() == "will" or words.any(word => future_words.has(word)) { return :what_next }
  if words is ["who", "is" | "s", name] and Person.from_name(name) is some(person) {
    return :who_is(person)
  }

  if words.has("scene") and words.first_where(word => word[0].is_digit()) is some(digits) {
    return :ask_about_scene(digits.to_int() else return :unclear)
  }

  question = Question.of(words)
  is_question = question != Question {} or words.any(word => question_words.has(word))
  if is_question { :ask(question) } else { :unclear }
}

// Case and punctuation are dropped, so "Who's Bev?" is who, s and bev.
fn words_of(line: Str) -> List<Text> {
  plain = unicode.lower(line).replace("é", "e")
  pieces = unicode.split_where(plain, c => not unicode.is_letter(c) and not c.is_digit())
  pieces.filter(piece => not piece.is_empty()).map(piece => Text(piece))
}

expect parse("  Turn LEFT! ") == :turn(:left) and parse("r") == :turn(:right)
expect parse("") == :wait and parse("climb down") == :quit
expect parse("What did I miss?") == :ask(Question {}) and parse("?") == :ask(Question {})
expect parse("Who's Bev?") == :who_is(:bev)
expect parse("what happened in scene 12?") == :ask_about_scene(12)
expect parse("Will she marry him?") == :what_next and parse("what happens next") == :what_next
expect parse("custard") == :unclear and parse("scene 99999999999999999999") == :unclear
