// Reads a line that the player typed.
import unicode
import ./aerial { Way }

pub type Command = turn(Way) | wait | why | what_else | help | quit | unclear

pub fn parse(line: Str) -> Command {
  match words_of(line).join(" ").trim_prefix("turn ") {
    "left" | "l" => :turn(:left)
    "right" | "r" => :turn(:right)
    "" | "wait" | "w" | "watch" | "hold" => :wait
    "why" | "what did i miss" => :why
    "what else" => :what_else
    "help" | "h" => :help
    "quit" | "q" | "exit" | "bye" | "down" | "climb down" => :quit
    else => :unclear
  }
}

// Case and punctuation are dropped, so "Who's Bev?" is who, s and bev.
fn words_of(line: Str) -> List<Text> {
  lower = unicode.lower(line)
  pieces = unicode.split_where(lower, c => not unicode.is_letter(c) and not c.is_digit())
  pieces.filter(piece => not piece.is_empty()).map(piece => Text(piece))
}

expect parse("  Turn LEFT! ") == :turn(:left) and parse("r") == :turn(:right)
expect parse("") == :wait and parse("climb down") == :quit
expect parse("What did I miss?") == :why
