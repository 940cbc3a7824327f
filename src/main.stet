// What Did I Miss: reads the player's lines, and prints what happens on the roof.
import cli
import io
import unicode/wrapping
import ./roof { Roof }

const columns = 78.0

// Turn Gran's aerial, and ask her what you missed.
data Options {
  seed: Int?,  // watch the same serial again
}

Options is cli.Cli { seed as "--seed N" }

fn wrapped(paragraph: Str) -> Text {
  wrapping.at_spaces(paragraph, columns, word => F64(word.size)).join("\n  ")
}

fn show(paragraphs: [Text]) {
  claim Console.print.calls.size == paragraphs.size + 1
  claim before Console.print(text) {
    if paragraphs.get(Console.print.calls.size) is some(next) {
      text == wrapped(next)
    } else {
      text == ""
    }
  }

  for paragraph in paragraphs { Console.print(wrapped(paragraph)) }
  Console.print("")
}

fn play(seed: Int) {
  // Rule 2: the roof takes it that you've read its answers, so none may go unprinted.
  claim after Roof.climb_up returned lines { show(lines) called }
  claim after Roof.respond returned lines { show(lines) called }

  var roof = Roof.new(seed), input = io.stdin()
  show(roof.climb_up())
  while not roof.has_climbed_down {
    line = input.read_line()
    show(roof.respond(if line is some(typed) { typed.utf8_lossy() } else { "quit" }))
  }

  Console.print("(To see this serial again, use --seed {seed}.)")
}

fn main() -> u8 {
  options = cli.read<Options>("what-did-i-miss") catch e { return cli.report(e) }
  play(options.seed else Random.below(1_000_000)) catch e {
    return io.report(1, "what-did-i-miss: {e}")
  }

  0
}
