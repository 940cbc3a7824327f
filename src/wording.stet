// Puts a plot into words, by filling in its beat's script.
import ./cast { Person }
import ./plot { Plot }
import ./scripts { script }

pub fn scene(plot: Plot) -> Text { fill(pick(script(plot.beat).scenes, plot), plot) }
pub fn telling(plot: Plot) -> Text { fill(script(plot.beat).telling, plot) }
pub fn gist(plot: Plot) -> Text { fill(script(plot.beat).gist, plot) }
pub fn opinion(plot: Plot) -> Text { fill(script(plot.beat).opinion, plot) }

pub fn detail(plot: Plot) -> Text { pick(script(plot.beat).details, plot) }

fn pick(choices: [Text], plot: Plot) -> Text { choices[plot.variation % choices.size] }

fn fill(template: Str, plot: Plot) -> Text {
  // The detail goes in first, since it may have blanks of its own.
  detailed = template.replace("[detail]", detail(plot))
  var text = ""
  for piece in detailed.split('[') {
    match piece.cut(']') {
      (blank, some(rest)) => text.add(word_for(blank, plot) + rest)
      (words, none) => text.add(words)
    }
  }

  text
}

fn word_for(blank: Str, plot: Plot) -> Text {
  if blank == "place" {
    return plot.place?.called else panic("this script needs a place")
  }

  (role, pronoun) = blank.cut(':')
  person = person_in(role, plot) else panic("this script needs another person")
  match pronoun else "name" {
    "name" => person.called
    "he" => person.sex.he
    "him" => person.sex.him
    "his" => person.sex.his
    else => panic("a script has an unknown pronoun")
  }
}

fn person_in(role: Str, plot: Plot) -> Person? {
  match role {
    "A" => plot.who
    "B" => plot.whom
    "C" => plot.other
    else => none
  }
}
