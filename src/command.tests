// One of each kind of line that Gran understands.
const plain_lines: List<Text> = [
  "left",
  "wait",
  "what else",
  "cast",
  "why",
  "what was that about",
  "who did it",
  "who is Bev",
  "who is he",
  "who is that",
  "who is Rita",
  "who is he angry with",
  "why is he angry with her",
  "why did he jilt her",
  "how did he find out",
  "what about Ken's kidnapping",
  "what happened in scene 12",
  "will she marry him",
]

test "manners make no difference to what a line means" {
  line = each(plain_lines)
  polite = each("Gran, {line}?", "{line}, Gran?", "please, {line}?", "{line} please gran?")
  expect (polite, parse(polite)) == (polite, parse(line))
}
