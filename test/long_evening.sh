#!/bin/sh
# The serial doesn't run dry, and a recap stays short however much has gone before.
set -eu

awk 'BEGIN { for (i = 1; i <= 20000; i++) { print "wait"; if (i % 100 == 0) print "why?" } }' |
  "$PROGRAM" --seed 1 > out
test "$(grep -c '^Scene ' out)" = 20001

longest=$(awk '/^- / { steps++ } /^$/ { if (steps > most) most = steps; steps = 0 } END { print most }' out)
test "$longest" -ge 5
test "$longest" -le 25

# She can still say how things stand, and which mysteries are open, some 70,000 scenes in.
awk 'BEGIN {
  for (i = 1; i <= 20000; i++) print "wait"
  print "how do things stand?\nwhere is Ken?\nwho is Ken with?\nwho owns the pub?\nany mysteries?"
}' | "$PROGRAM" --seed 1 > out
test "$(grep -c '^- [A-Za-z]* owns the ' out)" = 8
grep -qx -- '- Clive owns the pub (scene 70175).' out
grep -qx 'Gran: Ken is back in the street.' out
grep -qx "Gran: Ken isn't with anybody." out
grep -qx 'Gran: Clive owns the pub.' out
test "$(grep -c '^- .* That was scene' out)" = 3
grep -qx -- '- Remember how Audrey got some nasty letters? That was scene 70161.' out
grep -qx -- "- Joyce's show rabbit was held to ransom. That was scene 70170." out

# An animal that you name is found among them, whether or not its ransom is solved.
awk 'BEGIN {
  for (i = 1; i <= 20000; i++) print "wait"
  print "any mysteries left?\nwho kidnapped the rabbit?\nwho kidnapped the ferret?"
}' | "$PROGRAM" --seed 1 | tail -n 30 > out
grep -qx -- "- Joyce's show rabbit was held to ransom." out
grep -q -- "^- .* kidnapped .*'s pet" out

# A very long question is still only a question.
awk 'BEGIN { for (i = 0; i < 50000; i++) printf "why is she angry with him "; print "" }' |
  "$PROGRAM" --seed 1 > out
grep -q 'Same time tomorrow' out

# So is one that keeps beginning a deed's phrase, and never finishes it.
awk 'BEGIN { for (i = 0; i < 50000; i++) printf "why did Ken get her to make "; print "" }' |
  "$PROGRAM" --seed 1 > out
grep -q 'Same time tomorrow' out

# And so is one about a great many people.
awk 'BEGIN { printf "why did not "; for (i = 0; i < 50000; i++) printf "Bev and she and "; print "marry" }' |
  "$PROGRAM" --seed 1 > out
grep -q 'Same time tomorrow' out
