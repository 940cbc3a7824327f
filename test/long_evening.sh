#!/bin/sh
# The serial doesn't run dry, and a recap stays short however much has gone before.
set -eu

awk 'BEGIN { for (i = 1; i <= 20000; i++) { print "wait"; if (i % 100 == 0) print "why?" } }' |
  "$PROGRAM" --seed 1 > out
test "$(grep -c '^Scene ' out)" = 20001

longest=$(awk '/^- / { steps++ } /^$/ { if (steps > most) most = steps; steps = 0 } END { print most }' out)
test "$longest" -ge 5
test "$longest" -le 25

# A very long question is still only a question.
awk 'BEGIN { for (i = 0; i < 50000; i++) printf "why is she angry with him "; print "" }' |
  "$PROGRAM" --seed 1 > out
grep -q 'Same time tomorrow' out

# So is one that keeps beginning a deed's phrase, and never finishes it.
awk 'BEGIN { for (i = 0; i < 50000; i++) printf "why did Ken get her to make "; print "" }' |
  "$PROGRAM" --seed 1 > out
grep -q 'Same time tomorrow' out
