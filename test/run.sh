#!/bin/sh
# Plays the built program, $PROGRAM, from an empty folder.
set -eu

printf 'left\nright\n\nquit\n' | "$PROGRAM" --seed 1 > out
test "$(grep -c '^Scene ' out)" = 4
test -z "$(awk 'length > 80' out)"

# Input that isn't text doesn't end the evening.
printf '\377\376 x\000\nwait\n' | "$PROGRAM" --seed 1 > out
test "$(grep -c '^Scene ' out)" = 2
