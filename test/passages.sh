#!/bin/sh
# Compares scores of the sizes that have to take only a few seconds, and takes a long passage back.
set -eu

score() { "$PROGRAM" song "$@"; }
append() { xargs -d '\n' "$PROGRAM" song append < "$1"; }

# The file `first` has an edition's measures, and `second` the current score's.
check_listed() {
  rm -rf song
  { score init; append first; score name first; score goto 0; append second; } > /dev/null
  timeout 10 "$PROGRAM" song diff --edition first > places
  listed=$(grep -c '^[-+]' places)
  [ "$listed" = "$1" ] || { echo "expected $1 measures, but $listed were listed"; exit 1; }
}

seq 1 5000 > first
seq 5001 10000 > second
check_listed 10000

tac first > second
check_listed 9998

# No measure is unique, and long runs match in many ways.
{ yes C | head -n 500; yes '' | head -n 99500; } > first
tac first > second
check_listed 1000

# Two neighbors change places in every 200.
seq 1 100000 > first
awk '{ print $1 % 200 == 1 ? $1 + 1 : $1 % 200 == 2 ? $1 - 1 : $1 }' first > second
check_listed 1000

score print > before
score print first > wanted
score take 1-100000 --edition first
[ "$(score diff --edition first)" = "" ]
[ "$(score delete 1-100000)" = "state 200002, 0 measures" ]
score unname first
[ "$(score prune --older-than 0)" = "removed 100,000 states" ]
score undo
score print | cmp - wanted
score undo
score print | cmp - before
score redo
score print | cmp - wanted
