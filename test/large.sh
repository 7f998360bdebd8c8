#!/bin/sh
# Runs each command on a history of 300,000 edits, and checks that pruning gives the space back.
set -eu

score() { "$PROGRAM" song "$@"; }
add_measures() { seq -f "$1 %.0f" 1 100000 | xargs -d '\n' "$PROGRAM" song append > /dev/null; }
check_repair() {
  cp song/head last_head
  cp first_head song/head
  score status 2>&1 | grep -q repair
  score repair
  cmp song/head last_head
}
size() { cat song/* | wc -c; }

score init
cp song/head first_head
add_measures first
score name draft
score print > draft
score goto 0
add_measures abandoned
score goto 0
add_measures final
score insert 1 opening
score replace 50000 changed
score delete 100001
score undo
score redo
score print > current
[ "$(score history | grep -c '^branch')" = 3 ]
score peek 200000 | tail -n 1 | grep -qx '100000 | abandoned 100000'
check_repair

size_before=$(size)
[ "$(score prune --older-than 1000)" = "removed 100,000 states" ]
[ "$(size)" -lt "$size_before" ]
check_repair
score print | cmp - current
score print draft | cmp - draft

score open draft
score unname draft
[ "$(score prune --older-than 0)" = "removed 100,003 states" ]
score print | cmp - draft
[ "$(score editions)" = "" ]
[ "$(score status)" = "state 100000, 100,000 measures" ]
