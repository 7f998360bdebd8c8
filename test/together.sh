#!/bin/sh
# Runs several writers, a pruner and a reader at once, under the real lock. No edit may be lost.
set -eu

score() { "$PROGRAM" song "$@" > /dev/null; }
write() { for n in $(seq 1 25); do score append "$1 $n"; done; }
repeat() { for _ in $(seq 1 25); do score "$@"; done; }

score init
jobs=
for part in soprano alto tenor bass; do write "$part" & jobs="$jobs $!"; done
repeat prune --older-than 0 & jobs="$jobs $!"
repeat print & jobs="$jobs $!"

failed=0
for job in $jobs; do wait "$job" || failed=1; done
[ "$failed" = 0 ]

"$PROGRAM" song print | cut -d '|' -f 2 > found
for part in soprano alto tenor bass; do
  seq -f " $part %.0f" 1 25 > expected
  grep "$part" found | cmp - expected
done
