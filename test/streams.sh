#!/bin/sh
# Exports to the standard streams, which the simulated machine doesn't have as paths.
set -eu

score() { "$PROGRAM" song "$@"; }

seq -f 'measure %.0f' 1 50000 > whole
{ score init; xargs -d '\n' "$PROGRAM" song append < whole; } > /dev/null

# An export can be piped into an edit of the same score.
score export --to /dev/stdout | timeout 20 xargs -d '\n' "$PROGRAM" song append > /dev/null
score export > found
cat whole whole | cmp - found
score goto 50000 > /dev/null

# This reader takes one line, and then no more until another command has changed the score.
check_slow_reader() {
  IFS= read -r first
  timeout 20 "$PROGRAM" song goto 50000 > /dev/null || { echo "$1 held up an edit"; exit 1; }
  { echo "$first"; cat; } | cmp - whole
}

# What reaches a pipe and a file, and how it ends if the disk is full or the reader has gone.
outcomes() {
  score export --state 3 "$@" | cat
  echo earlier > added
  score export --state 3 "$@" >> added
  cat added
  score export "$@" 2>&1 > /dev/full || echo "exit code $?"
  { score export "$@" || echo "exit code $?" >&2; } | head -n 1
}

outcomes > expected 2>&1
for path in /dev/stdout /dev/fd/1 //dev/./stdout /dev/fd//1; do
  outcomes --to "$path" > found 2>&1
  diff expected found
  score export --to "$path" | check_slow_reader "$path"
done

score export --to /dev/stderr 2>&1 > /dev/null | check_slow_reader /dev/stderr
