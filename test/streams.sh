#!/bin/sh
# Exports to the standard streams, which the simulated machine doesn't have as paths.
set -eu

score() { "$PROGRAM" song "$@"; }

seq -f 'measure %.0f' 1 50000 > whole
{ score init; xargs -d '\n' "$PROGRAM" song append < whole; } > /dev/null

# An export can be piped into an edit of the same score.
score export --to /dev/stdout | timeout 20 xargs -d '\n' "$PROGRAM" song append > /dev/null
score export > found
cat whole whole | cmp - found
