#!/bin/sh
# Kills the built program while it prunes and edits, and checks what reopening finds.
set -eu

show() {
  "$PROGRAM" "$1" history
  "$PROGRAM" "$1" print
  "$PROGRAM" "$1" print draft
}

# Large enough that a command takes some milliseconds.
{
  "$PROGRAM" start init
  "$PROGRAM" start append $(seq 1 4000)
  "$PROGRAM" start name draft
  "$PROGRAM" start append $(seq 4001 8000)
  "$PROGRAM" start goto 2000
  "$PROGRAM" start append $(seq 8001 12000)
} > /dev/null
show start > before

kill_at_many_moments() {
  rm -rf song && cp -r start song
  "$PROGRAM" song "$@" > /dev/null
  show song > after
  if cmp -s before after; then echo "$*: changed nothing"; exit 1; fi

  for delay in $(seq 0.001 0.001 0.040); do
    rm -rf song && cp -r start song
    code=0
    timeout -s KILL "$delay" "$PROGRAM" song "$@" > /dev/null 2>&1 || code=$?
    show song > found
    case $code in
      0) cmp after found ;;
      137) cmp -s before found || cmp after found ;;
      *) echo "$*: exit code $code"; exit 1 ;;
    esac

    # The score still takes commits, and a prune leaves just the head and one log.
    "$PROGRAM" song prune --older-than 0 > /dev/null
    [ "$(ls -A song | wc -l)" = 2 ] || { echo "$*: left $(ls -A song)"; exit 1; }
  done
}

kill_at_many_moments prune --older-than 0
kill_at_many_moments replace 1 changed
