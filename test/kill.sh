#!/bin/sh
# Kills the built program while it prunes and edits, and checks what reopening finds.
set -eu
. "$(dirname "$0")/helpers.sh"

show() {
  "$PROGRAM" "$1" history
  "$PROGRAM" "$1" print
  "$PROGRAM" "$1" print draft
}

# Large enough that a command takes some milliseconds.
{
  "$PROGRAM" start init
  "$PROGRAM" start append $(seq 1 4000)
  "$PROGRAM" start name draft
  "$PROGRAM" start append $(seq 4001 8000)
  "$PROGRAM" start goto 2000
  "$PROGRAM" start append $(seq 8001 12000)
} > /dev/null
show start > before

copy_start() { rm -rf song && cp -r start song; }

# Checks what $command left, given its exit code, and counts the kills that came between its first
# write and its exit.
check_song() {
  show song > found
  case $1 in
    0) cmp after found ;;
    137)
      if ! cmp -s before found; then
        cmp after found
        kills_after_commit=$((kills_after_commit + 1))
      elif ! diff -r start song > /dev/null; then
        kills_while_writing=$((kills_while_writing + 1))
      fi
      ;;
    *) echo "$command: exit code $1"; exit 1 ;;
  esac

  # The score still takes commits, and a prune leaves just the head and one log.
  "$PROGRAM" song prune --older-than 0 > /dev/null
  [ "$(ls -A song | wc -l)" = 2 ] || { echo "$command: left $(ls -A song)"; exit 1; }
}

# A timed kill can land inside a system call, but may as well miss the writing altogether.
kill_at_many_moments() {
  for delay in $(seq 0.001 0.001 0.040); do
    copy_start
    code=0
    timeout -s KILL "$delay" "$PROGRAM" song "$@" > /dev/null 2>&1 || code=$?
    check_song "$code"
  done
}

# So strace also kills the command as it begins each call that changes the disk.
kill_at_each_change() {
  for call in ftruncate pwrite64 fsync renameat unlinkat; do
    kill_at_each "$call" copy_start check_song song "$@"
  done

  [ "$kills_while_writing" -gt 0 ] || { echo "$*: was never killed while writing"; exit 1; }
  [ "$kills_after_commit" -gt 0 ] || { echo "$*: was never killed after its commit"; exit 1; }
}

check_kills() {
  command=$*
  copy_start
  "$PROGRAM" song "$@" > /dev/null
  show song > after
  if cmp -s before after; then echo "$*: changed nothing"; exit 1; fi

  kills_while_writing=0 kills_after_commit=0
  if has_strace "no kill was sure to land during a write"; then kill_at_each_change "$@"; fi
  kill_at_many_moments "$@"
}

check_kills prune --older-than 0
check_kills replace 1 changed
check_kills take 2001-8000 --state 8000 --over 2001-3000

# A killed repair leaves the old head or the right one, and can be run again.
copy_with_old_head() { copy_start && cp empty/head song/head; }
check_repair() {
  cmp -s song/head empty/head || cmp song/head start/head
  "$PROGRAM" song repair > /dev/null
  show song | cmp - before
}

has_strace "no kill was sure to land during a write" || exit 0
"$PROGRAM" empty init > /dev/null
for call in pwrite64 fsync renameat; do
  kill_at_each "$call" copy_with_old_head check_repair song repair
  expect_some_kills
done
