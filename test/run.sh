#!/bin/sh
# Tests the output and exit codes of the built program, $PROGRAM. It runs in an empty folder.
set -eu

# Runs a command, saves what it prints in the files out and err, and checks its exit code.
expect_exit() {
  expected_code=$1
  shift
  code=0
  "$@" > out 2> err || code=$?
  if [ "$code" != "$expected_code" ]; then
    echo "$*: expected exit code $expected_code, but got $code: $(cat err)"
    exit 1
  fi
}

expect_text() {
  grep -qF -- "$2" "$1" || { echo "expected '$2' in $1, but got: $(cat "$1")"; exit 1; }
}

expect_exit 0 "$PROGRAM" song init
expect_exit 0 "$PROGRAM" song append 'C E G' 'D F A'
expect_exit 0 "$PROGRAM" song print
printf '1 | C E G\n2 | D F A\n' | diff - out

expect_exit 2 "$PROGRAM" song append "$(printf 'C\377')"
expect_text err UTF-8

# U+10FE80 is a character like any other, though Stet also uses it to stand for a stray byte.
glyph=$(printf '\364\217\272\200')
expect_exit 0 "$PROGRAM" glyphs init
expect_exit 0 "$PROGRAM" glyphs append "$glyph"
expect_exit 0 "$PROGRAM" glyphs print
expect_text out "1 | $glyph"

# A command whose output is lost has still been done.
expect_exit 4 sh -c '"$PROGRAM" song append G > /dev/full'
expect_text err "the command was done, but its output was lost"
expect_exit 0 "$PROGRAM" song status
expect_text out "state 3, 3 measures"
expect_exit 4 sh -c '"$PROGRAM" song print > /dev/full'

expect_exit 1 "$PROGRAM" missing print
expect_text err "there's no score"

expect_exit 0 "$PROGRAM" --help
expect_text out usage
