#!/bin/sh
# A score whose files have been made private stays so when a command starts a log.
set -eu
umask 022

score() { "$PROGRAM" song "$@" > /dev/null; }
expect_private() {
  mode=$(stat -c %a "song/$1")
  [ "$mode" = 600 ] || { echo "$1 has mode $mode"; exit 1; }
}

score init
chmod 600 song/head
score append C
expect_private history-0.log

# Once there's a log, it's the one that has the music, so the next one follows it and not the head.
chmod 644 song/head
score prune --older-than 0
expect_private history-1.log
