#!/bin/sh
# Points FOLDER at another score while the built program is stalled in the middle of a command.
set -eu
. "$(dirname "$0")/helpers.sh"

has_strace "no folder was swapped" || exit 0

# The swap comes as the command begins its first write.
check_swap() {
  swap=$1 sonata=$2 fugue=$3
  shift 3
  rm -rf sonata fugue moved current expected trace
  cp -r first sonata && cp -r second fugue && ln -s sonata current
  cp -r first expected && "$PROGRAM" expected "$@" > /dev/null
  strace -f -o trace -e trace=pwrite64 -e inject=pwrite64:delay_enter=1000000:when=1 \
    "$PROGRAM" current "$@" > /dev/null &
  stalled=$!
  timeout 20 sh -c 'until grep -qs pwrite64 trace; do sleep 0.01; done'
  sh -c "$swap"
  wait "$stalled"
  diff -r second "$fugue"
  diff -r expected "$sonata"
}

for command in "first init" "first append A B" "second init" "second append F" "second name final"
do
  "$PROGRAM" $command > /dev/null
done

for command in "append X" "prune --older-than 9"; do
  check_swap 'ln -sfn fugue current' sonata fugue $command
  check_swap 'mv sonata moved; mv fugue sonata' moved sonata $command
done
