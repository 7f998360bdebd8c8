#!/bin/sh
# Exports a long score with the built program, which is killed, stalled and refused as it writes.
set -eu
. "$(dirname "$0")/helpers.sh"

score() { "$PROGRAM" song "$@"; }
check_refused() {
  code=0
  score export --to "$1" 2> err || code=$?
  [ "$code" = 3 ] && grep -qF "$1" err || { echo "$1: exit code $code: $(cat err)"; exit 1; }
}

seq -f 'measure %.0f' 1 100000 > whole
echo earlier > earlier
{ score init; xargs -d '\n' "$PROGRAM" song append < whole; } > /dev/null
score export | cmp - whole

# A relative path starts from the working folder, and a private file stays so.
mkdir parts
cp earlier parts/draft.txt
chmod 600 parts/draft.txt
[ "$(cd parts && "$PROGRAM" ../song export --to draft.txt)" = "exported 100,000 measures" ]
cmp parts/draft.txt whole
[ "$(stat -c %a parts/draft.txt)" = 600 ]

cp -r song backup
ln -s song/history-7.log link
ln -s ../earlier song/outside
mkfifo pipe
for path in song/head "$PWD/song/history-0.log" parts/../song/history-1.log link backup/head \
  song/outside nowhere/draft.txt parts pipe; do
  check_refused "$path"
done

# A path in /dev is a link to whatever the shell opened.
for name in head history-0.log; do
  check_refused /dev/fd/3 3< "backup/$name"
  check_refused /dev/stdin < "backup/$name"
done

score export --to /dev/fd/3 3> third > /dev/null
cmp third whole

rm song/outside
diff -r song backup
[ ! -e nowhere ]

has_strace "no export was killed or stalled" || exit 0

put_back_draft() { cp earlier song/draft.txt; }
check_draft() { cmp -s song/draft.txt earlier || cmp song/draft.txt whole; }

for call in pwrite64 fsync renameat; do
  kill_at_each "$call" put_back_draft check_draft song export --to song/draft.txt
  expect_some_kills
  cmp song/draft.txt whole
  [ "$(ls -A song | wc -l)" = 3 ] || { echo "$call: left $(ls -A song)"; exit 1; }
done

# An export that stalls before its rename isn't overtaken by an edit and the export after that.
mkdir slow
strace -f -o /dev/null -e inject=renameat:delay_enter=2000000 \
  "$PROGRAM" song export --to slow/draft.txt > /dev/null &
stalled=$!
timeout 20 sh -c 'until [ -n "$(ls -A slow)" ]; do sleep 0.01; done'
score append last > /dev/null
score export --to slow/draft.txt > /dev/null
wait "$stalled"
score export | cmp - slow/draft.txt
