# score

A crash-safe store for a musical score, with a branching undo history and named editions. A score is
a sequence of measures, and each measure is plain text. Editing after an undo starts a new branch and
keeps the old one, until you prune it.

Build it with `stet release -o out/score`, and put out/ on your PATH.

```console
$ score sonata init
state 0, 0 measures
$ score sonata append 'C E G' 'F A C' 'G B D'
state 3, 3 measures
$ score sonata name sketch
state 3, 3 measures
$ score sonata replace 2 'D F A'
state 4, 3 measures
$ score sonata undo
state 3, 3 measures
$ score sonata delete 3
state 5, 2 measures
$ score sonata history
branch 5, age 0
  0: the empty score
  1: insert 1 "C E G"
  2: insert 2 "F A C"
  3: insert 3 "G B D" [sketch]
* 5: delete 3 "G B D"
branch 4, from state 3, age 2
  4: replace 2 "F A C" with "D F A"
$ score sonata undo
state 3, 3 measures
$ score sonata redo 4
state 4, 3 measures
$ score sonata prune --older-than 1
removed 1 state
$ score sonata print sketch
1 | C E G
2 | F A C
3 | G B D
$ score sonata diff --edition sketch
take 2 over 2
- 2 "D F A"
+ 2 "F A C"
$ score sonata take 2 --edition sketch
state 6, 3 measures
$ score sonata export --to sonata/draft.txt
exported 3 measures
```

| `score FOLDER …` | What it does |
|-|-|
| `init` | Starts an empty score. |
| `append TEXT...`, `insert MEASURE TEXT...` | Adds measures. Put `--` before text that starts with a dash. |
| `replace MEASURE TEXT`, `delete RANGE` | Changes a measure, or removes a range as one edit. |
| `take RANGE SOURCE [--over RANGE \| --before MEASURE]` | Copies a range of the source's score into the current one. |
| `diff SOURCE` | Lists the places where the current score differs from the source's. |
| `export [SOURCE] [--to FILE]` | Prints the current score or the source's as plain text, or writes it to FILE. |
| `undo`, `redo [STATE]` | Moves by one edit. Redo follows the branch with that state, or else the one used last. |
| `goto STATE`, `open EDITION` | Moves to any state, or to an edition's. |
| `name EDITION`, `unname EDITION` | Names the current state, or removes a name. |
| `print [EDITION]`, `peek STATE` | Prints the current score, an edition or any state. |
| `status`, `history`, `editions` | Shows where you are, the branches, or the editions. |
| `prune --older-than MOVES` | Removes the branches whose age is above that. |
| `repair` | Brings a head that's out of date up to the last commit, and prints the status. |

Measures count from 1. A RANGE is like `9-16`, with both ends included, or `9`. A SOURCE is
`--edition NAME` or `--state STATE`, and may be any state.

It exits with 1 if a command is refused, 2 for a bad command line, 3 if the head is out of date or
the files are damaged or can't be read or written, and 4 if the command was done but couldn't print.
If that's because a pipe was closed, as by `| head`, it exits quietly with 141. After a 3 or a kill,
the change may have been committed, so look at `status` before you repeat it.

## Comparing and taking
`take` replaces the measures with the same numbers, unless `--over` names a range of any length to
replace, or `--before` a place to insert. It's one edit, and has its own copy of the passage, so the
source can still be pruned. It counts as two moves: a visit to the source, and then the edit.

`diff` changes nothing and isn't a move. It heads each place with `take 2-3 over 2-4`, `take 5 before
6` or `delete 7-8`, where a take's first range is the source's. Below that come the current score's
measures, marked `-`, and the source's, marked `+`. Doing what the headings say, from the last to the
first, gives the source's score. It lists as few measures as possible, and none for equal scores.

Once both scores have been read, its memory goes by their length, and its time at worst by their
length times the number of measures listed. A measure whose text is nowhere in the other score costs
next to nothing, so the slow case is a long score whose measures have been thoroughly reordered.

| Measures in each score | The differences | Time |
|-|-|-|
| 5,000 | nothing in common | 0.01 s |
| 100,000 | 1,000 listed | 0.1 s |
| 1,000,000 | 1,000 listed, or nothing in common | 1 s |
| 5,000 | in reverse order | 0.15 s |
| 20,000 | in reverse order | 2.5 s |
| 100,000 | in reverse order | 60 s |

## Exporting
An export is each measure's text, with one newline after it and nothing else. An empty measure is an
empty line, and a measure of several lines keeps them, so an export doesn't show which lines made up
one measure. Exporting isn't a move. A million measures take about 0.3 s.

`--to` replaces FILE without asking, and makes no folder for it. The export is written to a hidden file
beside FILE and then renamed, so a kill or a full disk leaves FILE as it was or with the whole export.
A kill may leave that hidden file, which the next export to FILE removes.

An export exits with 3 and writes nothing if FILE, or the file that it links to, is named `head` or
like a log, wherever it is and whatever it holds. Otherwise FILE may be in the score's folder, but
can't go through a link that leads out of it. If FILE is in FOLDER, and another folder takes FOLDER's
place meanwhile, the export exits with 3. That's checked just before FILE is opened, so a swap in the
instant between the two sends the export to the new folder, though never to a head or a log's name.

`--to /dev/stdout` and `--to /dev/fd/1` act just as if `--to` weren't given: no count is printed, and a
slow reader holds up no other command. Paths in /dev, outside /dev/shm, have these limits:
- They're written directly, so a kill or a full disk may leave a part of the export.
- Standard output is never checked, so `> sonata/head` destroys that head.
- Another descriptor, such as /dev/fd/3, is checked by the name of the file that the shell opened. So
  if that's a hard link to another score's head or log, under some other name, it's written over.
- With any other path the count is still printed, so `--to /dev/stderr 2>&1` gives you both together.
- A pipe that isn't standard output or standard error, as in `--to >(cat)`, exits with 3.

## Age and pruning
At a fork, a branch carries on into the child that you used last, and each other child starts a
branch of its own. A branch's age is the number of moves (edits, undos, redos, gotos and opens) since
you were last on it, or on a branch that leaves from it. The clock plays no part, so a year away
makes nothing old. The current branch, which has all that a plain undo or redo can reach, has age 0.

Pruning keeps young branches whole. Of an old one, it keeps just the states that lead to an edition.
A visit to a pruned state still counts for the kept states that led to it, both for their age and for
which child of a fork was used last. Visits that an earlier version's pruning forgot stay forgotten.

## Files and recovery
The folder holds a log, `history-N.log`, and a small `head`, which names the log and gives the length
and checksum of its committed part. A command adds to the log, syncs it, and commits by replacing the
head with a rename. Then it adds a mark to the log, which is a copy of that head, and syncs again
before it reports success. Opening replays just the committed part, so the score and its place in
the history come from the same records.

Pruning writes a snapshot as the next log, commits a head that names it, and then removes the old
log. It needs room for both meanwhile, and none is reserved. An ordinary command does the same once
many moves have made the log slow to replay. A new log gets the owner and permissions of the one
before it, and the first gets the head's. Commands take turns, by a lock on the folder.

FOLDER may be a link. A command opens it once and keeps to that score, even if the link is changed or
another folder is moved into its place meanwhile. A head or a log that's itself a link exits with 3.

Surviving a power cut takes a disk that can sync a folder. On one that can't, commands give no
warning, and a power cut can leave a head that needs `repair` or, soon after a new log was started, a
score that won't open.

Back up the folder as a whole, by copying it. **A backup must be restored into an empty folder,** and
so must a copy from another machine, or the logs of the two get mixed. A copy may be made of hard
links, though not during a command: the next commit then starts a new log, and leaves the shared one
alone.

If an old `head` is put back, the later marks show it up, and commands exit with 3 and change nothing
until you run `repair`. A backup that was copied during a command may need that too. `repair` changes
nothing on a sound score, and refuses any other damage, including a missing head.

Copying one copy over another can leave a newer log beside the head's own. `repair` goes over to it
only if the logs' checksums show that it carries on from every commit in the head's log, or if that
log is gone or empty. Otherwise it exits with 3, changes nothing and names both logs, as other
commands do. Then choose a version, or copy the folder first and keep one in each:
- To keep the version that you copied in, move the log with the higher number out of the folder, and
  run `repair`.
- To keep the version that was there, move the log with the lower number out, and run `repair`.

If the copy that you bring in has a log with the same number or a higher one, it replaces the other
version with no warning.

Scores from the version before marks still open, and what's committed to them is protected from then
on. That version may no longer read them afterwards. Scores from before `take` open too, and can be
taken from, but earlier versions refuse a history that has a take or a delete of several measures.

Sometimes the files can't show that there was later work. Then you get an earlier score with no
warning, at once or from `repair`, and the next commit discards what came after it:
- The log is old or cut short too, or a newer log is missing, or its last marks have been destroyed.
  One damaged byte doesn't destroy a mark.
- The last command was stopped between its commit and its mark, so it never reported success.
- The version before marks did all the later work, and either started no new log, or started just one
  and committed nothing more. In the second case the old head's log has to be there too, or have been
  empty, and all that's lost is one command, or a prune and changes of names.

A newer log with no mark has no checksum either, so `repair` can only check that it replays. Look
over the score afterwards: it may have a damaged measure, or some from a command that was killed. If
the version before marks wrote that log in another copy, it may also lack work from the head's log,
so copy the folder before you repair it.

Every command replays the whole history. A million appended measures take about 0.2 s to open, and a
second or so to prune. Insertions near the start of a very long score cost more, and pruning doesn't
help: 50,000 of them in a score of 100,000 measures take 0.75 s to open, and 200,000 about 15 s.
Taking or deleting a million measures at once takes under a second.

## What's checked
The proofs start from the function that each command calls. Reading the command line, passing its
words to that function, and printing the answer are only tested.

**Proved,** of the history in memory:
- Moving to a state by any route, or looking at it, gives exactly the score that it had when it was
  made. The current score always matches the current state.
- `insert`, `append`, `replace`, `delete` and `take` change just the measures that they name, and are
  refused only if there's no such place, range or source. A take puts in exactly the source's
  measures.
- One undo after any edit gives back the score from before it. Each measure of an `append` or an
  `insert` is an edit of its own.
- Undo goes to the parent, a plain redo to the child that was used last, and `redo STATE` to the
  child that leads there. Each is refused only if there's none.
- Only `prune` removes a state, and only `unname` an edition.
- An edit, undo, redo, `goto` or `open` counts as one move, and visits only the state that it arrives
  at. A take counts one more, for a visit to its source. Naming and pruning count as neither a move
  nor a visit.
- The list of branches has every state, and each branch is whole, in order and has the age that's
  described above. All that plain undos or redos can reach has age 0.
- Pruning leaves the current score and every edition as they were. A state stays, with its place and
  score, if its branch is young or it leads to an edition, and otherwise it goes. Every state that was
  visited within the limit stays, and plain redos go the same way as before.
- Pruning makes no kept state's branch older. A visit to a pruned state still counts for the kept
  states that led to it.
- Doing what `diff`'s places say, from the last to the first, gives exactly the source's score, and a
  measure lies between any two places. That rests on the search for matching measures, which isn't
  proved: its matches are checked on every call. That it finds as many as possible is only tested.
- `export` picks exactly the measures of the current score, the edition or the state, and is refused
  only if there's no such source. Its text is each of those with one newline after it.

**Proved,** of the bytes:
- A head reads back as it was written. That a damaged head is noticed is only tested.
- A log replays to the history that was saved in it: its states, scores, visits, editions and place.
  Marks, and bytes past the committed length, make no difference to that history.
- If a log holds a whole copy of a head, the search for marks finds one. That each mark really holds
  such a copy, and that the search gives the latest, are only tested.
- A log that's shorter than its head says, or doesn't match its checksum, is never accepted. A change
  to any one committed byte breaks that checksum. Wider damage could match it by chance.

**Proved,** of the order of a command's steps:
- It asks for the lock before it reads the head, and works on the history that's replayed for that
  head. It commits only after the files have opened without complaint and its changes have been
  accepted.
- A command that only prints or exports commits nothing, and loading a score writes and removes
  nothing.
- An edit, a move or a change of names saves the history that it reports.
- A commit that adds to a log writes only past the committed length, and keeps the last commit's mark
  if that's whole. What it adds is synced before the head is replaced, and so is a new log.
- A commit's mark is written only after its head has been saved, and is synced before an old log is
  removed or the command succeeds. A head is refused if the search for a later mark finds one.
- `repair` replaces the head only after one was refused, and only with one that opens without
  complaint.
- `export --to` saves only to FILE, and only the whole export. It does that only after the score has
  opened, the source has been found, and FILE has passed the check for heads and logs.

These proofs stop at the calls to the disk, so the following are only tested:
- The steps add up to crash safety, and an export is all or nothing.
- The lock keeps other commands out, and is held to the end.
- The right files are read, written and removed, and an export's check knows a head or a log.
- `prune` saves what it has pruned.
- Every old head is noticed, and `repair` gets to the last commit.
- `repair` gives up no work in the head's own log, and no command changes another score.

**Checked whenever a new log is started,** as well as proved: it replays to the same history, before
the old one is given up. The comparison is proved to notice any difference.

**Tested:**
- Commands, including `prune` and `repair`, are all or nothing under a simulated kill, power cut or
  disk failure at each file operation. So are an append and a prune on top of what a first crash left.
- The built program is killed as it begins each write, sync, rename and removal of a replace, a take
  and a prune, and at timed moments. So is a repair, at each write, sync and rename. All but the timed
  kills need strace, and the script says so if it can't run it.
- An export leaves FILE as it was or whole under those simulated faults and a full disk, and as the
  built program is killed at each write, sync and rename. It spares a head or a log by many paths and
  links, and one that's stalled can't replace a later export with an earlier score.
- The built program's export to /dev/stdout acts as a plain one does, with a pipe, a file, a full disk
  and a slow reader.
- Each kind of command keeps to its score if FOLDER is relinked or replaced before any file operation.
  It leaves alone a copy that's made of hard links.
- Two commands at once act as if they ran in turn, and six real ones at once lose no edit.
- Generated runs of commands, with odd texts, match a model that keeps whole scores. Some have 500
  steps, and have to see a slow log replaced. That covers the command line, saving and reopening, and
  the scores, exports, editions and ages that are printed.
- `diff` matches as many measures as a slow, plain method does, on every pair of short scores of two
  or three texts, and on generated longer ones. Its printed headings, run as commands, give the
  source's score. The built program compares scores of 100,000 measures within a time limit.
- Every flipped bit and every cut in a sample head, and in a log's committed part, is reported.
- After generated runs of commands and crashes, an old head is refused, and `repair` gives back all
  that reported success. With any byte of a sample log damaged too, it does that or refuses.
- After generated work on two copies, and a copy of one over the other, `repair` keeps all that was
  copied in or refuses, and then either version can be kept as described above.
- Files that the version before marks wrote open, take commits and can be repaired.
- Generated runs of commands leave every file with the mode, owner and group that the score had.
- Each character of Unicode is kept as it was typed, and no kind of line break gets into a name.
- Lost output gives exit code 4, and a log that can't be removed gives a warning.
