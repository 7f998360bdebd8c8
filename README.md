# score

`score` keeps a musical score in a folder, with all the attempts that led to it. A score is a sequence
of measures, and each measure is plain text. If you undo and try a passage another way, the first
attempt stays as a branch of the history until you prune it. You can name any version as an edition,
which pruning never removes. If a command is killed, you get the score from before it or after it.

## Getting started
Build it with `stet release -o out/score`, and put out/ on your PATH. Each edit makes a numbered
*state*. This example names a sketch, tries two changes to it, and goes back to the first of them.

```console
$ score sonata init
state 0, 0 measures
$ score sonata append 'C E G' 'F A C' 'G B D'
state 3, 3 measures
$ score sonata name sketch
state 3, 3 measures
$ score sonata replace 2 'D F A'
state 4, 3 measures
$ score sonata undo
state 3, 3 measures
$ score sonata delete 3
state 5, 2 measures
$ score sonata history
branch 5, age 0
  0: the empty score
  1: insert 1 "C E G"
  2: insert 2 "F A C"
  3: insert 3 "G B D" [sketch]
* 5: delete 3 "G B D"
branch 4, from state 3, age 2
  4: replace 2 "F A C" with "D F A"
$ score sonata undo
state 3, 3 measures
$ score sonata redo 4
state 4, 3 measures
$ score sonata prune --older-than 1
removed 1 state
$ score sonata print sketch
1 | C E G
2 | F A C
3 | G B D
$ score sonata diff --edition sketch
take 2 over 2
- 2 "D F A"
+ 2 "F A C"
$ score sonata take 2 --edition sketch
state 6, 3 measures
$ score sonata export --to sonata/draft.txt
exported 3 measures
```

## Commands
| `score FOLDER …` | What it does |
|-|-|
| `init` | Starts an empty score. |
| `append TEXT...`, `insert MEASURE TEXT...` | Adds measures, each as an edit of its own. Put `--` before text that starts with a dash. |
| `replace MEASURE TEXT`, `delete RANGE` | Changes a measure, or removes a range as one edit. |
| `take RANGE SOURCE [--over RANGE \| --before MEASURE]` | Copies a range of the source's score into the current one. |
| `diff SOURCE` | Lists the places where the current score differs from the source's. |
| `export [SOURCE] [--to FILE]` | Prints the current score or the source's as plain text, or writes it to FILE. |
| `undo`, `redo [STATE]` | Moves by one edit. Redo follows the branch with that state, or else the one used last. |
| `goto STATE`, `open EDITION` | Moves to any state, or to an edition's. |
| `name EDITION`, `unname EDITION` | Names the current state, or removes a name. |
| `print [EDITION]`, `peek STATE` | Prints the current score, an edition or any state. |
| `status`, `history`, `editions` | Shows where you are, the branches, or the editions. |
| `prune --older-than MOVES` | Removes the branches whose age is above that. |
| `repair` | Brings a head that's out of date up to the last commit, and prints the status. |

Measures count from 1. A RANGE is like `9-16`, with both ends included, or `9`. A SOURCE is
`--edition NAME` or `--state STATE`. Commands that run at the same time take turns.

| Exit code | What it means |
|-|-|
| 1 | The command was refused. |
| 2 | The command line was wrong. |
| 3 | The score needs `repair`, or a file is damaged or can't be read or written. |
| 4 | The command was done, but couldn't print. |
| 141 | A pipe was closed, as by `\| head`. There's no message. |

After a 3 or a kill, the change may have been saved, so look at `status` before you repeat it.

### Comparing and taking
`diff` heads each place that differs with `take 2-3 over 2-4`, `take 5 before 6` or `delete 7-8`, where
a take's first range is the source's. Below that come the current score's measures, marked `-`, and
the source's, marked `+`. It lists as few measures as possible. Doing what the headings say, from the
last to the first, gives the source's score.

`take` replaces the measures with the same numbers, unless `--over` names a range of any length to
replace, or `--before` a place to insert. It's one edit, and has its own copy of the passage, so the
source can still be pruned.

### Exporting
An export is each measure's text with one newline after it, so it doesn't show which lines made up one
measure. `--to` replaces FILE without asking, and makes no folder for it. A kill or a full disk leaves
FILE as it was or with the whole export. FILE may be in the score's folder, but can't be named `head`
or like `history-7.log`, wherever it is.

### Pruning
At a fork, a branch carries on into the child that you used last, and each other child starts a
branch of its own. A branch's age is the number of *moves* since you were last on it, or on a branch
that leaves from it, so a year away makes nothing old. An edit, undo, redo, `goto` or `open` is one
move. A take is two, since it visits its source first. The current branch, which has all that a plain
undo or redo can reach, has age 0.

Pruning keeps young branches whole. Of an old one, it keeps just the states that lead to an edition.
While it works, it needs room on the disk for both the old history and the new one.

## Backups and repair
The folder holds a *log*, `history-N.log`, and a small file, `head`. A command adds to the log, and
*commits* by replacing the head, which says how much of the log counts. Then it adds a copy of that
head to the log as a *mark*. Pruning starts a new log, and so does a commit after many moves.

Back up a score by copying its whole folder while no command is running. **Restore a backup into an
empty folder,** and do the same with a copy from another machine. Otherwise the two get mixed, and a
copy whose log has the same number or a higher one replaces the other version with no warning.

If an old `head` is put back, commands exit with 3 and change nothing until you run `repair`. That
changes nothing on a sound score, and refuses any other damage, including a missing head.

If two copies have been mixed, and the newer log may lack work that's in the older one, commands exit
with 3 and name both logs. Choose a version, or copy the folder first and keep one in each:
- To keep the one that you copied in, move the log with the higher number out, and run `repair`.
- To keep the one that was there, move the log with the lower number out, and run `repair`.

## What's proved, and what's only tested
`stet prove --thorough` checks the proofs, and `stet test --thorough --scripts` runs the tests.

**These are proved of the history in memory:**
- Coming back to a state by any route gives exactly the score that it had when it was made, and one
  undo after any edit gives back the score from before it.
- An edit changes just the measures that it names, and a take puts in exactly the source's. Undo and
  redo go to the states described above. Each is refused only if there's no such place or state.
- Only `prune` removes a state, and only `unname` an edition.
- Moves are counted as described above. The list of branches has every state, with the right ages.
- Pruning leaves the current score and every edition as they were. It keeps just the states that are
  on a young branch or lead to an edition, and makes none of them older.
- Doing what `diff` finds gives exactly the source's score. Its search for matching measures isn't
  proved, so the matches are checked on every call.
- An export has exactly the measures of the score that you asked for, each with one newline.

**These are proved of the files' bytes, and of the order of a command's steps:**
- A head reads back as it was written, and a log replays to the history that was saved in it.
- A log that's shorter than its head says, or doesn't match its checksum, is never accepted. A change
  to any one committed byte breaks that checksum, though wider damage could match it by chance.
- A command asks for the lock before it reads the head. It commits only after the files have opened
  without complaint and its changes have been accepted. Printing and exporting commit nothing.
- An edit, a move or a change of names saves the history that it reports.
- A commit that adds to a log writes only past the committed part. The log is synced before the head
  is replaced, and the mark is synced before an old log is removed or the command succeeds.
- A head is refused if the search for a later mark finds one. `repair` replaces the head only after
  one was refused, and only with one that opens without complaint.
- `export --to` saves only to FILE, and only the whole export, after FILE has passed the check for
  heads and logs.

**The proofs stop at the command line and at the calls to the disk, so these are only tested:**
- Commands and exports are all or nothing. The tests simulate a kill, a power cut or a disk failure at
  each file operation. They also kill the built program as it writes, for which they need strace.
- The lock keeps other commands out, so commands that run at once lose no edit.
- The command line is read correctly, the right files are used, `prune` saves what it has pruned, and
  the right answer is printed. Generated runs of commands match a model that keeps whole scores.
- A damaged or old head is noticed. `repair` gets to the last commit, and gives up no work that's in
  the head's own log.
- No command changes another score, and an export's check knows a head or a log.
- `diff` lists as few measures as possible.
- Text is kept as it was typed, files keep their owner and permissions, and earlier versions' scores
  still open.

## Limits
A measure `-h` or `--help`, without `--` before it, prints the usage, adds nothing and exits with 0.

### Very long scores
- Every command replays the whole history. A million appended measures take about 0.2 s to open, and
  a second or so to prune or compare.
- After inserting 20,000 measures at the start of a million, opening takes about a minute, and pruning
  doesn't help.
- Swapping a long score's halves is enough to make `diff` slow. With 100,000 measures it then takes
  about 20 s, and a minute if they're in reverse order.
- Overlapping readers of a very long score can keep an edit waiting.

### Recovery
- A backup that's copied during a command may need `repair`, or may not open at all.
- On a disk that can't sync a folder, commands give no warning, and a power cut can leave a score that
  needs `repair` or won't open.
- With the head's log gone or empty, and newer logs from two copies, `repair` takes the newest.
- A newer log with no mark has no checksum, so `repair` can only check that it replays. The score may
  then have a damaged measure, or some from a killed command. If the version before marks wrote that
  log in another copy, it may also lack work from the head's log. Copy the folder before you repair it.

Sometimes the files can't show that there was work after an old head. Then you get an earlier score
with no warning, and the next commit discards what came after it. That happens in these cases:
- The log is old or cut short too, or a newer log is missing, or its last marks have been destroyed.
  One damaged byte doesn't destroy a mark.
- The last command was stopped between its commit and its mark, so it never reported success.
- The version before marks did all the later work, and either started no new log, or started just one
  and committed nothing more. In the second case the old head's log has to be there too, or have been
  empty, and all that's lost is one command, or a prune and changes of names.

### Exports to unusual places
- Standard output is never checked, so `> sonata/head` destroys that head.
- A path in /dev, outside /dev/shm, is written directly, so a kill or a full disk may leave a part.
- A path such as /dev/fd/3 is checked by the name of the file that the shell opened. If that's a hard
  link to another score's head or log, under some other name, it's written over.
- A pipe that isn't standard output or standard error, as in `--to >(cat)`, exits with 3.
- If FILE is in FOLDER, and another folder takes FOLDER's place just as FILE is opened, the export
  goes to the new folder.

NOTES.md has the rules that must always hold, and the finer points of each command.
