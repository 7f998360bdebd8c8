# Notes

## Rules that must always hold
1. An edit changes only the place that it names. One undo gives me back exactly the score that I had,
   even after a take or a delete of many measures, and so does coming back to any state by any route.
2. Editing after an undo never costs me the first attempt. Only pruning removes history.
3. My editions and my current score come back exactly as they were, however much I prune. So does a
   taken passage, even after its source has been pruned.
4. Pruning takes the old branches that nothing needs, and never part of one that I've used lately. It
   never makes anything that it keeps older.
5. If a command is killed, or the power fails, I get the score from before it or from after it, at
   its own place in the history, and without `repair`. A command that reported success is never lost.
6. Damaged files are reported. They're never shown to me as my score, or written over.
7. Two commands that run at once act as if one ran after the other.
8. Putting back an old head never silently hides or destroys work that reported success. `repair`
   gives all of it back, and never gives up any that's still sound in the head's own log. README.md
   says where the files can't show that there was such work.
9. Doing what the headings of `diff` say, from the last to the first, gives exactly the source's
   score.
10. An export has exactly the measures of the score that I asked for, wherever it's sent. If it's
    killed, or the disk fills, FILE is as it was before or has the whole export, and never a part.
11. A command acts wholly on the score that it began with, or exits with 3. It never changes another
    score's head or logs, or stops it from opening. An export never takes the place of any head or
    log, even its own score's, or makes a file with such a name.

The owner has allowed two exceptions, and README.md warns of both:
- To rules 5, 6 and 8: `repair` takes a newer log with no mark if that replays.
- To rule 8: with the head's log gone or empty, and newer logs from two copies, `repair` takes the
  newest.

## Other rules
### The command line
- Giving an option twice exits with 2, even with the same value, except that `prune` goes by its last
  `--older-than`.
- A number that's too large to read, such as one of 20 digits, is malformed, and exits with 2.
- A measure may be empty or have several lines. Text that isn't UTF-8 is refused.
- A new edition's name is one line that isn't blank, with no tab or other character below a space.
  It's compared exactly, and may be a number, as in 1887.
- A state may have several names. A name that's in use is refused, so it never moves to another state.

### Edits, moves and pruning
- Several measures in one `append` or `insert` are committed together.
- A replacement by the same text is still an edit, a `goto` to the current state is still a move, and
  a take from the current state is still two.
- The state that a take leaves isn't visited again, unless it's the source.
- Printing, comparing, exporting or naming a state isn't a move, so it doesn't make its branch younger.
- `delete 7-7` is `delete 7`, so `history` shows that measure's text.
- Pruning doesn't shorten the line to the current score or an edition, so undo can always go back to
  the empty score.
- A state keeps its number through pruning, and no number is used again.
- A visit to a pruned state still counts for the kept states that led to it, both for their age and
  for which child of a fork was used last.
- If pruning takes the child that a branch carried on into, the kept child that was used last joins
  that branch, and so may get younger.

### The folder and its files
- `init` refuses a folder that has a head or a log. Any file named like `history-7.log` is taken for
  a log, so a commit may remove it. Other files in the folder are left alone.
- `init` exits with 3 if it would have to make a folder whose path has a log's name in it.
- FOLDER may be a symbolic link, but a head or a log that's one exits with 3.
- A copy of a score may be made of hard links, though not during a command. The next commit then
  starts a new log, and leaves the shared one alone.
- A new log gets the owner and permissions of the one before it, and the first gets the head's. A log
  that's read-only stops pruning as well as edits.
- If an old log can't be removed after a commit, the command warns and still succeeds. The next
  commit tries again.
- Once a command has shown a change, a power cut can't take it back, even if the command that made
  it was killed. A disk whose syncs fail can still be read, but without that promise.
- If a commit can't be marked in the log, the command exits with 3, though its change stands.
- Scores from earlier versions open, and what's committed to them is marked. The version before marks
  may not read them after that, and those before `take` refuse a take or a delete of several measures.

### Repair
- `repair` changes only the head. An older log stays until the next commit removes it.
- Apart from the owner's exceptions, `repair` leaves the head's log for a newer one only if their
  checksums show that it carries on from every commit there. That also goes for the log of a killed
  prune, and for a head's log that's damaged but still has a mark.
- An old copy of the head and its log, beside a newer log, is repaired if the copy was made just before
  that log was started, or only new names came between. After any other work, it looks just like a
  copy that went its own way, so it's refused as one.
- If an old head comes with other damage, a command may report either. `repair` reports the damage.

### An export's FILE
- An empty FILE, or `-`, exits with 2.
- `--to /dev/stdout` and `--to /dev/fd/1` act as if `--to` weren't given. With any other path, even
  /dev/stderr, the count is printed. A slow reader of either stream holds up no other command.
- An export exits with 3 and writes nothing if FILE, or the file that it links to, is named `head` or
  like a log, whatever it holds, or is a hard link to the score's own head or log.
- If FILE is a symbolic link, the file that it leads to is written, and the link stays. A FILE that's
  replaced keeps its permissions. One that's read-only, a folder or a named pipe exits with 3.
- If FILE is in FOLDER, the export exits with 3 if it goes through a link that leads out of FOLDER, or
  if another folder has taken FOLDER's place since the command began.
- A killed export may leave a hidden file beside FILE, which the next export to FILE removes.
- If the disk fails in the last sync, after FILE has been replaced, the export exits with 3 though FILE
  has all of it. A power cut could still take it back, so by rule 5 it can't report success.
