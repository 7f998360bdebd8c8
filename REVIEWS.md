# Reviews

Each describes the program at the commit that it names. Of their numbered bugs, two are still open,
both from the second review: readers that keep an edit waiting (2), and `--to >(cat)` (part of 4).

## 2027-01-06, at 25d22df

### What I tried
All with the built program. Only what's listed further down went wrong.
- 120 random runs of 300 steps against a separate model: edits, takes, moves, names, pruning, ages,
  exports, shortest diffs, and old heads put back and repaired.
- Exports to odd names, through links, into a score inside another, eight at once, to /dev, and with
  a full disk at each write, sync and rename. Odd measures, names, numbers and spellings of FOLDER.
- A million measures through most commands, none of which took over 2.3 s.
- A folder copied, replaced or relinked while in use, and the program piped into itself.

I ran as root, so I didn't try files that the user may not write. I left power cuts to the tests.

### Bugs, worst first
**1. If FOLDER comes to name another score while a command runs, that other score is destroyed.**
```sh
score sonata init; seq -f 'measure %.0f' 1 1000000 | xargs -d '\n' score sonata append
score fugue init; score fugue append F1 F2 F3; score fugue name final
ln -s sonata current
score current prune --older-than 9 & sleep 0.3; ln -sfn fugue current; wait
score fugue status; score fugue editions
```
- Right: the prune acts on one score, or fails, and fugue still has its 3 measures and `final`.
  NOTES.md allows the folder to be a link, and rules 3 and 5 say that editions and finished commands
  are never lost.
- Seen, in 4 runs of 4: the prune prints `removed 0 states` and exits with 0. Then fugue opens with no
  warning as `state 1000000, 1,000,000 measures`. It has sonata's history and no editions, and its own
  log has been removed.
- With `append X` in place of the prune, and `sleep 0.1`, the append exits with 0 but is in neither
  score. Then fugue's `status` and `repair` exit with 3: `its log doesn't match its checksum`.
- No link is needed: `mv sonata old; mv fugue sonata` does the same, as when a backup is moved into
  place. The long score only gives more time. It happens with two measures if the command is stalled.

**2. An export to /dev/stdout that's piped into an edit of the same score hangs.**
```sh
score s init; seq -f 'measure %.0f' 1 50000 | xargs -d '\n' score s append
score s export --to /dev/stdout | xargs -d '\n' score s append
```
- Right: it finishes, as it does in 0.3 s without `--to /dev/stdout`. README.md offers that path, and
  by rule 7 two commands act as if one ran after the other.
- Seen: it says `waiting for the lock`, and had appended nothing when I stopped it after 70 s. An `undo`
  from another shell hung too. Any slow reader holds up edits in the same way. With 20,000 measures
  the pipeline finishes.

**3. A FOLDER that ends in `/.` is refused.**
- Input: `score s init; score s/. status`, or any other command.
- Right: the same as for `s`, `s/./` or `.`, which all work, since it's the same folder.
- Seen: exit code 3, with `"(an invalid path, such as one with a name that's empty, . or .., or
  contains a slash)": the path or the operation is invalid`. Nothing is lost.

### For the owner to decide
README.md or NOTES.md allows or half allows each of these. I saw each, and each could hurt a user.
- **A backup that's copied during a command may not open at all.** README.md says only that it may
  need `repair`. Copy the log, run an `append`, and then copy the head: `status` and `repair` both say
  `part of its log is missing`, though all the earlier work is there. I had to force that order. Over
  500 ordinary copies of a busy score all opened after `repair`.
- **An export can destroy another score's damaged log.** With the first byte of sonata's log changed,
  `score fugue export --to sonata/history-0.log` replaces it and exits with 0. Rule 6 says that
  damaged files are never written over, and rule 15 has no exception.
- **A file with a log's name is removed without a word, or locks the score.** After `score fugue export
  --to sonata/history-1.log`, sonata's next edit deletes that export. With a file of my own named
  `history-2026.log`, the score won't open or repair. The message, `its head file is older than one
  of its logs`, doesn't name the file.
- **`--to /dev/stdout` puts `exported 3 measures` after the export, in the same stream,** where a reader
  takes it for one more measure.
- **A backup made of hard links (`cp -al`) isn't separate.** After an edit in one folder, the other
  asks for `repair`, which brings that edit into it.
- **An old head beside a log that's cut back to match gives the earlier score,** with no warning.

## 2027-01-06, a second review, at 2272c06

The code is as it was for the review above, and I don't repeat what that found.

### What I tried
All with the built program. Only what's listed further down went wrong.
- Backups restored over a folder that's still there, two copies of a score that have both been used,
  and links inside the folder.
- Files and folders that are read-only, unreadable or someone else's, as root with no capabilities.
- 4,825 runs of 12 cases, with an error or a signal at each file call in turn, including reads,
  listings and the lock. Each left the score and FILE as before or after, and none claimed a false
  success.
- 150 random scores, each written by the version before marks, then the one before `take`, then this
  one. All read the same, and 1,200 of their old heads were refused and then fully repaired.
- Readers that overlap an edit, lopsided and repetitive diffs, and insertions in a long score.
- Closed and full outputs, a limit on file size, paths in /dev, paths that aren't UTF-8, and words that
  look like options or commands.

I made no real power cut, and tried no network disk.

### Bugs, worst first
**1. After a score is copied over another copy of it, `repair` can throw away the newer work.**
```sh
score desk init; score desk append A; cp -r desk laptop
score desk prune --older-than 100
score laptop append B C; score laptop name final
cp laptop/* desk/
score desk status; score desk repair; score desk print final
```
- Right: `repair` keeps B, C and `final`, or refuses and changes nothing. They reported success, and
  the head that it replaces is the latest one, with its whole log beside it. README.md says to restore
  by copying, and that `repair` goes up to the last commit or refuses. None of its cases where "the
  files can't show that there was later work" applies, and rules 3, 5 and 9 forbid the loss.
- Seen: `status` says that the head is out of date, and to run `repair`. That prints `state 1,
  1 measure` and exits with 0, with no warning. Then there's `no edition named final`, and the next
  edit removes the log that had B and C. After `cp desk/* laptop/` and an edit there, no copy is left.
- No prune is needed: 26 pairs of `undo` and `redo` at the desk do the same.

**2. Readers that overlap keep an edit waiting for as long as they go on.**
```sh
score s init; seq -f 'm %.0f' 1 1000000 | xargs -d '\n' score s append
for k in 1 2; do while [ ! -e stop ]; do score s export --to $k.txt; done & done
sleep 1; timeout 180 score s append X; touch stop
```
- Right: the append runs within a second or so. README.md says that commands take turns, and each of
  these takes about 0.3 s.
- Seen: it says `waiting for the lock`, and still hadn't run after 180 s, while later exports kept
  going ahead of it. Nothing is lost. It takes a long score: at 100,000 measures, three such loops
  held an edit up for 5 s at worst, and at 10,000 not noticeably.

**3. A log that links to a file in its own folder works for a while, and then every change fails.**
```sh
score s init; score s append A; mv s/history-0.log s/music; ln -s music s/history-0.log
score s append B; while score s undo && score s redo; do :; done; score s append C
```
- Right: it goes on working, since NOTES.md refuses only a link that leads outside the folder.
- Seen: `append B` and 26 pairs of moves work. From then on, moves, `append` and `name` exit with 3:
  `"s/history-0.log": access is denied`. `prune` does so from the start. The score can still be read,
  and the message does say to remove the link.

**4. Two of the rules for `--to` don't hold in /dev/fd.** Both are minor.
- `score s export --to >(cat)` exits with 3: `"/dev/fd/63": it's a pipe, a socket or a device that
  can't be used here`. README.md says that a path in /dev is written directly, as /dev/stdout is when
  it's a pipe.
- `score s export --to /dev/fd/3 3< other/history-0.log` overwrites that sound log and exits with 0,
  and `other` no longer opens. By rule 15 it should exit with 3. I doubt that anyone would type it.

### For the owner to decide
README.md allows or half allows each of these. I saw each, and each could hurt a user.
- **A backup can't be restored by copying it over the folder, if a new log has been started since.**
  Back up, prune a branch by mistake, and `cp backup/* sonata/`. Commands ask for `repair`, which
  brings back the pruned score and so undoes the restore. If the newer log has a damaged byte, which
  is when I'd want the backup, then neither `status` nor `repair` works. README.md doesn't say to
  empty the folder first.
- **One long insertion at the start slows every later command.** After `insert 1` with 20,000 measures
  in a score of a million, `status` and `undo` each take 54 s, where opening took 0.3 s. README.md
  warns of the cost, but its figures are for a shorter score.
- **Swapping two halves of a score is enough to make `diff` slow.** With 100,000 measures, one `take`
  and one `delete` make it take 22 s. README.md's formula covers that, but it speaks only of measures
  that are "thoroughly reordered".
- **A measure `-h` or `--help` makes `append` add nothing, and exit with 0.** `append C -h E` prints the
  usage, so a script that imports a file wouldn't notice. README.md does say to put `--` first.
