# Reviews

## 2027-01-06, at 25d22df

### What I tried
All with the built program. Only what's listed further down went wrong.
- 120 random runs of 300 steps against a separate model: edits, takes, moves, names, pruning, ages,
  exports, shortest diffs, and old heads put back and repaired.
- Exports to odd names, through links, into a score inside another, eight at once, to /dev, and with
  a full disk at each write, sync and rename. Odd measures, names, numbers and spellings of FOLDER.
- A million measures through most commands, none of which took over 2.3 s.
- A folder copied, replaced or relinked while in use, and the program piped into itself.

I ran as root, so I didn't try files that the user may not write. I left power cuts to the tests.

### Bugs, worst first
**1. If FOLDER comes to name another score while a command runs, that other score is destroyed.**
```sh
score sonata init; seq -f 'measure %.0f' 1 1000000 | xargs -d '\n' score sonata append
score fugue init; score fugue append F1 F2 F3; score fugue name final
ln -s sonata current
score current prune --older-than 9 & sleep 0.3; ln -sfn fugue current; wait
score fugue status; score fugue editions
```
- Right: the prune acts on one score, or fails, and fugue still has its 3 measures and `final`.
  NOTES.md allows the folder to be a link, and rules 3 and 5 say that editions and finished commands
  are never lost.
- Seen, in 4 runs of 4: the prune prints `removed 0 states` and exits with 0. Then fugue opens with no
  warning as `state 1000000, 1,000,000 measures`. It has sonata's history and no editions, and its own
  log has been removed.
- With `append X` in place of the prune, and `sleep 0.1`, the append exits with 0 but is in neither
  score. Then fugue's `status` and `repair` exit with 3: `its log doesn't match its checksum`.
- No link is needed: `mv sonata old; mv fugue sonata` does the same, as when a backup is moved into
  place. The long score only gives more time. It happens with two measures if the command is stalled.

**2. An export to /dev/stdout that's piped into an edit of the same score hangs.**
```sh
score s init; seq -f 'measure %.0f' 1 50000 | xargs -d '\n' score s append
score s export --to /dev/stdout | xargs -d '\n' score s append
```
- Right: it finishes, as it does in 0.3 s without `--to /dev/stdout`. README.md offers that path, and
  by rule 7 two commands act as if one ran after the other.
- Seen: it says `waiting for the lock`, and had appended nothing when I stopped it after 70 s. An `undo`
  from another shell hung too. Any slow reader holds up edits in the same way. With 20,000 measures
  the pipeline finishes.

**3. A FOLDER that ends in `/.` is refused.**
- Input: `score s init; score s/. status`, or any other command.
- Right: the same as for `s`, `s/./` or `.`, which all work, since it's the same folder.
- Seen: exit code 3, with `"(an invalid path, such as one with a name that's empty, . or .., or
  contains a slash)": the path or the operation is invalid`. Nothing is lost.

### For the owner to decide
README.md or NOTES.md allows or half allows each of these. I saw each, and each could hurt a user.
- **A backup that's copied during a command may not open at all.** README.md says only that it may
  need `repair`. Copy the log, run an `append`, and then copy the head: `status` and `repair` both say
  `part of its log is missing`, though all the earlier work is there. I had to force that order. Over
  500 ordinary copies of a busy score all opened after `repair`.
- **An export can destroy another score's damaged log.** With the first byte of sonata's log changed,
  `score fugue export --to sonata/history-0.log` replaces it and exits with 0. Rule 6 says that
  damaged files are never written over, and rule 15 has no exception.
- **A file with a log's name is removed without a word, or locks the score.** After `score fugue export
  --to sonata/history-1.log`, sonata's next edit deletes that export. With a file of my own named
  `history-2026.log`, the score won't open or repair. The message, `its head file is older than one
  of its logs`, doesn't name the file.
- **`--to /dev/stdout` puts `exported 3 measures` after the export, in the same stream,** where a reader
  takes it for one more measure.
- **A backup made of hard links (`cp -al`) isn't separate.** After an edit in one folder, the other
  asks for `repair`, which brings that edit into it.
- **An old head beside a log that's cut back to match gives the earlier score,** with no warning.
