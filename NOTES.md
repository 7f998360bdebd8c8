# Notes

## Open questions about the spec
- Should pruning also shorten the line of edits that leads to the current score or to an edition?
  The spec speaks only of old branches, so it doesn't: undo can always go back to the empty score.
- May an edition be renamed or removed? The spec is silent. A name never moves to another state,
  but `unname` removes one, or its history could never be reclaimed.
- Does rule 6 have to cover an old copy of `head` that's put back? It's reported if a newer log
  shows it up, but not if it looks just like a crash (README.md has the cases). Then later work is
  lost. Catching those would take a new format, with a second record of each commit.

## Rules that must always hold
1. Undo gives me back exactly the score that I had, and so does coming back to any state by any
   route.
2. Editing after an undo never costs me the first attempt. Only pruning removes history.
3. My editions and my current score come back exactly as they were, however much I prune.
4. Pruning takes the old branches that nothing needs, and never part of one that I've used lately.
5. If a command is killed, or the power fails, I get the score from before it or from after it, at
   its own place in the history. A command that reported success is never lost.
6. Damaged files are reported. They're never shown to me as my score, or written over.
7. Two commands that run at once act as if one ran after the other.

## Other rules
- Several measures in one `append` or `insert` are committed together, but each is its own edit, to
  undo and to count toward age.
- A replacement by the same text is still an edit, and a `goto` to the current state is still a move.
- A measure may be empty or have several lines. Text that isn't UTF-8 is refused.
- A new edition's name is one line that isn't blank, with no tab or other character below a space.
  It's compared exactly, and may be a number, as in 1887. A state may have several names, and a name
  that's in use is refused.
- A state keeps its number through pruning, and no number is used again.
- Printing or naming a state isn't a move, so it doesn't make its branch younger.
- Visits to a state are forgotten when it's pruned, so what's left of an old branch may look older.
- `init` refuses a folder that has a head or a log. Other files in the folder are left alone.
- If an old log can't be removed after a commit, the command warns and still succeeds. The next
  commit tries again.
- Once a command has shown a change, a power cut can't take it back, even if the command that made
  it was killed. A disk that can't sync can still be read, but without that promise.
