// Judges whether a head is its score's last commit. It may not be, if an old copy of it has been
// put back, or one copy of the score has been copied over another.
//
// Later work shows as a later mark in the head's own log, or as a newer log. But a crash can leave
// a newer log that was never committed, and another copy's may lack work that's in the head's.
import ./history { History }
import ./layout { Damage, Head, Replayed, last_mark }

pub type Verdict =
  | up_to_date(Replayed)
  | behind(later: Head)  // That head has yet to be judged, and may be behind another.

// `log` is the head's own, or none if that's gone. The newer logs come oldest first. This fails if
// the files are damaged, or if going on to a later commit might lose work.
pub fn judge(head: Head, log: [u8]?, newer_logs: [NewerLog]) -> Verdict {
  if marked_work(head, log else [], newer_logs) is some(later) { return :behind(later) }

  own_log = log else return :behind(work_after_lost_log(newer_logs) else fail Damage.short_log)
  replayed = layout.replay(head, own_log)
  if head.later_commit(own_log) is some(later) { return :behind(later) }
  if unmarked_work(head, own_log, replayed, newer_logs) is some(later) { return :behind(later) }
  :up_to_date(replayed)
}

// The last commit of the newest log that marks one.
fn marked_work(head: Head, log: [u8], newer_logs: [NewerLog]) -> Head? {
  for at, newer in reverse newer_logs {
    later = newer.marked_commit() else continue
    check_carried_on(head, log, newer_logs[..at + 1])
    return later
  }

  none
}

// Only the version before marks would have removed the head's log for one that marks no commit.
fn work_after_lost_log(newer_logs: [NewerLog]) -> Head? {
  newer = try newer_logs.first()
  if newer.origin() is :before_marks { newer.unmarked_commit(History.new()) } else { none }
}

// The head for the first log that's ahead of this head, when none of them marks a commit.
fn unmarked_work(head: Head, log: [u8], replayed: Replayed, newer_logs: [NewerLog]) -> Head? {
  at = try newer_logs.find_where(newer => newer.is_ahead_of(head, replayed))
  ahead = newer_logs[at]

  // A log from before marks can't show what it carries on from, so it's taken on trust.
  if ahead.origin() is not :before_marks { check_carried_on(head, log, newer_logs[..at + 1]) }
  ahead.unmarked_commit(replayed.history) else fail Damage.stray_log
}

// A log of a later generation than the head's. Either a crash left it, or the head is old.
pub data NewerLog { generation: Size, contents: List<u8> } where generation > 0

pub fn NewerLog.marked_commit(self) -> Head? { last_mark(@generation, @contents) }

// A log is started with a mark for the last commit of the one that it replaces. If it has none,
// it's taken to be from the version before marks.
type Origin = replaces(Head) | before_marks

fn NewerLog.origin(self) -> Origin {
  replaced = last_mark(@generation - 1, @contents) else return :before_marks
  :replaces(replaced)
}

// Whether it has work that was committed after this head, even though it marks no commit.
fn NewerLog.is_ahead_of(self, head: Head, replayed: Replayed) -> Bool {
  if @generation > head.generation + 1 { return true }
  match @origin() {
    :replaces(replaced) => replaced.log_size > head.log_size
    :before_marks => {
      // An interrupted command left a lone snapshot. That has no moves of its own, unless it was
      // written because a snapshot was due, when it also has that command's.
      (saved, size) = layout.first_snapshot(@contents) else return false
      has_later_moves = saved.clock > replayed.history.clock
      size < @contents.size or (has_later_moves and not replayed.is_snapshot_due())
    }
  }
}

// The head for a log that marks no commit, or none if it can't have followed that history.
fn NewerLog.unmarked_commit(self, earlier: History) -> Head? {
  (saved, size) = try layout.first_snapshot(@contents)
  if saved.clock < earlier.clock { return none }
  end = match @origin() {
    :replaces(_) => size             // A crash left whatever follows the snapshot.
    :before_marks => @contents.size  // It may all be work.
  }

  Head { generation: @generation }.extended(@contents[..end])
}

// Two logs that may be from different copies of a score, each with work that the other lacks.
pub data MixedLogs { older: Text, newer: Text }

pub MixedLogs is Shown {
  fn text(self) -> LogLine {
    "its head is out of date or from another copy, and {@newer} may lack work that's in {@older}"
  }
}

// Fails unless the last of these logs carries on, through the others, from every commit in the
// head's log.
fn check_carried_on(head: Head, log: [u8], newer_logs: [NewerLog]) {
  require not newer_logs.is_empty()

  last = last_commit(head, log) else return
  newest = Head { generation: newer_logs[newer_logs.size - 1].generation }
  mixed = MixedLogs { older: head.log_name(), newer: newest.log_name() }
  if not newer_logs[0].carries_on_from(last, log) { fail mixed }
  for at in 1..newer_logs.size {
    before = newer_logs[at - 1]
    commit = before.marked_commit() else Head { generation: before.generation }
    if not newer_logs[at].carries_on_from(commit, before.contents) { fail mixed }
  }
}

// The last commit in the head's log, if it has any. The head itself may be another copy's.
fn last_commit(head: Head, log: [u8]) -> Head? {
  marked = last_mark(head.generation, log)
  if head.log_size > (marked?.log_size else 0) and head.is_of(log) { head } else { marked }
}

// Whether it was started at this commit of the log before it, or at one that came of that. Only a
// checksum shows it, since another copy's log may have been just as long, or longer.
fn NewerLog.carries_on_from(self, commit: Head, log: [u8]) -> Bool {
  :replaces(replaced) = @origin() else return false
  if replaced.generation != commit.generation { return false }
  replaced == commit
    or (replaced.log_size > commit.log_size and replaced.is_of(log))
    or @after_new_names(commit, log) == replaced
}

// The head that this commit would lead to, if the snapshot's other editions were named one by one.
// So a copy of the log that lacks only those commits can still be matched.
//
// This relies on a snapshot's editions being in the order in which they were named. `unname` can
// upset that order, but then the copy lacks more than new names, and mustn't match anyway.
fn NewerLog.after_new_names(self, commit: Head, log: [u8]) -> Head? {
  (saved, _) = try layout.first_snapshot(@contents)
  earlier = layout.replay(commit, log) catch _ { return none }
  var head = commit
  for name, _ in saved.editions {
    if not earlier.history.editions.has(name) { head = head.after_naming(name) }
  }

  head
}
