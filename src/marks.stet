// Past a head's committed length, a later commit's records look just like those that a crash left.
// A mark tells them apart. It's a copy of a head that's added to the log once that head has been
// saved, and before the command reports success. So a crash never leaves a mark that's later than
// the head, and an old head always meets one.
part of layout

// UTF-8 has none of these bytes, so no measure or name can pass for a stamp.
const stamp_start: [u8; 4] = [0xff, 0xfe, 0xfd, 0xfc]

// A head in a form that can be found without reading the records before it, which may be damaged.
// The generation goes only into the stamp's own checksum.
fn Head.stamp(self) -> List<u8> {
  fields = concat([u64(@log_size).be_bytes(), @log_checksum.be_bytes()])
  checksum = crc.crc32c(crc.crc32c(0, u64(@generation).be_bytes()), fields)
  concat([stamp_start, fields, checksum.be_bytes()])
}

// The head of this generation whose stamp these bytes begin with.
fn read_stamp(generation: Size, rest: [u8]) -> Head? {
  fields = try rest.strip_prefix(stamp_start)
  head = Head {
    generation,
    log_size: try Size.of(try fields.be64(0)),
    log_checksum: try fields.be32(8),
  }

  if rest.starts_with(head.stamp()) { head } else { none }
}

pub proof fn stamp_reads_back(head: Head, rest: List<u8>) {
  claim if rest.starts_with(head.stamp()) { read_stamp(head.generation, rest) == head }
}

// A mark is a record that changes nothing, so the next commit can leave it where it is. Until then
// no head's checksum covers it, so it has its stamp twice, in case one is damaged.
pub fn Head.mark(self) -> List<u8> {
  claim every log: List<u8>, whole: History {
    if holds(log, whole) { holds(log + result, whole) }
  }

  record = Record.mark(@stamp() + @stamp())
  encoded = bytes.encode(record)
  prove every log: List<u8>, whole: History {
    if holds(log, whole) { holds(log + encoded, whole) }
  } by {
    record_extends_log(log, whole, record, whole)
  }

  encoded
}

// The last head of this generation that's marked in these bytes.
pub fn last_mark(generation: Size, log: [u8]) -> Head? {
  claim (result is none) == every at in 0..log.size { read_stamp(generation, log[at..]) is none }

  for at in reverse 0..log.size {
    if read_stamp(generation, log[at..]) is some(head) { return head }
  }

  none
}

// The last commit that's marked in this head's log, unless the head covers it.
pub fn Head.later_commit(self, log: [u8]) -> Head? {
  marked = try last_mark(@generation, try log.slice(@log_size, log.size))
  if marked.log_size > @log_size { marked } else { none }
}

// A log of a later generation than the head's. Either a crash left it, or the head is old.
pub data NewerLog { generation: Size, contents: List<u8> } where generation > 0

pub fn NewerLog.marked_commit(self) -> Head? { last_mark(@generation, @contents) }

// The last commit of the log before it, or none if a version without marks started it.
pub fn NewerLog.replaced_commit(self) -> Head? { last_mark(@generation - 1, @contents) }

// Two logs that may be from different copies of a score, each with work that the other lacks.
pub data MixedLogs { older: Text, newer: Text }

pub MixedLogs is Shown {
  fn text(self) -> LogLine {
    "its head is out of date or from another copy, and {@newer} may lack work that's in {@older}"
  }
}

// Fails unless the last of these logs carries on, through the others, from every commit in this
// head's log.
pub fn Head.check_carried_on(self, log: [u8], newer_logs: [NewerLog]) {
  require not newer_logs.is_empty()

  last = @last_commit(log) else return
  newest = Head { generation: newer_logs[newer_logs.size - 1].generation }
  mixed = MixedLogs { older: @log_name(), newer: newest.log_name() }
  if not newer_logs[0].carries_on_from(last, log) { fail mixed }
  for at in 1..newer_logs.size {
    before = newer_logs[at - 1]
    commit = before.marked_commit() else Head { generation: before.generation }
    if not newer_logs[at].carries_on_from(commit, before.contents) { fail mixed }
  }
}

// The last commit in this head's log, if it has any. The head itself may be another copy's.
fn Head.last_commit(self, log: [u8]) -> Head? {
  marked = last_mark(@generation, log)
  if @log_size > (marked?.log_size else 0) and @is_of(log) { self } else { marked }
}

fn Head.is_of(self, log: [u8]) -> Bool {
  claim result == @matches(log)

  log.slice(0, @log_size) is some(committed) and crc.crc32c(0, committed) == @log_checksum
}

// Whether it was started at this commit of the log before it, or at one that came of that. Only a
// checksum shows it, since another copy's log may have been just as long, or longer.
fn NewerLog.carries_on_from(self, commit: Head, log: [u8]) -> Bool {
  replaced = @replaced_commit() else return false
  if replaced.generation != commit.generation { return false }
  replaced == commit
    or (replaced.log_size > commit.log_size and replaced.is_of(log))
    or @after_new_names(commit, log) == replaced
}

// The head that this commit would lead to, if the snapshot's other editions were named one by one.
// So a copy of the log that lacks only those commits can still be matched.
fn NewerLog.after_new_names(self, commit: Head, log: [u8]) -> Head? {
  (saved, _) = try @first_snapshot()
  earlier = replay(commit, log) catch _ { return none }
  var head = commit
  for name, _ in saved.editions {
    if earlier.history.editions.has(name) { continue }
    head = head.extended(head.mark() + bytes.encode(Record.change(:name(name))))
  }

  head
}

// Whether it has work that was committed after this head, even though it marks no commit.
pub fn NewerLog.is_ahead_of(self, head: Head, opened: Replayed) -> Bool {
  if @generation > head.generation + 1 { return true }
  if @replaced_commit() is some(replaced) { return replaced.log_size > head.log_size }

  // In a version without marks, an interrupted command left a lone snapshot. That has no moves of
  // its own, unless it was written because a snapshot was due, when it also has that command's.
  (saved, size) = @first_snapshot() else return false
  size < @contents.size or (saved.clock > opened.history.clock and not opened.is_snapshot_due())
}

// The head for a log that marks no commit, or none if it can't have followed that history. If its
// version writes marks, a crash left whatever follows the snapshot. Otherwise it may all be work.
pub fn NewerLog.unmarked_commit(self, earlier: History) -> Head? {
  (saved, size) = try @first_snapshot()
  if saved.clock < earlier.clock { return none }
  end = if @replaced_commit() is none { @contents.size } else { size }
  Head { generation: @generation }.extended(@contents[..end])
}

// The snapshot that it starts with, and that record's size.
fn NewerLog.first_snapshot(self) -> (Snapshot, Int)? {
  var at = 0
  some(:snapshot(saved)) = bytes.try_decode_at<Record>(@contents, edit at) else return none
  (saved, at)
}
