// The bytes of a score's two files.
//
// The log is a run of records, which rebuild the history when they're replayed in order. The head
// says how much of the log is committed, and has a checksum of that part. So a write that was cut
// short, which lies past that point, is never confused with damage, which lies before it.
part marks, proofs/layout

import bytes { Bytes }
import crc
import ./history { Change, History, Snapshot, allows, describes, is_outcome, score_after }

// Each rewrite starts the next generation of log, in a file of its own. The default is the head of
// a new score, whose log is empty and needn't exist.
pub data Head { generation: Size = 0, log_size: Size = 0, log_checksum: u32 = 0 }
pub Head is Bytes { is_saved = true }

type Record = snapshot(Snapshot) | change(Change) | mark(List<u8>)
Record is Bytes { is_saved = true }

// Some records, and the history before the first and after each.
spec data Story { records: List<Record>, histories: List<History> }

spec fn Story.is_sound(self) -> Bool {
  @histories.size == @records.size + 1
    and history.is_new(@histories[0])
    and every i in 0..@records.size {
      bytes.fits(@records[i]) and tells(@records[i], @histories[i], @histories[i + 1])
    }
}

spec fn tells(record: Record, before: History, after: History) -> Bool {
  match record {
    :snapshot(saved) => describes(saved, after)
    :change(change) => allows(before, change) and is_outcome(before, change, after)
    :mark(_) => after == before
  }
}

spec fn written(records: [Record]) -> [u8] { records.flat_map(record => bytes.written(record)) }

spec fn Story.is_in(self, log: [u8]) -> Bool { @is_sound() and log == written(@records) }

spec fn Story.saves(self, log: [u8], whole: History) -> Bool {
  @is_in(log) and @histories[@records.size] == whole
}

// Whether these bytes are records that lead from a new history to this one.
pub spec fn holds(log: [u8], whole: History) -> Bool {
  opaque
  any story: Story { story.saves(log, whole) }
}

// What `repair` can't mend. A stray log is a newer one that can't have followed the head's.
pub table Damage | message: LogLine {
  no_head        | "its head file is missing"
  bad_head       | "its head file is damaged, or is from another program"
  stray_log      | "its head file is older than one of its logs"
  short_log      | "part of its log is missing"
  bad_checksum   | "its log doesn't match its checksum"
  bad_record     | "its log has a record that this version can't replay"
}

const log_prefix = "history-"
const log_suffix = ".log"

pub fn Head.log_name(self) -> Text { "{log_prefix}{@generation}{log_suffix}" }

// The generation of the log that has this name, or none if it isn't a log's.
pub fn log_generation(name: Str) -> u64? {
  generation = try name.trim_prefix(log_prefix).trim_suffix(log_suffix).to_u64()
  if name == "{log_prefix}{generation}{log_suffix}" { generation } else { none }
}

pub fn is_log_name(name: Str) -> Bool { log_generation(name) is not none }

const signature = "score undo tree\n"

// The head file is the signature, the checksum of the rest, and the Head.
pub fn Head.encode(self) -> List<u8> {
  body = bytes.encode(self)
  concat([signature, crc.crc32c(0, body).be_bytes(), body])
}

pub fn Head.decode(file: [u8]) -> Head {
  rest = file.strip_prefix(signature) else fail Damage.bad_head
  checksum = rest.be32(0) else fail Damage.bad_head
  body = rest[4..]
  if crc.crc32c(0, body) != checksum { fail Damage.bad_head }
  bytes.try_decode<Head>(body) else fail Damage.bad_head
}

pub proof fn head_reads_back(head: Head) { claim Head.decode(head.encode()) == head }

// Whether the log has the part that this head commits, with the right checksum.
pub spec fn Head.matches(self, log: [u8]) -> Bool {
  @log_size <= log.size and crc.crc32c_of(0, log[..@log_size]) == @log_checksum
}

pub fn Head.is_of(self, log: [u8]) -> Bool {
  claim result == @matches(log)

  log.slice(0, @log_size) is some(committed) and crc.crc32c(0, committed) == @log_checksum
}

// Whether a folder with this head and this log holds that history.
pub spec fn Head.commits(self, log: [u8], whole: History) -> Bool {
  @matches(log) and holds(log[..@log_size], whole)
}

// No change to a single committed byte goes unnoticed.
pub proof fn changed_byte_is_noticed(head: Head, log: [u8], at: Size, byte: u8) {
  require head.matches(log), at < head.log_size, byte != log[at]
  claim not head.matches(log.with_item_at(at, byte))

  crc.crc32c_shows_change(0, log[..head.log_size], at, byte)
}

// The head that commits these records, once they've been added to the log.
pub fn Head.extended(self, records: [u8]) -> Head {
  claim result.generation == @generation and result.log_size == @log_size + records.size
  claim every log: List<u8> {
    if @matches(log) { result.matches(log[..@log_size] + records) }
  }

  Head {
    generation: @generation,
    log_size: @log_size + records.size,
    log_checksum: crc.crc32c(@log_checksum, records),
  }
}

// Applies a command's changes in order, and returns the records that save them.
pub fn apply_and_encode(edit whole: History, changes: [Change]) -> List<u8> {
  claim if score_after(changes, old whole.measures) is some(score) {
    succeeds and whole.measures == score
  }

  claim every log: List<u8> {
    if succeeds and holds(log, old whole) { holds(log + result, whole) }
  }

  claim if changes is [only] {
    succeeds == allows(old whole, only) and (fails or is_outcome(old whole, only, whole))
  }

  var records = List<u8>()
  for at, change in changes {
    invariant if score_after(changes, old whole.measures) is not none {
      score_after(changes[..at], old whole.measures) == whole.measures
    }

    invariant every log: List<u8> {
      if holds(log, old whole) { holds(log + records, whole) }
    }

    invariant if at == 0 { identical(whole, old whole) }
    invariant if at == 1 {
      allows(old whole, changes[0]) and is_outcome(old whole, changes[0], whole)
    }

    spec before = whole
    spec earlier = records
    whole.apply(change)
    bytes.encode_to(Record.change(change), edit records)
    prove every log: List<u8> {
      if holds(log, old whole) { holds(log + records, whole) }
    } by {
      record_extends_log(log + earlier, before, :change(change), whole)
    }
  }

  records
}

// The head after a `name` command that adds to this head's log. It has to agree with what
// `store.commit` writes: the last commit's mark, and then the record. If it didn't, `repair` would
// refuse a copy that lacks only new names.
pub fn Head.after_naming(self, name: Str) -> Head {
  @extended(@mark() + bytes.encode(Record.change(:name(name))))
}

pub fn encode_snapshot(whole: History) -> List<u8> {
  claim holds(result, whole)

  record = Record.snapshot(whole.snapshot())
  log = bytes.encode(record)
  proof empty_log_holds_new_history(History.new())
  proof record_extends_log([], History.new(), record, whole)
  log
}

// The snapshot that a log starts with, and that record's size.
pub fn first_snapshot(log: [u8]) -> (Snapshot, Int)? {
  var at = 0
  some(:snapshot(saved)) = bytes.try_decode_at<Record>(log, edit at) else return none
  (saved, at)
}

pub data Replayed {
  history: History,
  overhead: Int = 0,        // the work a snapshot would save, in changes read and measures walked
  is_marked: Bool = false,  // whether the head's mark follows the committed part
}

// Moves and names can pile up without the history growing. Starting a new log once they outweigh it
// keeps the time to open a score, and the size of its log, in proportion to the history.
pub fn Replayed.is_snapshot_due(self) -> Bool { @overhead > @history.weight() + spare_overhead }

// So that a small score isn't rewritten every few commands.
const spare_overhead = 100

fn Replayed.apply(edit self, change: Change) {
  claim succeeds == allows(old @history, change)
  claim if succeeds { is_outcome(old @history, change, @history) }

  @overhead += match change {
    :make(_) => 0
    :go_to(target) => 1 + (@history.distance_to(target) else fail Damage.bad_record)
    :name(_) | :unname(_) => 1
  }

  @history.apply(change) catch _ { fail Damage.bad_record }
}

// Rebuilds the committed history, and ignores whatever follows it in the log.
pub fn replay(head: Head, log: [u8]) -> Replayed {
  claim if succeeds { head.matches(log) }
  claim if succeeds {
    result.is_marked == log[head.log_size..].starts_with(head.mark())
  }

  // A sound log is always accepted, and gives back the history that was saved in it.
  claim every whole: History {
    if head.commits(log, whole) { succeeds and result.history == whole }
  }

  committed = log.slice(0, head.log_size) else fail Damage.short_log
  if crc.crc32c(0, committed) != head.log_checksum { fail Damage.bad_checksum }
  var replayed = replay_records(committed)
  replayed.is_marked = log[head.log_size..].starts_with(head.mark())
  replayed
}

fn replay_records(committed: [u8]) -> Replayed {
  claim every story: Story {
    if story.is_in(committed) {
      succeeds and result.history == story.histories[story.records.size]
    }
  }

  var replayed = Replayed { history: History.new() }, at = 0
  spec var count = 0
  while at < committed.size {
    invariant count >= 0
    invariant every story: Story {
      if story.is_in(committed) {
        count <= story.records.size
          and at == written(story.records[..count]).size
          and replayed.history == story.histories[count]
      }
    }

    prove every story: Story {
      if story.is_in(committed) { has_next(story.records, count) }
    } by {
      record_is_next(story.records, count)
    }

    record = bytes.try_decode_at<Record>(committed, edit at) else fail Damage.bad_record
    prove every story: Story {
      if story.is_in(committed) { tells(record, replayed.history, story.histories[count + 1]) }
    } by {
      copy_tells_the_same(story, count, record, replayed.history)
    }

    replayed.apply_record(record)
    spec count += 1
  }

  replayed
}

fn Replayed.apply_record(edit self, take record: Record) {
  claim every after: History {
    if tells(old record, old @history, after) { succeeds and @history == after }
  }

  match take record {
    :snapshot(saved) => @history = history.restore(saved) catch _ { fail Damage.bad_record }
    :change(change) => {
      @apply(change)
      prove every after: History {
        if is_outcome(old @history, change, after) { @history == after }
      } by {
        history.outcome_is_unique(old @history, change, @history, after)
      }
    }
    :mark(_) => {}
  }
}
