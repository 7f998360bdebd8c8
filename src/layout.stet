// The bytes of a score's two files.
//
// The log is a run of records, which rebuild the history when they're replayed in order. The head
// says how much of the log is committed, and has a checksum of that part. So a write that was cut
// short, which lies past that point, is never confused with damage, which lies before it.
import bytes { Bytes }
import crc
import ./history { Change, History, Snapshot, allows, is_outcome, score_after }

// Each rewrite starts the next generation of log, in a file of its own. The default is the head of
// a new score, whose log is empty and needn't exist.
pub data Head { generation: Size = 0, log_size: Size = 0, log_checksum: u32 = 0 }
pub Head is Bytes { is_saved = true }

type Record = snapshot(Snapshot) | change(Change)
Record is Bytes { is_saved = true }

pub table Damage | message: LogLine {
  no_head        | "its head file is missing"
  bad_head       | "its head file is damaged, or is from another program"
  stale_head     | "its head file is older than one of its logs"
  short_log      | "part of its log is missing"
  bad_checksum   | "its log doesn't match its checksum"
  bad_record     | "its log has a record that this version can't replay"
}

const log_prefix = "history-"
const log_suffix = ".log"

pub fn Head.log_name(self) -> Text { "{log_prefix}{@generation}{log_suffix}" }

// The generation of the log that has this name, or none if it isn't a log's.
pub fn log_generation(name: Str) -> u64? {
  generation = try name.trim_prefix(log_prefix).trim_suffix(log_suffix).to_u64()
  if name == "{log_prefix}{generation}{log_suffix}" { generation } else { none }
}

pub fn is_log_name(name: Str) -> Bool { log_generation(name) is not none }

const signature = "score undo tree\n"

// The head file is the signature, the checksum of the rest, and the Head.
pub fn Head.encode(self) -> List<u8> {
  body = bytes.encode(self)
  concat([signature, crc.crc32c(0, body).be_bytes(), body])
}

pub fn Head.decode(file: [u8]) -> Head {
  rest = file.strip_prefix(signature) else fail Damage.bad_head
  checksum = rest.be32(0) else fail Damage.bad_head
  body = rest[4..]
  if crc.crc32c(0, body) != checksum { fail Damage.bad_head }
  bytes.try_decode<Head>(body) else fail Damage.bad_head
}

// The head that commits these records, once they've been added to the log.
pub fn Head.extended(self, records: [u8]) -> Head {
  Head {
    generation: @generation,
    log_size: @log_size + records.size,
    log_checksum: crc.crc32c(@log_checksum, records),
  }
}

// Applies a command's changes in order, and returns the records that save them.
pub fn apply_and_encode(edit whole: History, changes: [Change]) -> List<u8> {
  claim if score_after(changes, old whole.measures) is some(score) {
    succeeds and whole.measures == score
  }

  claim if changes is [only] {
    succeeds == allows(old whole, only) and (fails or is_outcome(old whole, only, whole))
  }

  var records = List<u8>()
  for at, change in changes {
    invariant if score_after(changes, old whole.measures) is not none {
      score_after(changes[..at], old whole.measures) == whole.measures
    }

    invariant if at == 0 { identical(whole, old whole) }
    invariant if at == 1 {
      allows(old whole, changes[0]) and is_outcome(old whole, changes[0], whole)
    }

    whole.apply(change)
    bytes.encode_to(Record.change(change), edit records)
  }

  records
}

pub fn encode_snapshot(whole: History) -> List<u8> {
  bytes.encode(Record.snapshot(whole.snapshot()))
}

// `overhead` is the work of replaying that a snapshot would save, in records read and edits walked.
pub data Replayed { history: History, overhead: Int = 0 }

// Moves and names can pile up without the history growing. Starting a new log once they outweigh it
// keeps the time to open a score, and the size of its log, in proportion to the history.
pub fn Replayed.is_snapshot_due(self) -> Bool { @overhead > @history.states.size + spare_overhead }

// So that a small score isn't rewritten every few commands.
const spare_overhead = 100

// Whether the next generation's log has work that was committed after this history. If an
// interrupted command left it, it's a lone snapshot. That has no moves of its own, unless it was
// written because a snapshot was due, when it also has that command's.
pub fn Replayed.is_behind(self, next_log: [u8]) -> Bool {
  var at = 0
  some(:snapshot(saved)) = bytes.try_decode_at<Record>(next_log, edit at) else return false
  at < next_log.size or (saved.clock > @history.clock and not @is_snapshot_due())
}

fn Replayed.apply(edit self, change: Change) {
  @overhead += match change {
    :make(_) => 0
    :go_to(target) => 1 + (@history.distance_to(target) else fail Damage.bad_record)
    :name(_) | :unname(_) => 1
  }

  @history.apply(change) catch _ { fail Damage.bad_record }
}

// Rebuilds the committed history, and ignores whatever follows it in the log.
pub fn replay(head: Head, log: [u8]) -> Replayed {
  claim if succeeds {
    head.log_size <= log.size and crc.crc32c(0, log[..head.log_size]) == head.log_checksum
  }

  committed = log.slice(0, head.log_size) else fail Damage.short_log
  if crc.crc32c(0, committed) != head.log_checksum { fail Damage.bad_checksum }

  var replayed = Replayed { history: History.new() }, at = 0
  while at < committed.size {
    record = bytes.try_decode_at<Record>(committed, edit at) else fail Damage.bad_record
    match take record {
      :snapshot(saved) => replayed.history = history.restore(saved) catch _ {
        fail Damage.bad_record
      }
      :change(change) => replayed.apply(change)
    }
  }

  replayed
}
