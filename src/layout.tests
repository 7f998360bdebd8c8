import ./edits { Edit, Take }

// Unlike `apply_and_encode`, this takes changes that no history would allow.
fn encode_changes(changes: [Change]) -> List<u8> {
  var records = List<u8>()
  for change in changes { bytes.encode_to(Record.change(change), edit records) }
  records
}

fn sample_log() -> List<u8> {
  encode_changes([:make(:insert(0, "C")), :make(:replace(0, "C", "D")), :go_to(1)])
}

test "a head reads back" (head: Head) { expect Head.decode(head.encode()) == head }

test "a log replays to its score and place, whatever follows the commit" (torn: List<u8>) {
  replayed = replay(Head {}.extended(sample_log()), sample_log() + torn).history
  expect replayed.current == 1 and replayed.measures == ["C"] and replayed.score_at(2) == ["D"]
}

test "every flipped bit and every cut in a head is noticed" {
  file = Head {}.extended(sample_log()).encode()
  for at in 0..file.size {
    expect Head.decode(file[..at]) fails :bad_head
    for bit in 0..8 {
      var damaged = copy file
      damaged[at] ^= u8(1 << bit)
      expect Head.decode(damaged) fails :bad_head
    }
  }
}

test "every flipped bit and every cut in a log is noticed" {
  log = sample_log()
  head = Head {}.extended(log)
  for at in 0..log.size {
    expect replay(head, log[..at]) fails :short_log
    for bit in 0..8 {
      var damaged = copy log
      damaged[at] ^= u8(1 << bit)
      expect replay(head, damaged) fails :bad_checksum
    }
  }
}

test "a record that makes no sense is refused, even with a good checksum" {
  log = each(encode_changes([:go_to(1)]), encode_changes([:make(:delete(0, "C"))]), [0xff])
  expect replay(Head {}.extended(log), log) fails :bad_record
}

test "a log can start from a snapshot" {
  before = replay(Head {}.extended(sample_log()), sample_log())
  log = encode_snapshot(before.history) + encode_changes([:go_to(2)])
  expect replay(Head {}.extended(log), log).history.measures == ["D"]
}

test "only a name that a log could have is taken for one" {
  expect is_log_name(Head { generation: each(0, 12) }.log_name())
  expect not is_log_name(each("head", "1", "history-.log", "history-01.log", "history-1.log.bak"))
}

test "long moves make a snapshot due, and edits don't" {
  edits = encode_changes(List.filled(500, Change.make(:insert(0, "C"))))
  expect not replay(Head {}.extended(edits), edits).is_snapshot_due()

  log = edits + encode_changes([:go_to(0), :go_to(499)])
  replayed = replay(Head {}.extended(log), log)
  expect replayed.overhead == 501 + 500 and replayed.is_snapshot_due()
}

test "a move over a long passage counts as a long move" {
  passage: List<Text> = List.filled(500, "C")
  taken = Box.of(Take { was: [], passage, source: 500, from: 0 })
  long: Edit = each(:delete_range(0, passage), :take_passage(0, taken))
  made = List.filled(500, Change.make(:insert(0, "C"))) + [Change.make(long)]
  log = encode_changes(made + [:go_to(500), :go_to(501)])
  expect not replay(Head {}.extended(log), log).is_snapshot_due()

  longer = log + encode_changes([:go_to(500)])
  expect replay(Head {}.extended(longer), longer).is_snapshot_due()
}

test "a snapshot of a long line of edits is smaller than their records" {
  log = encode_changes(List.filled(1000, Change.make(:insert(0, "C"))))
  expect encode_snapshot(replay(Head {}.extended(log), log).history).size < log.size
}

test "a mark is found among any bytes, but only in its own generation" (
  head: Head,
  before: List<u8>,
  after: List<u8>,
) {
  log = before + head.mark() + after
  expect last_mark(head.generation, log) == head
  expect last_mark(if head.generation == 0 { 1 } else { head.generation - 1 }, log) is none
}

test "a mark survives any flipped bit" {
  head = Head {}.extended(sample_log())
  for at in 0..head.mark().size {
    for bit in 0..8 {
      var damaged = head.mark()
      damaged[at] ^= u8(1 << bit)
      expect last_mark(0, damaged) == head
    }
  }
}
