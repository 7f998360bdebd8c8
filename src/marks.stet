// Past a head's committed length, a later commit's records look just like those that a crash left.
// A mark tells them apart. It's a copy of a head that's added to the log once that head has been
// saved, and before the command reports success. So a crash never leaves a mark that's later than
// the head, and an old head always meets one.
part of layout

// UTF-8 has none of these bytes, so no measure or name can pass for a stamp.
const stamp_start: [u8; 4] = [0xff, 0xfe, 0xfd, 0xfc]

// A head in a form that can be found without reading the records before it, which may be damaged.
// The generation goes only into the stamp's own checksum.
fn Head.stamp(self) -> List<u8> {
  fields = concat([u64(@log_size).be_bytes(), @log_checksum.be_bytes()])
  checksum = crc.crc32c(crc.crc32c(0, u64(@generation).be_bytes()), fields)
  concat([stamp_start, fields, checksum.be_bytes()])
}

// The head of this generation whose stamp these bytes begin with.
fn read_stamp(generation: Size, rest: [u8]) -> Head? {
  fields = try rest.strip_prefix(stamp_start)
  head = Head {
    generation,
    log_size: try Size.of(try fields.be64(0)),
    log_checksum: try fields.be32(8),
  }

  if rest.starts_with(head.stamp()) { head } else { none }
}

pub proof fn stamp_reads_back(head: Head, rest: List<u8>) {
  claim if rest.starts_with(head.stamp()) { read_stamp(head.generation, rest) == head }
}

// A mark is a record that changes nothing, so the next commit can leave it where it is. Until then
// no head's checksum covers it, so it has its stamp twice, in case one is damaged.
pub fn Head.mark(self) -> List<u8> {
  claim every log: List<u8>, whole: History {
    if holds(log, whole) { holds(log + result, whole) }
  }

  record = Record.mark(@stamp() + @stamp())
  encoded = bytes.encode(record)
  prove every log: List<u8>, whole: History {
    if holds(log, whole) { holds(log + encoded, whole) }
  } by {
    record_extends_log(log, whole, record, whole)
  }

  encoded
}

// The last head of this generation that's marked in these bytes.
pub fn last_mark(generation: Size, log: [u8]) -> Head? {
  claim (result is none) == every at in 0..log.size { read_stamp(generation, log[at..]) is none }

  for at in reverse 0..log.size {
    if read_stamp(generation, log[at..]) is some(head) { return head }
  }

  none
}

// The last commit that's marked in this head's log, unless the head covers it.
pub fn Head.later_commit(self, log: [u8]) -> Head? {
  marked = try last_mark(@generation, try log.slice(@log_size, log.size))
  if marked.log_size > @log_size { marked } else { none }
}
