// Lemmas about what a log holds.
part of layout

pub proof fn empty_log_holds_new_history(whole: History) {
  require history.is_new(whole)
  claim holds([], whole)

  prove Story { records: [], histories: [whole] }.saves([], whole)
}

proof fn record_extends_log(log: [u8], before: History, record: Record, after: History) {
  require holds(log, before), tells(record, before, after), bytes.fits(record)
  claim holds(log + bytes.written(record), after)

  prove every story: Story {
    if story.saves(log, before) { holds(log + bytes.written(record), after) }
  } by {
    equal_history_is_told_the_same(record, before, story.histories[story.records.size], after)
    spec longer = Story { records: story.records + [record], histories: story.histories + [after] }
    prove longer.saves(log + bytes.written(record), after)
  }
}

proof fn equal_history_is_told_the_same(
  record: Record,
  before: History,
  same: History,
  after: History,
) {
  require tells(record, before, after), before == same or same == before
  claim tells(record, same, after)
}

proof fn copy_tells_the_same(decoded: Record, record: Record, before: History, after: History) {
  require bytes.is_copy(some(decoded), record), tells(record, before, after)
  claim tells(decoded, before, after)
}

spec fn is_next(log: [u8], at: Int, record: Record) -> Bool {
  end = at + bytes.written(record).size
  0 <= at < end <= log.size and log[at..end] == bytes.written(record)
}

proof fn record_is_next(records: [Record], count: Int) {
  require 0 <= count <= records.size

  spec at = written(records[..count]).size
  claim (count < records.size) == (at < written(records).size)
  claim if count < records.size {
    is_next(written(records), at, records[count])
      and written(records[..count + 1]).size == at + bytes.written(records[count]).size
  }
}
