// Lemmas about what a log holds.
part of layout

pub proof fn empty_log_holds_new_history(whole: History) {
  require history.is_new(whole)
  claim holds([], whole)

  prove Story { records: [], histories: [whole] }.saves([], whole)
}

proof fn record_extends_log(log: [u8], before: History, record: Record, after: History) {
  require holds(log, before), tells(record, before, after), bytes.fits(record)
  claim holds(log + bytes.written(record), after)

  prove every story: Story {
    if story.saves(log, before) { holds(log + bytes.written(record), after) }
  } by {
    equal_history_is_told_the_same(record, before, story.histories[story.records.size], after)
    spec longer = Story { records: story.records + [record], histories: story.histories + [after] }
    prove longer.saves(log + bytes.written(record), after)
  }
}

proof fn equal_history_is_told_the_same(
  record: Record,
  before: History,
  same: History,
  after: History,
) {
  require tells(record, before, after), before == same or same == before
  claim tells(record, same, after)
}

proof fn copy_tells_the_same(story: Story, count: Int, decoded: Record, before: History) {
  require story.is_sound(), 0 <= count < story.records.size
  require bytes.is_copy(some(decoded), story.records[count]), before == story.histories[count]
  claim tells(decoded, before, story.histories[count + 1])

  equal_history_is_told_the_same(
    decoded,
    story.histories[count],
    before,
    story.histories[count + 1],
  )
}

// Whether there's another record after `count` of them, whose bytes follow theirs.
spec fn has_next(records: [Record], count: Int) -> Bool {
  if not 0 <= count < records.size { return false }
  start = written(records[..count]).size
  end = start + bytes.written(records[count]).size
  end <= written(records).size
    and written(records)[start..end] == bytes.written(records[count])
    and written(records[..count + 1]).size == end
}

proof fn record_is_next(records: [Record], count: Int) {
  require 0 <= count <= records.size, written(records[..count]).size < written(records).size
  claim has_next(records, count)
}
