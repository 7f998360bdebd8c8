// Runs of measures, as the composer writes them: 9-16, or just 9.

pub type MeasureNumber = Int where it >= 1, "measures are numbered from 1"

// Both ends are included.
pub data Range { first: MeasureNumber, last: MeasureNumber } where first <= last

// The range that these measures fill, if `at` others come before them.
pub fn Range.filled_by(measures: [Text], at: Size) -> Range {
  require not measures.is_empty()

  Range { first: at + 1, last: at + measures.size }
}

pub Range is Shown {
  fn text(self) -> Text {
    if @first == @last { "{@first}" } else { "{@first}-{@last}" }
  }
}

pub Range is FromText {
  misfit = "has to be like 9 or 9-16, and measures are numbered from 1"

  fn read(text: Str) -> Range? {
    (start, end) = text.cut('-')
    first = try start.to_int()
    last = try (end else start).to_int()
    if 1 <= first <= last { Range { first, last } } else { none }
  }
}

expect Range.read("9-16") == Range { first: 9, last: 16 }
expect Range.read("9-9").map(range => "{range}") == "9"

test "a range reads back" (range: Range) { expect Range.read("{range}") == range }

test "a malformed or backward range is refused, and so is measure 0" {
  expect Range.read(each("", "-", "1-", "-1", "1--2", "1-2-3", "1 -2", "1,2", "a-b")) is none
  expect Range.read(each("3-2", "0", "0-1", "1-99999999999999999999")) is none
}
