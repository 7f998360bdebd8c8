// Runs of measures, as the composer writes them: 9-16, or just 9.

pub type MeasureNumber = Int where it >= 1, "measures are numbered from 1"

// Both ends are included.
pub data Range { first: MeasureNumber, last: MeasureNumber } where first <= last

// The range of `score[start..end]`.
pub fn Range.between(start: Size, end: Int) -> Range {
  require start < end

  Range { first: start + 1, last: end }
}

pub Range is Shown {
  fn text(self) -> Text {
    if @first == @last { "{@first}" } else { "{@first}-{@last}" }
  }
}

pub Range is FromText {
  misfit = "has to be like 9 or 9-16, and measures are numbered from 1"

  fn read(text: Str) -> Range? {
    (start, end) = text.cut('-')
    first = try start.to_int()
    last = try (end else start).to_int()
    if 1 <= first <= last { Range { first, last } } else { none }
  }
}

// Where a take puts its passage.
pub type Place = over(Range) | before(MeasureNumber)

// The place of `score[start..end]`, which may be empty.
pub fn Place.between(start: Size, end: Int) -> Place {
  if start == end { :before(start + 1) } else { :over(Range.between(start, end)) }
}

pub Place is Shown {
  fn text(self) -> Text {
    match self {
      :over(range) => "over {range}"
      :before(number) => "before {number}"
    }
  }
}

pub spec fn Place.start(self) -> Int {
  match self {
    :over(range) => range.first - 1
    :before(number) => number - 1
  }
}

pub spec fn Place.end(self) -> Int {
  match self {
    :over(range) => range.last
    :before(number) => number - 1
  }
}

// The score after a take, or none if the range or the place isn't there.
pub spec fn after_take(score: [Text], range: Range, source: [Text], place: Place) -> [Text]? {
  if range.last > source.size or place.end() > score.size { return none }
  score[..place.start()] + source[range.first - 1..range.last] + score[place.end()..]
}

// The score after a delete, or none if the range isn't there.
pub spec fn after_delete(score: [Text], range: Range) -> [Text]? {
  if range.last > score.size { return none }
  score[..range.first - 1] + score[range.last..]
}

expect Range.read("9-16") == Range { first: 9, last: 16 }
expect Range.read("9-9").map(range => "{range}") == "9"

test "a range reads back" (range: Range) { expect Range.read("{range}") == range }

test "a malformed or backward range is refused, and so is measure 0" {
  expect Range.read(each("", "-", "1-", "-1", "1--2", "1-2-3", "1 -2", "1,2", "a-b")) is none
  expect Range.read(each("3-2", "0", "0-1", "1-99999999999999999999")) is none
}
