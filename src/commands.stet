// Turns what the composer asks for into changes to the history. Here measures count from 1.
import ./history { Change, History }

pub type MeasureNumber = Int where it >= 1, "measures are numbered from 1"

pub type Mistake = no_measure(number: Int, count: Int)

pub Mistake is Shown {
  fn text(self) -> LogLine {
    match self {
      :no_measure(number, count) => "there's no measure {number}: the score has {count}"
    }
  }
}

// Each text is an edit of its own, and the first becomes measure `number`.
pub fn insert(history: History, number: MeasureNumber, texts: [Text]) -> List<Change> {
  count = history.measures.size
  if number > count + 1 { fail Mistake.no_measure(number, count) }
  var changes = List<Change>()
  for offset, text in texts { changes.push(:make(:insert(number - 1 + offset, text))) }
  changes
}

pub fn append(history: History, texts: [Text]) -> List<Change> {
  insert(history, history.measures.size + 1, texts)
}

pub fn replace_measure(history: History, number: MeasureNumber, text: Str) -> Change {
  was = measure(history, number)
  :make(:replace(number - 1, was, text))
}

pub fn delete(history: History, number: MeasureNumber) -> Change {
  was = measure(history, number)
  :make(:delete(number - 1, was))
}

fn measure(history: History, number: MeasureNumber) -> Text {
  history.measures.get(number - 1) else fail Mistake.no_measure(number, history.measures.size)
}
