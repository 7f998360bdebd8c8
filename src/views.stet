// What the commands print.
import ./history { History }

// Only a measure's first line has its number, so text with line breaks can't pass for two measures.
pub fn score(measures: [Text]) -> Text {
  width = "{measures.size}".size
  var page = ""
  for at, measure in measures {
    var label = "{at + 1}"
    for line in measure.split('\n') {
      page.add("{label.pad_start(width)} | {line}\n")
      label = ""
    }
  }

  page
}

pub fn status(history: History) -> Text {
  "state {history.current}, {history.measures.size.with_noun("measure", "measures")}\n"
}

expect score([]) == ""
expect score(["C E", "", "G\nA"]) == "1 | C E\n2 | \n3 | G\n  | A\n"
expect score(List.filled(10, "C")).ends_with(" 9 | C\n10 | C\n")
