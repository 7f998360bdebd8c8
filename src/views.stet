// What the commands print.
import json
import ./branches
import ./differences
import ./edits { Edit }
import ./history { History }
import ./ranges { Place, Range }

// Only a measure's first line has its number, so text with line breaks can't pass for two measures.
pub fn score(measures: [Text]) -> Text {
  width = "{measures.size}".size
  var page = ""
  for at, measure in measures {
    var label = "{at + 1}"
    for line in measure.split('\n') {
      page.add("{label.pad_start(width)} | {line}\n")
      label = ""
    }
  }

  page
}

// An export: each measure's text, with a newline after it.
pub fn plain(measures: [Text]) -> Text {
  claim result.bytes == measures.flat_map(measure => measure.bytes + "\n".bytes)

  var page = ""
  for measure in measures {
    page.add(measure)
    page.push('\n')
  }

  page
}

pub fn status(history: History) -> Text {
  "state {history.current}, {history.measures.size.with_noun("measure", "measures")}\n"
}

// In order of name.
pub fn editions(history: History) -> Text {
  history.editions.keys().sorted().map(name => "{name}: state {history.editions[name]}\n").join("")
}

// Lists each branch, and below it the states that are on it.
pub fn tree(history: History) -> Text {
  names_by_state = history.editions.keys().sorted().group_by(name => history.editions[name])
  var page = ""
  for branch in branches.list(history) {
    origin = if branch.fork is some(fork) { ", from state {fork}" } else { "" }
    page.add("branch {branch.tip()}{origin}, age {branch.age}\n")
    for id in branch.states {
      mark = if id == history.current { "*" } else { " " }
      what = history.states.get(id).map(state => describe(state.made_by)) else "the empty score"
      page.add("{mark} {id}: {what}")
      if names_by_state.get(id) is some(names) { page.add(" [{names.join(", ")}]") }
      page.add("\n")
    }
  }

  page
}

// Lists each place where the scores differ, and below it the measures that each has there.
pub fn comparison(current: [Text], source: [Text]) -> Text {
  var page = ""
  for difference in differences.list(current, source) {
    match difference {
      :take_passage(range, place) => {
        page.add("take {range} {place}\n")
        if place is :over(replaced) { add_measures(edit page, "-", current, replaced) }
        add_measures(edit page, "+", source, range)
      }
      :delete(range) => {
        page.add("delete {range}\n")
        add_measures(edit page, "-", current, range)
      }
    }
  }

  page
}

fn add_measures(edit page: Text, sign: Str, measures: [Text], range: Range) {
  for number in range.first..=range.last {
    page.add("{sign} {number} {json.encode(measures[number - 1])}\n")
  }
}

fn describe(made: Edit) -> Text {
  match made {
    :insert(at, text) => "insert {at + 1} {json.encode(text)}"
    :replace(at, was, text) => "replace {at + 1} {json.encode(was)} with {json.encode(text)}"
    :delete(at, was) => "delete {at + 1} {json.encode(was)}"
    :delete_range(at, was) => "delete {Range.between(at, at + was.size)}"
    :take_passage(at, taken) => {
      range = Range.between(taken.from, taken.from + taken.passage.size)
      "take {range} from state {taken.source} {Place.between(at, at + taken.was.size)}"
    }
  }
}

expect describe(:insert(0, "C\nE")) == `insert 1 "C\nE"`
expect score([]) == ""
expect score(["C E", "", "G\nA"]) == "1 | C E\n2 | \n3 | G\n  | A\n"
expect score(List.filled(10, "C")).ends_with(" 9 | C\n10 | C\n")
expect plain([]) == ""
expect plain(["", "C\n", " E\r"]) == "\nC\n\n E\r\n"
