// The commands that work on several measures at once, run by the real main on a simulated machine.
import shlex
import server/scenarios
import ./helpers { all_files, failure, score, with_score }

// The current score, on one line.
fn measures() -> Text { score("print").lines().map(line => copy line[4..]).join(" ") }

test "deleting a range is one edit and one move" with scenarios {
  with_score(["append A B C D E", "undo"], () => {
    expect score("delete 2-3") == "state 6, 2 measures\n"
    expect measures() == "A D"
    expect score("history").contains("* 6: delete 2-3\nbranch 5, from state 4, age 2\n")
    expect score("undo") == "state 4, 4 measures\n"
    expect measures() == "A B C D"
    expect score("delete 1-4") == "state 7, 0 measures\n"
  })
}

test "deleting one measure shows its text, however it's typed" with scenarios {
  with_score(["append A B", "delete {each("2", "2-2", "02", "+2")}"], () => {
    expect score("history").ends_with("* 3: delete 2 \"B\"\n")
  })
}

test "a range has to be well formed, and in the score, to be deleted" with scenarios {
  with_score(["append A B C"], () => {
    expect failure("delete 3-4", 1) == "there's no measure 4: the score has 3"
    for range in ["3-2", "0-1", "1-", "x", "1 2", ""] { _ = failure("delete {range}", 2) }
  })
}

// The score is A X Y Z W at state 7, and the edition is A B C at state 3.
const rewritten: List<Str> = ["append A B C", "name 1887", "goto 1", "append X Y Z W"]

fn has_line(line: Str) -> Bool { score("history").lines().has(line) }

test "a take visits its source, and outlasts it" with scenarios {
  with_score(rewritten, () => {
    expect score("take 2-3 --edition 1887") == "state 8, 5 measures\n"
    expect measures() == "A B C Z W"
    expect has_line("* 8: take 2-3 from state 3 over 2-3")
    expect has_line("branch 3, from state 1, age 1")
    expect score("diff --edition 1887").lines() == ["delete 4-5", `- 4 "Z"`, `- 5 "W"`]

    _ = score("unname 1887")
    expect score("prune --older-than 1") == "removed 0 states\n"
    expect score("prune --older-than 0") == "removed 2 states\n"
    _ = score("undo")
    expect measures() == "A X Y Z W"
    _ = score("redo")
    expect measures() == "A B C Z W"
    expect has_line("* 8: take 2-3 from state 3 over 2-3")
    expect failure("take 1 --state 3", 1) == "there's no state 3"
    expect failure("diff --state 3", 1) == "there's no state 3"
  })
}

test "a take goes over a range of any length, or before a measure" with scenarios {
  cases: List<(Str, Str, Str)> = [
    ("3-3 --state 3 --before 6", "A X Y Z W C", "3 from state 3 before 6"),
    ("--before 1 --edition 1887 2-3", "B C A X Y Z W", "2-3 from state 3 before 1"),
    ("2 --state 3 --over 1-5", "B", "2 from state 3 over 1-5"),
    ("1-3 --state 3 --over 4-4", "A X Y A B C W", "1-3 from state 3 over 4"),
    ("1-3 --state 7 --over 2-3", "A A X Y Z W", "1-3 from state 7 over 2-3"),
    ("1-5 --state 7", "A X Y Z W", "1-5 from state 7 over 1-5"),
  ]

  (typed, after, line) = each(cases)
  with_score(rewritten + ["take {typed}"], () => {
    expect measures() == after
    expect has_line("* 8: take {line}")
    expect score("undo") == "state 7, 5 measures\n"
    expect measures() == "A X Y Z W"
  })
}

test "a take from the current state is two moves as well" with scenarios {
  with_score(rewritten + ["take 1 --state 7"], () => {
    expect has_line("branch 3, from state 1, age 7")
  })
}

test "a take's visit decides which child was used last" with scenarios {
  with_score(rewritten + ["goto 0", "take 2 --state 3 --before 1", "goto 1"], () => {
    expect score("redo") == "state 2, 2 measures\n"
  })
}

test "a take that's refused changes nothing, and visits nothing" with scenarios {
  with_score(rewritten, () => {
    expect failure("take 2-4 --edition 1887", 1) == "there's no measure 4: state 3 has 3"
    expect failure("take 1 --state 0", 1) == "there's no measure 1: state 0 has 0"
    expect failure("take 1 --state 1887", 1) == "there's no state 1887"
    expect failure("take 1 --edition 3", 1) == "there's no edition named 3"
    for number in [7, Int.max_value()] {
      for place in ["--before {number}", "--over {number}", "--over 5-{number}"] {
        expect failure("take 1 --state 3 {place}", 1)
          == "there's no measure {number}: the score has 5"
      }
    }

    expect failure("take 1 --state 3 --over 6", 1) == "there's no measure 6: the score has 5"
    expect failure("delete 5-6", 1) == "there's no measure 6: the score has 5"
    _ = failure("take 1", 2)
    for range in ["3-2", "0", "1-", ""] { _ = failure("take {range} --state 3", 2) }
    for extra in ["--edition 1887", "--state 2", "--over 1 --before 1", "--over 1 --over 2"] {
      _ = failure("take 1 --state 3 {extra}", 2)
    }

    for place in ["--over 2-1", "--over 0", "--before 0", "--before 1-2"] {
      _ = failure("take 1 --state 3 {place}", 2)
    }

    expect has_line("branch 3, from state 1, age 5")

    _ = score("open 1887")
    expect failure("take 3-4 --state 7", 1) == "there's no measure 4: the score has 3"
  })
}

test "two attempts are compared, and the first is taken back" with scenarios {
  with_score(["append A B C D E F"], () => {
    expect score("delete 2-3") == "state 7, 4 measures\n"
    expect score("replace 3 X") == "state 8, 4 measures\n"
    expect score("diff --state 6") == """
      take 2-3 before 2
      + 2 "B"
      + 3 "C"
      take 5 over 3
      - 3 "X"
      + 5 "E"

      """
    expect score("take 2-5 --state 6 --over 2-3") == "state 9, 6 measures\n"
    expect score("diff --state 6") == ""
    expect score("undo") == "state 8, 4 measures\n"
    expect score("history") == """
      branch 9, age 0
        0: the empty score
        1: insert 1 "A"
        2: insert 2 "B"
        3: insert 3 "C"
        4: insert 4 "D"
        5: insert 5 "E"
        6: insert 6 "F"
        7: delete 2-3
      * 8: replace 3 "E" with "X"
        9: take 2-5 from state 6 over 2-3

      """
  })
}

test "diff changes nothing, and needs one source that exists" with scenarios {
  with_score(rewritten, () => {
    before = all_files()
    expect score("diff --state 3").starts_with("take 2-3 over 2-5\n")
    expect score("diff --state 7") == ""
    expect failure("diff --state 8", 1) == "there's no state 8"
    expect failure("diff --edition 3", 1) == "there's no edition named 3"
    for source in ["", "3", "--state x", "--state 3 --edition 1887", "--state 3 --state 7"] {
      _ = failure("diff {source}", 2)
    }

    expect all_files() == before
    expect has_line("branch 3, from state 1, age 5")
  })
}

test "diff quotes each measure on one line" with scenarios {
  with_score(["append '' 'C\n\"E\"'"], () => {
    expect score("diff --state 0").lines() == ["delete 1-2", `- 1 ""`, `- 2 "C\n\"E\""`]
  })
}

// There are few texts, so that they often repeat.
table Measure | spelling: Str {
  a           | "A"
  b           | "B"
  empty       | ""
  heading     | "A\ndelete 1"
}

type Attempt = List<Measure> where it.size <= 20

fn write_attempt(attempt: Attempt) {
  _ = score("goto 0")
  texts = attempt.map(measure => copy measure.spelling)
  if not texts.is_empty() { _ = score("append {shlex.join(texts)}") }
}

fn command_for(heading: Str) -> Text {
  heading.replace("over", "--edition first --over").replace("before", "--edition first --before")
}

test "doing what the headings say, last first, gives the source's score" (
  first: Attempt,
  second: Attempt,
) with scenarios {
  with_score([], () => {
    write_attempt(first)
    _ = score("name first")
    write_attempt(second)
    page = score("diff --edition first")
    for line in reverse page.lines() {
      if line[0] is not '-' | '+' { _ = score(command_for(line)) }
    }

    expect score("print") == score("print first")
  })
}
