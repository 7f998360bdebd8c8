// The commands that work on several measures at once, run by the real main on a simulated machine.
import server/scenarios { CommandResult, run_command }
import ./old_heads { all_files, score, with_backup }

fn with_score(setup: [Str], scene: fn()) { with_backup(setup, _ => scene()) }

// The current score, on one line.
fn measures() -> Text { score("print").lines().map(line => copy line[4..]).join(" ") }

fn check_refused(command: Str, message: Str) {
  before = all_files()
  expect run_command("s {command}") == CommandResult { exit_code: 1, stderr: "score: {message}\n" }
  expect all_files() == before
}

fn check_malformed(command: Str) {
  before = all_files()
  expect run_command("s {command}").exit_code == 2
  expect all_files() == before
}

test "deleting a range is one edit and one move" with scenarios {
  with_score(["append A B C D E", "undo"], () => {
    expect score("delete 2-3") == "state 6, 2 measures\n"
    expect measures() == "A D"
    expect score("history").contains("* 6: delete 2-3\nbranch 5, from state 4, age 2\n")
    expect score("undo") == "state 4, 4 measures\n"
    expect measures() == "A B C D"
    expect score("delete 1-4") == "state 7, 0 measures\n"
  })
}

test "deleting one measure shows its text, however it's typed" with scenarios {
  with_score(["append A B", "delete {each("2", "2-2", "02", "+2")}"], () => {
    expect score("history").ends_with("* 3: delete 2 \"B\"\n")
  })
}

test "a range has to be well formed, and in the score, to be deleted" with scenarios {
  with_score(["append A B C"], () => {
    check_refused("delete 3-4", "there's no measure 4: the score has 3")
    for range in ["3-2", "0-1", "1-", "x", "1 2", ""] { check_malformed("delete {range}") }
  })
}
