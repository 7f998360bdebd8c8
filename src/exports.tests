// Exports, run by the real main on a simulated machine.
import server/scenarios { CommandResult, run_command }
import ./old_heads { all_files, score, with_backup }

// The score is one measure of two lines, at state 4. The edition has three, at state 3.
const sketched: List<Str> = ["append 'C E G' '' 'F A\nC'", "name sketch", "delete 1-2"]

// The command has to fail, and leave every file as it was. Returns its message.
fn failure(command: Str, exit_code: Int) -> Text {
  before = all_files()
  result = run_command("s {command}")
  expect (result.exit_code, result.stdout) == (exit_code, "")
  expect all_files() == before
  result.stderr
}

test "an export prints each measure and a newline, and isn't a move" with scenarios {
  with_backup(sketched, before => {
    expect score("export") == "F A\nC\n"
    expect score("export --edition sketch") == "C E G\n\nF A\nC\n"
    expect score("export --state 2") == "C E G\n\n"
    expect score("export --state 0") == ""
    expect all_files() == before
  })
}

test "an export takes at most one source, which has to exist" with scenarios {
  with_backup(sketched, _ => {
    expect failure("export --state 5", 1) == "score: there's no state 5\n"
    expect failure("export --edition 3", 1) == "score: there's no edition named 3\n"
    for source in [
      "sketch",
      "--state x",
      "--state 3 --edition sketch",
      "--state 3 --state 3",
      "--edition sketch --edition sketch",
    ] {
      _ = failure("export {source}", 2)
    }
  })
}
