// Copies one copy of a score over another. `s` is the one that's copied over.
import server/scenarios { CommandResult, main_host, remove_file, run_command, write_file }
import ./folders { files_in }
import ./old_heads { all_files, opening_commands, prune, score, with_backup }

fn laptop(command: Str) -> Text {
  result = run_command("laptop {command}")
  expect (result.exit_code, result.stderr) == (0, "")
  result.stdout
}

fn copy_files(from: Str, to: Str) {
  for name, contents in files_in(from) { write_file("{to}/{name}", contents) }
}

// Each command has to name both logs, and change nothing.
fn check_mixed(commands: Str, older: Str, newer: Str) {
  before = all_files()
  stderr = "score: can't open s: {newer} may not have all the work that's in {older}, "
    + "so move the one that you don't want out of the folder, and run `score s repair`\n"
  for command in commands.split(';') {
    expect run_command("s {command}") == CommandResult { exit_code: 3, stderr }
    expect all_files() == before
  }
}

test "repair doesn't give up a copy's work for the log of the one that it was copied over"
    with scenarios {
  with_backup(["append A"], _ => {
    copy_files("s", "laptop")
    _ = score("prune --older-than 100")
    for command in ["append B C", "name final"] { _ = laptop(command) }
    copy_files("laptop", "s")
    check_mixed("repair; {opening_commands}", "history-0.log", "history-1.log")
  })
}
