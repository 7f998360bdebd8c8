// Puts back an old copy of the head, as a partial restore would.
import server/scenarios { main_host, run_command, write_file }
import ./main

fn score(command: Str) -> Text {
  result = run_command("s {command}")
  expect (result.exit_code, result.stderr) == (0, "")
  result.stdout
}

fn run_all(commands: [Str]) {
  for command in commands { _ = score(command) }
}

// The contents of each of the score's files, by its path.
type Files = Map<Text, List<u8>>

fn all_files() -> Files { main_host().edit_disk(disk => copy disk.files) }

// Starts a score and runs these commands on it. The scene gets a backup of its files.
fn with_backup(setup: [Str], scene: fn(Files)) {
  scenarios.run(main.main, autostart: false, () => {
    _ = score("init")
    run_all(setup)
    scene(all_files())
  })
}

fn put_back(backup: Files, with_log: Bool = false) {
  for path, contents in backup {
    if with_log or path == "s/head" { write_file(path, contents) }
  }
}

const prune = "prune --older-than 0"

const opening_commands = "print; print final; peek 0; status; history; editions; append D; "
  + "insert 1 D; replace 1 D; delete 1; undo; redo; goto 0; open final; name other; unname final; "
  + prune

fn check_stopped(commands: Str) {
  before = all_files()
  for command in commands.split(';') {
    result = run_command("s {command}")
    expect (result.exit_code, result.stdout) == (3, "")
    expect result.stderr.contains("head is out of date") and result.stderr.contains("repair")
    expect all_files() == before
  }
}

test "an old head doesn't hide later commands" with scenarios {
  with_backup(["append A"], backup => {
    run_all(["append B", "name final", "append C"])
    put_back(backup)
    check_stopped(opening_commands)
  })
}

test "a new score's head doesn't hide its first edit" with scenarios {
  with_backup([], backup => {
    _ = score("append A")
    put_back(backup)
    check_stopped(opening_commands)
  })
}

test "an old head doesn't hide a name and a prune, with or without its log" with scenarios {
  with_backup(["append A"], backup => {
    run_all(["name final", prune])
    put_back(backup, with_log: each(true, false))
    check_stopped(opening_commands)
  })
}
