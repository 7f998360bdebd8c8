// Puts back an old copy of the head, as a partial restore would.
import server/scenarios { main_host, run_command, write_file }
import ./crashes { Crash, crash_during, max_changes }
import ./main

fn score(command: Str) -> Text {
  result = run_command("s {command}")
  expect (result.exit_code, result.stderr) == (0, "")
  result.stdout
}

fn run_all(commands: [Str]) {
  for command in commands { _ = score(command) }
}

// The contents of each of the score's files, by its path.
type Files = Map<Text, List<u8>>

fn all_files() -> Files { main_host().edit_disk(disk => copy disk.files) }

// Starts a score and runs these commands on it. The scene gets a backup of its files.
fn with_backup(setup: [Str], scene: fn(Files)) {
  scenarios.run(main.main, autostart: false, () => {
    _ = score("init")
    run_all(setup)
    scene(all_files())
  })
}

fn put_back(backup: Files, with_log: Bool = false) {
  for path, contents in backup {
    if with_log or path == "s/head" { write_file(path, contents) }
  }
}

const prune = "prune --older-than 0"

const opening_commands = "print; print final; peek 0; status; history; editions; append D; "
  + "insert 1 D; replace 1 D; delete 1; undo; redo; goto 0; open final; name other; unname final; "
  + prune

fn check_stopped(commands: Str) {
  before = all_files()
  for command in commands.split(';') {
    result = run_command("s {command}")
    expect (result.exit_code, result.stdout) == (3, "")
    expect result.stderr.contains("head is out of date") and result.stderr.contains("repair")
    expect all_files() == before
  }
}

test "an old head doesn't hide later commands" with scenarios {
  with_backup(["append A"], backup => {
    run_all(["append B", "name final", "append C"])
    put_back(backup)
    check_stopped(opening_commands)
  })
}

test "a new score's head doesn't hide its first edit" with scenarios {
  with_backup([], backup => {
    _ = score("append A")
    put_back(backup)
    check_stopped(opening_commands)
  })
}

test "an old head doesn't hide a name and a prune, with or without its log" with scenarios {
  with_backup(["append A"], backup => {
    run_all(["name final", prune])
    put_back(backup, with_log: each(true, false))
    check_stopped(opening_commands)
  })
}

// # stands for a number that no other step has. `wander` ends by replacing a slow log.
table Work | commands: Str {
  append   | "append C D"
  long     | "append {"C".repeat(400)} {"D".repeat(400)}"
  undo     | "append C; undo"
  leave    | "goto 0; append E"
  name     | "name n#"
  unname   | "name n#; unname n#"
  prune    | prune
  wander   | "append {"C ".repeat(120)}; name n#; goto 0; open n#; unname n#"
}

type Changes = Int where 0 <= it <= max_changes

// Its last command may crash after some changes to the disk.
data Step { work: Work, crash: (Changes, Crash)? }
type Steps = List<Step> where it.size <= 5

// What a score held after the last command that reported success, and after each crash since.
type Outcomes { histories: List<Text>, has_succeeded: Bool = false }

fn take_steps(steps: [Step], first_number: Int) -> Outcomes {
  var outcomes = Outcomes { histories: [score("history")] }
  for number, step in steps {
    commands = step.work.commands.replace("#", "{first_number + number}").split_text("; ")
    for at, command in commands {
      has_finished = if at == commands.size - 1 and step.crash is some((changes, crash)) {
        crash_during(command, changes, crash)
      } else {
        _ = score(command)
        true
      }

      if has_finished { outcomes = Outcomes { histories: [], has_succeeded: true } }
      outcomes.histories.push(score("history"))
    }
  }

  outcomes
}

fn check_old_head(earlier: [Step], later: [Step]) {
  with_backup([], _ => {
    _ = take_steps(earlier, 0)
    backup = all_files()
    outcomes = take_steps(later, earlier.size)
    main_host().edit_disk(disk => disk.restart(0))
    put_back(backup)
    if outcomes.has_succeeded { check_stopped("print; append D; {prune}") }
  })
}

test "no old head hides work that reported success, whatever crashed" (earlier: Steps, later: Steps)
    with scenarios {
  set_time_limit(120s)
  check_old_head(earlier, later)
}
