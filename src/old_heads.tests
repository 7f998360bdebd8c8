// Puts back an old copy of the head, as a partial restore would.
import server/scenarios {
  check_all_or_nothing, check_concurrent, read_file_bytes, remove_file, write_file,
}
import ./helpers {
  Crash, all_files, check_cant_open, crash_during, cut_power, failure, file, max_changes,
  mixed_logs, opening_commands, out_of_date, prune, put_back, reads, replace_slow_log, run_all,
  saved_head, score, with_score,
}

test "an old head doesn't hide later commands" with scenarios {
  with_score(["append A"], () => {
    backup = all_files()
    run_all(["append B", "name final", "append C"])
    put_back(backup)
    check_cant_open(opening_commands, out_of_date)
    expect score("repair") == "state 3, 3 measures\n"
    expect score("repair") == "state 3, 3 measures\n"
    expect score("print final") == "1 | A\n2 | B\n"
  })
}

test "a new score's head doesn't hide its first edit" with scenarios {
  with_score([], () => {
    backup = all_files()
    _ = score("append A")
    put_back(backup)
    check_cant_open(opening_commands, out_of_date)
    expect score("repair") == "state 1, 1 measure\n"
  })
}

test "an old head doesn't hide a name and a prune, with or without its log" with scenarios {
  with_score(["append A"], () => {
    backup = all_files()
    run_all(["name final", prune])
    put_back(backup, with_log: each(true, false))
    check_cant_open(opening_commands, out_of_date)
    expect score("repair") == "state 1, 1 measure\n"
    expect score("editions") == "final: state 1\n"
  })
}

// Every command has to report the old head, and leave the newer log for the right head to open.
fn check_old_head_is_reported(later: [Str], generation: Int, is_carried_on: Bool = false) {
  log = "s/history-{generation}.log"
  old_files = ["s/head", "s/history-0.log"].map(path => (path, read_file_bytes(path)))
  run_all(later)
  (head, work, history) = (file("s/head"), file(log), score("history"))
  for (path, contents) in old_files {
    if contents is some(kept) { write_file(path, kept) }
  }

  is_mixed = read_file_bytes("s/history-0.log") is not none and not is_carried_on
  reason: Text = if is_mixed { mixed_logs(0, generation) } else { out_of_date }
  check_cant_open(["print", "status", "append Z", prune], reason)
  expect file(log) == work
  write_file("s/head", head)
  expect score("history") == history
}

test "a head that's put back beside a newer log is reported" with scenarios {
  with_score(each([], ["append C"]), () => match each(0..3) {
    0 => check_old_head_is_reported(["append A B", "name d", prune], 1)
    1 => check_old_head_is_reported([prune, "name d"], 1, is_carried_on: true)
    else => check_old_head_is_reported(["name d", prune, prune], 2)
  })
}

test "repair leaves a sound score alone, even after a crash" with scenarios {
  with_score(each([], ["append A"]), () => {
    _ = crash_during(each("append B C", prune), each(0..=max_changes), each(:kill, :power_cut(1)))
    (status, before) = (score("status"), all_files())
    expect score("repair") == status
    expect all_files() == before
  })
}

test "repair needs a score" with scenarios {
  with_score([], () => {
    expect failure("repair", 1, "typo") == "there's no score in typo"
    remove_file("s/head")
    expect failure("repair", 1) == "there's no score in s"
  })
}

test "repair refuses a missing or damaged head, and a missing log" with scenarios {
  with_score(["append A"], () => {
    backup = all_files()
    remove_file("s/head")
    check_cant_open(["repair"], "its head file is missing")
    write_file("s/head", "garbage")
    check_cant_open(["repair"], "its head file is damaged, or is from another program")
    put_back(backup)
    remove_file("s/history-0.log")
    check_cant_open(["repair"], "part of its log is missing")
  })
}

test "beside an old head, no damaged byte of the log makes repair lose work" with scenarios {
  set_time_limit(120s)
  with_score(["append A"], () => {
    backup = all_files()
    (middle, path) = each(("name final", "s/history-0.log"), (prune, "s/history-1.log"))
    run_all(["append B", middle, "append C"])
    (history, files) = (score("history"), all_files())
    committed = saved_head().log_size
    for at in 0..files[path].size {
      var damaged = copy files[path]
      damaged[at] ^= 1
      write_file(path, damaged)
      put_back(backup)
      _ = failure("print", 3)
      if at < committed {
        check_cant_open(["repair"], "its log doesn't match its checksum")
      } else {
        _ = score("repair")
        expect score("history") == history
      }
    }
  })
}

test "whatever fails, repair is all or nothing, and can be run again" with scenarios {
  set_time_limit(120s)
  with_score(["append A"], () => {
    backup = all_files()
    run_all(["append B", each("name final", prune), "append C"])
    put_back(backup)
    check_all_or_nothing("s repair", reads: reads)
  })
}

test "repair takes turns with other commands" with scenarios {
  with_score(["append A"], () => {
    backup = all_files()
    run_all(["append B", "name final"])
    put_back(backup)
    other = "s {each("append C", prune, "print", "repair")}"
    (first, second) = each(("s repair", other[..]), (other[..], "s repair"))
    check_concurrent(first, second, reads: reads)
  })
}

// # stands for a number that no other step has, since a crashed `unname` may leave its name in use.
table Work | commands: List<Text> {
  append   | ["append C D"]
  long     | ["append {"C".repeat(400)} {"D".repeat(400)}"]
  undo     | ["append C", "undo"]
  leave    | ["goto 0", "append E"]
  name     | ["name n#"]
  unname   | ["name n#", "unname n#"]
  prune    | [prune]
  wander   | replace_slow_log.map(command => command.replace("draft", "n#"))
}

type Changes = Int where 0 <= it <= max_changes

// Its last command may crash after some changes to the disk.
data Step { work: Work, crash: (Changes, Crash)? }
type Steps = List<Step> where it.size <= 5

// What a score held after the last command that reported success, and after each crash since.
type Outcomes { histories: List<Text>, has_succeeded: Bool = false }

fn take_steps(steps: [Step], first_number: Int) -> Outcomes {
  var outcomes = Outcomes { histories: [score("history")] }
  for number, step in steps {
    commands = step.work.commands.map(command => command.replace("#", "{first_number + number}"))
    for at, command in commands {
      has_finished = if at == commands.size - 1 and step.crash is some((changes, crash)) {
        crash_during(command, changes, crash)
      } else {
        _ = score(command)
        true
      }

      if has_finished { outcomes = Outcomes { histories: [], has_succeeded: true } }
      outcomes.histories.push(score("history"))
    }
  }

  outcomes
}

fn check_old_head(earlier: [Step], later: [Step]) {
  with_score([], () => {
    _ = take_steps(earlier, 0)
    backup = all_files()
    outcomes = take_steps(later, earlier.size)
    cut_power()
    put_back(backup)
    if outcomes.has_succeeded { check_cant_open(["print", "append D", prune], out_of_date) }
    expect score("repair") == score("status")
    expect outcomes.histories.has(score("history"))

    // What's committed after a repair is protected too.
    _ = score("append F")
    history = score("history")
    put_back(backup)
    check_cant_open(["print"], out_of_date)
    _ = score("repair")
    expect score("history") == history
  })
}

test "repair gives back all that reported success, whatever crashed" (earlier: Steps, later: Steps)
    with scenarios {
  set_time_limit(120s)
  check_old_head(earlier, later)
}

test "a crash at any moment leaves the commit before it protected" with scenarios {
  set_time_limit(120s)
  finished = Step { work: each(:name, :prune), crash: none }
  crash = (Changes(each(0..=max_changes)), each(Crash.kill, :power_cut(1), :power_cut(2)))
  check_old_head([], [finished, Step { work: each(:long, :prune), crash }])
}
