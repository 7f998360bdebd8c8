// Copies one copy of a score over another. `s` is the one that's copied over.
import server/scenarios { remove_file, write_file }
import ./helpers {
  all_files, check_cant_open, copy_disk, file, files_in, log_before_commit, mixed_logs,
  opening_commands, prune, put_back, restore_disk, run_all, saved_head, score, with_score,
}

fn copy_files(from: Str, to: Str) {
  for name, contents in files_in(from) { write_file("{to}/{name}", contents) }
}

test "repair doesn't give up a copy's work for the log of the one that it was copied over"
    with scenarios {
  with_score(["append A"], () => {
    copy_files("s", "laptop")
    _ = score("prune --older-than 100")
    run_all(["append B C", "name final"], "laptop")
    copy_files("laptop", "s")
    check_cant_open(["repair"] + opening_commands, mixed_logs(0, 1))
  })
}

// Each is one commit. # stands for the step's number, and the two short edits are of one length.
table Step | command: Str {
  append   | "append C"
  other    | "append D"
  long     | "append {"E ".repeat(30)}"
  leave    | "goto 0"
  name     | "name n#"
  prune    | prune
}

type Steps = List<Step> where it.size <= 4

// Returns the history after them, and the number of its log.
fn take_steps(folder: Str, steps: [Step], first_number: Int) -> (Text, Int) {
  for at, step in steps {
    _ = score(step.command.replace("#", "{first_number + at}"), folder)
  }

  (score("history", folder), saved_head(folder).generation)
}

// Both copies take the shared steps and then their own, and the laptop's is copied over the desk's.
fn check_copies(both: [Step], at_desk: [Step], on_laptop: [Step]) {
  with_score([], () => {
    (_, first_log) = take_steps("s", both, 0)
    backup = all_files()
    copy_files("s", "laptop")
    (desk_history, desk_log) = take_steps("s", at_desk, both.size)
    (laptop_history, laptop_log) = take_steps("laptop", on_laptop, both.size)
    copy_files("laptop", "s")

    // The work in the head's log counts even if the head is from before it.
    if laptop_log == first_log and each(false, true) { put_back(backup) }

    // The desk has all the laptop's work if that's none, or if it did the same and then pruned.
    has_no_work = both.is_empty() and on_laptop.is_empty()
    carries_on = at_desk.first_items(on_laptop.size + 1) == on_laptop + [Step.prune]
      and not at_desk[on_laptop.size + 1..].has(:prune)
    if has_no_work or carries_on {
      check_repair_gives(desk_history)
    } else if desk_log <= laptop_log {
      check_repair_gives(laptop_history)
    } else {
      check_cant_open(["repair", "status", "append Z"], mixed_logs(laptop_log, desk_log))

      // README.md's way to keep either version.
      mixed = copy_disk()
      for (unwanted, kept) in [(desk_log, laptop_history), (laptop_log, desk_history)] {
        restore_disk(mixed)
        remove_file("s/history-{unwanted}.log")
        check_repair_gives(kept)
      }
    }
  })
}

fn check_repair_gives(history: Str) {
  _ = score("repair")
  expect score("history") == history
}

test "whatever two copies have done, repair keeps the work that was copied in or refuses" (
  both: Steps,
  at_desk: Steps,
  on_laptop: Steps,
) with scenarios {
  set_time_limit(120s)
  check_copies(both, at_desk, on_laptop)
}

test "repair tells apart copies that differ by one step, even of the same length" with scenarios {
  set_time_limit(120s)
  check_copies(each([], [Step.append]), [each(Step.all), :prune], [each(Step.all)])
}

test "a name that one copy removed isn't taken for one that the other added" with scenarios {
  with_score(["append A", "name final"], () => {
    copy_files("s", "laptop")
    run_all(["unname final", prune], "laptop")
    run_all([prune, "name other", prune])
    copy_files("laptop", "s")
    check_cant_open(["repair", "status"], mixed_logs(1, 2))
  })
}

test "a copy's work isn't given up for the log of a killed prune" with scenarios {
  with_score(["append A"], () => {
    copy_files("s", "laptop")
    _ = score("append B", "laptop")
    run_all(["append C D E", prune])
    write_file("s/history-1.log", log_before_commit())
    copy_files("laptop", "s")
    check_cant_open(["repair", "status"], mixed_logs(0, 1))
  })
}

test "a copy's work is kept even if its log came without its head, or is damaged" with scenarios {
  with_score(["append A"], () => {
    copy_files("s", "laptop")
    _ = score("append B", "laptop")
    _ = score("append C")
    head = file(each("s/head", "laptop/head"))
    _ = score(prune)
    copy_files("laptop", "s")
    write_file("s/head", head)
    log = file("s/history-0.log")
    check_cant_open(["repair"], mixed_logs(0, 1))
    for at in 0..log.size {
      var damaged = copy log
      damaged[at] ^= 1
      write_file("s/history-0.log", damaged)
      check_cant_open(["repair"], mixed_logs(0, 1))
    }
  })
}

test "repair follows old logs that were never removed, but not past a gap" with scenarios {
  with_score(["append A"], () => {
    first = all_files()
    run_all([prune, "append B"])
    second = all_files()
    _ = score("append C")
    third = all_files()
    _ = score(prune)
    put_back(first, with_log: true)
    check_cant_open(["repair"], mixed_logs(0, 2))
    write_file("s/history-1.log", second["s/history-1.log"])
    check_cant_open(["repair"], mixed_logs(0, 2))
    write_file("s/history-1.log", third["s/history-1.log"])
    expect score("repair") == "state 3, 3 measures\n"
  })
}

test "a copy that lacks only some new names is carried on from" with scenarios {
  with_score(["append A", "name m"], () => {
    backup = all_files()
    run_all(["name z", "name a", prune, "append B"])
    history = score("history")
    put_back(backup, with_log: true)
    check_repair_gives(history)
  })
}
