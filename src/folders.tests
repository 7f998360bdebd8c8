// However FOLDER is reached, a command keeps to one score.
import sim
import server/scenarios { read_file, run_command, write_file }
import ./helpers {
  all_files, change_disk, copy_disk, failure, files_in, make_link, opening_commands, prune,
  put_back, restore_disk, score, slow_log, start_score, with_score,
}

// The ways to make the link `current` lead to `other` and not `s`, and where each is afterwards.
table Swap | first: Str | second: Str {
  relink   | "s"        | "other"
  move     | "moved"    | "s"
}

fn Swap.make(self) {
  match self {
    :relink => {
      make_link("other", "next")
      change_disk(:rename("next", "current"))
    }
    :move => {
      change_disk(:rename("s", "moved"))
      change_disk(:rename("other", "s"))
    }
  }
}

// Swaps the folder before each of the command's file operations but the first, which finds it.
fn check_every_swap(command: Str) {
  start_score(["append F", prune, "name final"], "other")
  make_link("s", "current")
  before = copy_disk()
  undisturbed = run_command("current {command}")
  expect undisturbed.exit_code == 0
  (first, second, draft) = (files_in("s"), files_in("other"), read_file("draft.txt"))
  way = each(Swap.all)
  var operation = 2
  loop {
    restore_disk(before)
    (result, swapped) = sim.pause_at_file_operation(
      operation,
      1m,
      () => run_command("current {command}"),
      _ => way.make() catch e { panic("the swap should work: {e}") },
    )

    if swapped is none { break }
    expect files_in(way.second) == second
    expect files_in(way.first) == first
    expect result == undisturbed and read_file("draft.txt") == draft
    operation += 1
  }

  expect operation > 5
}

test "a command keeps to its score, whenever another takes its place" with scenarios {
  set_time_limit(120s)
  with_score(each([], ["append A B"], slow_log), () => {
    check_every_swap(each("append X", prune, "history", "export --to draft.txt"))
  })
}

test "repair keeps to its score, whenever another takes its place" with scenarios {
  with_score(["append A"], () => {
    backup = all_files()
    _ = score(each("append B", prune))
    put_back(backup)
    check_every_swap("repair")
  })
}

test "init keeps to its folder, whenever a score takes its place" with scenarios {
  with_score([], () => {
    change_disk(:rename("s/head", "s/notes"))
    check_every_swap("init")
  })
}

test "every command treats a FOLDER that ends in /. as that folder" with scenarios {
  with_score([], () => {
    folder = each("new/.", "new/./.", "new//.", "new/./", "/here/new/.")
    _ = failure("status", 1, folder)
    expect score("init", folder) == "state 0, 0 measures\n"
    for command in ["append A B C", "name final"] + opening_commands + ["repair"] {
      expect run_command("{folder} {command}") == run_command("s {command}")
      expect files_in("new") == files_in("s")
    }

    _ = failure("export --to new/head", 3, folder)
    _ = score("export --to {folder}/draft.txt", folder)
    expect read_file("new/draft.txt") == score("export")
  })
}

test "an export into FOLDER doesn't go to a score that has taken its place" with scenarios {
  with_score(["append A"], () => {
    start_score([], "other")
    write_file("other/draft.txt", "earlier")
    make_link("s", "current")
    (way, second) = (each(Swap.all), files_in("other"))
    (result, _) = sim.pause_at_file_operation(
      each(2..10),  // as it reads the score
      1m,
      () => run_command("current export --to current/draft.txt"),
      _ => way.make() catch e { panic("the swap should work: {e}") },
    )

    expect files_in(way.second) == second
    expect result.exit_code == 3
  })
}

test "a command doesn't change a copy of the score that's made of hard links" with scenarios {
  with_score(["append A"], () => {
    change_disk(:make_folder("other"))
    for name, _ in files_in("s") { change_disk(:hard_link("s/{name}", "other/{name}")) }
    before = score("history", "other")
    _ = score(each("append B", "undo", "name final", prune))
    expect score("history", "other") == before
  })
}

test "init doesn't make a folder that another score would take for a log" with scenarios {
  with_score(["append A"], () => {
    folder = each("s/history-7.log", "s/history-7.log/.", "s/history-1.log/violin")
    _ = failure("init", 3, folder)
    expect score("status") == "state 1, 1 measure\n"
  })
}
