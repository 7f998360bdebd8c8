// However FOLDER is reached, a command keeps to one score.
import file_details
import io
import sim
import system { Disk, Fs }
import unix { FileControl, FileInfo }
import server/scenarios { main_host, read_file, run_command, write_file }
import ./helpers {
  all_files, failure, files_in, opening_commands, prune, put_back, reads, score, start_score,
  with_score,
}

pub fn make_link(target: Str, at: Path) {
  var changed = main_host().edit_disk(disk => copy disk)
  with Fs, Disk, FileInfo, FileControl = edit changed {
    file_details.make_symlink(system.any_path(target), at)
  }

  main_host().edit_disk(disk => { disk = copy changed })
}

fn rename(from: Path, to: Path) {
  var changed = main_host().edit_disk(disk => copy disk)
  with Fs, Disk, FileInfo, FileControl = edit changed { io.rename(from, to) }
  main_host().edit_disk(disk => { disk = copy changed })
}

// The ways to make the link `current` lead to `other` and not `s`, and where each is afterwards.
table Swap | first: Str | second: Str {
  relink   | "s"        | "other"
  move     | "moved"    | "s"
}

fn Swap.make(self) {
  match self {
    :relink => {
      make_link("other", "next")
      rename("next", "current")
    }
    :move => {
      rename("s", "moved")
      rename("other", "s")
    }
  }
}

// Swaps the folder before each of the command's file operations but the first, which finds it.
fn check_every_swap(command: Str) {
  start_score(["append F", prune, "name final"], "other")
  make_link("s", "current")
  before = main_host().edit_disk(disk => copy disk)
  undisturbed = run_command("current {command}")
  expect undisturbed.exit_code == 0
  (first, second, draft) = (files_in("s"), files_in("other"), read_file("draft.txt"))
  way = each(Swap.all)
  var operation = 2
  loop {
    main_host().edit_disk(disk => { disk = copy before })
    (result, swapped) = sim.pause_at_file_operation(
      operation,
      1m,
      () => run_command("current {command}"),
      _ => way.make() catch e { panic("the swap should work: {e}") },
    )

    if swapped is none { break }
    expect files_in(way.second) == second
    expect files_in(way.first) == first
    expect result == undisturbed and read_file("draft.txt") == draft
    operation += 1
  }

  expect operation > 5
}

test "a command keeps to its score, whenever another takes its place" with scenarios {
  set_time_limit(120s)
  slow: List<Str> = ["append {"C ".repeat(50)}", "goto 0", "goto 50", "goto 0"]
  with_score(each([], ["append A B"], slow), () => {
    check_every_swap(each("append X", prune, "history", "export --to draft.txt"))
  })
}

test "so does repair" with scenarios {
  with_score(["append A"], () => {
    backup = all_files()
    _ = score(each("append B", prune))
    put_back(backup)
    check_every_swap("repair")
  })
}

test "so does init" with scenarios {
  with_score([], () => {
    rename("s/head", "s/notes")
    check_every_swap("init")
  })
}

test "every command treats a FOLDER that ends in /. as that folder" with scenarios {
  with_score([], () => {
    folder = each("new/.", "new/./.", "new//.", "new/./", "/here/new/.")
    _ = failure("status", 1, folder)
    expect score("init", folder) == "state 0, 0 measures\n"
    for command in ["append A B C", "name final"] + opening_commands + ["repair"] {
      expect run_command("{folder} {command}") == run_command("s {command}")
      expect files_in("new") == files_in("s")
    }

    _ = failure("export --to new/head", 3, folder)
    _ = score("export --to {folder}/draft.txt", folder)
    expect read_file("new/draft.txt") == score("export")
  })
}

test "an export into FOLDER doesn't go to a score that has taken its place" with scenarios {
  with_score(["append A"], () => {
    start_score([], "other")
    write_file("other/draft.txt", "earlier")
    make_link("s", "current")
    (way, second) = (each(Swap.all), files_in("other"))
    (result, _) = sim.pause_at_file_operation(
      each(2..10),  // as it reads the score
      1m,
      () => run_command("current export --to current/draft.txt"),
      _ => way.make() catch e { panic("the swap should work: {e}") },
    )

    expect files_in(way.second) == second
    expect result.exit_code == 3
  })
}

test "a command doesn't change a copy of the score that's made of hard links" with scenarios {
  with_score(["append A"], () => {
    var changed = main_host().edit_disk(disk => copy disk)
    with Fs, Disk, FileInfo, FileControl = edit changed {
      io.make_folders("other")
      for name in io.list_names("s") { file_details.make_hard_link("s/{name}", "other/{name}") }
    }

    main_host().edit_disk(disk => { disk = copy changed })
    before = score("history", "other")
    _ = score(each("append B", "undo", "name final", prune))
    expect score("history", "other") == before
  })
}

test "init doesn't make a folder that another score would take for a log" with scenarios {
  with_score(["append A"], () => {
    folder = each("s/history-7.log", "s/history-7.log/.", "s/history-1.log/violin")
    _ = failure("init", 3, folder)
    expect score("status") == "state 1, 1 measure\n"
  })
}
