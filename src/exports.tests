// Exports, run by the real main on a simulated machine.
import server/scenarios {
  check_all_or_nothing, check_concurrent, main_host, read_file, remove_file, write_file,
}
import ./helpers {
  Crash, all_files, crash_during, failure, file, make_link, max_changes, prune, put_back, run_all,
  score, start_score, with_score,
}

// The score is one measure of two lines, at state 4. The edition has three, at state 3.
const sketched: List<Str> = ["append 'C E G' '' 'F A\nC'", "name sketch", "delete 1-2"]

test "an export prints each measure and a newline, and isn't a move" with scenarios {
  with_score(sketched, () => {
    before = all_files()
    expect score("export") == "F A\nC\n"
    expect score("export --edition sketch") == "C E G\n\nF A\nC\n"
    expect score("export --state 2") == "C E G\n\n"
    expect score("export --state 0") == ""
    expect all_files() == before
  })
}

test "an export takes at most one source, which has to exist" with scenarios {
  with_score(sketched, () => {
    write_file("draft.txt", "earlier")
    export = each("export", "export --to draft.txt", "export --to new.txt")
    expect failure("{export} --state 5", 1) == "there's no state 5"
    expect failure("{export} --edition 3", 1) == "there's no edition named 3"
    for source in [
      "sketch",
      "--state x",
      "--state 3 --edition sketch",
      "--state 3 --state 3",
      "--edition sketch --edition sketch",
      "--to draft.txt --to draft.txt",
    ] {
      _ = failure("{export} {source}", 2)
    }
  })
}

test "an export replaces its file, and changes no other" with scenarios {
  with_score(sketched, () => {
    before = all_files()
    path = each("s/draft.txt", "draft.txt", "s/history-07.log")
    var expected = copy before
    for (source, count, text) in [
      ("", "1 measure", "F A\nC\n"),
      ("--edition sketch", "3 measures", "C E G\n\nF A\nC\n"),
      ("--state 0", "0 measures", ""),
      ("--state 2", "2 measures", "C E G\n\n"),
    ] {
      expect score("export {source} --to {path}") == "exported {count}\n"
      expected[path] = copy text.bytes
      expect all_files() == expected
    }

    _ = score(prune)
    expect read_file(path) == "C E G\n\n"
  })
}

test "a file that can't be written is named, and left as it was" with scenarios {
  with_score(sketched, () => {
    write_file("draft.txt", "earlier")
    main_host().edit_disk(disk => { disk.denied = ["draft.txt"] })
    for path in ["nowhere/draft.txt", "s/nowhere/draft.txt", "s/head/draft.txt", "s", "draft.txt"] {
      expect failure("export --to {path}", 3).starts_with("\"{path}\": ")
    }

    expect not main_host().edit_disk(disk => disk.is_folder("nowhere"))
  })
}

test "nothing is written if the score can't be opened" with scenarios {
  with_score(sketched, () => {
    backup = all_files()
    write_file("draft.txt", "earlier")
    export = "export --to {each("draft.txt", "new.txt")}"
    _ = score("undo")
    put_back(backup)
    expect failure(export, 3).contains("its head is out of date")
    remove_file("s/history-0.log")
    expect failure(export, 3).contains("part of its log is missing")
    remove_file("s/head")
    expect failure(export, 1) == "there's no score in s"
  })
}

fn check_spared(path: Str) {
  message = failure("export --to {path}", 3)
  expect message.contains(path) and message.ends_with(": it would be a score's head or log")
}

test "an export never takes the place of the head or a log, however it's reached" with scenarios {
  with_score(each([], sketched, sketched + [prune]), () => {
    name = each("head", "history-0.log", "history-1.log", "history-7.log")
    write_file("s/parts/violin.txt", "")
    make_link("s", "folder")
    make_link("s/{name}", "link")
    make_link("link", "second_link")
    make_link(name, "s/draft.txt")
    for folder in ["s", "/here/s", "s/parts/..", "folder"] { check_spared("{folder}/{name}") }
    for link in ["link", "second_link", "s/draft.txt"] { check_spared(link) }
    _ = failure("export --to s/{name}", 3, "folder")

    // A folder inside the score's is like any other.
    check_spared("s/parts/{name}")
    _ = score("export --to s/parts/{name}.txt")
    expect read_file("s/parts/{name}.txt") == score("export")
  })
}

test "a head or a log that's a link is refused, and the file that it leads to is left alone"
    with scenarios {
  with_score(sketched, () => {
    before = all_files()
    name = each("head", "history-0.log")
    write_file("s/moved", before["s/{name}"])
    remove_file("s/{name}")
    make_link("moved", "s/{name}")
    for command in ["export --to s/moved", "export", "append G", prune, "repair"] {
      expect failure(command, 3).starts_with("\"s/{name}\": ")
    }
  })
}

test "an export spares the head by another spelling, on a disk that ignores case" with scenarios {
  with_score(sketched, () => {
    main_host().edit_disk(disk => { disk.ignores_case = true })
    check_spared(each("s/HEAD", "s/History-0.log"))
  })
}

test "an export spares another score's head or log" with scenarios {
  with_score(sketched, () => {
    start_score(["append A"], "other")
    check_spared("other/head")
    check_spared("other/history-0.log")
    _ = score(prune, "other")
    make_link("other/history-1.log", "link")
    check_spared("link")
    expect score("export --to other/draft.txt") == "exported 1 measure\n"
  })
}

test "an export writes the file that a link leads to" with scenarios {
  with_score(sketched, () => {
    make_link("draft.txt", "link")
    expect score("export --to link") == "exported 1 measure\n"
    expect score("export --state 1 --to link") == "exported 1 measure\n"
    expect read_file("draft.txt") == "C E G\n"
  })
}

// This export takes several of the disk's blocks.
const long: List<Str> = ["append {"C".repeat(5000)} {"D".repeat(5000)}"]

test "whatever fails, an export is all or nothing" with scenarios {
  set_time_limit(120s)
  with_score(long, () => {
    path = each("draft.txt", "s/draft.txt")
    if each(false, true) { write_file(path, "earlier") }
    check_all_or_nothing("s export --to {path}")
  })
}

test "an export that fills the disk leaves its file as it was" with scenarios {
  with_score(long, () => {
    if each(false, true) { write_file("s/draft.txt", "earlier") }
    main_host().edit_disk(disk => { disk.free_bytes = each(0, 1, 5001, 10001) })
    expect failure("export --to s/draft.txt", 3).starts_with(`"s/draft.txt": `)
  })
}

test "what a crashed export leaves in the score's folder harms no later command" with scenarios {
  with_score(sketched, () => {
    write_file("s/draft.txt", "earlier")
    crash = each(Crash.kill, :power_cut(1))
    has_finished = crash_during("export --to s/draft.txt", each(0..=max_changes), crash)
    found = read_file("s/draft.txt")
    expect found == "F A\nC\n" or (found == "earlier" and not has_finished)

    run_all(["append G", prune, "export --to s/draft.txt"])
    expect read_file("s/draft.txt") == "F A\nC\nG\n"
    expect all_files().keys().sorted() == ["s/draft.txt", "s/head", "s/history-1.log"]
  })
}

test "an export and another command at once act as if they ran in turn" with scenarios {
  other = each("s append G", "s {prune}", "s export --state 2 --to s/draft.txt")
  with_score(sketched, () => check_concurrent("s export --to s/draft.txt", other))
}

test "an export doesn't add a log to another score, or replace a damaged one" with scenarios {
  with_score(["append A B"], () => {
    start_score(["append A"], "other")
    var damaged = file("other/history-0.log")
    damaged[0] ^= 0xff
    write_file("other/history-0.log", damaged)
    check_spared(each("other/history-7.log", "other/history-1.log", "other/history-0.log", "head"))
    expect score("export --to other/history-7.txt", "s/.") == "exported 2 measures\n"
  })
}

test "only its name, or its link's, decides whether a file is refused" (number: u64)
    with scenarios {
  set_time_limit(120s)
  with_score(["append A"], () => {
    start_score([], "other")
    write_file("plain/notes.txt", "")
    folder = each("s", "other", "plain")
    log = "history-{number}.log"
    for name in ["head", log[..]] {
      // In its own folder, such a file would stop the score from opening.
      if folder != "s" and each(false, true) { write_file("{folder}/{name}", "any text") }
      make_link("{folder}/{name}", "to_{name}")
      make_link("plain/notes.txt", "./{name}")
      for path in ["{folder}/{name}", "to_{name}", "{name}"] { check_spared(path) }
    }

    for name in ["head.txt", "HEAD", "{log}.txt", "history-0{number}.log"] {
      expect score("export --to {folder}/{name}") == "exported 1 measure\n"
    }
  })
}

test "an export to standard output's path is printed, with no count" with scenarios {
  with_score(["append A B"], () => {
    before = all_files()
    path = each("/dev/stdout", "/dev/fd/1", "//dev/./stdout")
    expect score("export --to {path}") == "A\nB\n"
    expect all_files() == before
  })
}
