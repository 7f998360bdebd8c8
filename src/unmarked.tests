// Logs with no mark of their own, as an earlier version or a crash leaves them.
import codec
import server/scenarios { check_all_or_nothing, write_file }
import ./helpers {
  all_files, check_cant_open, failure, file, log_before_commit, out_of_date, prune, put_back, reads,
  score, start_score, with_empty_disk, with_score,
}

// The version without marks wrote these, in base64. They are from `append A`,
const first_head = "c2NvcmUgdW5kbyB0cmVlCnS3Tk6DNgRGMmXeAAwbWzu40Q=="
const first_log = "wSBzwSO3wotQAEFB"

// then `name final` and a prune,
const pruned_head = "c2NvcmUgdW5kbyB0cmVlCuzP7JqDNgRGMmXeARgsG9Zl8n4="
const pruned_log = "wS6hhfkaGSoLPC09v2IBYkVmaW5hbAECoQT7ayBz031gfgHCi1AAQUEBAAE="

// and then `append B`.
const last_head = "c2NvcmUgdW5kbyB0cmVlCoAz/xKDNgRGMmXeARg4G+fSPf8="
const last_log = "wS6hhfkaGSoLPC09v2IBYkVmaW5hbAECoQT7ayBz031gfgHCi1AAQUEBAAHBIHPBI7fCi1AB" + "QUI="

fn put(name: Str, saved: Str) {
  write_file("s/{name}", codec.from_base64(saved) else panic("it's base64"))
}

fn with_files(head: Str, logs: [(Int, Str)], scene: fn()) {
  with_empty_disk(() => {
    put("head", head)
    for (generation, log) in logs { put("history-{generation}.log", log) }
    scene()
  })
}

test "an earlier version's score opens, and what's committed to it is protected" with scenarios {
  (head, log, printed) = each(
    (first_head, (0, first_log[..]), "1 | A\n"),
    (pruned_head, (1, pruned_log[..]), "1 | A\n"),
    (last_head, (1, last_log[..]), "1 | A\n2 | B\n"),
    (pruned_head, (1, last_log[..]), "1 | A\n"),  // as if `append B` had been killed
  )

  with_files(head, [log], () => {
    expect score("print") == printed
    _ = score(each("append C", "name other", prune))
    history = score("history")
    put("head", head)
    check_cant_open(["print", "append D", prune], out_of_date)
    _ = score("repair")
    expect score("history") == history
  })
}

test "an earlier version's score can be taken from" with scenarios {
  with_files(last_head, [(1, last_log)], () => {
    expect score("take 1 --edition final --before 3") == "state 3, 3 measures\n"
    expect score("print") == "1 | A\n2 | B\n3 | A\n"
  })
}

test "whatever fails, the first commit to an earlier version's score is all or nothing"
    with scenarios {
  set_time_limit(120s)
  with_files(last_head, [(1, last_log)], () => {
    check_all_or_nothing("s {each("append C D", prune)}", reads: reads)
  })
}

test "an earlier version's killed prune doesn't call for repair" with scenarios {
  with_files(first_head, [(0, first_log), (1, pruned_log)], () => {
    expect score("append C") == "state 2, 2 measures\n"
  })
}

test "an old head beside an earlier version's newer log is repaired" with scenarios {
  cases: List<(List<(Int, Str)>, Str)> = [
    ([(1, pruned_log)], "state 1, 1 measure\n"),
    ([(1, last_log)], "state 2, 2 measures\n"),
    ([(1, last_log), (2, "")], "state 2, 2 measures\n"),
    ([(0, first_log), (1, last_log)], "state 2, 2 measures\n"),
    ([(0, first_log), (2, pruned_log)], "state 1, 1 measure\n"),
  ]

  (logs, status) = each(cases)
  with_files(first_head, logs, () => {
    check_cant_open(["print", "append D", prune], out_of_date)
    expect score("repair") == status
    expect score("editions") == "final: state 1\n"
  })
}

test "repair refuses an earlier version's newer log that doesn't replay to its end" with scenarios {
  with_files(first_head, [(1, last_log)], () => {
    log = file("s/history-1.log")
    write_file("s/history-1.log", log[..log.size - 1])
    check_cant_open(["repair"], "its log has a record that this version can't replay")
  })
}

test "repair doesn't give up a score for a file that only has a newer log's name" with scenarios {
  with_files(last_head, [(1, last_log), (7, each("", first_log, pruned_log[..]))], () => {
    check_cant_open(["repair"], "its head file is older than one of its logs")
  })
}

test "a killed prune's log isn't taken for newer work, even after more edits" with scenarios {
  with_score(["append C", "name draft"], () => {
    (head, log) = (file("s/head"), file("s/history-0.log"))
    _ = score(prune)
    left = log_before_commit()
    write_file("s/head", head)
    write_file("s/history-0.log", log)
    write_file("s/history-1.log", left)
    for command in ["unname draft", "append D", "undo"] {
      _ = score(command)
      write_file("s/history-1.log", left)  // as if it couldn't be removed
    }

    expect score("print") == "1 | C\n"
  })
}

test "a killed prune's log shows up an old head and log, but can't stand in for a lost log"
    with scenarios {
  with_score(["append A"], () => {
    backup = all_files()
    _ = score("name final")
    _ = score(prune)
    write_file("s/history-1.log", log_before_commit())
    put_back(backup)
    check_cant_open(["repair"], "part of its log is missing")

    put_back(backup, with_log: true)
    check_cant_open(["print"], out_of_date)
    _ = score("repair")
    expect score("editions") == "final: state 1\n"
  })
}

test "an export from another score spares an earlier version's files" with scenarios {
  with_files(first_head, [(0, each(first_log[..], pruned_log[..]))], () => {
    start_score([], "other")
    _ = failure("export --to s/{each("head", "history-0.log")}", 3, "other")
  })
}
