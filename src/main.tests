// These tests run the real main on a simulated machine.
import server/scenarios {
  CommandResult, check_all_or_nothing, check_concurrent, main_host, read_file_bytes, remove_file,
  run_command, write_file,
}
import ./helpers {
  check_cant_open, failure, file, log_before_commit, prune, reads, score, slow_log, with_empty_disk,
  with_score,
}

test "measures are inserted, replaced and deleted" with scenarios {
  with_score([], () => {
    expect score("print") == ""
    expect score("append 'C E' G") == "state 2, 2 measures\n"
    expect score("insert 2 D ''") == "state 4, 4 measures\n"
    expect score("insert 5 -- -rest") == "state 5, 5 measures\n"
    expect score("replace 4 'G♯'") == "state 6, 5 measures\n"
    expect score("delete 1") == "state 7, 4 measures\n"
    expect score("print") == "1 | D\n2 | \n3 | G♯\n4 | -rest\n"
  })
}

test "after --, a measure -h is kept like any other" with scenarios {
  with_score([], () => {
    expect score("insert 1 -- -h 'F A\nC'") == "state 2, 2 measures\n"
    expect score("goto 0") == "state 0, 0 measures\n"
    expect score("redo 2") == "state 1, 1 measure\n"
    expect score("prune --older-than 5 --older-than 0") == "removed 0 states\n"
    expect score("peek 2") == "1 | -h\n2 | F A\n  | C\n"
    expect failure("diff", 2) == "give either --edition or --state (see --help)"
    expect score("repair") == "state 1, 1 measure\n"
  })
}

test "without --, a measure -h prints the usage and adds nothing" with scenarios {
  with_score([], () => {
    expect score("append C -h E").starts_with("usage: ")
    expect score("status") == "state 0, 0 measures\n"
  })
}

test "a measure that isn't there is refused" with scenarios {
  with_score(["append C"], () => {
    expect failure("insert 3 D", 1) == "there's no measure 3: the score has 1"
    expect failure("replace 2 D", 1) == "there's no measure 2: the score has 1"
    expect failure("delete 9223372036854775807", 1)
      == "there's no measure 9223372036854775807: the score has 1"
    _ = failure("delete 0", 2)
    _ = failure("append", 2)
    expect score("status") == "state 1, 1 measure\n"
  })
}

test "a repeated option is refused, but any other mistake is reported first" with scenarios {
  with_score([], () => {
    expect failure("diff --state 0 --state 0", 2) == "--state was given twice (see --help)"
    expect failure("diff --state 0 --state 0 --edition draft", 2)
      == "give either --edition or --state (see --help)"
  })
}

test "editing after an undo keeps the first attempt, and redo can choose either" with scenarios {
  with_score(["append C D E", "undo", "undo", "replace 1 Cm", "delete 1", "goto 1"], () => {
    expect score("history") == """
      branch 5, age 0
        0: the empty score
      * 1: insert 1 "C"
        4: replace 1 "C" with "Cm"
        5: delete 1 "Cm"
      branch 3, from state 1, age 4
        2: insert 2 "D"
        3: insert 3 "E"

      """
    expect score("redo") == "state 4, 1 measure\n"
    expect score("undo") == "state 1, 1 measure\n"
    expect score("redo 3") == "state 2, 2 measures\n"
    expect score("redo") == "state 3, 3 measures\n"
    expect score("print") == "1 | C\n2 | D\n3 | E\n"
  })
}

test "a move that leads nowhere is refused" with scenarios {
  with_score([], () => {
    expect failure("undo", 1) == "there's nothing to undo"
    _ = score("append C D")
    expect failure("redo", 1) == "there's nothing to redo"
    expect failure("redo 1", 1)
      == "state 1 doesn't follow from the current state, but goto can reach it"
    expect failure(each("redo 3", "goto 3"), 1) == "there's no state 3"
  })
}

test "an edition keeps its score while the work goes on" with scenarios {
  with_score(["name blank", "append C", "name 'first draft'", "name 1887", "replace 1 D"], () => {
    expect score("editions") == "1887: state 1\nblank: state 0\nfirst draft: state 1\n"
    expect score("history").contains(`  1: insert 1 "C" [1887, first draft]`)
    expect score("print 'first draft'") == "1 | C\n"
    expect score("print blank") == ""
    expect score("peek 1") == "1 | C\n"
    expect score("print") == "1 | D\n"
    expect score("open 1887") == "state 1, 1 measure\n"

    _ = score("unname 1887")
    expect score("editions") == "blank: state 0\nfirst draft: state 1\n"
  })
}

test "a name has to exist to be used, and be free to be given" with scenarios {
  with_score(["name blank", "append C"], () => {
    expect failure("name blank", 1) == "there's already an edition named blank"
    expect failure("{each("print", "open", "unname")} final", 1) == "there's no edition named final"
    _ = failure("name ' '", 2)
    _ = failure("name 'a\nb'", 2)
    _ = failure("name 'a\u{2028}b'", 2)
  })
}

test "pruning frees an old branch's space, and keeps editions and the current score"
    with scenarios {
  setup: List<Str> = ["append C D", "name draft", "append abandoned", "goto 1", "append G"]
  with_score(setup, () => {
    write_file("s/notes.log", "mine")
    expect score("prune --older-than 2") == "removed 0 states\n"
    expect score("prune --older-than 1") == "removed 1 state\n"
    expect score("print") == "1 | C\n2 | G\n"
    expect score("print draft") == "1 | C\n2 | D\n"
    expect failure("goto 3", 1) == "there's no state 3"

    expect read_file_bytes("s/history-{each(0, 1)}.log") is none
    expect not file("s/history-2.log").contains("abandoned")
    expect file("s/notes.log") == "mine".bytes
    expect score("undo") == "state 1, 1 measure\n"
  })
}

test "prune goes by the last of its limits" with scenarios {
  with_score(["append A B C", "name 1887", "goto 1", "append X Y Z W", "unname 1887"], () => {
    expect score("prune --older-than 0 --older-than 5") == "removed 0 states\n"
    expect score("prune --older-than 5 --older-than 0") == "removed 2 states\n"
  })
}

test "what's left of a pruned branch keeps its age" with scenarios {
  with_score(["append A", "name sketch", "append B C D", "goto 0", "append X"], () => {
    expect score("prune --older-than 1") == "removed 3 states\n"
    expect score("history") == """
      branch 5, age 0
        0: the empty score
      * 5: insert 1 "X"
      branch 1, from state 0, age 2
        1: insert 1 "A" [sketch]

      """
    _ = score("unname sketch")
    expect score("prune --older-than 3") == "removed 0 states\n"
  })
}

test "a pruned visit still decides which child of a fork was used last" with scenarios {
  fork: List<Str> = ["append A B", "name b", "append C", "goto 1", "append D", "name d"]
  with_score(fork + ["goto 3", "goto 0", "append X"], () => {
    expect score(prune) == "removed 1 state\n"
    expect score(prune) == "removed 0 states\n"
    expect score("history").lines().filter(line => line.starts_with("branch"))
      == ["branch 5, age 0", "branch 2, from state 0, age 2", "branch 4, from state 1, age 3"]
  })
}

test "the next commit removes a log that a killed prune left behind" with scenarios {
  with_score(["append C", prune], () => {
    left = "s/history-{each(0, 2)}.log"
    write_file(left, "not committed")
    expect score("append D") == "state 2, 2 measures\n"
    expect read_file_bytes(left) is none
  })
}

test "a log that can't be removed gets a warning, and the next commit tries again" with scenarios {
  with_score(["append C"], () => {
    _ = score(prune)
    old_log = "s/history-0.log"
    write_file(old_log, "out of date")
    main_host().edit_disk(disk => { disk.denied = [old_log] })
    warning = "score: an old log wasn't removed: \"{old_log}\": access is denied\n"
    expect run_command("s append D")
      == CommandResult { stdout: "state 2, 2 measures\n", stderr: warning }
    expect score("print") == "1 | C\n2 | D\n"

    main_host().edit_disk(disk => { disk.denied = [] })
    expect read_file_bytes(old_log) is not none
    _ = score("name draft")
    expect read_file_bytes(old_log) is none
  })
}

test "a score can be read from a disk that can't sync, but not changed" with scenarios {
  with_score(["append C"], () => {
    main_host().edit_disk(disk => { disk.syncs_before_failure = 0 })
    _ = failure("append D", 3)
    expect score("print") == "1 | C\n"
  })
}

test "only init starts a score, and never over another" with scenarios {
  with_score(["append C"], () => {
    expect failure("append C", 1, "typo") == "there's no score in typo"
    expect failure("init", 1) == "s already has a score's files"
    remove_file("s/head")
    expect failure("init", 1) == "s already has a score's files"
  })
}

test "damage is reported, and left as it is" with scenarios {
  with_score(["append C D"], () => {
    damaged = file("s/history-0.log").replace("D", "E")
    write_file("s/history-0.log", damaged)
    check_cant_open(["print", "append F"], "its log doesn't match its checksum")
    expect file("s/history-0.log") == damaged

    remove_file("s/history-0.log")
    check_cant_open(["print"], "part of its log is missing")

    write_file("s/history-0.log", damaged)
    remove_file("s/head")
    check_cant_open(["print"], "its head file is missing")
  })
}

test "records that were never committed are ignored, and then written over" with scenarios {
  with_score(["append C"], () => {
    head = file("s/head")
    _ = score("append lost lost")
    write_file("s/history-0.log", log_before_commit())
    write_file("s/head", head)
    expect score("append D") == "state 2, 2 measures\n"
    expect score("print") == "1 | C\n2 | D\n"
    expect not file("s/history-0.log").contains("lost")
  })
}

test "whatever fails, init and the first edit are all or nothing" with scenarios {
  with_empty_disk(() => {
    if each(false, true) {
      _ = score("init")
      check_all_or_nothing("s append C", reads: reads)
    } else {
      check_all_or_nothing("s init", reads: reads)
    }
  })
}

const prepared: List<Str> = ["append C D", "name draft", "append E", "goto 1", "append G", "undo"]

test "whatever fails, a command is all or nothing" with scenarios {
  set_time_limit(120s)
  command = each("append E F", "delete 1", "undo", "redo 2", "name final", "unname draft")
  with_score(prepared, () => check_all_or_nothing("s {command}", reads: reads))
}

test "whatever fails, an edit of several measures is all or nothing" with scenarios {
  set_time_limit(120s)
  command = each("delete 1-2", "take 2-3 --state 3 --over 2")
  with_score(prepared + ["redo"], () => check_all_or_nothing("s {command}", reads: reads))
}

test "whatever fails, pruning is all or nothing" with scenarios {
  set_time_limit(120s)
  with_score(prepared, () => {
    if each(false, true) { _ = score("prune --older-than 100") }
    check_all_or_nothing("s {prune}", reads: reads)
  })
}

test "a log that's slow to replay is replaced, and no history is lost" with scenarios {
  with_score(slow_log, () => {
    before = score("history")
    _ = score("name final")
    expect read_file_bytes("s/history-0.log") is none
    expect score("history") == before.replace("[draft]", "[draft, final]")
  })
}

test "whatever fails, a command that replaces the log is all or nothing" with scenarios {
  set_time_limit(120s)
  with_score(slow_log, () => check_all_or_nothing("s delete 1", reads: reads))
}

test "two commands at once act as if one ran after the other" with scenarios {
  first = each("append E", "take 3 --state 3 --over 1", "name final", prune, "print")
  second = each("delete 1", "goto 3", prune, "print")
  with_score(prepared, () => check_concurrent("s {first}", "s {second}", reads: reads))
}
