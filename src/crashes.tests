// Crashes one command, and then a different one on top of whatever the first left behind.
import server/scenarios { main_host, run_command }
import ./helpers {
  Crash, copy_disk, crash_during, cut_power, max_changes, prune, restore_disk, score, slow_log,
  start_score, with_empty_disk, with_score,
}

// The history has every edit and name, and marks the current state.
fn contents(folder: Str) -> Text { score("history", folder) + score("print", folder) }

// What a score holds after these commands, when nothing goes wrong.
fn contents_after(folder: Str, commands: [Str]) -> Text {
  start_score(commands, folder)
  contents(folder)
}

fn check_two_crashes(setup: List<Str>, first: Str, second: Str) {
  with_empty_disk(() => {
    neither = contents_after("neither", setup)
    only_first = contents_after("first", setup + [first])
    only_second = contents_after("second", setup + [second])
    both = contents_after("both", setup + [first, second])

    start_score(setup)
    has_first_finished = crash_during(first, each(0..=max_changes), each(:kill, :power_cut(1)))
    left = copy_disk()
    between = contents("s")
    expect between == only_first or (between == neither and not has_first_finished)

    // What has been shown stays, even if the command that wrote it was killed before it synced.
    cut_power()
    expect contents("s") == between

    finished = if between == neither { only_second } else { both }
    for crash in [Crash.kill, :power_cut(0), :power_cut(2)] {
      for changes in 0..=max_changes {
        restore_disk(left)
        has_second_finished = crash_during(second, changes, crash)
        found = contents("s")
        if has_second_finished {
          expect found == finished
          break
        }

        // Until the second command has synced the folder, nothing has relied on the first.
        can_lose_first = not has_first_finished and changes == 0 and crash is :power_cut(_)
        expect found == finished or found == between or (found == neither and can_lose_first)
      }
    }
  })
}

const forked: List<Str> = ["append C D", "name draft", "append E", "goto 1", "append G"]

test "a second crash loses nothing that the first one left" with scenarios {
  set_time_limit(120s)
  check_two_crashes(each([], forked), each("append A B", prune), each("append F", prune))
}

test "a second crash loses nothing while a slow log is being replaced" with scenarios {
  set_time_limit(120s)
  check_two_crashes(slow_log, "append A B", "append F")
}

// With these lengths, a block of the disk ends before the first mark, within it or after it.
test "a failed sync doesn't cost the next commit" with scenarios {
  set_time_limit(120s)
  measure = "C".repeat(each(4000, 4060, 4080, 4100))
  with_score([], () => {
    main_host().edit_disk(disk => { disk.syncs_before_failure = each(0..=5) })
    first = run_command("s append {measure}")
    has_failed = main_host().edit_disk(disk => {
      disk.syncs_before_failure = none
      disk.has_met_fault
    })

    expect first.exit_code == if has_failed { 3 } else { 0 }
    _ = score("append D")
    shown = contents("s")
    cut_power()
    expect contents("s") == shown
  })
}
