// Whatever the commands do, nobody gains or loses access to a score.
import file_details
import io
import system { Disk, Fs }
import unix { FileControl, FileInfo }
import server/scenarios { run_command }
import ./helpers { change_disk, copy_disk, files_in, prune, replace_slow_log, score, with_score }

type Id = Int where 0 <= it <= 2000
type OthersBits = Int where 0 <= it <= 0o77

// The owner may always read and write.
data Access { others: OthersBits, user: Id, group: Id }

fn Access.mode(self) -> Int { 0o600 + @others }

fn Access.give_to_every_file(self) {
  for name, _ in files_in("s") {
    change_disk(:set_owner("s/{name}", @user, @group))
    change_disk(:set_mode("s/{name}", @mode()))
  }
}

fn Access.check_every_file(self) {
  with Fs, Disk, FileInfo, FileControl = copy_disk() {
    for name in io.list_names("s") {
      found = file_details.metadata("s/{name}", follow: false) else panic("it was just listed")
      expect (name, found.mode, found.user, found.group) == (name, @mode(), @user, @group)
    }
  }
}

table Step | commands: List<Str> {
  append   | ["append C"]
  undo     | ["append C", "undo"]
  name     | ["name draft", "unname draft"]
  prune    | [prune]
  wander   | replace_slow_log
}

type Steps = List<Step> where it.size <= 8

test "every file keeps the score's mode, owner and group" (access: Access, steps: Steps)
    with scenarios {
  with_score([], () => {
    access.give_to_every_file()
    for step in steps {
      for command in step.commands {
        _ = score(command)
        access.check_every_file()
      }
    }
  })
}

test "a read-only log stops pruning as well as edits" with scenarios {
  with_score(["append C"], () => {
    change_disk(:set_mode("s/history-0.log", 0o444))

    // The prune leaves an empty next log, as a crash might, so this doesn't use `failure`.
    expect run_command("s {each("append D", prune)}").exit_code == 3
    expect score("print") == "1 | C\n"
  })
}
