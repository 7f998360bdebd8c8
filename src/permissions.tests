// Whatever the commands do, nobody gains or loses access to a score.
import file_details
import io
import system { Disk, Fs }
import unix { FileControl, FileInfo }
import server/scenarios { main_host, run_command }
import ./helpers { prune, score, with_score }

type Id = Int where 0 <= it <= 2000
type OthersBits = Int where 0 <= it <= 0o77

// The owner may always read and write.
data Access { others: OthersBits, user: Id, group: Id }

fn Access.mode(self) -> Int { 0o600 + @others }

fn Access.give_to_every_file(self) {
  var changed = main_host().edit_disk(disk => copy disk)
  with Fs, Disk, FileInfo, FileControl = edit changed {
    for name in io.list_names("s") {
      file_details.chown("s/{name}", @user, @group)
      file_details.chmod("s/{name}", @mode())
    }
  }

  main_host().edit_disk(disk => { disk = copy changed })
}

fn Access.check_every_file(self) {
  with Fs, Disk, FileInfo, FileControl = main_host().edit_disk(disk => copy disk) {
    for name in io.list_names("s") {
      found = file_details.metadata("s/{name}", follow: false) else panic("it was just listed")
      expect (name, found.mode, found.user, found.group) == (name, @mode(), @user, @group)
    }
  }
}

// `wander` makes the log so slow to replay that it's replaced.
table Step | commands: Str {
  append   | "append C"
  undo     | "append C; undo"
  name     | "name draft; unname draft"
  prune    | prune
  wander   | "append {"C ".repeat(60)}; name end; goto 0; open end; goto 0; open end; unname end"
}

type Steps = List<Step> where it.size <= 8

test "every file keeps the score's mode, owner and group" (access: Access, steps: Steps)
    with scenarios {
  with_score([], () => {
    access.give_to_every_file()
    for step in steps {
      for command in step.commands.split(';') {
        _ = score(command)
        access.check_every_file()
      }
    }
  })
}

test "a read-only log stops pruning as well as edits" with scenarios {
  with_score(["append C"], () => {
    var changed = main_host().edit_disk(disk => copy disk)
    with Fs, Disk, FileInfo, FileControl = edit changed {
      file_details.chmod("s/history-0.log", 0o444)
    }

    main_host().edit_disk(disk => { disk = copy changed })

    // The prune leaves an empty next log, as a crash might, so this doesn't use `failure`.
    expect run_command("s {each("append D", prune)}").exit_code == 3
    expect score("print") == "1 | C\n"
  })
}
