// Helpers for the tests that run the real main on a simulated machine. A score is in the folder s,
// unless a test names another.
import file_details
import io
import system { Disk, FakeDisk, Fs }
import unix { FileControl, FileInfo }
import server/scenarios { main_host, read_file_bytes, run_command, write_file }
import ./layout { Head }
import ./main

pub const prune = "prune --older-than 0"

// One of each kind of command that opens a score, apart from `repair`.
pub const opening_commands: List<Str> = [
  "print",
  "print final",
  "peek 0",
  "status",
  "history",
  "editions",
  "append D",
  "insert 1 D",
  "replace 1 D",
  "delete 1",
  "undo",
  "redo",
  "goto 0",
  "open final",
  "name other",
  "unname final",
  "delete 1-2",
  "take 1 --state 1",
  "diff --state 0",
  "export",
  prune,
]

// After these, the next commit starts a new log. That's due once the moves have walked 100 more
// measures than the history has. Going to the start and back walks each one twice, so about 100
// would do, and the other 20 allow for branches that were made earlier.
pub const slow_log: List<Str> = [
  "append {"C ".repeat(120)}",
  "name draft",
  "append D",
  "goto 0",
  "open draft",
]

// The last of these starts a new log, and they can be run again.
pub const replace_slow_log: List<Str> = slow_log + ["unname draft"]

// Together, these show all that a score holds.
pub const reads: List<Text> = ["s print", "s history", "s print draft"]

// Runs a command that has to succeed, and returns what it printed.
pub fn score(command: Str, folder: Str = "s") -> Text {
  result = run_command("{folder} {command}")
  expect (result.exit_code, result.stderr) == (0, "")
  result.stdout
}

pub fn run_all(commands: [Str], folder: Str = "s") {
  for command in commands { _ = score(command, folder) }
}

// Runs a command that has to fail, print nothing and change no file. Returns its message.
pub fn failure(command: Str, exit_code: Int, folder: Str = "s") -> Text {
  before = all_files()
  result = run_command("{folder} {command}")
  expect (result.exit_code, result.stdout) == (exit_code, "")
  expect all_files() == before
  message = result.stderr.strip_prefix("score: ")?.strip_suffix("\n")
  message else panic("a message names the program, and ends its line")
}

// Each of these commands has to refuse the score's files for this reason.
pub fn check_cant_open(commands: [Str], reason: Str) {
  for command in commands { expect failure(command, 3) == "can't open s: {reason}" }
}

pub const out_of_date = "its head is out of date, so run `score s repair`"

// The reason for refusing the logs with these two numbers.
pub fn mixed_logs(older: Int, newer: Int) -> Text {
  "its head is out of date or from another copy, and history-{newer}.log may lack work that's in "
    + "history-{older}.log, so move one away and run `score s repair`"
}

// Starts a score, and runs these commands on it.
pub fn start_score(setup: [Str], folder: Str = "s") {
  _ = score("init", folder)
  run_all(setup, folder)
}

pub fn with_empty_disk(scene: fn()) { scenarios.run(main.main, autostart: false, scene) }

pub fn with_score(setup: [Str], scene: fn()) {
  with_empty_disk(() => {
    start_score(setup)
    scene()
  })
}

pub type Files = Map<Text, List<u8>>

// The contents of each file on the disk, by its path.
pub fn all_files() -> Files { main_host().edit_disk(disk => copy disk.files) }

// The contents of each file in a folder, by its name.
pub fn files_in(folder: Str) -> Files {
  var files: Files = Map()
  for path, contents in all_files() {
    if path.strip_prefix("{folder}/") is some(name) { files[name] = contents }
  }

  files
}

pub fn file(path: Str) -> List<u8> { read_file_bytes(path) else panic("the file should exist") }

// Restores just the head from what `all_files` returned earlier, or else its log too.
pub fn put_back(backup: Files, with_log: Bool = false) {
  for path, contents in backup {
    if with_log or path == "s/head" { write_file(path, contents) }
  }
}

pub fn saved_head(folder: Str = "s") -> Head {
  Head.decode(file("{folder}/head")) catch _ { panic("the head should be sound") }
}

// The log as it was just before its last commit, with only zeros where the mark is now.
pub fn log_before_commit() -> List<u8> {
  head = saved_head()
  log = file("s/{head.log_name()}")
  log[..head.log_size] + List.filled(log.size - head.log_size, u8(0))
}

pub fn copy_disk() -> FakeDisk { main_host().edit_disk(disk => copy disk) }

pub fn restore_disk(saved: FakeDisk) {
  main_host().edit_disk(disk => { disk = copy saved })
}

// The changes that a scenario has no call for. They're cases, since a `with` in `change_disk`
// wouldn't apply to a caller's closure.
pub type DiskChange =
  | make_folder(Path)
  | rename(from: Path, to: Path)
  | link(target: Path, at: Path)
  | hard_link(target: Path, at: Path)
  | set_mode(path: Path, mode: Int)
  | set_owner(path: Path, user: Int, group: Int)

pub fn change_disk(change: DiskChange) {
  var changed = copy_disk()
  with Fs, Disk, FileInfo, FileControl = edit changed {
    match change {
      :make_folder(path) => io.make_folders(path)
      :rename(from, to) => io.rename(from, to)
      :link(target, at) => file_details.make_symlink(target, at)
      :hard_link(target, at) => file_details.make_hard_link(target, at)
      :set_mode(path, mode) => file_details.chmod(path, mode)
      :set_owner(path, user, group) => file_details.chown(path, user, group)
    }
  }

  restore_disk(changed)
}

pub fn make_link(target: Str, at: Path) { change_disk(:link(system.any_path(target), at)) }

// Loses all that wasn't synced.
pub fn cut_power() { main_host().edit_disk(disk => disk.restart(0)) }

// A kill leaves what wasn't synced in memory. A power cut loses all of that, or a seed's share.
pub type Crash = kill | power_cut(seed: Int)

// No command makes more writes, syncs, renames and removals than this.
pub const max_changes = 22

// Runs a command on s, and takes the disk back to how a crash after `changes` changes would leave
// it. Returns true if the command had finished by then.
pub fn crash_during(command: Str, changes: Int, crash: Crash) -> Bool {
  main_host().edit_disk(disk => { disk.snapshot_at = changes })
  _ = score(command)
  has_finished = main_host().edit_disk(disk => {
    was_reached = disk.has_snapshot()
    if was_reached { disk = disk.at_snapshot() }
    disk.snapshot_at = -1
    match crash {
      :kill => disk.kill_process()
      :power_cut(seed) => disk.restart(seed)
    }

    not was_reached
  })

  if changes == max_changes { expect has_finished }
  has_finished
}

test "a slow log is replaced by the next commit, and no sooner" with scenarios {
  with_score(slow_log, () => {
    expect saved_head().generation == 0
    _ = score(each("append F", "unname draft"))
    expect files_in("s").keys().sorted() == ["head", "history-1.log"]
  })
}
