// Keeps a history in a folder, so that it survives a crash at any moment.
//
// A commit first makes its records durable in the log, where nothing refers to them yet, and then
// replaces the head by a rename. That rename is the commit. Opening replays what the head covers,
// and the next commit writes over whatever a crash left after that.
//
// A commit is then marked in the log, which shows up an old head if one is ever put back. Commands
// refuse such a head until `repair` has brought it up to date. A crash never calls for that.
//
// Pruning commits in the same way, with a head that names a new log, and so does a commit that
// finds the log slow to replay. The old log is removed last.
//
// A command opens the folder once, and reaches every file through that. The path may lead to
// another score a moment later. An export opens the score here too, and exports.stet writes FILE.
import file_details
import io { Folder }
import ./history { Change, History }
import ./layout { Head, Replayed }
import ./recovery { NewerLog }

pub type FolderError = no_score | occupied | log_name

// The folder holds a commit that its head doesn't cover. Unlike damage, this can be repaired.
pub type OldHead { later: Head }

pub const head_name = "head"

pub fn log_names(folder: Folder) -> List<Text> uses files.read {
  folder.list_names().filter(name => layout.is_log_name(name))
}

// A command's hold on a score. It keeps the lock until it's dropped.
pub type LockedScore { pub readonly folder: Folder, lock: io.Lock, head: Head }

pub type Purpose = reading | repairing | committing

// Finds a score, waits for its turn and reads its head.
fn lock_score(path: Path, purpose: Purpose) -> LockedScore {
  claim never uses files except [find, Folder.lock, Folder.sync, Folder.read, log_names]
  claim before read_head(_) {
    Folder.lock returned _
      and (purpose == :reading or Folder.lock(shared: false) returned _)
      and (purpose != :committing or Folder.sync returned _)
  }

  folder = find(path, to_edit: purpose != :reading)
  lock = folder.lock(shared: purpose == :reading)

  // A killed command may have replaced the head and not yet synced the folder. Without this, a
  // power cut could take back a commit that had since been shown or built on. But a sound score can
  // still be read, or found to need no repair, on a disk that takes no writes.
  folder.sync() catch e {
    if purpose == :committing { fail e }
  }

  head = read_head(folder)
  LockedScore { folder, lock, head }
}

// Lets other commands go ahead before this one has ended. Taking the score is what drops its lock.
pub fn LockedScore.unlock(take self) {}

// How every command begins, apart from `init` and `repair`.
pub fn lock_and_open(path: Path, purpose: Purpose) -> (LockedScore, Replayed) {
  claim never uses files except [lock_score, Folder.read, log_names]
  claim before lock_score(_, asked) { asked == purpose }
  claim before open(_, head) { read_head returned head }

  score = lock_score(path, purpose)
  opened = open(score.folder, score.head)
  (score, opened)
}

// Whether the score is locked for a commit, and its files have opened with this head.
spec fn is_ready_to_commit(head: Head) -> Bool {
  lock_score(purpose: :committing) returned _ and open(head: head) returned _
}

// Starts an empty score. A log without a head may be all that's left of one, so it's refused too.
pub fn create(path: Path) {
  claim before save_head(_, _) {
    Folder.exists returned false and any log_names(_) returned names { names.is_empty() }
  }

  folder = find(path, to_edit: true) catch FolderError(_) { make_folder(path) }
  io.sync_parent(path)  // A folder that was there already may not be durable yet.
  _lock = folder.lock()
  if folder.exists(head_name) or not log_names(folder).is_empty() { fail FolderError.occupied }
  save_head(folder, Head {})
}

// A score above the new folder would take one with a log's name for its own log.
fn make_folder(path: Path) -> Folder {
  if path.display().split('/').any(name => layout.is_log_name(name)) { fail FolderError.log_name }
  Folder.open_or_create(path)
}

// Returns the history as it was last committed.
pub fn load(path: Path) -> History {
  claim save_head never called
  claim never uses files except [lock_and_open]
  claim if succeeds {
    any open(_, _) returned opened { result == opened.history }
  }

  (_, opened) = lock_and_open(path, :reading)
  opened.history
}

// Commits all of the changes that `plan` asks for, or none, and returns the history after them.
pub fn commit<E>(path: Path, plan: fn(History) -> List<Change> fails E) -> History {
  claim never uses files except [lock_and_open, is_log_shared, append, start_log]

  // Damaged files aren't written over, and a refused command writes nothing.
  claim before append(_, head, _, _) {
    is_ready_to_commit(head) and layout.apply_and_encode returned _
  }

  claim before start_log(_, head, _) {
    is_ready_to_commit(head) and layout.apply_and_encode returned _
  }

  // The last commit's mark stays.
  claim before append(_, head, records, mark_size) {
    any open(_, _) returned opened {
      if opened.is_marked { records.slice(0, mark_size) == head.mark() }
    }
  }

  // The result is what the plan asked for.
  claim if succeeds {
    any open(_, _) returned opened {
      plan(opened.history) returns changes
        and (if history.score_after(changes, opened.history.measures) is some(score) {
          result.measures == score
        })
        and (if changes is [only] { history.is_outcome(opened.history, only, result) })
    }
  }

  // It's also what was saved, as a new log or as records that extend the old one.
  claim if succeeds {
    (any start_log(_, _, saved) returned _ { saved == result })
      or any open(_, head) returned opened {
        any append(_, _, records, _) returned _ {
          every log: List<u8> {
            if head.commits(log, opened.history) {
              layout.holds(log[..head.log_size] + records, result)
            }
          }
        }
      }
  }

  (score, opened) = lock_and_open(path, :committing)
  head = score.head
  is_snapshot_due = opened.is_snapshot_due()
  mark: List<u8> = if opened.is_marked { head.mark() } else { [] }
  var changed = opened.history
  spec before = changed
  changes = plan(changed)
  records = layout.apply_and_encode(edit changed, changes)
  if is_snapshot_due or is_log_shared(score.folder, head) {
    start_log(score.folder, head, changed)
  } else {
    prove every log: List<u8> {
      if head.commits(log, before) {
        layout.holds(log[..head.log_size] + (mark + records), changed)
      }
    } by {
      prove layout.holds(log[..head.log_size] + mark, before)
      prove layout.holds(log[..head.log_size] + mark + records, changed)
    }

    // `Head.after_naming` works out these same bytes.
    append(score.folder, head, mark + records, mark.size)
  }

  changed
}

// A log that has another hard link may be another score's too, so it mustn't be added to.
fn is_log_shared(folder: Folder, head: Head) -> Bool uses files.read {
  file_details.metadata_in(folder, head.log_name()) is some(log) and log.links > 1
}

// Commits any change to the history, even one that removes some, and frees the space that it saves.
pub fn rewrite(path: Path, change: fn(edit History)) {
  claim never uses files except [lock_and_open, start_log]
  claim before start_log(_, head, _) { is_ready_to_commit(head) }
  claim if succeeds { start_log returned _ }

  (score, opened) = lock_and_open(path, :committing)
  var changed = opened.history
  change(edit changed)
  start_log(score.folder, score.head, changed)
}

// Brings an old head up to the last commit, and returns the history that was committed then.
pub fn repair(path: Path) -> History {
  claim never uses files except [lock_score, Folder.sync, Folder.read, log_names, save_head]
  claim before read_head(_) { Folder.lock(shared: false) returned _ }

  // A head is replaced only if it was refused, and only by one that opens without complaint.
  claim before save_head(_, saved) { open failed _ and open(head: saved) returned _ }
  claim if succeeds {
    any open(_, head) returned opened {
      result == opened.history and (read_head returned head or save_head(head: head) returned _)
    }
  }

  score = lock_score(path, :repairing)
  var last = score.head
  loop {
    opened = open(score.folder, last) catch OldHead { later } {
      last = later
      continue
    }

    if last != score.head {
      score.folder.sync(last.log_name())  // It may only just have been restored.
      save_head(score.folder, last)
    }

    return opened.history
  }
}

fn find(path: Path, to_edit: Bool) -> Folder {
  claim never uses files except [Folder.open_to_edit, Folder.open_to_read]

  {
    if to_edit { Folder.open_to_edit(path) } else { Folder.open_to_read(path) }
  } catch io.Error { reason: :missing, .. } {
    fail FolderError.no_score
  }
}

fn read_head(folder: Folder) -> Head {
  claim if succeeds { Head.decode returned result }

  file = folder.read(head_name) catch io.Error { reason: :missing, .. } {
    if log_names(folder).is_empty() { fail FolderError.no_score }
    fail layout.Damage.no_head
  }

  Head.decode(file)
}

// Replays the head's log. A commit would write over the rest of it and remove any other, so none
// may have later work, as it would if an old copy of the head had been put back.
fn open(folder: Folder, head: Head) -> Replayed {
  claim if succeeds {
    any layout.replay(used, _) returned replayed { used == head and result == replayed }
  }

  // A head isn't accepted if a later commit is marked in its log or in a newer one.
  claim if succeeds {
    any layout.replay(_, log) returned _ { head.later_commit(log) is none }
  }

  claim if succeeds {
    any read_newer_logs(_, _) returned logs {
      every newer in logs { newer.marked_commit() is none }
    }
  }

  newer_logs = read_newer_logs(folder, head)
  match recovery.judge(head, read_log(folder, head), newer_logs) {
    :up_to_date(replayed) => replayed
    :behind(later) => fail OldHead { later }
  }
}

// The head's log, or none if it's gone. A new score's is empty, and needn't exist.
fn read_log(folder: Folder, head: Head) -> List<u8>? {
  folder.read(head.log_name()) catch io.Error { reason: :missing, .. } {
    if head.log_size > 0 { return none }
    []
  }
}

// Oldest first.
fn read_newer_logs(folder: Folder, head: Head) -> List<NewerLog> {
  var logs = List<NewerLog>()
  for name in log_names(folder) {
    number = layout.log_generation(name) else panic("only logs were listed")
    generation = Size.of(number) else fail layout.Damage.stray_log
    if generation > head.generation {
      logs.push(NewerLog { generation, contents: folder.read(name) })
    }
  }

  logs.sort_by_int(log => log.generation)
  logs
}

// The first `mark_size` bytes of the records are the head's mark, which is in the log already. It's
// never cut off, or a crash would leave the last commit unmarked. It's written again all the same,
// since if its sync failed, it reads back but isn't on the disk.
fn append(folder: Folder, head: Head, records: [u8], mark_size: Size) {
  // Committed bytes are never cut off or written over.
  claim before create_log(_, _, _) { head.log_size == 0 }
  claim before io.File.resize(_, size) { size == head.log_size + mark_size }
  claim before io.File.write_at(_, at, written) {
    (at == head.log_size and written.starts_with(records)) or at == head.log_size + records.size
  }

  // Records are on the disk before a head refers to them, and success means that one does.
  claim before io.File.sync(_) { io.File.write_at(at: head.log_size) returned _ }
  claim before publish(_, saved) { io.File.sync returned _ and saved == head.extended(records) }
  claim if succeeds { publish returned _ }

  next = head.extended(records)
  if head.log_size == 0 { create_log(folder, head, head) }
  log = folder.open_to_write(head.log_name())
  log.resize(head.log_size + mark_size)
  log.write_at(head.log_size, records + room_for_mark(next))
  log.sync()
  publish(folder, next)
}

// This is synced with the records, so that the mark adds no block to the file. A new block whose
// sync fails is lost even if it's written again, and the next commit would be lost with it.
fn room_for_mark(head: Head) -> List<u8> { List.filled(head.mark().size, u8(0)) }

// Replaces the log with a snapshot of `whole`, and a mark that says which commit it followed.
fn start_log(folder: Folder, head: Head, whole: History) {
  // The old log is given up only for one that's on the disk, and that has been replayed.
  claim before create_log(_, _, next) { next.generation > head.generation }
  claim before publish(_, _) { Folder.save returned _ and History.is_same_as returned true }
  claim before publish(_, next) {
    next.generation > head.generation
      and any Folder.save(data: log) returned _ { next.commits(log, whole) }
  }

  claim if succeeds { publish returned _ }

  log = layout.encode_snapshot(whole) + head.mark()
  next = Head { generation: head.generation + 1 }.extended(log)
  replayed = layout.replay(next, log) catch _ { panic("a new snapshot can be replayed") }
  if not replayed.history.is_same_as(whole) { panic("a new snapshot has the whole history") }
  create_log(folder, head, next)
  folder.save(next.log_name(), log + room_for_mark(next))
  publish(folder, next)
}

// Makes an empty file for the log of `next`, in place of any that a crash left. It gets the owner
// and permissions of the log that `head` commits, or of the head if there's none, and a save or a
// write keeps them. Either of those also makes the file's name durable.
fn create_log(folder: Folder, head: Head, next: Head) {
  model = if head.log_size == 0 { head_name } else { head.log_name() }
  folder.remove(next.log_name(), durable: false)
  _ = folder.create_new(next.log_name(), replacing: model)
}

// Commits by replacing the head. Any other log is then out of date, or was left by a crash.
fn publish(folder: Folder, head: Head) {
  // A crash can't leave a mark that's later than the head, and success means that there's a mark.
  claim before write_mark(_, marked) { save_head(head: marked) returned _ }
  claim if succeeds {
    save_head(head: head) returned _ and write_mark(head: head) returned _
  }

  // A log is removed only once a power cut can't bring back a head that names it.
  claim before Folder.remove(_, _, _) { save_head returned _ and write_mark returned _ }

  save_head(folder, head)
  write_mark(folder, head)

  // The commit stands whatever happens here, and the next one tries again.
  remove_other_logs(folder, head) catch e { Log.line("score: an old log wasn't removed: {e}") }
}

fn save_head(folder: Folder, head: Head) {
  claim if succeeds {
    any Folder.save(data: saved) returned _ { saved == head.encode() }
  }

  folder.save(head_name, head.encode())
}

fn write_mark(folder: Folder, head: Head) {
  claim before io.File.write_at(_, at, written) { at == head.log_size and written == head.mark() }
  claim before io.File.sync(_) { io.File.write_at returned _ }
  claim if succeeds { io.File.sync returned _ }

  log = folder.open_to_write(head.log_name(), create: false)
  log.write_at(head.log_size, head.mark())
  log.sync()
}

fn remove_other_logs(folder: Folder, head: Head) {
  for name in log_names(folder) {
    if name != head.log_name() { folder.remove(name) }
  }
}
