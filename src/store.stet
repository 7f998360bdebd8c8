// Keeps a history in a folder, so that it survives a crash at any moment.
//
// A commit first makes its records durable in the log, where nothing refers to them yet, and then
// replaces the head by a rename. That rename is the commit. Recovery has nothing to repair: it
// replays what the head covers, and the next commit writes over the rest.
//
// Pruning commits in the same way, with a head that names a new log, and so does a commit that
// finds the log slow to replay. The old log is removed last.
import io
import ./history { Change, History }
import ./layout { Head, Replayed }

pub type FolderError = no_score | occupied

fn head_path(folder: Path) -> Path { "{folder}/head" }

fn log_path(folder: Path, head: Head) -> Path { "{folder}/{head.log_name()}" }

fn log_names(folder: Path) -> List<Text> {
  io.list_names(folder).filter(name => layout.is_log_name(name))
}

// Starts an empty score. A log without a head may be all that's left of one, so it's refused too.
pub fn create(folder: Path) {
  claim before publish(_, _) {
    io.exists returned false and any log_names(_) returned names { names.is_empty() }
  }

  io.make_folders(folder)
  _lock = lock(folder, shared: false)
  if io.exists(head_path(folder)) or not log_names(folder).is_empty() { fail FolderError.occupied }
  publish(folder, Head {})
}

// Returns the history as it was last committed.
pub fn load(folder: Path) -> History {
  claim publish never called
  claim never uses files except [files.read, io.lock, io.sync]
  claim before read_head(_) { lock returned _ }
  claim before open(_, head) { read_head returned head }
  claim if succeeds {
    any open(_, _) returned opened { result == opened.history }
  }

  _lock = lock(folder, shared: true)
  settle(folder) catch _ {}  // A score can still be read from a disk that takes no writes.
  open(folder, read_head(folder)).history
}

// Commits all of the changes that `plan` asks for, or none, and returns the history after them.
pub fn commit<E>(folder: Path, plan: fn(History) -> List<Change> fails E) -> History {
  claim never uses files except [files.read, io.lock, io.sync, append, start_log]
  claim before read_head(_) { lock(shared: false) returned _ and io.sync returned _ }
  claim before open(_, head) { read_head returned head }

  // Damaged files aren't written over, and a refused command writes nothing.
  claim before append(_, head, _) {
    open(head: head) returned _ and layout.apply_and_encode returned _
  }

  claim before start_log(_, head, _) {
    open(head: head) returned _ and layout.apply_and_encode returned _
  }

  // The result is what the plan asked for.
  claim if succeeds {
    any open(_, _) returned opened {
      plan(opened.history) returns changes
        and (if history.score_after(changes, opened.history.measures) is some(score) {
          result.measures == score
        })
        and (if changes is [only] { history.is_outcome(opened.history, only, result) })
    }
  }

  // It's also what was saved, as a new log or as records that extend the old one.
  claim if succeeds {
    (any start_log(_, _, saved) returned _ { saved == result })
      or any open(_, head) returned opened {
        any append(_, _, records) returned _ {
          every log: List<u8> {
            if head.commits(log, opened.history) {
              layout.holds(log[..head.log_size] + records, result)
            }
          }
        }
      }
  }

  _lock = lock(folder, shared: false)
  settle(folder)
  head = read_head(folder)
  opened = open(folder, head)
  is_snapshot_due = opened.is_snapshot_due()
  var changed = opened.history
  changes = plan(changed)
  records = layout.apply_and_encode(edit changed, changes)
  if is_snapshot_due { start_log(folder, head, changed) } else { append(folder, head, records) }

  changed
}

// Commits any change to the history, even one that removes some, and frees the space that it saves.
pub fn rewrite(folder: Path, change: fn(edit History)) {
  claim never uses files except [files.read, io.lock, io.sync, start_log]
  claim before read_head(_) { lock(shared: false) returned _ and io.sync returned _ }
  claim before open(_, head) { read_head returned head }
  claim before start_log(_, head, _) { open(head: head) returned _ }
  claim if succeeds { start_log returned _ }

  _lock = lock(folder, shared: false)
  settle(folder)
  head = read_head(folder)
  var changed = open(folder, head).history
  change(edit changed)
  start_log(folder, head, changed)
}

fn lock(folder: Path, shared: Bool) -> io.Lock {
  io.lock("{folder}/", shared: shared) catch io.Error { reason: :missing, .. } {
    fail FolderError.no_score
  }
}

// A killed command may have replaced the head and not yet synced the folder. Without this, a power
// cut could take back a commit that had since been shown or built on.
fn settle(folder: Path) { io.sync(folder) }

fn read_head(folder: Path) -> Head {
  claim if succeeds { Head.decode returned result }

  file = io.read(head_path(folder)) catch io.Error { reason: :missing, .. } {
    if log_names(folder).is_empty() { fail FolderError.no_score }
    fail layout.Damage.no_head
  }

  Head.decode(file)
}

// Replays the head's log. A commit would remove any other, so none may have newer work, as it would
// if an old copy of the head had been put back.
fn open(folder: Path, head: Head) -> Replayed {
  claim if succeeds {
    any layout.replay(used, _) returned replayed { used == head and result == replayed }
  }

  opened = read_log(folder, head)
  for name in log_names(folder) {
    generation = layout.log_generation(name) else panic("only logs were listed")
    if generation <= head.generation { continue }
    if generation > head.generation + 1 or opened.is_behind(io.read("{folder}/{name}")) {
      fail layout.Damage.stale_head
    }
  }

  opened
}

fn read_log(folder: Path, head: Head) -> Replayed {
  if head.log_size == 0 { return layout.replay(head, []) }
  log = io.read(log_path(folder, head)) catch io.Error { reason: :missing, .. } {
    fail layout.Damage.short_log
  }

  layout.replay(head, log)
}

fn append(folder: Path, head: Head, records: [u8]) {
  // Committed bytes are never cut off or written over.
  claim before create_log(_, _, _) { head.log_size == 0 }
  claim before io.File.resize(_, size) { size == head.log_size }
  claim before io.File.write_at(_, at, written) { at == head.log_size and written == records }

  // Records are on the disk before a head refers to them, and success means that one does.
  claim before io.File.sync(_) { io.File.write_at returned _ }
  claim before publish(_, next) { io.File.sync returned _ and next == head.extended(records) }
  claim if succeeds { publish returned _ }

  if head.log_size == 0 { create_log(folder, head, head) }
  log = io.open_to_write(log_path(folder, head))
  log.resize(head.log_size)
  log.write_at(head.log_size, records)
  log.sync()
  publish(folder, head.extended(records))
}

// Replaces the log with a snapshot of `whole`.
fn start_log(folder: Path, head: Head, whole: History) {
  // The old log is given up only for one that's on the disk, and that has been replayed.
  claim before create_log(_, _, next) { next.generation > head.generation }
  claim before publish(_, _) { io.save returned _ and History.is_same_as returned true }
  claim before publish(_, next) {
    next.generation > head.generation
      and any io.save(_, log, _) returned _ { next.commits(log, whole) }
  }

  claim if succeeds { publish returned _ }

  log = layout.encode_snapshot(whole)
  next = Head { generation: head.generation + 1 }.extended(log)
  replayed = layout.replay(next, log) catch _ { panic("a new snapshot can be replayed") }
  if not replayed.history.is_same_as(whole) { panic("a new snapshot has the whole history") }
  create_log(folder, head, next)
  io.save(log_path(folder, next), log)
  publish(folder, next)
}

// Makes an empty file for the log of `next`, in place of any that a crash left. It gets the owner
// and permissions of the log that `head` commits, or of the head if there's none, and a save or a
// write keeps them. Either of those also makes the file's name durable.
fn create_log(folder: Path, head: Head, next: Head) {
  model = if head.log_size == 0 { head_path(folder) } else { log_path(folder, head) }
  io.remove(log_path(folder, next), durable: false)
  _ = io.create_new(log_path(folder, next), replacing: model)
}

// Commits by replacing the head. Any other log is then out of date, or was left by a crash.
fn publish(folder: Path, head: Head) {
  // A log is removed only once a power cut can't bring back a head that names it.
  claim before io.remove(_, _) { io.save returned _ }
  claim if succeeds {
    any io.save(_, saved, _) returned _ { saved == head.encode() }
  }

  io.save(head_path(folder), head.encode())

  // The commit stands whatever happens here, and the next one tries again.
  remove_other_logs(folder, head) catch e { Log.line("score: an old log wasn't removed: {e}") }
}

fn remove_other_logs(folder: Path, head: Head) {
  for name in log_names(folder) {
    if name != head.log_name() { io.remove("{folder}/{name}") }
  }
}
