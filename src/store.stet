// Keeps a history in a folder, so that it survives a crash at any moment.
//
// A commit first makes its records durable in the log, where nothing refers to them yet, and then
// replaces the head by a rename. That rename is the commit. Recovery has nothing to repair: it
// replays what the head covers, and the next commit writes over the rest.
import io
import ./history { Change, History }
import ./layout { Head }

pub type FolderError = no_score | occupied

fn head_path(folder: Path) -> Path { "{folder}/head" }

fn log_path(folder: Path) -> Path { "{folder}/history.log" }

// Starts an empty score. A log without a head may be all that's left of one, so it's refused too.
pub fn create(folder: Path) {
  io.make_folders(folder)
  _lock = lock(folder, shared: false)
  if io.exists(head_path(folder)) or io.exists(log_path(folder)) { fail FolderError.occupied }
  save_head(folder, Head {})
}

// Returns the history as it was last committed.
pub fn load(folder: Path) -> History {
  _lock = lock(folder, shared: true)
  read_log(folder, read_head(folder))
}

// Commits all of the changes that `plan` asks for, or none, and returns the history after them.
pub fn commit<E>(folder: Path, plan: fn(History) -> List<Change> fails E) -> History {
  _lock = lock(folder, shared: false)
  head = read_head(folder)
  var changed = read_log(folder, head)
  changes = plan(changed)
  for change in changes { changed.apply(change) }
  append(folder, head, layout.encode_changes(changes))
  changed
}

fn lock(folder: Path, shared: Bool) -> io.Lock {
  io.lock("{folder}/", shared: shared) catch io.Error { reason: :missing, .. } {
    fail FolderError.no_score
  }
}

fn read_head(folder: Path) -> Head {
  file = io.read(head_path(folder)) catch io.Error { reason: :missing, .. } {
    fail FolderError.no_score
  }

  Head.decode(file)
}

fn read_log(folder: Path, head: Head) -> History {
  if head.log_size == 0 { return History.new() }
  log = io.read(log_path(folder)) catch io.Error { reason: :missing, .. } {
    fail layout.Damage.short_log
  }

  layout.replay(head, log)
}

fn append(folder: Path, head: Head, records: [u8]) {
  // Committed bytes are never cut off or written over.
  claim before io.File.resize(_, size) { size == head.log_size }
  claim before io.File.write_at(_, at, _) { at == head.log_size }

  // Records are on the disk before a head refers to them, and success means that one does.
  claim before io.File.sync(_) { io.File.write_at returned _ }
  claim before save_head(_, _) { io.File.sync returned _ }
  claim if succeeds { save_head returned _ }

  log = io.open_to_write(log_path(folder))
  log.resize(head.log_size)
  log.write_at(head.log_size, records)
  log.sync()
  save_head(folder, head.extended(records))
}

fn save_head(folder: Path, head: Head) { io.save(head_path(folder), head.encode()) }
