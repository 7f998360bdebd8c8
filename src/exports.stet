// Saves an export to FILE, and has the rules for what FILE may be.
import cli
import file_details
import io { Folder }
import ./layout
import ./sources { Source }
import ./store
import ./views

// An export would have replaced a head or a log, or been taken for one.
pub data ScoreFile { path: Text }

// The file that `--to` names, or none if the export goes to standard output.
pub fn file_for(to: cli.File?) -> Path? {
  file = try to
  names = file.text().split('/').filter(name => name != "" and name != ".")
  is_stdout = file.text().starts_with("/") and names is ["dev", "stdout"] | ["dev", "fd", "1"]
  if is_stdout { none } else { file.path() }
}

// Saves the source's measures as plain text, and returns their count.
pub fn save(path: Path, file: Path, source: Source) -> Size {
  claim never uses files except [
    store.lock_and_open,
    is_score_file,
    is_in_replacement,
    io.stat,
    io.save,
  ]

  // Only FILE is written, and only with the whole export.
  claim before io.save(written, text, _) {
    identical(written, file)
      and is_score_file(file: written) returned false
      and any store.open(_, _) returned opened {
        source.measures_in(opened.history) returns measures and text == views.plain(measures).bytes
      }
  }

  claim if succeeds { io.save returned _ }

  (score, opened) = store.lock_and_open(path, :reading)
  measures = source.measures_in(opened.history)
  text = views.plain(measures)
  is_refused = is_score_file(score.folder, file) catch e { fail io.error(file, e.reason) }
  if is_refused { fail ScoreFile { path: file.display() } }
  if is_in_replacement(score.folder, path, file) { fail io.error(path, :changed) }

  // The lock is held while a file is saved, or an earlier score could be saved over a later export.
  // But a pipe or a device has nothing to save over, and its reader may be waiting for the lock.
  if io.stat(file) is some(found) and found.kind != :file { score.unlock() }
  io.save(file, text)
  measures.size
}

// Whether `file`, or what it links to, has the name of a head or a log, or is one of this score's.
fn is_score_file(folder: Folder, file: Path) -> Bool uses files.read, file_details.resolve_link {
  claim if has_score_name(file.display()) { succeeds and result }

  if has_score_name(file.display()) { return true }
  if has_score_name(file_details.resolve_link(file).display()) { return true }
  found = io.stat(file) else return false
  for name in store.log_names(folder) + [store.head_name] {
    if folder.stat(name) is some(own) and own.is_same_file(found) { return true }
  }

  // Only this follows a link in /dev, such as /dev/fd/3. A pipe has no path.
  has_score_name(io.real_path(file)) catch io.Error { reason: :missing, .. } { false }
}

fn has_score_name(path: Str) -> Bool {
  name = path.cut_last('/').1 else path
  name == store.head_name or layout.is_log_name(name)
}

// Whether `path` now leads to some other folder than the one that was opened, and `file` is in it.
fn is_in_replacement(folder: Folder, path: Path, file: Path) -> Bool uses files.read {
  now = io.stat(path) else return false
  if folder.stat() is some(opened) and opened.is_same_file(now) { return false }
  io.is_within(file, path)
}
