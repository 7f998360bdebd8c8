// Carries out `score FOLDER COMMAND`, and turns its outcome into output and an exit code.
import cli
import io
import ./arguments { Command, ExportOptions, texts }
import ./commands
import ./exports
import ./history { Change, History }
import ./layout
import ./pruning
import ./recovery
import ./sources { Source }
import ./store
import ./views

// Carries out the command, and returns what to print.
fn run(folder: Path, command: Command) -> Text {
  // Only pruning removes history.
  claim if command is not :prune(_) {
    History.keep_only never called and store.rewrite never called
  }

  claim before pruning.prune(_, max_age) {
    command is :prune(options) and max_age == options.older_than
  }

  // FOLDER is looked up only once, since it may come to lead to another score.
  claim store.find.calls.size <= 1

  // Looking changes nothing.
  claim if command is :print(_)
      | :peek(_)
      | :diff(_)
      | :export(_)
      | :editions
      | :status
      | :history {
    store.save_head never called
  }

  match command {
    :init => {
      store.create(folder)
      views.status(History.new())
    }
    :append(measures) => commit(folder, now => commands.append(now, texts(measures)))
    :insert(number, measures) =>
      commit(folder, now => commands.insert(now, number, texts(measures)))
    :replace(number, text) =>
      commit(folder, now => [commands.replace_measure(now, number, text.value)])
    :delete(range) => commit(folder, now => [commands.delete(now, range)])
    :take_passage(range, options, destination) => commit(folder, now => {
      source = options.source().state_in(now)
      [commands.take_passage(now, range, source, destination.place_for(range))]
    })
    :undo => commit(folder, now => [commands.undo(now)])
    :redo(none) => commit(folder, now => [commands.redo(now)])
    :redo(some(goal)) => commit(folder, now => [commands.redo_toward(now, goal)])
    :goto(state) => commit(folder, _ => [:go_to(state)])
    :name(name) => commit(folder, _ => [:name(name.value)])
    :unname(name) => commit(folder, _ => [:unname(name.value)])
    :open(name) => commit(folder, now => [:go_to(now.edition(name.value))])
    :print(none) => views.score(store.load(folder).measures)  // `print` would copy them first.
    :print(some(name)) => print(folder, :edition(name.value))
    :peek(state) => print(folder, :state(state))
    :diff(options) => diff(folder, options.source())
    :export(options) => export(folder, options)
    :editions => views.editions(store.load(folder))
    :status => views.status(store.load(folder))
    :history => views.tree(store.load(folder))
    :prune(options) => prune_branches(folder, options.older_than)
    :repair => views.status(store.repair(folder))
  }
}

fn commit<E>(folder: Path, plan: fn(History) -> List<Change> fails E) -> Text {
  views.status(store.commit(folder, plan))
}

fn print(folder: Path, source: Source) -> Text {
  views.score(source.measures_in(store.load(folder)))
}

fn diff(folder: Path, source: Source) -> Text {
  now = store.load(folder)
  views.comparison(now.measures, source.measures_in(now))
}

fn export(folder: Path, options: ExportOptions) -> Text {
  source = options.source()
  file =
    exports.file_for(options.to) else return views.plain(source.measures_in(store.load(folder)))

  count = exports.save(folder, file, source)
  "exported {count.with_noun("measure", "measures")}\n"
}

fn prune_branches(folder: Path, max_age: Size) -> Text {
  var removed = 0
  store.rewrite(folder, (edit now) => {
    before = now.states.size
    pruning.prune(edit now, max_age)
    removed = before - now.states.size
  })

  "removed {removed.with_noun("state", "states")}\n"
}

const refused: u8 = 1
const storage_failed: u8 = 3
const output_lost: u8 = 4

fn main() -> u8 {
  options = arguments.read_options() catch e { return cli.report(e) }
  name = options.folder.text()
  output = run(options.folder.path(), options.command) catch e {
    return match e {
      commands.Mistake(mistake) => io.report(refused, "score: {mistake}")
      history.Refusal(refusal) => io.report(refused, "score: {refusal}")
      store.FolderError(:no_score) => io.report(refused, "score: there's no score in {name}")
      store.FolderError(:occupied) =>
        io.report(refused, "score: {name} already has a score's files")
      store.FolderError(:log_name) =>
        io.report(storage_failed, "score: can't make {name}: a folder can't have a log's name")
      store.OldHead(_) => io.report(
        storage_failed,
        "score: can't open {name}: its head is out of date, so run `score {name} repair`",
      )
      recovery.MixedLogs(mixed) => io.report(
        storage_failed,
        "score: can't open {name}: {mixed}, so move one away and run `score {name} repair`",
      )
      exports.ScoreFile { path } => io.report(
        storage_failed,
        "score: can't export to {path}: it would be a score's head or log",
      )
      layout.Damage(damage) =>
        io.report(storage_failed, "score: can't open {name}: {damage.message}")
      io.Error(failure) => io.report(storage_failed, "score: {failure}")
    }
  }

  io.with_stdout(add => add(output)) catch e {
    return io.report(output_lost, "score: the command was done, but its output was lost: {e}")
  }

  0
}
