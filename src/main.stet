// score FOLDER COMMAND
import cli
import io
import system
import ./commands
import ./exports
import ./history { Change, History, StateId }
import ./layout
import ./pruning
import ./ranges { MeasureNumber, Place, Range }
import ./recovery
import ./sources { Source }
import ./store
import ./views

// Keeps a musical score in FOLDER, with a branching undo history.
data Options { folder: cli.File, command: Command }

Options is cli.Cli { folder as "FOLDER", command as "COMMAND" }

type Command =
  | init                                            // start an empty score
  | append(text: Measures)                          // add measures at the end
  | insert(measure: MeasureNumber, text: Measures)  // add measures before this one
  | replace(measure: MeasureNumber, text: Typed)    // change a measure's text
  | delete(range: Range)                            // remove a measure, or a range such as 9-16
  // copy measures from an edition or any state
  | take_passage(range: Range, SourceOptions, Destination)
  | undo                    // take back the last edit
  | redo(toward: StateId?)  // redo an edit, along the latest branch or the one with this state
  | goto(state: StateId)    // move to any state
  | name(edition: NewName)  // name the current state as an edition
  | unname(edition: Typed)  // remove an edition's name
  | open(edition: Typed)    // move to an edition's state
  | print(edition: Typed?)  // print the current score, or an edition
  | peek(state: StateId)    // print any state's score, without moving
  | diff(SourceOptions)     // list where the current score differs from an edition or any state
  | export(ExportOptions)   // give the current score, an edition or any state as plain text
  | editions                // list the editions
  | status                  // print the place in the history
  | history                 // list the branches and their states
  | prune(PruneOptions)     // remove old branches
  | repair                  // bring a head that's out of date up to the last commit

Command is cli.Cli { take_passage as "take" }

data SourceOptions {
  edition: Typed?,  // the source is this edition,
  state: StateId?,  // or else this state
} where (edition is none) != (state is none), "give either --edition or --state"

SourceOptions is cli.Cli { edition as "--edition NAME", state as "--state STATE" }

fn SourceOptions.source(self) -> Source { source_of(@edition, @state) }

// An export declares these two options again, since it may have neither, and its help says so.
data ExportOptions {
  edition: Typed?,  // export this edition, and not the current score
  state: StateId?,  // or else this state
  to: cli.File?,    // write it to this file, in place of any that's there
} where edition is none or state is none, "give --edition or --state, but not both"

ExportOptions is cli.Cli {
  edition as "--edition NAME", state as "--state STATE", to as "--to FILE"
}

fn ExportOptions.source(self) -> Source {
  claim match result {
    :current => @edition is none and @state is none
    :edition(name) => @edition?.value == name
    :state(id) => @state == id
  }

  source_of(@edition, @state)
}

fn source_of(edition: Typed?, state: StateId?) -> Source {
  if edition is some(name) { return :edition(name.value) }
  if state is some(id) { :state(id) } else { :current }
}

data Destination {
  over: Range?,            // replace these measures, and not those with the same numbers
  before: MeasureNumber?,  // insert before this measure, and replace none
} where over is none or before is none, "give --over or --before, but not both"

Destination is cli.Cli { over as "--over RANGE", before as "--before MEASURE" }

fn Destination.place_for(self, range: Range) -> Place {
  if @before is some(number) { :before(number) } else { :over(@over else range) }
}

data PruneOptions {
  older_than: Size,  // remove branches whose age, as `history` shows it, is above this
}

PruneOptions is cli.Cli { older_than as "--older-than MOVES" }

// An argument's text, as it was typed. It arrives with escapes, for stray bytes and for the
// characters that serve as those escapes.
type Typed { value: Text }

Typed is Shown {
  fn text(self) -> Text { system.decode_file_name(@value) }
}

Typed is FromText {
  misfit = "has to be UTF-8 text"

  fn read(argument: Str) -> Typed? {
    Typed { value: try system.raw_name_bytes(argument).into_text() }
  }
}

type Measures = List<Typed> where it.size > 0

// A saved edition may have a name that this rules out, so any text can be looked up.
type NewName = Typed where is_name(it.value), "has to be one line of text that isn't blank"

fn is_name(text: Str) -> Bool {
  not text.is_blank()
    and not text.chars.any(char => char < ' ' or char is '\u{85}' | '\u{2028}' | '\u{2029}')
}

fn texts(measures: Measures) -> List<Text> { measures.map(measure => measure.value) }

// Carries out the command, and returns what to print.
fn run(folder: Path, command: Command) -> Text {
  // Only pruning removes history.
  claim if command is not :prune(_) {
    History.keep_only never called and store.rewrite never called
  }

  claim before pruning.prune(_, max_age) {
    command is :prune(options) and max_age == options.older_than
  }

  // FOLDER is looked up only once, since it may come to lead to another score.
  claim store.find.calls.size <= 1

  // Looking changes nothing.
  claim if command is :print(_)
      | :peek(_)
      | :diff(_)
      | :export(_)
      | :editions
      | :status
      | :history {
    store.save_head never called
  }

  match command {
    :init => {
      store.create(folder)
      views.status(History.new())
    }
    :append(measures) => commit(folder, now => commands.append(now, texts(measures)))
    :insert(number, measures) =>
      commit(folder, now => commands.insert(now, number, texts(measures)))
    :replace(number, text) =>
      commit(folder, now => [commands.replace_measure(now, number, text.value)])
    :delete(range) => commit(folder, now => [commands.delete(now, range)])
    :take_passage(range, options, destination) => commit(folder, now => {
      source = options.source().state_in(now)
      [commands.take_passage(now, range, source, destination.place_for(range))]
    })
    :undo => commit(folder, now => [commands.undo(now)])
    :redo(none) => commit(folder, now => [commands.redo(now)])
    :redo(some(goal)) => commit(folder, now => [commands.redo_toward(now, goal)])
    :goto(state) => commit(folder, _ => [:go_to(state)])
    :name(name) => commit(folder, _ => [:name(name.value)])
    :unname(name) => commit(folder, _ => [:unname(name.value)])
    :open(name) => commit(folder, now => [:go_to(now.edition(name.value))])
    :print(none) => views.score(store.load(folder).measures)  // `print` would copy them first.
    :print(some(name)) => print(folder, :edition(name.value))
    :peek(state) => print(folder, :state(state))
    :diff(options) => diff(folder, options.source())
    :export(options) => export(folder, options)
    :editions => views.editions(store.load(folder))
    :status => views.status(store.load(folder))
    :history => views.tree(store.load(folder))
    :prune(options) => prune_branches(folder, options.older_than)
    :repair => views.status(store.repair(folder))
  }
}

fn commit<E>(folder: Path, plan: fn(History) -> List<Change> fails E) -> Text {
  views.status(store.commit(folder, plan))
}

fn print(folder: Path, source: Source) -> Text {
  views.score(source.measures_in(store.load(folder)))
}

fn diff(folder: Path, source: Source) -> Text {
  now = store.load(folder)
  views.comparison(now.measures, source.measures_in(now))
}

fn export(folder: Path, options: ExportOptions) -> Text {
  source = options.source()
  file =
    exports.file_for(options.to) else return views.plain(source.measures_in(store.load(folder)))

  count = exports.save(folder, file, source)
  "exported {count.with_noun("measure", "measures")}\n"
}

fn prune_branches(folder: Path, max_age: Size) -> Text {
  var removed = 0
  store.rewrite(folder, (edit now) => {
    before = now.states.size
    pruning.prune(edit now, max_age)
    removed = before - now.states.size
  })

  "removed {removed.with_noun("state", "states")}\n"
}

// A second `--state` is a second source, so it's refused. `prune` goes by its last `--older-than`.
fn read_options() -> Options {
  options = cli.read<Options>("score")
  if options.command is :prune(_) { return options }
  cli.read<Options>("score", reject_repeats: true)
}

const refused: u8 = 1
const storage_failed: u8 = 3
const output_lost: u8 = 4

fn main() -> u8 {
  options = read_options() catch e { return cli.report(e) }
  name = options.folder.text()
  output = run(options.folder.path(), options.command) catch e {
    return match e {
      commands.Mistake(mistake) => io.report(refused, "score: {mistake}")
      history.Refusal(refusal) => io.report(refused, "score: {refusal}")
      store.FolderError(:no_score) => io.report(refused, "score: there's no score in {name}")
      store.FolderError(:occupied) =>
        io.report(refused, "score: {name} already has a score's files")
      store.FolderError(:log_name) =>
        io.report(storage_failed, "score: can't make {name}: a folder can't have a log's name")
      store.OldHead(_) => io.report(
        storage_failed,
        "score: can't open {name}: its head is out of date, so run `score {name} repair`",
      )
      recovery.MixedLogs(mixed) => io.report(
        storage_failed,
        "score: can't open {name}: {mixed}, so move one away and run `score {name} repair`",
      )
      exports.ScoreFile { path } => io.report(
        storage_failed,
        "score: can't export to {path}: it would be a score's head or log",
      )
      layout.Damage(damage) =>
        io.report(storage_failed, "score: can't open {name}: {damage.message}")
      io.Error(failure) => io.report(storage_failed, "score: {failure}")
    }
  }

  io.with_stdout(add => add(output)) catch e {
    return io.report(output_lost, "score: the command was done, but its output was lost: {e}")
  }

  0
}
