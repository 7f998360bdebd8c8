// score FOLDER COMMAND
import cli
import io
import system
import ./commands { MeasureNumber }
import ./history { Change, History, StateId }
import ./layout
import ./store
import ./views

// Keeps a musical score in FOLDER, with a branching undo history.
data Options { folder: cli.File, command: Command }

Options is cli.Cli { folder as "FOLDER", command as "COMMAND" }

type Command =
  | init  // start an empty score
  | append(text: Measures)  // add measures at the end
  | insert(measure: MeasureNumber, text: Measures)  // add measures before this one
  | replace(measure: MeasureNumber, text: Measure)  // change a measure's text
  | delete(measure: MeasureNumber)  // remove a measure
  | undo  // take back the last edit
  | redo(toward: StateId?)  // redo an edit, along the latest branch or the one with this state
  | goto(state: StateId)  // move to any state
  | print  // print the score
  | status  // print the place in the history
  | history  // list the branches and their states

type Measure = Text where is_utf8(it), "has to be UTF-8 text"
type Measures = List<Measure> where it.size > 0

// An argument's stray bytes arrive as escapes, which wouldn't print as what was typed.
fn is_utf8(argument: Str) -> Bool { system.raw_name_bytes(argument) == argument.bytes }

// Carries out the command, and returns what to print.
fn run(folder: Path, command: Command) -> Text {
  match command {
    :init => {
      store.create(folder)
      views.status(History.new())
    }
    :append(texts) => commit(folder, now => commands.append(now, texts))
    :insert(number, texts) => commit(folder, now => commands.insert(now, number, texts))
    :replace(number, text) => commit(folder, now => [commands.replace_measure(now, number, text)])
    :delete(number) => commit(folder, now => [commands.delete(now, number)])
    :undo => commit(folder, now => [commands.undo(now)])
    :redo(none) => commit(folder, now => [commands.redo(now)])
    :redo(some(goal)) => commit(folder, now => [commands.redo_toward(now, goal)])
    :goto(state) => commit(folder, _ => [:go_to(state)])
    :history => views.tree(store.load(folder))
    :print => views.score(store.load(folder).measures)
    :status => views.status(store.load(folder))
  }
}

fn commit<E>(folder: Path, plan: fn(History) -> List<Change> fails E) -> Text {
  views.status(store.commit(folder, plan))
}

const refused: u8 = 1
const storage_failed: u8 = 3
const output_lost: u8 = 4

fn main() -> u8 {
  options = cli.read<Options>("score") catch e { return cli.report(e) }
  name = options.folder.text()
  output = run(options.folder.path(), options.command) catch e {
    return match e {
      commands.Mistake(mistake) => io.report(refused, "score: {mistake}")
      history.Refusal(refusal) => io.report(refused, "score: {refusal}")
      store.FolderError(:no_score) => io.report(refused, "score: there's no score in {name}")
      store.FolderError(:occupied) =>
        io.report(refused, "score: {name} already has a score's files")
      layout.Damage(damage) =>
        io.report(storage_failed, "score: can't open {name}: {damage.message}")
      io.Error(failure) => io.report(storage_failed, "score: {failure}")
    }
  }

  io.with_stdout(add => add(output)) catch e {
    return io.report(output_lost, "score: the command was done, but its output was lost: {e}")
  }

  0
}
