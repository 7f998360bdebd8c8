// The command line. The comments on Options, and beside its cases and fields, are its --help.
import cli
import system
import ./history { StateId }
import ./ranges { MeasureNumber, Place, Range }
import ./sources { Source }

// Keeps a musical score in FOLDER, with a branching undo history.
pub data Options { folder: cli.File, command: Command }

Options is cli.Cli { folder as "FOLDER", command as "COMMAND" }

pub type Command =
  | init                                            // start an empty score
  | append(text: Measures)                          // add measures at the end
  | insert(measure: MeasureNumber, text: Measures)  // add measures before this one
  | replace(measure: MeasureNumber, text: Typed)    // change a measure's text
  | delete(range: Range)                            // remove a measure, or a range such as 9-16
  // copy measures from an edition or any state
  | take_passage(range: Range, SourceOptions, Destination)
  | undo                    // take back the last edit
  | redo(toward: StateId?)  // redo an edit, along the latest branch or the one with this state
  | goto(state: StateId)    // move to any state
  | name(edition: NewName)  // name the current state as an edition
  | unname(edition: Typed)  // remove an edition's name
  | open(edition: Typed)    // move to an edition's state
  | print(edition: Typed?)  // print the current score, or an edition
  | peek(state: StateId)    // print any state's score, without moving
  | diff(SourceOptions)     // list where the current score differs from an edition or any state
  | export(ExportOptions)   // give the current score, an edition or any state as plain text
  | editions                // list the editions
  | status                  // print the place in the history
  | history                 // list the branches and their states
  | prune(PruneOptions)     // remove old branches
  | repair                  // bring a head that's out of date up to the last commit

Command is cli.Cli { take_passage as "take" }

// std/cli rejects repeated options for every command or for none. So the first reading finds the
// command and reports any other mistake, and the second only looks for repeats.
pub fn read_options() -> Options {
  options = cli.read<Options>("score")
  if not options.command.allows_repeats() { _ = cli.read<Options>("score", reject_repeats: true) }
  options
}

// A second `--state` would be a second source, so it's refused. But `prune` went by its last
// `--older-than` before any other command had options, and a script may rely on that.
fn Command.allows_repeats(self) -> Bool { self is :prune(_) }

pub data SourceOptions {
  edition: Typed?,  // the source is this edition,
  state: StateId?,  // or else this state
} where (edition is none) != (state is none), "give either --edition or --state"

SourceOptions is cli.Cli { edition as "--edition NAME", state as "--state STATE" }

pub fn SourceOptions.source(self) -> Source { source_of(@edition, @state) }

// An export declares these two options again, since it may have neither, and its help says so.
pub data ExportOptions {
  edition: Typed?,  // export this edition, and not the current score
  state: StateId?,  // or else this state
  to: cli.File?,    // write it to this file, in place of any that's there
} where edition is none or state is none, "give --edition or --state, but not both"

ExportOptions is cli.Cli {
  edition as "--edition NAME", state as "--state STATE", to as "--to FILE"
}

pub fn ExportOptions.source(self) -> Source {
  claim match result {
    :current => @edition is none and @state is none
    :edition(name) => @edition?.value == name
    :state(id) => @state == id
  }

  source_of(@edition, @state)
}

fn source_of(edition: Typed?, state: StateId?) -> Source {
  if edition is some(name) { return :edition(name.value) }
  if state is some(id) { :state(id) } else { :current }
}

pub data Destination {
  over: Range?,            // replace these measures, and not those with the same numbers
  before: MeasureNumber?,  // insert before this measure, and replace none
} where over is none or before is none, "give --over or --before, but not both"

Destination is cli.Cli { over as "--over RANGE", before as "--before MEASURE" }

pub fn Destination.place_for(self, range: Range) -> Place {
  if @before is some(number) { :before(number) } else { :over(@over else range) }
}

pub data PruneOptions {
  older_than: Size,  // remove branches whose age, as `history` shows it, is above this
}

PruneOptions is cli.Cli { older_than as "--older-than MOVES" }

// An argument's text, as it was typed. It arrives with escapes, for stray bytes and for the
// characters that serve as those escapes.
pub type Typed { pub readonly value: Text }

Typed is Shown {
  fn text(self) -> Text { system.decode_file_name(@value) }
}

Typed is FromText {
  misfit = "has to be UTF-8 text"

  fn read(argument: Str) -> Typed? {
    Typed { value: try system.raw_name_bytes(argument).into_text() }
  }
}

pub type Measures = List<Typed> where it.size > 0

// A saved edition may have a name that this rules out, so any text can be looked up.
pub type NewName = Typed where is_name(it.value), "has to be one line of text that isn't blank"

fn is_name(text: Str) -> Bool {
  not text.is_blank()
    and not text.chars.any(char => char < ' ' or char is '\u{85}' | '\u{2028}' | '\u{2029}')
}

pub fn texts(measures: Measures) -> List<Text> { measures.map(measure => measure.value) }
