// Compares the real commands with a slow model, which keeps a whole copy of every score and has no
// reversible edits or files. It calls none of the program's code.
import random
import shlex
import server/scenarios { read_file_bytes, run_command }
import ./helpers { score, with_score }

type Small = Int where 0 <= it <= 7

table Name | spelling: Str {
  draft    | "draft"
  final    | "1887 Fassung für Chor"
}

// A measure's text. A numbered one differs from all before it, and the others may repeat.
table Style | spelling: Str {
  numbered  | "m"
  empty     | ""
  lines     | "C\n2 | E\r\n"
  option    | "--older-than"
  symbols   | " 𝄞 G♯\t'\"\\ "
}

type Styles = List<Style> where 1 <= it.size <= 3

// A state, counting from the first that was made or from the last.
type Target = early(Small) | recent(Small)

// Some measures, starting at `at`, which counts from 0.
data Span { at: Offset, size: SpanSize }
type Offset = Int where 0 <= it <= 2
type SpanSize = Int where 1 <= it <= 3

fn Span.typed(self) -> Text { "{@at + 1}-{@at + @size}" }

type Place = same | over(Span) | before(Small)

// A step sometimes chooses a measure or a state that isn't there.
type Step =
  | insert(Small, Styles)
  | append(Styles)
  | replace(Small, Style)
  | delete(Small)
  | delete_range(Span)
  | take_passage(Span, Target, Place)
  | undo
  | redo
  | redo_toward(Target)
  | goto(Target)
  | name(Name)
  | unname(Name)
  | open(Name)
  | prune(Small)

// Comparing every age after every step is too slow for more. The long run below does it less often.
type Steps = List<Step> where it.size <= 60

// `line` is the state's ancestors, starting from state 0, and then the state itself.
type Version { line: List<Int>, score: List<Text> }

type Model {
  versions: Map<Int, Version> = Map.of_pairs([(0, Version { line: [0], score: [] })]),
  visits: List<List<Int>> = [[0]],  // each visited state's line, which outlasts the state
  editions: Map<Name, Int> = Map(),
  made: Int = 0,
}

fn Model.current(self) -> Int {
  @visits.last()?.last() else panic("state 0 was visited first")
}

fn Model.leads_to(self, id: Int, later: Int) -> Bool {
  @versions.get(later) is some(version) and version.line.has(id)
}

fn Model.parent(self, id: Int) -> Int? {
  line = @versions[id].line
  line.get(line.size - 2)
}

// The moves since the last visit to this state or to one that follows from it, even a pruned one.
fn Model.idle(self, id: Int) -> Int {
  @visits.reversed().find_where(line => line.has(id)) else panic("making it was a visit")
}

fn Model.redo_from(self, id: Int) -> Int? {
  children = @versions.keys().filter(child => @parent(child) == id)
  children.min_by(child => @idle(child))
}

// The age of the branch that this state is on.
fn Model.age(self, id: Int) -> Int {
  parent = @parent(id) else return 0
  if @redo_from(parent) == id { @age(parent) } else { @idle(id) }
}

// Replaces `removed` measures at `at`, or returns false if they aren't there. A take's source is
// visited first.
fn Model.splice(edit self, at: Int, removed: Int, added: List<Text>, source: Int? = none) -> Bool {
  now = copy @versions[@current()]
  if at + removed > now.score.size { return false }
  _ = @visit(source)
  @made += 1
  measures = now.score[..at] + added + now.score[at + removed..]
  @versions[@made] = Version { line: now.line + [@made], score: measures }
  @visit(@made)
}

// Each measure is an edit of its own.
fn Model.insert(edit self, at: Int, texts: [Text]) -> Bool {
  for offset, text in texts {
    if not @splice(at + offset, 0, [text]) { return false }
  }

  true
}

fn Model.take_passage(edit self, span: Span, source: Int, at: Int, removed: Int) -> Bool {
  version = @versions.get(source) else return false
  passage = version.score.slice(span.at, span.at + span.size) else return false
  @splice(at, removed, passage, source)
}

fn Model.texts(self, styles: [Style]) -> List<Text> {
  List.filled_by(styles.size, at => {
    if styles[at] == :numbered { "m{@made + at}" } else { copy styles[at].spelling }
  })
}

fn Model.state(self, target: Target) -> Int {
  match target {
    :early(id) => id
    :recent(back) => max(@made + 1 - back, 0)
  }
}

fn Model.visit(edit self, target: Int?) -> Bool {
  id = target else return false
  if not @versions.has(id) { return false }
  @visits.push(@versions[id].line)
  true
}

fn Model.prune(edit self, max_age: Int) {
  kept = @versions.keys().filter(id => {
    @age(id) <= max_age or @editions.any((_, edition) => @leads_to(id, edition))
  })

  @versions.retain((id, _) => kept.has(id))
}

// Takes the step, and returns its command line and whether it's allowed.
fn Model.step(edit self, step: Step) -> (Text, Bool) {
  here = @current()
  match step {
    :insert(at, styles) => {
      texts = @texts(styles)
      ("insert {at % 3 + 1} -- {shlex.join(texts)}", @insert(at % 3, texts))
    }
    :append(styles) => {
      texts = @texts(styles)
      ("append -- {shlex.join(texts)}", @insert(@versions[here].score.size, texts))
    }
    :replace(at, style) => {
      texts = @texts([style])
      ("replace {at % 3 + 1} -- {shlex.join(texts)}", @splice(at % 3, 1, texts))
    }
    :delete(at) => ("delete {at % 3 + 1}", @splice(at % 3, 1, []))
    :delete_range(span) => ("delete {span.typed()}", @splice(span.at, span.size, []))
    :take_passage(span, target, place) => {
      (option, at, removed): (Text, Int, Int) = match place {
        :same => ("", span.at, span.size)
        :over(over) => ("--over {over.typed()}", over.at, over.size)
        :before(next) => ("--before {next + 1}", next, 0)
      }

      source = @state(target)
      ("take {span.typed()} --state {source} {option}", @take_passage(span, source, at, removed))
    }
    :undo => ("undo", @visit(@parent(here)))
    :redo => ("redo", @visit(@redo_from(here)))
    :redo_toward(target) => {
      goal = @state(target)
      next = @versions.keys().filter(id => @parent(id) == here and @leads_to(id, goal))
      ("redo {goal}", @visit(next.first()))
    }
    :goto(target) => ("goto {@state(target)}", @visit(@state(target)))
    :name(name) => {
      is_free = not @editions.has(name)
      if is_free { @editions[name] = here }
      ("name '{name.spelling}'", is_free)
    }
    :unname(name) => ("unname '{name.spelling}'", @editions.swap_remove(name) is not none)
    :open(name) => ("open '{name.spelling}'", @visit(@editions.get(name)))
    :prune(max_age) => {
      @prune(max_age)
      ("prune --older-than {max_age}", true)
    }
  }
}

fn Model.page(self, id: Int) -> Text {
  measures = @versions[id].score
  width = "{measures.size}".size
  var page = ""
  for at, measure in measures {
    indented = measure.replace("\n", "\n{" ".repeat(width)} | ")
    page.add("{"{at + 1}".pad_start(width)} | {indented}\n")
  }

  page
}

fn Model.export(self, id: Int) -> Text {
  @versions[id].score.map(measure => "{measure}\n").join("")
}

// Reads each state's age from what `history` prints.
fn printed_ages() -> Map<Int, Int> {
  var ages = Map<Int, Int>(), age = 0
  for line in score("history").lines() {
    if line.starts_with("branch") {
      age = line.words().last()?.to_int() else panic("a branch's line ends with its age")
    } else {
      ages[line[2..].cut(':').0.to_int() else panic("a state's line has its number")] = age
    }
  }

  ages
}

fn Model.check_step(edit self, step: Step) {
  (command, is_allowed) = @step(step)
  expect run_command("s {command}").exit_code == if is_allowed { 0 } else { 1 }
  expect score("status").starts_with("state {@current()},")
  expect score("print") == @page(@current())
}

fn Model.check_ages(self) {
  expect printed_ages() == Map.of(@versions.keys(), id => (id, @age(id)))
}

fn Model.check_scores(self) {
  names = @editions.keys().sorted_by(name => name.spelling)
  expect score("editions")
    == names.map(name => "{name.spelling}: state {@editions[name]}\n").join("")
  for name, id in @editions { expect score("print '{name.spelling}'") == @page(id) }
  for id, _ in @versions { expect score("peek {id}") == @page(id) }

  expect score("export") == @export(@current())
  for name, id in @editions {
    expect score("export --edition '{name.spelling}'") == @export(id)
  }

  for id, _ in @versions { expect score("export --state {id}") == @export(id) }
}

test "any run of commands matches the model" (steps: Steps) with scenarios {
  set_time_limit(120s)

  // Every run starts with forks, which random steps take a while to make.
  opening: List<Step> = [
    :append([:numbered, :numbered, :numbered]),
    :goto(:early(1)),
    :append([:numbered, :numbered]),
    :undo,
    :replace(0, :numbered),
  ]

  with_score([], () => {
    var model = Model {}
    for step in opening + steps {
      model.check_step(step)
      model.check_ages()
    }

    model.check_scores()
  })
}

// Random steps seldom leave part of a branch. Here two editions do, somewhere in a bushy tree.
test "ages match the model as editions' branches are cut back" (seed: u64) with scenarios {
  set_time_limit(120s)
  var rng = random.new(seed), steps = List<Step>()
  for name in [Name.draft, :final, :draft] {
    steps += [:unname(name), :append([:numbered]), :name(name), :append([:numbered, :numbered])]
    for _ in 0..3 {
      steps.push(:goto(:recent(Small(rng.below(8)))))
      if rng.below(2) == 0 { steps.push(:append([:numbered])) }
    }

    steps.push(:prune(Small(rng.below(8))))
  }

  steps += [:goto(:early(0)), :append([:numbered]), :prune(3), :prune(0), :goto(:early(1)), :redo]
  with_score([], () => {
    var model = Model {}
    for step in steps {
      model.check_step(step)
      if step is :prune(_) { model.check_ages() }
    }
  })
}

fn random_span(edit rng: random.Rng) -> Span {
  Span { at: Offset(rng.below(3)), size: SpanSize(1 + rng.below(3)) }
}

// Random steps seldom take from a state that's then pruned. Here each round leaves a branch behind.
test "takes match the model as their sources are pruned" (seed: u64) with scenarios {
  set_time_limit(120s)
  var rng = random.new(seed), steps = List<Step>()
  for _ in 0..4 {
    steps += [:goto(:early(Small(rng.below(3)))), :append([:numbered, :lines, :numbered])]
    for _ in 0..2 {
      places: List<Place> = [:same, :over(random_span(edit rng)), :before(Small(rng.below(5)))]
      source = Target.recent(Small(rng.below(8)))
      steps.push(:take_passage(random_span(edit rng), source, places[rng.below(3)]))
    }

    steps += [
      :delete_range(random_span(edit rng)),
      :prune(Small(rng.below(8))),
      :undo,
      :undo,
      :redo,
    ]
  }

  with_score([], () => {
    var model = Model {}
    for step in steps {
      model.check_step(step)
      model.check_ages()
    }

    model.check_scores()
  })
}

// Mostly moves, which make a log slow to replay, and seldom a prune, which starts a new one anyway.
fn wandering_step(edit rng: random.Rng) -> Step {
  small = Small(rng.below(8))
  style = Style.all[rng.below(Style.all.size)]
  name = Name.all[rng.below(Name.all.size)]
  target: Target = if rng.below(4) == 0 { :early(small) } else { :recent(small) }
  match rng.below(100) {
    0..=5 => :insert(small, [style, :numbered])
    6..=11 => :append([:numbered, style])
    12..=16 => :replace(small, style)
    17..=21 => :delete(small)
    22..=34 => :undo
    35..=44 => :redo
    45..=54 => :redo_toward(target)
    55..=79 => :goto(target)
    80..=85 => :name(name)
    86..=90 => :unname(name)
    91..=98 => :open(name)
    else => :prune(small)
  }
}

test "a long run matches the model, as slow logs are replaced" with scenarios {
  set_time_limit(120s)
  var rng = random.new(u64(each(0..6)))
  with_score([], () => {
    var model = Model {}, generation = 0, replacements = 0
    for _ in 0..500 {
      step = wandering_step(edit rng)
      model.check_step(step)
      if read_file_bytes("s/history-{generation + 1}.log") is none { continue }
      generation += 1
      if step is not :prune(_) { replacements += 1 }
      model.check_ages()
      model.check_scores()
    }

    expect replacements >= 2
    model.check_ages()
    model.check_scores()
  })
}
