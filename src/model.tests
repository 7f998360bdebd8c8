// Compares the real commands with a slow model, which keeps a whole copy of every score and has no
// reversible edits or files. It calls none of the program's code.
import server/scenarios { run_command }
import ./main

type Small = Int where 0 <= it <= 7
type Name = draft | final

// A Small chooses a measure or a state, and sometimes one that isn't there.
type Step =
  | insert(Small)
  | append
  | replace(Small)
  | delete(Small)
  | undo
  | redo
  | redo_toward(Small)
  | goto(Small)
  | name(Name)
  | unname(Name)
  | open(Name)
  | prune(Small)

// The model is far too slow for hundreds of steps. test/large.sh has a long history.
type Steps = List<Step> where it.size <= 60

// `line` is the state's ancestors, starting from state 0, and then the state itself.
type Version { line: List<Int>, score: List<Text> }

type Model {
  versions: Map<Int, Version> = Map.of_pairs([(0, Version { line: [0], score: [] })]),
  visits: List<Int> = [0],
  editions: Map<Name, Int> = Map(),
  made: Int = 0,
}

fn Model.current(self) -> Int { @visits[@visits.size - 1] }

fn Model.leads_to(self, id: Int, later: Int) -> Bool {
  @versions.get(later) is some(version) and version.line.has(id)
}

fn Model.parent(self, id: Int) -> Int? { @versions[id].line.reversed().get(1) }

// The moves since the last visit to this state or to one that follows from it.
fn Model.idle(self, id: Int) -> Int {
  @visits.reversed().find_where(visit => @leads_to(id, visit)) else panic("making it was a visit")
}

fn Model.redo_from(self, id: Int) -> Int? {
  children = @versions.keys().filter(child => @parent(child) == id)
  children.min_by(child => @idle(child))
}

// The age of the branch that this state is on.
fn Model.age(self, id: Int) -> Int {
  parent = @parent(id) else return 0
  if @redo_from(parent) == id { @age(parent) } else { @idle(id) }
}

// Replaces `removed` measures at `at`, or returns false if they aren't there.
fn Model.splice(edit self, at: Int, removed: Int, added: List<Text>) -> Bool {
  now = copy @versions[@current()]
  if at + removed > now.score.size { return false }
  @made += 1
  score = now.score[..at] + added + now.score[at + removed..]
  @versions[@made] = Version { line: now.line + [@made], score }
  @visit(@made)
}

fn Model.visit(edit self, target: Int?) -> Bool {
  id = target else return false
  if not @versions.has(id) { return false }
  @visits.push(id)
  true
}

fn Model.prune(edit self, max_age: Int) {
  kept = @versions.keys().filter(id => {
    @age(id) <= max_age or @editions.any((_, edition) => @leads_to(id, edition))
  })

  @versions.retain((id, _) => kept.has(id))
}

// Takes the step, and returns its command line and whether it's allowed.
fn Model.step(edit self, step: Step) -> (Text, Bool) {
  text = "m{@made}"
  here = @current()
  match step {
    :insert(at) => ("insert {at % 3 + 1} {text}", @splice(at % 3, 0, [text]))
    :append => ("append {text}", @splice(@versions[here].score.size, 0, [text]))
    :replace(at) => ("replace {at % 3 + 1} {text}", @splice(at % 3, 1, [text]))
    :delete(at) => ("delete {at % 3 + 1}", @splice(at % 3, 1, []))
    :undo => ("undo", @visit(@parent(here)))
    :redo => ("redo", @visit(@redo_from(here)))
    :redo_toward(goal) => {
      next = @versions.keys().filter(id => @parent(id) == here and @leads_to(id, goal))
      ("redo {goal}", @visit(next.first()))
    }
    :goto(id) => ("goto {id}", @visit(id))
    :name(name) => {
      is_free = not @editions.has(name)
      if is_free { @editions[name] = here }
      ("name {name.name}", is_free)
    }
    :unname(name) => ("unname {name.name}", @editions.swap_remove(name) is not none)
    :open(name) => ("open {name.name}", @visit(@editions.get(name)))
    :prune(max_age) => {
      @prune(max_age)
      ("prune --older-than {max_age}", true)
    }
  }
}

fn Model.page(self, id: Int) -> Text {
  score = @versions[id].score
  width = "{score.size}".size
  var page = ""
  for at, measure in score { page.add("{"{at + 1}".pad_start(width)} | {measure}\n") }
  page
}

fn output(command: Str) -> Text {
  result = run_command("s {command}")
  expect result.exit_code == 0
  result.stdout
}

// Reads each state's age from what `history` prints.
fn printed_ages() -> Map<Int, Int> {
  var ages = Map<Int, Int>(), age = 0
  for line in output("history").lines() {
    if line.starts_with("branch") {
      age = line.words().last()?.to_int() else panic("a branch's line ends with its age")
    } else {
      ages[line[2..].cut(':').0.to_int() else panic("a state's line has its number")] = age
    }
  }

  ages
}

test "any run of commands matches the model" (steps: Steps) with scenarios {
  set_time_limit(120s)

  // Every run starts with forks, which random steps take a while to make.
  opening: List<Step> = [:append, :append, :append, :goto(1), :append, :append, :undo, :replace(0)]
  scenarios.run(main.main, autostart: false, () => {
    var model = Model {}
    _ = output("init")
    for step in opening + steps {
      (command, is_allowed) = model.step(step)
      expect run_command("s {command}").exit_code == if is_allowed { 0 } else { 1 }
      expect output("status").starts_with("state {model.current()},")
      expect output("print") == model.page(model.current())
      expect printed_ages() == Map.of(model.versions.keys(), id => (id, model.age(id)))
    }

    for name, id in model.editions { expect output("print {name.name}") == model.page(id) }
    for id, _ in model.versions { expect output("peek {id}") == model.page(id) }
  })
}
