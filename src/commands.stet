// Turns what the composer asks for into changes to the history. Here measures count from 1.
import ./branches
import ./edits { Edit, Passage, Take, edited }
import ./history {
  Change, History, Refusal, StateId, allows, has_child, is_outcome, is_state, leads_to,
  parent_leads_to, root, score_after, score_of,
}
import ./ranges { MeasureNumber, Place, Range, after_delete, after_take }

pub type Mistake =
  | no_measure(number: Int, count: Int)
  | not_in_source(number: Int, source: StateId, count: Int)
  | nothing_to_undo
  | nothing_to_redo
  | not_ahead(StateId)

pub Mistake is Shown {
  fn text(self) -> LogLine {
    match self {
      :no_measure(number, count) => "there's no measure {number}: the score has {count}"
      :not_in_source(number, source, count) =>
        "there's no measure {number}: state {source} has {count}"
      :nothing_to_undo => "there's nothing to undo"
      :nothing_to_redo => "there's nothing to redo"
      :not_ahead(id) => "state {id} doesn't follow from the current state, but goto can reach it"
    }
  }
}

// Each text is an edit of its own, and the first becomes measure `number`.
pub fn insert(history: History, number: MeasureNumber, texts: [Text]) -> List<Change> {
  claim succeeds == (number <= history.measures.size + 1)
  spec score = history.measures
  claim if succeeds {
    result.size == texts.size
      and score_after(result, score) == score[..number - 1] + texts + score[number - 1..]
  }

  check_can_insert(history, number)
  var changes = List<Change>()
  for offset, text in texts {
    invariant score_after(changes, score)
      == score[..number - 1] + texts[..offset] + score[number - 1..]

    changes.push(:make(:insert(number - 1 + offset, text)))
  }

  changes
}

pub fn append(history: History, texts: [Text]) -> List<Change> {
  claim succeeds and result.size == texts.size
  claim succeeds and score_after(result, history.measures) == history.measures + texts

  insert(history, history.measures.size + 1, texts)
}

pub fn replace_measure(history: History, number: MeasureNumber, text: Str) -> Change {
  claim succeeds == (number <= history.measures.size)
  claim if succeeds {
    score_after([result], history.measures) == history.measures.with_item_at(number - 1, text)
  }

  was = measure(history, number)
  :make(:replace(number - 1, was, text))
}

pub fn delete(history: History, range: Range) -> Change {
  claim succeeds == (range.last <= history.measures.size)
  claim if succeeds {
    score_after([result], history.measures) == after_delete(history.measures, range)
  }

  at = range.first - 1
  was = current_passage(history, range)
  :make(if was is [only] { :delete(at, only) } else { :delete_range(at, was) })
}

// Copies a range of the source's score into the current one.
pub fn take_passage(history: History, range: Range, source: StateId, place: Place) -> Change {
  spec wanted = after_take(history.measures, range, score_of(history.states, source), place)
  claim succeeds == (is_state(history.states, source) and wanted is not none)
  claim if succeeds {
    allows(history, result)
      and result is :make(made)
      and made.source() == source
      and wanted == edited(made, history.measures)
  }

  measures = history.score_at(source)
  if range.last > measures.size {
    fail Mistake.not_in_source(range.last, source, measures.size)
  }

  (number, was): (MeasureNumber, List<Text>) = match place {
    :over(over) => (over.first, current_passage(history, over))
    :before(next) => {
      check_can_insert(history, next)
      (next, [])
    }
  }

  from = range.first - 1
  taken = Take { was, passage: measures[from..range.last], source, from }
  :make(:take_passage(number - 1, Box.of(taken)))
}

pub fn undo(history: History) -> Change {
  claim succeeds == (history.current != root)
  claim if succeeds { result == :go_to(history.states[history.current].parent) }

  state = history.states.get(history.current) else fail Mistake.nothing_to_undo
  :go_to(state.parent)
}

// However many measures an edit changes, and whatever it visits, one undo gives back what I had.
pub proof fn one_undo_is_enough(before: History, made: Edit, after: History, undone: History) {
  require allows(before, :make(made)), is_outcome(before, :make(made), after)
  claim after.measures == edited(made, before.measures)
  claim undo(after) == :go_to(before.current) and allows(after, :go_to(before.current))
  claim if is_outcome(after, :go_to(before.current), undone) { undone.measures == before.measures }
}

// Redoes one edit, along the branch that was used last.
pub fn redo(history: History) -> Change {
  claim succeeds == has_child(history.states, history.current)
  claim if succeeds {
    result is :go_to(next)
      and branches.is_successor(history.states, next)
      and history.states[next].parent == history.current
  }

  :go_to(branches.next_state(history) else fail Mistake.nothing_to_redo)
}

// Redoes one edit, along the branch that leads to `goal`.
pub fn redo_toward(history: History, goal: StateId) -> Change {
  claim succeeds == (goal != history.current and leads_to(history.states, history.current, goal))
  claim if succeeds {
    result is :go_to(next)
      and history.states.has(next)
      and history.states[next].parent == history.current
      and leads_to(history.states, next, goal)
  }

  if not history.has(goal) { fail Refusal.no_state(goal) }
  var id = goal
  while history.states.get(id) is some(state) {
    // The climb stays on the line to the goal.
    invariant leads_to(history.states, id, goal)
    invariant (id != history.current and leads_to(history.states, history.current, id))
      == (goal != history.current and leads_to(history.states, history.current, goal))

    if state.parent == history.current { return :go_to(id) }
    proof parent_leads_to(history.states, id, goal)
    id = state.parent
  }

  fail Mistake.not_ahead(goal)
}

fn check_can_insert(history: History, number: MeasureNumber) {
  count = history.measures.size
  if number > count + 1 { fail Mistake.no_measure(number, count) }
}

fn measure(history: History, number: MeasureNumber) -> Text {
  history.measures.get(number - 1) else fail Mistake.no_measure(number, history.measures.size)
}

fn current_passage(history: History, range: Range) -> Passage {
  count = history.measures.size
  if range.last > count { fail Mistake.no_measure(range.last, count) }
  history.measures[range.first - 1..range.last]
}
