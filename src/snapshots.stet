// A whole history as plain data. After pruning, the changes that built a history are gone, so the
// new log starts from one of these.
part of history

// Each number is saved as its difference from the one in the state before. Along a branch that
// takes a byte, so a snapshot is smaller than the records that it replaces.
pub data SavedState { id_step: Int, parent_step: Int, visited_step: Int, change: Edit }

data Numbers { id: StateId = 0, parent: StateId = 0, visited: Size = 0 }

// It has no score, which could disagree with the edits. Restoring works that out from them.
pub data Snapshot {
  states: List<SavedState>,
  current: StateId,
  editions: Map<Text, StateId>,
  next_id: StateId,
  clock: Size,
}

// A snapshot that no history could have given.
pub type Inconsistent {}

// The states are in depth-first order, so `restore` applies and reverts each edit only once.
pub fn History.snapshot(self) -> Snapshot {
  children = @states.keys().group_by(id => @states[id].parent)
  var states = List<SavedState>(), pending: List<StateId> = [root], last = Numbers {}
  while pending.pop() is some(id) {
    if @states.get(id) is some(state) {
      states.push(SavedState {
        id_step: id - last.id,
        parent_step: state.parent - last.parent,
        visited_step: state.visited - last.visited,
        change: state.change,
      })

      last = Numbers { id, parent: state.parent, visited: state.visited }
    }

    if children.get(id) is some(below) { pending.extend(below) }
  }

  Snapshot { states, current: @current, editions: @editions, next_id: @next_id, clock: @clock }
}

// Tries each edit on its parent's score, so that any state can be reached later.
pub fn restore(take snapshot: Snapshot) -> History {
  Snapshot { states: saved_states, current, editions, next_id, clock } = take snapshot
  var states: States = Map(), measures = List<Text>(), here: StateId = root, last = Numbers {}
  for saved in take saved_states {
    invariant is_tree(states) and every id, _ in states { id < next_id }
    invariant every id, state in states {
      if id == current { state.visited == clock } else { state.visited < clock }
    }

    // One score is carried from state to state, and is always that of the last one restored.
    invariant is_state(states, here) and measures == score_of(states, here)

    last = last.advanced(saved) else fail Inconsistent {}
    Numbers { id, parent, visited } = last
    change = take saved.change
    if not parent < id < next_id or states.has(id) or visited > clock { fail Inconsistent {} }
    if (visited == clock) != (id == current) { fail Inconsistent {} }
    if not has_state(states, parent) { fail Inconsistent {} }
    walk(states, edit measures, here, parent)
    if not change.can_apply(measures) { fail Inconsistent {} }
    change.apply(edit measures)
    states[id] = State { parent, change, visited, score: proof_only(measures) }
    here = id
  }

  if next_id == root or not has_state(states, current) { fail Inconsistent {} }
  if not editions.all((_, id) => has_state(states, id)) { fail Inconsistent {} }
  walk(states, edit measures, here, current)
  History { states, current, measures, editions, next_id, clock }
}

fn Numbers.advanced(self, saved: SavedState) -> Numbers? {
  Numbers {
    id: try Size.of(try @id.checked_add(saved.id_step)),
    parent: try Size.of(try @parent.checked_add(saved.parent_step)),
    visited: try Size.of(try @visited.checked_add(saved.visited_step)),
  }
}

// Whether no command could tell the two apart.
pub fn History.is_same_as(self, other: History) -> Bool {
  claim result == (self == other)

  proof if has_edits_of(other.states, @states) { edits_settle_scores(@states, other.states) }
  proof if is_part_of(@states, other.states) { part_of_same_size_is_whole(@states, other.states) }

  (@current, @next_id, @clock) == (other.current, other.next_id, other.clock)
    and @measures == other.measures
    and @editions == other.editions
    and @states.size == other.states.size
    and @states.all((id, state) => {
      same = other.states.get(id) else return false
      same.parent == state.parent and same.change == state.change and same.visited == state.visited
    })
}

spec fn has_edits_of(whole: States, part: States) -> Bool {
  every id, state in part {
    whole.get(id) is some(same) and same.parent == state.parent and same.change == state.change
  }
}

// The scores needn't be compared, since they follow from the edits.
proof fn edits_settle_scores(part: States, whole: States) {
  require is_tree(part), is_tree(whole), has_edits_of(whole, part)
  claim every id, state in part { state.score == score_of(whole, id) } by {
    edits_settle_score(part, whole, id)
  }
}

proof fn edits_settle_score(part: States, whole: States, id: Int) {
  require is_tree(part), is_tree(whole), has_edits_of(whole, part), is_state(part, id)
  decreases id
  claim score_of(part, id) == score_of(whole, id)

  if part.get(id) is some(state) { edits_settle_score(part, whole, state.parent) }
}

proof fn part_of_same_size_is_whole(part: States, whole: States) {
  require is_part_of(part, whole)
  claim if part.size == whole.size { part == whole }

  pigeonhole(part.keys(), id => id, whole.keys())
}
