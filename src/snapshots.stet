// A whole history as plain data. After pruning, the changes that built a history are gone, so the
// new log starts from one of these.
part of history

// Each number is saved as its difference from the one in the state before. Along a branch that
// takes a byte, so a snapshot is smaller than the records that it replaces.
//
// `change` is the state's `made_by`. Its name is part of the saved format.
pub data SavedState { id_step: Int, parent_step: Int, visited_step: Int, change: Edit }

data Numbers { id: StateId = 0, parent: StateId = 0, visited: Size = 0 }

// It has no score, which could disagree with the edits. Restoring works that out from them.
pub data Snapshot {
  states: List<SavedState>,
  current: StateId,
  editions: Map<Text, StateId>,
  next_id: StateId,
  clock: Size,
}

// Whether this is a snapshot of that history.
pub spec fn describes(snapshot: Snapshot, whole: History) -> Bool {
  snapshot.current == whole.current
    and snapshot.editions == whole.editions
    and snapshot.next_id == whole.next_id
    and snapshot.clock == whole.clock
    and is_listing(snapshot.states, whole.states)
    and every id, _ in whole.states { listed_ids(snapshot.states).has(id) }
}

// Each entry is one of the states, and comes once, after its parent.
spec fn is_listing(saved: [SavedState], states: States) -> Bool {
  last = saved.last() else return true
  earlier = saved[..saved.size - 1]
  id = saved.sum(entry => entry.id_step)
  is_listing(earlier, states)
    and states.get(id) is some(state)
    and state.parent == saved.sum(entry => entry.parent_step)
    and state.visited == saved.sum(entry => entry.visited_step)
    and state.made_by == last.change
    and not listed_ids(earlier).has(id)
    and (state.parent == root or listed_ids(earlier).has(state.parent))
}

spec fn listed_ids(saved: [SavedState]) -> [Int] {
  if saved.is_empty() { return [] }
  listed_ids(saved[..saved.size - 1]) + [saved.sum(entry => entry.id_step)]
}

spec fn Numbers.add_up(self, saved: [SavedState]) -> Bool {
  @id == saved.sum(entry => entry.id_step)
    and @parent == saved.sum(entry => entry.parent_step)
    and @visited == saved.sum(entry => entry.visited_step)
}

// A snapshot that no history could have given.
pub type Inconsistent {}

// The states are in depth-first order, so `restore` applies and reverts each edit only once.
pub fn History.snapshot(self) -> Snapshot {
  claim describes(result, self)

  children = @states.keys().group_by(id => @states[id].parent)
  prove every id, state in @states { children.get(state.parent) is some(group) and group.has(id) }
  prove every parent, group in children {
    every id in group { @states.has(id) and @states[id].parent == parent }
  }

  prove every _, group in children { group.all_distinct(id => id) }
  spec var done = SpecSet<Int>()
  var states = List<SavedState>(), pending: List<StateId> = [root], last = Numbers {}
  while pending.pop() is some(id) {
    invariant is_listing(states, @states) and last.add_up(states)
    invariant every other: Int {
      listed_ids(states).has(other) == (done.has(other) and other != root)
    }

    invariant pending.all_distinct(other => other)
    invariant every other in pending { is_state(@states, other) and not done.has(other) }

    // A state is waiting or done just when its parent is done.
    invariant done.has(root) or pending.has(root)
    invariant every other, state in @states {
      done.has(state.parent) == (done.has(other) or pending.has(other))
    }

    spec done = done.with_key(id)
    if @states.get(id) is some(state) {
      states.push(SavedState {
        id_step: id - last.id,
        parent_step: state.parent - last.parent,
        visited_step: state.visited - last.visited,
        change: state.made_by,
      })

      last = Numbers { id, parent: state.parent, visited: state.visited }
    }

    if children.get(id) is some(below) { pending.extend(below) }
  }

  prove every id, _ in @states { done.has(id) } by { all_are_reached(@states, done, id) }
  Snapshot { states, current: @current, editions: @editions, next_id: @next_id, clock: @clock }
}

// Tries each edit on its parent's score, so that any state can be reached later.
pub fn restore(take snapshot: Snapshot) -> History {
  // A history's snapshot is always accepted, and gives that history back.
  claim every whole: History {
    if describes(old snapshot, whole) { succeeds and result == whole }
  }

  spec given = snapshot
  Snapshot { states: saved_states, current, editions, next_id, clock } = take snapshot
  var states: States = Map(), measures = List<Text>(), here: StateId = root, last = Numbers {}
  for at, saved in take saved_states {
    invariant is_tree(states) and every id, _ in states { id < next_id }
    invariant every id, state in states {
      if id == current { state.visited == clock } else { state.visited < clock }
    }

    // One score is carried from state to state, and is always that of the last one restored.
    invariant is_state(states, here) and measures == score_of(states, here)
    invariant last.add_up(given.states[..at])
    invariant every id: Int { states.has(id) == listed_ids(given.states[..at]).has(id) }
    invariant every whole: History {
      if describes(given, whole) { is_part_of(states, whole.states) }
    }

    prove every whole: History {
      if describes(given, whole) { is_listing(given.states[..at + 1], whole.states) }
    } by {
      start_is_listing(given.states, whole.states, at + 1)
    }

    last = last.advanced(saved) else fail Inconsistent {}
    Numbers { id, parent, visited } = last
    made = take saved.change
    if not parent < id < next_id or states.has(id) or visited > clock { fail Inconsistent {} }
    if (visited == clock) != (id == current) { fail Inconsistent {} }
    if not has_state(states, parent) { fail Inconsistent {} }
    walk(states, edit measures, here, parent)
    if not made.can_apply(measures) { fail Inconsistent {} }
    made.apply(edit measures)
    states[id] = State { parent, made_by: made, visited, score: proof_only(measures) }
    here = id
  }

  prove every whole: History {
    if describes(given, whole) { states == whole.states }
  } by {
    parts_of_each_other(states, whole.states)
  }

  if next_id == root or not has_state(states, current) { fail Inconsistent {} }
  if not editions.all((_, id) => has_state(states, id)) { fail Inconsistent {} }
  walk(states, edit measures, here, current)
  History { states, current, measures, editions, next_id, clock }
}

fn Numbers.advanced(self, saved: SavedState) -> Numbers? {
  Numbers {
    id: try Size.of(try @id.checked_add(saved.id_step)),
    parent: try Size.of(try @parent.checked_add(saved.parent_step)),
    visited: try Size.of(try @visited.checked_add(saved.visited_step)),
  }
}

// Whether no command could tell the two apart.
pub fn History.is_same_as(self, other: History) -> Bool {
  claim result == (self == other)

  proof if has_edits_of(other.states, @states) { edits_settle_scores(@states, other.states) }
  proof if is_part_of(@states, other.states) { part_of_same_size_is_whole(@states, other.states) }

  (@current, @next_id, @clock) == (other.current, other.next_id, other.clock)
    and @measures == other.measures
    and @editions == other.editions
    and @states.size == other.states.size
    and @states.all((id, state) => {
      same = other.states.get(id) else return false
      same.parent == state.parent
        and same.made_by == state.made_by
        and same.visited == state.visited
    })
}
