// Divides the undo tree into branches, and judges their age.
//
// At a fork, a branch carries on into the child that was used last, as a plain redo does, and each
// other child starts a branch of its own. So every state is on exactly one branch.
import ./history { History, StateId, root }

pub data Branch {
  fork: StateId?,         // the state that it leaves from, or none for the current branch
  states: List<StateId>,  // each one is the parent of the next

  // The moves made since the composer was last anywhere on it, or on a branch that leaves from it.
  // Time isn't used, so neither a wrong clock nor a year away makes a branch old.
  age: Int,
} where states.size > 0

// A branch is known by its last state.
pub fn Branch.tip(self) -> StateId { @states[@states.size - 1] }

// Youngest first. The current branch starts at the root, and its age is 0.
pub fn list(history: History) -> List<Branch> {
  last_used = last_uses(history)
  successors = choose_successors(history, last_used)
  var branches: List<Branch> = [Branch { fork: none, states: follow(successors, root), age: 0 }]
  for id, state in history.states {
    if successors[state.parent] == id { continue }
    age = history.clock - last_used[id]
    branches.push(Branch { fork: state.parent, states: follow(successors, id), age })
  }

  branches.sort_by_int(branch => branch.age)
  branches
}

// The state after the current one on its branch.
pub fn next_state(history: History) -> StateId? {
  choose_successors(history, last_uses(history)).get(history.current)
}

// For each state, the latest visit to it or to any of its descendants.
fn last_uses(history: History) -> Map<StateId, Size> {
  var last_used = Map<StateId, Size>()

  // Children have higher numbers, so each is finished before its parent.
  for id in reverse history.states.keys().sorted() {
    state = history.states[id]
    latest = max(state.visited, last_used.get(id) else 0)
    last_used[id] = latest
    last_used[state.parent] = max(latest, last_used.get(state.parent) else 0)
  }

  last_used
}

// For each state that has children, the one that was used last. A move visits just one state, so
// there are no ties.
fn choose_successors(history: History, last_used: Map<StateId, Size>) -> Map<StateId, StateId> {
  var successors = Map<StateId, StateId>()
  for id, state in history.states {
    edit chosen = successors.get_or_insert(state.parent, id)
    if last_used[id] > last_used[chosen] { chosen = id }
  }

  successors
}

fn follow(successors: Map<StateId, StateId>, first: StateId) -> List<StateId> {
  var line: List<StateId> = [first], id = first
  while successors.get(id) is some(next) {
    line.push(next)
    id = next
  }

  line
}
