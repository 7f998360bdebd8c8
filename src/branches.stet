// Divides the undo tree into branches, and judges their age.
//
// At a fork, a branch carries on into the child that was used last, as a plain redo does, and each
// other child starts a branch of its own. So every state is on exactly one branch.
part proofs/branches

import ./history {
  History, StateId, States, has_child, is_state, is_subtree, is_tree, keeps_visits, leads_to,
  parent_leads_to, root,
}

// The clock at the latest visit to this state, or to any that follows from it.
pub spec fn last_use(states: States, id: Int) -> Int {
  opaque

  claim every later, state in states {
    if leads_to(states, id, later) { state.visited <= result }
  }

  claim result == 0
    or any later, state in states { leads_to(states, id, later) and state.visited == result }

  latest_visit(states, id, states.entry_list())
}

// Whether this is the child that its parent's branch carries on into.
pub spec fn is_successor(states: States, id: Int) -> Bool {
  states.has(id) and every other, state in states {
    if state.parent == states[id].parent { not is_preferred(states, other, id) }
  }
}

// A move visits just one state, so the numbers only settle a tie that commands never make.
spec fn is_preferred(states: States, id: Int, other: Int) -> Bool {
  last_use(states, id) > last_use(states, other)
    or (last_use(states, id) == last_use(states, other) and id > other)
}

// The first state of the branch that this one is on.
pub spec fn branch_start(states: States, id: Int) -> Int {
  decreases max(id, 0)

  if is_successor(states, id) and states[id].parent < id {
    branch_start(states, states[id].parent)
  } else {
    id
  }
}

// The age of the branch that this state is on.
pub spec fn age(history: History, id: Int) -> Int {
  start = branch_start(history.states, id)
  if start == root { 0 } else { history.clock - last_use(history.states, start) }
}

// Whether plain redos, starting from one state, pass through another.
pub spec fn redo_reaches(states: States, from: Int, id: Int) -> Bool {
  decreases max(id, 0)

  id == from
    or (is_successor(states, id)
      and states[id].parent < id
      and redo_reaches(states, from, states[id].parent))
}

pub data Branch {
  fork: StateId?,         // the state that it leaves from, or none for the current branch
  states: List<StateId>,  // each one is the parent of the next

  // The moves made since the composer was last anywhere on it, or on a branch that leaves from it.
  // Time isn't used, so neither a wrong clock nor a year away makes a branch old.
  age: Int,
} where states.size > 0

// A branch is known by its last state.
pub fn Branch.tip(self) -> StateId { @states[@states.size - 1] }

// It has the whole of one branch in order, with its fork and its age.
pub spec fn is_branch(history: History, branch: Branch) -> Bool {
  first = branch.states[0]
  is_line(history.states, branch.states)
    and branch.age == age(history, first)
    and if history.states.get(first) is some(state) {
      branch.fork == state.parent
    } else {
      branch.fork is none
    }
}

spec fn is_line(states: States, line: [StateId]) -> Bool {
  line.size > 0
    and (every id in line { is_state(states, id) and branch_start(states, id) == line[0] })
    and (every id, _ in states {
      if branch_start(states, id) == line[0] { line.has(id) }
    })
    and every i in 1..line.size {
      states.has(line[i]) and states[line[i]].parent == line[i - 1]
    }
}

// Youngest first. The current branch starts at the root, and its age is 0.
pub fn list(history: History) -> List<Branch> {
  claim every branch in result { is_branch(history, branch) }
  claim every id, _ in history.states {
    any branch in result { branch.states.has(id) }
  }

  claim any branch in result { branch.states[0] == root }
  claim every i in 1..result.size { result[i - 1].age <= result[i].age }

  last_used = last_uses(history)
  successors = choose_successors(history, last_used)
  var branches: List<Branch> = [
    Branch { fork: none, states: follow(proof_only(history), successors, root), age: 0 },
  ]
  for id, state in history.states {
    invariant every branch in branches { is_branch(history, branch) }
    invariant any branch in branches { branch.states[0] == root }
    invariant every start, _ in history.states {
      _rest.has(start)
        or is_successor(history.states, start)
        or any branch in branches { branch.states[0] == start }
    }

    if successors[state.parent] == id { continue }
    idle = history.clock - last_used[id]
    branches.push(Branch {
      fork: state.parent,
      states: follow(proof_only(history), successors, id),
      age: idle,
    })
  }

  prove every id, _ in history.states {
    any branch in branches { branch.states.has(id) }
  } by {
    start_leads_to(history.states, id)
  }

  branches.sort_by_int(branch => branch.age)
  branches
}

// The state after the current one on its branch.
pub fn next_state(history: History) -> StateId? {
  claim (result is not none) == has_child(history.states, history.current)
  claim if result is some(next) {
    is_successor(history.states, next) and history.states[next].parent == history.current
  }

  choose_successors(history, last_uses(history)).get(history.current)
}

// For each state, the latest visit to it or to any of its descendants.
fn last_uses(history: History) -> Map<StateId, Size> {
  claim every id, _ in history.states { result.get(id) == last_use(history.states, id) }

  var last_used = Map<StateId, Size>()
  ids = history.states.keys().sorted()
  spec var lowest_done = Int(history.next_id)

  // Children have higher numbers, so each is finished before its parent.
  for at, id in reverse ids {
    invariant every i in 0..ids.size { (ids[i] >= lowest_done) == (i >= at) }
    invariant every known, time in last_used { time <= last_use(history.states, known) }
    invariant every done, child in history.states {
      if done >= lowest_done {
        last_used.get(done) == last_use(history.states, done)
          and last_use(history.states, done) <= (last_used.get(child.parent) else 0)
      }
    }

    prove every other, _ in history.states { (other > id) == (other >= lowest_done) }
    proof last_use_is_own_or_childs(history.states, id)
    proof parent_is_used_with_child(history.states, id)
    spec lowest_done = id
    state = history.states[id]
    latest = max(state.visited, last_used.get(id) else 0)
    last_used[id] = latest
    last_used[state.parent] = max(latest, last_used.get(state.parent) else 0)
  }

  last_used
}

// For each state that has children, the one that was used last.
fn choose_successors(history: History, last_used: Map<StateId, Size>) -> Map<StateId, StateId> {
  proved require every id, _ in history.states { last_used.get(id) == last_use(history.states, id) }
  claim are_successors(history.states, result)

  var successors = Map<StateId, StateId>()
  for id, state in history.states {
    invariant every parent, child in successors {
      history.states.has(child) and history.states[child].parent == parent
    }

    invariant every seen, child in history.states {
      _rest.has(seen)
        or (successors.get(child.parent) is some(best)
          and not is_preferred(history.states, seen, best))
    }

    edit chosen = successors.get_or_insert(state.parent, id)
    if (last_used[id], id) > (last_used[chosen], chosen) { chosen = id }
  }

  successors
}

spec fn are_successors(states: States, successors: Map<StateId, StateId>) -> Bool {
  (every parent, child in successors {
    is_successor(states, child) and states[child].parent == parent
  })
    and every id, state in states {
      successors.has(state.parent) and (successors[state.parent] == id) == is_successor(states, id)
    }
}

// The branch that starts at `first`. Only the proof needs the history.
fn follow(
  history: ProofOnly<History>,
  successors: Map<StateId, StateId>,
  first: StateId,
) -> List<StateId> {
  proved require are_successors(history.states, successors)
  proved require is_state(history.states, first) and not is_successor(history.states, first)
  claim is_line(history.states, result) and result[0] == first

  var line: List<StateId> = [first], id = first
  while successors.get(id) is some(next) {
    invariant line.size > 0 and line[0] == first and line[line.size - 1] == id
    invariant every on in line {
      is_state(history.states, on) and branch_start(history.states, on) == first
    }

    invariant every i in 1..line.size { successors.get(line[i - 1]) == line[i] }

    line.push(next)
    id = next
  }

  prove every on, _ in history.states {
    if branch_start(history.states, on) == first { line.has(on) }
  } by {
    line_has_branch(history.states, successors, line, on)
  }

  line
}
