// Lemmas about branches and their ages.
part of branches

spec fn latest_visit(states: States, id: Int, entries: [MapEntry<StateId, history.State>]) -> Int {
  claim result >= 0
  claim every entry in entries {
    if leads_to(states, id, entry.key) { entry.value.visited <= result }
  }

  claim result == 0 or any entry in entries {
    leads_to(states, id, entry.key) and entry.value.visited == result
  }

  last = entries.last() else return 0
  earlier = latest_visit(states, id, entries[..entries.size - 1])
  if leads_to(states, id, last.key) { max(earlier, last.value.visited) } else { earlier }
}

proof fn parent_is_used_with_child(states: States, id: Int) {
  require is_tree(states), states.has(id)
  claim states[id].visited <= last_use(states, id) <= last_use(states, states[id].parent)

  prove every later, _ in states {
    if leads_to(states, id, later) { leads_to(states, states[id].parent, later) }
  } by {
    parent_leads_to(states, id, later)
  }
}

proof fn child_leads_to(states: States, id: Int, later: Int) {
  require leads_to(states, id, later), later != id
  decreases max(later, 0)
  claim any child, state in states { state.parent == id and leads_to(states, child, later) }

  if states[later].parent != id { child_leads_to(states, id, states[later].parent) }
}

proof fn last_use_is_own_or_childs(states: States, id: Int) {
  require is_tree(states), states.has(id)
  claim last_use(states, id) <= states[id].visited or any child, state in states {
    state.parent == id and last_use(states, id) <= last_use(states, child)
  }

  prove every later, visit in states {
    if later != id and leads_to(states, id, later) {
      any child, state in states {
        state.parent == id and visit.visited <= last_use(states, child)
      }
    }
  } by {
    child_leads_to(states, id, later)
  }
}

proof fn start_leads_to(states: States, id: Int) {
  require is_tree(states), is_state(states, id)
  decreases id

  spec start = branch_start(states, id)
  claim is_state(states, start) and not is_successor(states, start) and leads_to(states, start, id)

  if is_successor(states, id) { start_leads_to(states, states[id].parent) }
}

proof fn line_has_branch(
  states: States,
  successors: Map<StateId, StateId>,
  line: [StateId],
  id: Int,
) {
  require is_tree(states), are_successors(states, successors), is_state(states, id)
  require line.size > 0, not successors.has(line[line.size - 1])
  require every i in 1..line.size { successors.get(line[i - 1]) == line[i] }
  require branch_start(states, id) == line[0]
  decreases id
  claim line.has(id)

  if is_successor(states, id) { line_has_branch(states, successors, line, states[id].parent) }
}

// A branch is no older than the last visit to any of its states, or than a branch that leaves it.
pub proof fn age_is_bounded(history: History, id: Int) {
  require history.states.has(id)
  claim age(history, id) <= history.clock - history.states[id].visited
  claim age(history, history.states[id].parent) <= age(history, id)

  spec parent = history.states[id].parent
  start_leads_to(history.states, id)
  parent_is_used_with_child(history.states, id)
  ancestor_is_used_with(history.states, branch_start(history.states, parent), parent)
}

proof fn ancestor_is_used_with(states: States, id: Int, later: Int) {
  require is_tree(states), leads_to(states, id, later)
  decreases max(later, 0)
  claim last_use(states, later) <= last_use(states, id)

  if later != id {
    parent_is_used_with_child(states, later)
    ancestor_is_used_with(states, id, states[later].parent)
  }
}

// No state leads to the current one by way of a sibling, so the current branch runs through it.
proof fn undo_stays_on_current_branch(history: History, id: Int) {
  require is_state(history.states, id), leads_to(history.states, id, history.current)
  decreases id
  claim branch_start(history.states, id) == root

  if history.states.get(id) is some(state) {
    prove every other, sibling in history.states {
      if sibling.parent == state.parent and other != id {
        last_use(history.states, other) < history.clock
      }
    } by {
      siblings_lead_apart(history.states, id, other, history.current)
    }

    parent_leads_to(history.states, id, history.current)
    undo_stays_on_current_branch(history, state.parent)
  }
}

proof fn siblings_lead_apart(states: States, id: Int, other: Int, later: Int) {
  require is_tree(states), states.has(id), states.has(other), id != other
  require states[id].parent == states[other].parent
  decreases max(later, 0)
  claim not (leads_to(states, id, later) and leads_to(states, other, later))

  if states.get(later) is some(state) { siblings_lead_apart(states, id, other, state.parent) }
}

// All that plain undos or redos can reach is on the current branch, whose age is 0.
pub proof fn undo_and_redo_reach_age_zero(history: History, id: Int) {
  require is_state(history.states, id)
  require leads_to(history.states, id, history.current)
    or redo_reaches(history.states, history.current, id)
  decreases id
  claim branch_start(history.states, id) == root and age(history, id) == 0

  if leads_to(history.states, id, history.current) {
    undo_stays_on_current_branch(history, id)
  } else {
    undo_and_redo_reach_age_zero(history, history.states[id].parent)
  }
}

pub proof fn last_use_survives(all: States, kept: States, id: Int) {
  require is_tree(all), is_tree(kept), is_subtree(kept, all), keeps_visits(kept, all), kept.has(id)
  claim last_use(kept, id) == last_use(all, id)

  prove every later, _ in kept { leads_to(kept, id, later) == leads_to(all, id, later) } by {
    subtree_leads_the_same_way(all, kept, id, later)
  }

  prove every later, state in kept {
    if leads_to(all, id, later) { state.visited <= last_use(all, id) }
  } by {
    ancestor_is_used_with(all, id, later)
  }
}

proof fn subtree_leads_the_same_way(all: States, kept: States, id: Int, later: Int) {
  require is_tree(all), is_tree(kept), is_subtree(kept, all), is_state(kept, later)
  decreases later
  claim leads_to(kept, id, later) == leads_to(all, id, later)

  if kept.get(later) is some(state) { subtree_leads_the_same_way(all, kept, id, state.parent) }
}

pub spec fn keeps_last_uses(kept: States, all: States) -> Bool {
  is_subtree(kept, all) and every id, _ in kept { last_use(kept, id) == last_use(all, id) }
}

// A state changes branch only by joining its parent's, which is no older than its own was.
pub proof fn kept_is_no_older(before: History, after: History, id: Int) {
  require keeps_last_uses(after.states, before.states), after.clock == before.clock
  require is_state(after.states, id)
  decreases id
  claim age(after, id) <= age(before, id)

  if is_successor(after.states, id) {
    kept_is_no_older(before, after, after.states[id].parent)
    age_is_bounded(before, id)
  } else {
    prove not is_successor(before.states, id)
  }
}

pub proof fn redo_survives(before: History, kept: States, id: Int) {
  require keeps_last_uses(kept, before.states), redo_reaches(before.states, before.current, id)
  require every other, _ in before.states {
    if redo_reaches(before.states, before.current, other) { kept.has(other) }
  }

  decreases max(id, 0)
  claim redo_reaches(kept, before.current, id)

  if id != before.current { redo_survives(before, kept, before.states[id].parent) }
}
