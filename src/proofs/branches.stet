// Lemmas about branches and their ages.
part of branches

spec fn latest_visit(states: States, id: Int, entries: [MapEntry<StateId, history.State>]) -> Int {
  claim result >= 0
  claim every entry in entries {
    if leads_to(states, id, entry.key) { entry.value.visited <= result }
  }

  claim result == 0 or any entry in entries {
    leads_to(states, id, entry.key) and entry.value.visited == result
  }

  last = entries.last() else return 0
  earlier = latest_visit(states, id, entries[..entries.size - 1])
  if leads_to(states, id, last.key) { max(earlier, last.value.visited) } else { earlier }
}

proof fn parent_is_used_with_child(states: States, id: Int) {
  require is_tree(states), states.has(id)
  claim states[id].visited <= last_use(states, id) <= last_use(states, states[id].parent)

  prove leads_to(states, id, id)
  prove every later, _ in states {
    if leads_to(states, id, later) { leads_to(states, states[id].parent, later) }
  } by {
    parent_leads_to(states, id, later)
  }
}

proof fn child_leads_to(states: States, id: Int, later: Int) {
  require leads_to(states, id, later), later != id
  decreases max(later, 0)
  claim any child, state in states { state.parent == id and leads_to(states, child, later) }

  if states[later].parent != id { child_leads_to(states, id, states[later].parent) }
}

proof fn last_use_is_own_or_childs(states: States, id: Int) {
  require is_tree(states), states.has(id)
  claim last_use(states, id) <= states[id].visited or any child, state in states {
    state.parent == id and last_use(states, id) <= last_use(states, child)
  }

  prove every later, visit in states {
    if later != id and leads_to(states, id, later) {
      any child, state in states {
        state.parent == id and visit.visited <= last_use(states, child)
      }
    }
  } by {
    child_leads_to(states, id, later)
  }
}

proof fn start_leads_to(states: States, id: Int) {
  require is_tree(states), is_state(states, id)
  decreases id

  spec start = branch_start(states, id)
  claim is_state(states, start) and not is_successor(states, start) and leads_to(states, start, id)

  if is_successor(states, id) { start_leads_to(states, states[id].parent) }
}

proof fn line_has_branch(
  states: States,
  successors: Map<StateId, StateId>,
  line: [StateId],
  id: Int,
) {
  require is_tree(states), are_successors(states, successors), is_state(states, id)
  require line.size > 0, not successors.has(line[line.size - 1])
  require every i in 1..line.size { successors.get(line[i - 1]) == line[i] }
  require branch_start(states, id) == line[0]
  decreases id
  claim line.has(id)

  if is_successor(states, id) {
    line_has_branch(states, successors, line, states[id].parent)
    if line.find(states[id].parent) is some(at) { prove line[at + 1] == id }
  }
}
