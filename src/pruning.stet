// Decides which history is still needed.
import ./branches { Branch }
import ./history { History, StateId, has_child, is_edition, is_part_of, is_state, score_of }

// Removes the branches that are older than `max_age`, apart from the states that lead to an
// edition.
pub fn prune(edit history: History, max_age: Size) {
  // The current score and every edition come back exactly as they were.
  claim history.current == old history.current and history.measures == old history.measures
  claim identical(history.editions, old history.editions)
  claim every _, id in history.editions {
    is_state(history.states, id)
      and score_of(history.states, id) == score_of(old history.states, id)
  }

  // What stays is unaltered, and a young branch stays whole.
  claim is_part_of(history.states, old history.states)
  spec found = branches.list(old history)
  claim every id, _ in old history.states {
    if is_on_young_branch(found, max_age, id) { history.states.has(id) }
  }

  // Nothing else stays, unless a state that stays is built on it.
  claim every id, _ in history.states {
    id == history.current
      or is_edition(history.editions, id)
      or is_on_young_branch(found, max_age, id)
      or has_child(history.states, id)
  }

  // allow(slow-guard): it's one more pass over states that pruning visits anyway.
  history.keep_only(young_states(branches.list(history), max_age))
}

spec fn is_on_young_branch(all: [Branch], max_age: Int, id: Int) -> Bool {
  any branch in all { branch.age <= max_age and branch.states.has(id) }
}

fn young_states(all: [Branch], max_age: Size) -> List<StateId> {
  claim every id: StateId { result.has(id) == is_on_young_branch(all, max_age, id) }

  all.filter(branch => branch.age <= max_age).flat_map(branch => branch.states)
}
