// Decides which history is still needed.
part proofs/pruning

import ./branches { Branch, age, last_use, redo_reaches }
import ./history {
  History, StateId, States, has_child, is_edition, is_state, is_subtree, is_tree, leads_to,
  score_of,
}

// Removes the branches that are older than `max_age`, apart from the states that lead to an
// edition.
pub fn prune(edit history: History, max_age: Size) {
  // The current score and every edition come back exactly as they were.
  claim history.current == old history.current and history.measures == old history.measures
  claim identical(history.editions, old history.editions)
  claim every _, id in history.editions {
    is_state(history.states, id)
      and score_of(history.states, id) == score_of(old history.states, id)
  }

  // What stays has the same place, edit and score, and pruning is no move.
  claim is_subtree(history.states, old history.states)
  claim history.clock == old history.clock and history.next_id == old history.next_id

  // Every visit still counts for the states that led to it, so nothing that stays gets older.
  claim every id, _ in history.states {
    last_use(history.states, id) == last_use(old history.states, id)
  }

  claim every id, _ in history.states { age(history, id) <= age(old history, id) }

  // A state stays if its branch is young or it leads to an edition, and otherwise it goes.
  claim every id, _ in old history.states {
    history.states.has(id) == is_needed(old history, max_age, id)
  }

  // However ages are judged, I never lose where I've just been, or what a plain redo brings back.
  claim every id, state in old history.states {
    if history.clock - state.visited <= max_age
        or redo_reaches(old history.states, history.current, id) {
      history.states.has(id)
    }
  }

  // Plain redos go the same way as before.
  claim every id, _ in old history.states {
    if redo_reaches(old history.states, history.current, id) {
      redo_reaches(history.states, history.current, id)
    }
  }

  spec before = history
  all = branches.list(history)
  prove every branch in all {
    every id in branch.states { age(history, id) == branch.age }
  }

  young = young_states(all, max_age)
  prove every id, _ in history.states { young.has(id) == (age(history, id) <= max_age) }

  // allow(slow-guard): it's one more pass over states that pruning visits anyway.
  history.keep_only(young)
  prove every id, _ in history.states {
    last_use(history.states, id) == last_use(before.states, id)
  } by {
    branches.last_use_survives(before.states, history.states, id)
  }

  prove every id, _ in history.states { age(history, id) <= age(before, id) } by {
    branches.kept_is_no_older(before, history, id)
  }

  prove every id, _ in history.states { is_needed(before, max_age, id) } by {
    kept_is_needed(before, history.states, max_age, id)
  }

  prove every _, named in history.editions {
    every id, _ in before.states {
      if leads_to(before.states, id, named) { history.states.has(id) }
    }
  } by {
    ancestor_is_kept(before.states, history.states, id, named)
  }

  prove every id, state in before.states {
    if before.clock - state.visited <= max_age or redo_reaches(before.states, before.current, id) {
      age(before, id) <= max_age
    }
  } by {
    branches.age_is_bounded(before, id)
    if redo_reaches(before.states, before.current, id) {
      branches.undo_and_redo_reach_age_zero(before, id)
    }
  }

  prove every id, _ in before.states {
    if redo_reaches(before.states, before.current, id) {
      redo_reaches(history.states, before.current, id)
    }
  } by {
    branches.redo_survives(before, history.states, id)
  }
}

spec fn is_needed(history: History, max_age: Int, id: Int) -> Bool {
  age(history, id) <= max_age
    or any _, named in history.editions { leads_to(history.states, id, named) }
}

spec fn is_on_young_branch(all: [Branch], max_age: Int, id: Int) -> Bool {
  any branch in all { branch.age <= max_age and branch.states.has(id) }
}

fn young_states(all: [Branch], max_age: Size) -> List<StateId> {
  claim every id: StateId { result.has(id) == is_on_young_branch(all, max_age, id) }

  all.filter(branch => branch.age <= max_age).flat_map(branch => branch.states)
}
