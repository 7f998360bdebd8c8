// Lemmas about what pruning keeps.
part of pruning

proof fn ancestor_is_kept(all: States, kept: States, id: Int, later: Int) {
  require is_tree(kept),
    is_subtree(kept, all),
    is_tree(all),
    is_state(kept, later),
    leads_to(all, id, later)
  decreases later
  claim is_state(kept, id)

  if later != id { ancestor_is_kept(all, kept, id, all[later].parent) }
}

// A state that was kept only for its child's sake is needed for the same reason as that child.
proof fn kept_is_needed(before: History, kept: States, max_age: Size, id: Int) {
  require is_subtree(kept, before.states), kept.has(id)
  require every stays, _ in kept {
    stays == before.current
      or is_edition(before.editions, stays)
      or age(before, stays) <= max_age
      or has_child(kept, stays)
  }

  decreases before.next_id - id
  claim is_needed(before, max_age, id)

  if id == before.current { branches.undo_and_redo_reach_age_zero(before, id) }
  prove every child, state in kept {
    if state.parent == id { is_needed(before, max_age, id) }
  } by {
    kept_is_needed(before, kept, max_age, child)
    branches.age_is_bounded(before, child)
    prove every _, named in before.editions {
      if leads_to(before.states, child, named) { leads_to(before.states, id, named) }
    } by {
      history.parent_leads_to(before.states, child, named)
    }
  }
}
