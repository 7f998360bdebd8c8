// Lemmas about saving and comparing histories.
part of history

spec fn has_edits_of(whole: States, part: States) -> Bool {
  every id, state in part {
    whole.get(id) is some(same) and same.parent == state.parent and same.made_by == state.made_by
  }
}

// The scores needn't be compared, since they follow from the edits.
proof fn edits_settle_scores(part: States, whole: States) {
  require is_tree(part), is_tree(whole), has_edits_of(whole, part)
  claim every id, state in part { state.score == score_of(whole, id) } by {
    edits_settle_score(part, whole, id)
  }
}

proof fn edits_settle_score(part: States, whole: States, id: Int) {
  require is_tree(part), is_tree(whole), has_edits_of(whole, part), is_state(part, id)
  decreases id
  claim score_of(part, id) == score_of(whole, id)

  if part.get(id) is some(state) { edits_settle_score(part, whole, state.parent) }
}

proof fn part_of_same_size_is_whole(part: States, whole: States) {
  require is_part_of(part, whole)
  claim if part.size == whole.size { part == whole }

  pigeonhole(part.keys(), id => id, whole.keys())
}

proof fn parts_of_each_other(a: States, b: States) {
  require is_part_of(a, b), every id, _ in b { a.has(id) }
  claim a == b

  pigeonhole(a.keys(), id => id, b.keys())
  pigeonhole(b.keys(), id => id, a.keys())
}

proof fn all_are_reached(states: States, done: SpecSet<Int>, id: Int) {
  require is_tree(states), is_state(states, id), done.has(root)
  require every other, state in states {
    if done.has(state.parent) { done.has(other) }
  }

  decreases id
  claim done.has(id)

  if id != root { all_are_reached(states, done, states[id].parent) }
}

proof fn start_is_listing(saved: [SavedState], states: States, count: Int) {
  require is_listing(saved, states), 0 <= count <= saved.size
  claim is_listing(saved[..count], states)

  if count < saved.size { start_is_listing(saved[..saved.size - 1], states, count) }
}

// `is_outcome` leaves nothing open, so replaying a change can only give what it gave before.
pub proof fn outcome_is_unique(before: History, change: Change, a: History, b: History) {
  require allows(before, change), is_outcome(before, change, a), is_outcome(before, change, b)
  claim a == b

  prove has_edits_of(b.states, a.states)

  edits_settle_scores(a.states, b.states)
  parts_of_each_other(a.states, b.states)
  prove every name: Text { a.editions.get(name) == b.editions.get(name) }
  prove a.editions == b.editions
}
