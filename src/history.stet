// The undo tree: every state that the score has been in, and the composer's place among them.
part removal, snapshots, proofs/snapshots

import ./edits { Edit, edited, fits }

// States are numbered as they're made, so a state's number is above its parent's.
pub type StateId = Size

// The empty score that every history starts from. No edit made it, so it has no State.
pub const root: StateId = 0

pub type State {
  pub readonly parent: StateId,
  pub readonly made_by: Edit,  // what turned the parent's score into this one

  // The clock when this last became the current state. Pruning passes a removed state's visit on to
  // its nearest kept ancestor, so it may be the time of one of those.
  pub readonly visited: Size,

  // The whole score as it was when this state was made. It exists only in proofs, where it's what
  // "comes back exactly" is measured against.
  pub readonly score: ProofOnly<List<Text>>,
}

pub type States = Map<StateId, State>

pub spec fn is_state(states: States, id: Int) -> Bool { id == root or states.has(id) }

pub spec fn score_of(states: States, id: Int) -> [Text] {
  if states.get(id) is some(state) { state.score } else { [] }
}

pub spec fn has_child(states: States, id: Int) -> Bool {
  any _, state in states { state.parent == id }
}

// Every state has its parent, and is that parent's score with one edit made.
pub spec fn is_tree(states: States) -> Bool {
  every id, state in states {
    state.parent < id
      and is_state(states, state.parent)
      and fits(state.made_by, score_of(states, state.parent))
      and state.score == edited(state.made_by, score_of(states, state.parent))
  }
}

// Whether `later` is this state, or was made from it by some edits.
pub spec fn leads_to(states: States, id: Int, later: Int) -> Bool {
  decreases max(later, 0)
  claim if result { id <= later }

  later == id
    or (states.get(later) is some(state)
      and state.parent < later
      and leads_to(states, id, state.parent))
}

pub proof fn parent_leads_to(states: States, id: Int, later: Int) {
  require states.has(id), states[id].parent < id, leads_to(states, id, later)
  decreases max(later, 0)
  claim leads_to(states, states[id].parent, later)

  if later != id { parent_leads_to(states, id, states[later].parent) }
}

// Every state of `part` is in `whole`, at the same place, with the same score and last visit.
pub spec fn is_part_of(part: States, whole: States) -> Bool {
  every id, state in part { whole.get(id) == state }
}

// The same, except that the state `moved_to` may have been visited since.
pub spec fn is_part_after_move(part: States, whole: States, moved_to: Int) -> Bool {
  every id, state in part {
    whole.get(id) is some(same)
      and same.parent == state.parent
      and same.made_by == state.made_by
      and same.score == state.score
      and (same.visited == state.visited or id == moved_to)
  }
}

// Every state of `part` is in `whole`, at the same place and with the same score.
pub spec fn is_subtree(part: States, whole: States) -> Bool {
  every id, state in part {
    whole.get(id) is some(same)
      and same.parent == state.parent
      and same.made_by == state.made_by
      and same.score == state.score
  }
}

pub type History {
  pub readonly states: States = Map(),
  pub readonly current: StateId = root,
  pub readonly measures: List<Text> = [],  // the current score
  pub readonly editions: Map<Text, StateId> = Map(),
  pub readonly next_id: StateId = 1,
  pub readonly clock: Size = 0,  // how many moves there have been: an edit is one, and a take two
}
  claim is_tree(@states)
  claim @next_id > root and every id, _ in @states { id < @next_id }

  // The current score always matches the place in the history.
  claim is_state(@states, @current) and @measures == score_of(@states, @current)

  // The last move was to the current state, and every other was last visited before that.
  claim every id, state in @states {
    if id == @current { state.visited == @clock } else { state.visited < @clock }
  }

  // Every edition has its state, and only `unname` takes a name away.
  claim every _, id in @editions { is_state(@states, id) }
  claim every method except [unname, apply] {
    every name, id in old @editions { @editions.get(name) == id }
  }

  // Only pruning loses a state, and no number is ever given to a second one.
  claim every method except [keep_only] { is_subtree(old @states, @states) }
  claim every method { @next_id >= old @next_id }

  // Only a take visits a state and doesn't stay there.
  claim every method except [keep_only, make, apply] {
    is_part_after_move(old @states, @states, @current)
  }

  // Nothing ages but by a move, and each move counts once.
  claim every method except [make, go_to, apply] {
    @clock == old @clock and @current == old @current
  }

// What a command does to a history. The log saves these, and recovery applies them again.
pub type Change = make(Edit) | go_to(StateId) | name(Text) | unname(Text)

pub spec fn allows(history: History, change: Change) -> Bool {
  match change {
    :make(made) => can_make(history, made)
    :go_to(target) => is_state(history.states, target)
    :name(name) => not history.editions.has(name)
    :unname(name) => history.editions.has(name)
  }
}

spec fn can_make(history: History, made: Edit) -> Bool {
  fits(made, history.measures)
    and if made.source() is some(source) { is_state(history.states, source) }
}

// An edit is one move. A take visits its source first, and no other state that was there.
spec fn counts_moves(before: History, made: Edit, after: History) -> Bool {
  if made.source() is some(source) {
    after.clock == before.clock + 2
      and is_part_after_move(before.states, after.states, source)
      and if after.states.get(source) is some(state) { state.visited == before.clock + 1 }
  } else {
    after.clock == before.clock + 1 and is_part_of(before.states, after.states)
  }
}

// All that a change does. The type's claims settle the rest: the current score and its visit.
pub spec fn is_outcome(before: History, change: Change, after: History) -> Bool {
  keeps_states = if change is :make(made) {
    counts_moves(before, made, after)
  } else {
    is_part_after_move(before.states, after.states, after.current)
  }

  adds_no_others = every id, _ in after.states { before.states.has(id) or id == after.current }
  keeps_states and adds_no_others and match change {
    :make(made) => after.current == before.next_id
      and after.states.get(after.current) is some(state)
      and state.parent == before.current
      and state.made_by == made
      and after.next_id == before.next_id + 1
      and after.editions == before.editions
    :go_to(target) => after.current == target
      and after.next_id == before.next_id
      and after.clock == before.clock + 1
      and after.editions == before.editions
    :name(name) => only_renames(before, after, name) and after.editions.get(name) == before.current
    :unname(name) => only_renames(before, after, name) and not after.editions.has(name)
  }
}

spec fn only_renames(before: History, after: History, name: Str) -> Bool {
  after.current == before.current
    and after.next_id == before.next_id
    and after.clock == before.clock
    and every other: Text {
      other == name or after.editions.get(other) == before.editions.get(other)
    }
}

// The score after these changes, or none unless each is an edit that fits and needs no source.
pub spec fn score_after(changes: [Change], score: [Text]) -> [Text]? {
  last = changes.last() else return score
  before = try score_after(changes[..changes.size - 1], score)
  if last is :make(made) and fits(made, before) and made.source() is none {
    edited(made, before)
  } else {
    none
  }
}

pub type Refusal = misfit | no_state(Int) | no_edition(Text) | name_taken(Text)

pub Refusal is Shown {
  fn text(self) -> LogLine {
    match self {
      :misfit => "the edit doesn't fit the score"
      :no_state(id) => "there's no state {id}"
      :no_edition(name) => "there's no edition named {name}"
      :name_taken(name) => "there's already an edition named {name}"
    }
  }
}

pub spec fn is_new(history: History) -> Bool {
  history.states.is_empty()
    and history.editions.is_empty()
    and history.next_id == 1
    and history.clock == 0
}

pub fn History.new() -> History {
  claim is_new(result)

  History {}
}

pub fn History.has(self, id: StateId) -> Bool { has_state(@states, id) }

fn has_state(states: States, id: StateId) -> Bool {
  claim result == is_state(states, id)

  id == root or states.has(id)
}

pub fn History.apply(edit self, change: Change) {
  claim succeeds == allows(old self, change)
  claim if succeeds { is_outcome(old self, change, self) } else { identical(self, old self) }
  claim every name, id in old @editions { change == :unname(name) or @editions.get(name) == id }

  match change {
    :make(made) => @make(made)
    :go_to(target) => @go_to(target)
    :name(name) => @name(name)
    :unname(name) => @unname(name)
  }
}

// The weight of all the edits.
pub fn History.weight(self) -> Int {
  var weight = 0
  for _, state in @states { weight += state.made_by.weight() }
  weight
}

// The weight of the edits between the current state and another, or none if there's no such state.
pub fn History.distance_to(self, target: StateId) -> Int? {
  claim (result is not none) == is_state(@states, target)

  var here = @current, there = target, weight = 0
  while here != there {
    invariant is_state(@states, here) and is_state(@states, there) == is_state(@states, target)

    edit later = if here > there { here } else { there }
    state = try @states.get(later)
    later = state.parent
    weight += state.made_by.weight()
  }

  weight
}

// Makes an edit, as a new child of the current state. Its other children stay as branches.
pub fn History.make(edit self, made: Edit) {
  claim succeeds == can_make(old self, made)
  claim if fails { identical(self, old self) }
  claim if succeeds { @measures == edited(made, old @measures) }
  claim if succeeds { counts_moves(old self, made, self) }
  claim if succeeds {
    @current == old @next_id
      and not (old @states).has(@current)
      and @states.has(@current)
      and @states[@current].parent == old @current
  }

  if not made.can_apply(@measures) { fail Refusal.misfit }
  if made.source() is some(source) {
    if not @has(source) { fail Refusal.no_state(source) }
    @clock += 1
    if edit @states.get(source) is some(state) { state.visited = @clock }
  }

  made.apply(edit @measures)
  @clock += 1
  @states[@next_id] = State {
    parent: @current,
    made_by: made,
    visited: @clock,
    score: proof_only(@measures),
  }

  @current = @next_id
  @next_id += 1
}

// Names the current state as an edition.
pub fn History.name(edit self, name: Str) {
  claim succeeds == not (old @editions).has(name)
  claim if succeeds { @editions.get(name) == old @current }
  claim identical(self, History { ..old self, editions: @editions })

  if @editions.has(name) { fail Refusal.name_taken(name) }
  @editions[name] = @current
}

// Removes an edition's name. Its state stays in the history.
pub fn History.unname(edit self, name: Str) {
  claim succeeds == (old @editions).has(name) and not @editions.has(name)
  claim every other, id in old @editions { other == name or @editions.get(other) == id }
  claim identical(self, History { ..old self, editions: @editions })

  _ = @editions.swap_remove(name) else fail Refusal.no_edition(name)
}

pub fn History.edition(self, name: Str) -> StateId {
  claim succeeds == @editions.has(name)
  claim if succeeds { @editions.get(name) == result and is_state(@states, result) }

  @editions.get(name) else fail Refusal.no_edition(name)
}

// Moves to any state. Undo and redo are moves to a parent and to a child.
pub fn History.go_to(edit self, target: StateId) {
  claim succeeds == is_state(old @states, target)
  claim if fails { identical(self, old self) }
  claim if succeeds {
    @current == target and @measures == score_of(old @states, target) and @clock == old @clock + 1
  }

  if not @has(target) { fail Refusal.no_state(target) }
  walk(@states, edit @measures, @current, target)
  @current = target
  @clock += 1
  if edit @states.get(target) is some(state) { state.visited = @clock }
}

// Returns a state's score, without moving there.
pub fn History.score_at(self, id: StateId) -> List<Text> {
  claim succeeds == is_state(@states, id)
  claim if succeeds { result == score_of(@states, id) }

  if not @has(id) { fail Refusal.no_state(id) }
  var score = copy @measures
  walk(@states, edit score, @current, id)
  score
}

// Turns one state's score into another's, by reverting edits back to the state where their lines
// part, and applying edits from there.
fn walk(states: States, edit score: List<Text>, from: StateId, to: StateId) {
  proved require is_tree(states) and is_state(states, from) and is_state(states, to)
  proved require score == score_of(states, from)
  claim score == score_of(states, to)

  var here = from, there = to, descent = List<StateId>()
  while here != there {
    invariant is_state(states, here) and is_state(states, there)
    invariant score == score_of(states, here)
    invariant leads_down(states, descent, there, to)

    // The higher number can't be the other's ancestor, so it's still below the fork.
    if here > there {
      state = states[here]
      state.made_by.revert(edit score, proof_only(score_of(states, state.parent)))
      here = state.parent
    } else {
      descent.push(there)
      there = states[there].parent
    }
  }

  while descent.pop() is some(next) {
    invariant score == score_of(states, here) and leads_down(states, descent, here, to)

    states[next].made_by.apply(edit score)
    here = next
  }
}

// Read from its end, `descent` goes from parent to child, starting below `top` and ending at
// `bottom`.
spec fn leads_down(states: States, descent: [StateId], top: Int, bottom: Int) -> Bool {
  (descent.first() else top) == bottom and every i in 0..descent.size {
    states.has(descent[i]) and states[descent[i]].parent == (descent.get(i + 1) else top)
  }
}
