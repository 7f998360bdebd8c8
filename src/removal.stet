// Removes states from a history, once pruning.stet has decided which ones are still wanted.
part of history

// Removes every state but the current one, the editions', the wanted ones and their ancestors.
pub fn History.keep_only(edit self, wanted: [StateId]) {
  require every id in wanted { @has(id) }
  claim identical(self, History { ..old self, states: @states })
  claim is_subtree(@states, old @states) and keeps_visits(@states, old @states)
  claim every id in wanted {
    if (old @states).has(id) { @states.has(id) }
  }

  // Nothing stays without a reason.
  claim every id, _ in @states {
    id == @current or is_edition(@editions, id) or wanted.has(id) or has_child(@states, id)
  }

  starts = [@current] + @editions.values() + wanted
  needed = with_ancestors(@states, starts)
  remove_others(edit @states, needed)
  prove every id in starts {
    id == @current or is_edition(@editions, id) or wanted.has(id)
  }

  prove every id in needed {
    @states.has(id) and has_child(@states, (old @states)[id].parent)
  }

  prove every id in needed {
    if is_parent_in(old @states, needed, id) { has_child(@states, id) }
  }
}

// Each visit still counts for the kept states that led to it, and for no others.
pub spec fn keeps_visits(kept: States, all: States) -> Bool {
  every id, state in kept {
    (any later, visit in all { leads_to(all, id, later) and visit.visited == state.visited })
      and every later, visit in all {
        if leads_to(all, id, later) {
          any heir, held in kept { leads_to(all, id, heir) and held.visited >= visit.visited }
        }
      }
  }
}

pub spec fn is_edition(editions: Map<Text, StateId>, id: Int) -> Bool {
  any _, named in editions { named == id }
}

// These states and their ancestors, leaving out the root.
fn with_ancestors(states: States, starts: [StateId]) -> Set<StateId> {
  proved require is_tree(states) and every id in starts { is_state(states, id) }
  claim every id in starts { id == root or result.has(id) }
  claim every id in result {
    states.has(id) and (states[id].parent == root or result.has(states[id].parent))
  }

  claim every id in result { starts.has(id) or is_parent_in(states, result, id) }

  var found = Set<StateId>()
  for at, start in starts {
    // The starts so far have been found,
    invariant every id in starts[..at] { id == root or found.has(id) }

    // and so has the parent of each state that's been found.
    invariant every id in found {
      states.has(id) and (states[id].parent == root or found.has(states[id].parent))
    }

    invariant every id in found { starts.has(id) or is_parent_in(states, found, id) }

    // A state that's been found has its ancestors already, so each is climbed only once.
    var next = start
    while next != root and not found.has(next) {
      invariant is_state(states, next)
      invariant next == start or found.has(start)
      invariant next == start or is_parent_in(states, found, next)
      invariant every id in starts[..at] { id == root or found.has(id) }
      invariant every id in found {
        states.has(id)
          and (states[id].parent == root
            or states[id].parent == next
            or found.has(states[id].parent))
      }

      invariant every id in found { starts.has(id) or is_parent_in(states, found, id) }

      found.add(next)
      next = states[next].parent
    }
  }

  found
}

spec fn is_parent_in(states: States, children: Set<StateId>, id: Int) -> Bool {
  any child in children { states.has(child) and states[child].parent == id }
}

// Removes the states that aren't kept, and passes their visits on to those that are.
fn remove_others(edit states: States, kept: Set<StateId>) {
  proved require is_tree(states)
  claim every id: StateId { states.has(id) == ((old states).has(id) and kept.has(id)) }
  claim is_subtree(states, old states) and keeps_visits(states, old states)
  claim every id, state in states {
    state.visited == (old states)[id].visited
      or (state.visited > (old states)[id].visited
        and is_inherited(old states, kept, id, state.visited))
  }

  inherited = inherited_visits(states, kept)
  states.retain((id, _) => kept.has(id))
  spec retained = states
  for heir, visited in inherited {
    invariant every id: StateId { states.has(id) == retained.has(id) }
    invariant is_subtree(states, retained)
    invariant every id, state in states {
      state.visited
        == if inherited.has(id) and not _rest.has(id) {
          max(retained[id].visited, inherited[id])
        } else {
          retained[id].visited
        }
    }

    if edit states.get(heir) is some(state) { state.visited = max(state.visited, visited) }
  }

  prove every id, state in old states {
    not kept.has(nearest_kept(old states, kept, id))
      or not (old states).has(nearest_kept(old states, kept, id))
      or (states.get(nearest_kept(old states, kept, id)) is some(held)
        and held.visited >= state.visited)
  }
}

// For each state that's the nearest kept ancestor of some others, the latest visit to those.
fn inherited_visits(states: States, kept: Set<StateId>) -> Map<StateId, Size> {
  proved require is_tree(states)
  claim every heir, visited in result { is_inherited(states, kept, heir, visited) }
  claim every id, state in states {
    kept.has(id)
      or (result.get(nearest_kept(states, kept, id)) is some(visited) and visited >= state.visited)
  }

  var heirs = Map<StateId, StateId>(), visits = Map<StateId, Size>()
  removed = states.keys().filter(id => not kept.has(id)).sorted()
  prove every id: StateId { removed.has(id) == (states.has(id) and not kept.has(id)) }

  // A parent has a lower number, so if it's removed too, its heir is known by now.
  for at, id in removed {
    invariant every done, heir in heirs {
      not kept.has(done) and heir == nearest_kept(states, kept, done)
    }

    invariant every heir, visited in visits { is_inherited(states, kept, heir, visited) }
    invariant every done in removed[..at] {
      heirs.get(done) is some(heir)
        and visits.get(heir) is some(visited)
        and visited >= states[done].visited
    }

    state = states[id]
    prove if removed.has(state.parent) { removed[..at].has(state.parent) }
    prove heirs.has(state.parent) or kept.has(state.parent) or not states.has(state.parent)
    heir = heirs.get(state.parent) else state.parent
    heirs[id] = heir
    edit latest = visits.get_or_insert(heir, state.visited)
    latest = max(latest, state.visited)
  }

  visits
}

// This state if it's kept, or else its nearest ancestor that is, which may be the root.
spec fn nearest_kept(states: States, kept: Set<StateId>, id: Int) -> Int {
  decreases max(id, 0)
  claim leads_to(states, result, id)
  claim every above in kept {
    if leads_to(states, above, id) { kept.has(result) and leads_to(states, above, result) }
  }

  if not kept.has(id) and states.get(id) is some(state) and state.parent < id {
    nearest_kept(states, kept, state.parent)
  } else {
    id
  }
}

spec fn is_inherited(states: States, kept: Set<StateId>, heir: Int, visited: Int) -> Bool {
  any id, state in states {
    not kept.has(id) and nearest_kept(states, kept, id) == heir and state.visited == visited
  }
}
