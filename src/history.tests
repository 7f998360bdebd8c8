test "editing after going back starts a branch, and keeps the old one" {
  var history = History.new()
  history.make(:insert(0, "C"))
  history.make(:insert(1, "D"))
  history.make(:replace(0, "C", "C#"))
  history.go_to(1)
  expect history.measures == ["C"]

  history.make(:delete(0, "C"))
  expect history.current == 4 and history.measures.is_empty()
  expect history.score_at(3) == ["C#", "D"]

  history.go_to(3)
  expect history.measures == ["C#", "D"]
  history.go_to(root)
  expect history.measures.is_empty()
}

test "a state that was never made and an edit that doesn't fit are refused" {
  var history = History.new()
  expect history.go_to(1) fails :no_state(1)
  expect history.score_at(1) fails :no_state(1)
  expect history.make(:delete(0, "C")) fails :misfit

  taken = Box.of(edits.Take { was: [], passage: ["C"], source: 1, from: 0 })
  expect history.make(:take_passage(0, taken)) fails :no_state(1)
}

// States 2 and 4 follow 1, and 3 follows 2.
fn forked() -> History {
  var history = History.new()
  history.make(:insert(0, "C"))
  history.make(:insert(1, "D"))
  history.make(:delete(0, "C"))
  history.name("draft")
  history.go_to(1)
  history.make(:replace(0, "C", "E"))
  history
}

test "a snapshot restores the same history, and pruned numbers stay used" {
  var history = forked()
  history.go_to(2)
  history.keep_only([])
  var restored = restore(history.snapshot())
  expect restored.is_same_as(history) and not restored.is_same_as(forked())
  expect restored.measures == ["C", "D"] and restored.score_at(restored.edition("draft")) == ["D"]

  restored.make(:insert(0, "F"))
  expect restored.current == 5
}

type Flaw =
  | orphan
  | repeat
  | misfit
  | lost_current
  | lost_edition
  | reused_number
  | future_visit
  | moved_since
  | current_not_visited
  | overflow

test "a snapshot that contradicts itself is refused" {
  var snapshot = forked().snapshot()
  match each(Flaw.all) {
    :orphan => snapshot.states[1].parent_step += 1
    :repeat => snapshot.states.push(SavedState {
      id_step: 0,
      parent_step: 0,
      visited_step: 0,
      change: :insert(0, "C"),
    })
    :misfit => snapshot.states[1].change = :delete(0, "B")
    :lost_current => snapshot.current = 9
    :lost_edition => snapshot.editions["draft"] = 9
    :reused_number => snapshot.next_id = 4
    :future_visit => snapshot.clock = 1
    :moved_since => snapshot.clock += 1
    :current_not_visited => snapshot.current = 2
    :overflow => snapshot.states[1].id_step = Int.max_value()
  }

  expect restore(snapshot) fails Inconsistent {}
}

type Difference = clock | next_id | visit | parent | change | extra_state | name | named_state

test "each single difference between two histories is noticed" {
  var history = History.new()
  history.make(:insert(0, "C"))
  history.make(:replace(0, "C", "C"))
  history.make(:insert(1, "D"))
  history.go_to(1)
  history.name("draft")
  history.go_to(root)

  var snapshot = history.snapshot()
  match each(Difference.all) {
    :clock => snapshot.clock += 1
    :next_id => snapshot.next_id += 1
    :visit => snapshot.states[2].visited_step -= 1
    :parent => snapshot.states[2].parent_step -= 1
    :change => snapshot.states[2].change = :insert(1, "E")
    :extra_state => _ = snapshot.states.pop()
    :name => snapshot.editions = Map.of_pairs([("final", 1)])
    :named_state => snapshot.editions["draft"] = 2
  }

  other = restore(snapshot)
  expect not history.is_same_as(other) and not other.is_same_as(history)
}
