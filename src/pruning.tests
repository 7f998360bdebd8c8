import ./history { root }

// Adds a line of edits below a state.
fn grow(edit history: History, from: StateId, count: Int) {
  history.go_to(from)
  for _ in 0..count { history.make(:insert(0, "m{history.next_id}")) }
}

fn left_after(take history: History, max_age: Size) -> List<StateId> {
  prune(edit history, max_age)
  history.states.keys().sorted()
}

test "a branch goes once it's older than the limit" {
  var history = History.new()
  grow(edit history, root, 3)
  grow(edit history, 1, 2)  // Three moves have been made since state 3.
  expect left_after(history, 3) == [1, 2, 3, 4, 5]
  expect left_after(history, 2) == [1, 4, 5]
}

test "a visit to the start of a branch keeps it to its end" {
  var history = History.new()
  grow(edit history, root, 3)
  grow(edit history, root, 2)
  history.go_to(1)
  history.go_to(5)
  expect left_after(history, 1) == [1, 2, 3, 4, 5]
}

test "what redo would bring back is never old" {
  var history = History.new()
  grow(edit history, root, 1)
  grow(edit history, root, 2)
  history.go_to(root)
  expect left_after(history, 0) == [2, 3]
}

test "an old branch stays as far as its last edition" {
  var history = History.new()
  grow(edit history, root, 2)
  history.name("draft")
  grow(edit history, 2, 2)
  grow(edit history, root, 1)
  expect left_after(history, 0) == [1, 2, 5]

  history.unname("draft")
  expect left_after(history, 0) == [5]
}

expect left_after(History.new(), 0).is_empty()
