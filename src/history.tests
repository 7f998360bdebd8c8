test "editing after going back starts a branch, and keeps the old one" {
  var history = History.new()
  history.make(:insert(0, "C"))
  history.make(:insert(1, "D"))
  history.make(:replace(0, "C", "C#"))
  history.go_to(1)
  expect history.measures == ["C"]

  history.make(:delete(0, "C"))
  expect history.current == 4 and history.measures.is_empty()
  expect history.score_at(3) == ["C#", "D"]

  history.go_to(3)
  expect history.measures == ["C#", "D"]
  history.go_to(root)
  expect history.measures.is_empty()
}

test "a state that was never made and an edit that doesn't fit are refused" {
  var history = History.new()
  expect history.go_to(1) fails :no_state(1)
  expect history.score_at(1) fails :no_state(1)
  expect history.make(:delete(0, "C")) fails :misfit
}
