fn check_both_ways(made: Edit, before: List<Text>, after: List<Text>) {
  var score = copy before
  if not made.can_apply(score) { panic("the edit should fit") }
  made.apply(edit score)
  expect score == after
  made.revert(edit score, proof_only(before))
  expect score == before
}

fn take_edit(at: Size, was: List<Text>, passage: Passage) -> Edit {
  :take_passage(at, Box.of(Take { was, passage, source: 1, from: 0 }))
}

test "each kind of edit can be made and taken back" {
  check_both_ways(:insert(0, "C"), [], ["C"])
  check_both_ways(:insert(1, "D"), ["C", "E"], ["C", "D", "E"])
  check_both_ways(:insert(2, ""), ["C", "E"], ["C", "E", ""])
  check_both_ways(:replace(1, "E", "Eb"), ["C", "E", "G"], ["C", "Eb", "G"])
  check_both_ways(:delete(0, "C"), ["C", "E"], ["E"])
  check_both_ways(:delete_range(1, ["D", "E"]), ["C", "D", "E", "F"], ["C", "F"])
  check_both_ways(take_edit(1, [], ["D", "E"]), ["C"], ["C", "D", "E"])
  check_both_ways(take_edit(0, ["C", "D"], ["G"]), ["C", "D", "E"], ["G", "E"])
}

test "an edit doesn't fit past the end, or where the text differs" {
  score: List<Text> = ["C"]
  expect not Edit.insert(2, "D").can_apply(score)
  expect not Edit.replace(1, "C", "D").can_apply(score)
  expect not Edit.replace(0, "E", "D").can_apply(score)
  expect not Edit.delete(0, "E").can_apply(score)
  expect not Edit.delete_range(0, ["C", "D"]).can_apply(score)
  expect not Edit.delete_range(0, ["E"]).can_apply(score)
  expect not take_edit(2, [], ["D"]).can_apply(score)
  expect not take_edit(0, ["E"], ["D"]).can_apply(score)
}
