// Reversible edits to a score, which is a list of measures.

pub type Passage = List<Text> where it.size > 0

// An edit carries the text that it takes out, so it can be undone without the rest of the history.
// It carries what it puts in too, so a take doesn't need its source. `at` counts from 0.
pub type Edit =
  | insert(at: Size, text: Text)
  | replace(at: Size, was: Text, text: Text)
  | delete(at: Size, was: Text)
  | delete_range(at: Size, was: Passage)
  | take_passage(at: Size, taken: Box<Take>)  // boxed so that it doesn't make every Edit larger

// The passage began at `from` in the state `source`, which may since have been pruned.
pub data Take { was: List<Text>, passage: Passage, source: Size, from: Size }

// The state that a take visits.
pub fn Edit.source(self) -> Size? {
  if self is :take_passage(_, taken) { taken.source } else { none }
}

// The work of applying or reverting it, in measures.
pub fn Edit.weight(self) -> Int {
  match self {
    :insert(_, _) | :replace(_, _, _) | :delete(_, _) => 1
    :delete_range(_, was) => was.size
    :take_passage(_, taken) => max(taken.was.size, taken.passage.size)
  }
}

// Whether the edit names a place in this score, and is right about the text that it takes out.
pub spec fn fits(made: Edit, score: [Text]) -> Bool {
  match made {
    :insert(at, _) => at <= score.size
    :replace(at, was, _) | :delete(at, was) => at < score.size and score[at] == was
    :delete_range(at, was) => at + was.size <= score.size and score[at..at + was.size] == was
    :take_passage(at, taken) =>
      at + taken.was.size <= score.size and score[at..at + taken.was.size] == taken.was
  }
}

// The score after an edit.
pub spec fn edited(made: Edit, score: [Text]) -> [Text] {
  if not fits(made, score) { return score }
  match made {
    :insert(at, text) => score[..at] + [text] + score[at..]
    :replace(at, _, text) => score[..at] + [text] + score[at + 1..]
    :delete(at, _) => score[..at] + score[at + 1..]
    :delete_range(at, was) => score[..at] + score[at + was.size..]
    :take_passage(at, taken) => score[..at] + taken.passage + score[at + taken.was.size..]
  }
}

pub fn Edit.can_apply(self, score: [Text]) -> Bool {
  claim result == fits(self, score)

  match self {
    :insert(at, _) => at <= score.size
    :replace(at, was, _) | :delete(at, was) => at < score.size and score[at] == was
    :delete_range(at, was) => score.slice(at, at + was.size) == was
    :take_passage(at, taken) => score.slice(at, at + taken.was.size) == taken.was
  }
}

pub fn Edit.apply(self, edit score: List<Text>) {
  proved require fits(self, score)
  claim score == edited(self, old score)

  match self {
    :insert(at, text) => score.insert(at, text)
    :replace(at, _, text) => score[at] = text
    :delete(at, _) => _ = score.remove(at)
    :delete_range(at, was) => score.remove_range(at, at + was.size)
    :take_passage(at, taken) => score.replace_range(at, at + taken.was.size, taken.passage)
  }
}

// Takes the edit back. `before` is the score that it was applied to, which only the proof needs.
pub fn Edit.revert(self, edit score: List<Text>, before: ProofOnly<List<Text>>) {
  proved require fits(self, before) and score == edited(self, before)
  claim score == before

  match self {
    :insert(at, _) => _ = score.remove(at)
    :replace(at, was, _) => score[at] = was
    :delete(at, was) => score.insert(at, was)
    :delete_range(at, was) => score.replace_range(at, at, was)
    :take_passage(at, taken) => score.replace_range(at, at + taken.passage.size, taken.was)
  }
}
