// The places where the current score differs from a source's.
import ./matching { Pair }
import ./ranges { Place, Range }

// A place is known by the command that would make it match.
pub type Difference = take_passage(Range, Place) | delete(Range)

// The score after that command, or none if it would be refused.
spec fn after_one(difference: Difference, score: [Text], source: [Text]) -> [Text]? {
  match difference {
    :take_passage(range, place) => ranges.after_take(score, range, source, place)
    :delete(range) => ranges.after_delete(score, range)
  }
}

// The same for all of them, from the last to the first.
spec fn after_all(differences: [Difference], score: [Text], source: [Text]) -> [Text]? {
  last = differences.last() else return score
  after_all(differences[..differences.size - 1], try after_one(last, score, source), source)
}

spec fn Difference.place(self) -> Place {
  match self {
    :take_passage(_, place) => place
    :delete(range) => :over(range)
  }
}

// They're in order, with a measure between each and the next.
spec fn are_apart(differences: [Difference]) -> Bool {
  every i in 1..differences.size {
    differences[i - 1].place().end() < differences[i].place().start()
  }
}

pub fn list(current: [Text], source: [Text]) -> List<Difference> {
  claim after_all(result, current, source) == source
  claim are_apart(result)

  around(matching.longest(current, source), current, source)
}

// What's left between the matches. Their search isn't proved, so they're checked here.
fn around(pairs: [Pair], current: [Text], source: [Text]) -> List<Difference> {
  claim after_all(result, current, source) == source
  claim are_apart(result)

  var found = List<Difference>(), next = Pair { current: 0, source: 0 }
  for pair in pairs {
    invariant after_all(found, current[..next.current] + source[next.source..], source) == source
    invariant if found.last() is some(last) { last.place().end() < next.current }

    is_in_order = pair.current >= next.current and pair.source >= next.source
    if not is_in_order or current[pair.current] != source[pair.source] {
      panic("matches are in order, and have the same text")
    }

    if between(next, pair) is some(difference) { found.push(difference) }
    next = Pair { current: pair.current + 1, source: pair.source + 1 }
  }

  end = Pair { current: current.size, source: source.size }
  if between(next, end) is some(difference) { found.push(difference) }
  found
}

fn between(start: Pair, end: Pair) -> Difference? {
  place = Place.between(start.current, end.current)
  if start.source < end.source {
    return :take_passage(Range.between(start.source, end.source), place)
  }

  if place is :over(range) { :delete(range) } else { none }
}

expect list(["A", "B"], ["A", "B"]).is_empty()
expect list(["A", "B"], []) == [:delete(Range.between(0, 2))]
expect list(["A"], ["A", "B"]) == [:take_passage(Range.between(1, 2), :before(2))]
expect list(["X"], ["A", "B"]) == [:take_passage(Range.between(0, 2), :over(Range.between(0, 1)))]
