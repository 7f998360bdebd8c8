import random

// The most measures that can match, by the textbook table.
fn most_matches(current: [Text], source: [Text]) -> Int {
  var above = List.filled(source.size + 1, 0)
  for ours in current {
    var row: List<Int> = [0]
    for at, theirs in source {
      row.push(if ours == theirs { above[at] + 1 } else { max(row[at], above[at + 1]) })
    }

    above = row
  }

  above[source.size]
}

fn check_longest(current: [Text], source: [Text]) {
  pairs = longest(current, source)
  expect pairs.size == most_matches(current, source)
  expect pairs.all(pair => current[pair.current] == source[pair.source])
  for at in 1..pairs.size {
    expect pairs[at - 1].current < pairs[at].current and pairs[at - 1].source < pairs[at].source
  }
}

fn all_scores(texts: [Text], max_size: Int) -> List<List<Text>> {
  var scores: List<List<Text>> = [[]]
  if max_size == 0 { return scores }
  for shorter in all_scores(texts, max_size - 1) {
    for text in texts { scores.push(shorter + [text]) }
  }

  scores
}

test "every two short scores get as many matches as can be" {
  set_time_limit(120s)
  scores = if each(true, false) {
    all_scores(["A", "B"], 7)
  } else {
    all_scores(["A", "B", "C"], 5)
  }

  for current in scores {
    for source in scores { check_longest(current, source) }
  }
}

fn random_score(edit rng: random.Rng, size: Int, variety: Int) -> List<Text> {
  List.filled_by(size, _ => "m{rng.below(variety)}")
}

test "longer scores of any two sizes get as many matches as can be" (seed: u64) {
  var rng = random.new(seed)
  current = random_score(edit rng, rng.below(100), 1 + rng.below(30))
  source = random_score(edit rng, rng.below(100), 1 + rng.below(30))
  check_longest(current, source)
}

test "scores with over 1,000 differences get as many matches as can be" {
  var rng = random.new(1)
  variety = each(8, 1000)
  current = random_score(edit rng, 1500, variety)
  source = random_score(edit rng, 1200, variety)
  expect current.size + source.size - 2 * most_matches(current, source) > 1000
  check_longest(current, source)
}

expect longest(["a", "A ", "\u{e9}", "A\nB"], ["A", "e\u{301}", "B"]).is_empty()
