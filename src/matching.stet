// Matches up as many measures of two scores as can be, in order.
//
// This is Myers's search, in its form that needs only linear space. The library's `diff` won't do,
// since it may miss the best answer once there are over 500 changes.

// A position in each score, counting from 0.
pub data Pair { current: Size, source: Size }

pub fn longest(current: [Text], source: [Text]) -> List<Pair> {
  in_source = Set.of(source)
  var codes = Map<Text, Int>()
  for at, measure in current {
    if in_source.has(measure) { codes[measure] = at }
  }

  (ours, theirs) = (candidates(current, codes), candidates(source, codes))
  var pairs = List<Pair>()
  add_matches(edit pairs, ours.codes, theirs.codes, Pair { current: 0, source: 0 })
  pairs.map(pair => Pair {
    current: ours.positions[pair.current],
    source: theirs.positions[pair.source],
  })
}

// The measures of one score whose text is in both. No others can match, so the search skips them.
// Each text has a code, so that a long one is as quick to compare as a short one.
data Candidates { positions: List<Size> = [], codes: List<Int> = [] }

fn candidates(score: [Text], codes: Map<Text, Int>) -> Candidates {
  var found = Candidates {}
  for at, measure in score {
    code = codes.get(measure) else continue
    found.positions.push(at)
    found.codes.push(code)
  }

  found
}

fn Pair.moved(self, current: Int, source: Int) -> Pair {
  Pair { current: @current + current, source: @source + source }
}

// The two parts begin at `start`. Each split halves their differences, so the recursion is shallow.
fn add_matches(edit pairs: List<Pair>, current: [Int], source: [Int], start: Pair) {
  shorter = min(current.size, source.size)
  var prefix = 0, suffix = 0
  while prefix < shorter and current[prefix] == source[prefix] { prefix += 1 }
  while prefix + suffix < shorter
      and current[current.size - 1 - suffix] == source[source.size - 1 - suffix] {
    suffix += 1
  }

  for at in 0..prefix { pairs.push(start.moved(at, at)) }

  // What's left differs at both ends, so each half has a difference, and is smaller than the whole.
  (ours, theirs) = (current[prefix..current.size - suffix], source[prefix..source.size - suffix])
  if not ours.is_empty() and not theirs.is_empty() {
    (x, y) = midpoint(ours, theirs)
    add_matches(edit pairs, ours[..x], theirs[..y], start.moved(prefix, prefix))
    add_matches(edit pairs, ours[x..], theirs[y..], start.moved(prefix + x, prefix + y))
  }

  end = start.moved(current.size - suffix, source.size - suffix)
  for at in 0..suffix { pairs.push(end.moved(at, at)) }
}

// Where to split each list so that no match is lost, with half of the differences on each side.
// Searches from the two ends take turns to allow one more difference, until they meet.
fn midpoint(current: [Int], source: [Int]) -> (Int, Int) {
  (width, height) = (current.size, source.size)
  var forward = Search(width, height), backward = Search(width, height)
  loop {
    if forward.advance(backward, (x, y) => current[x] == source[y]) is some(point) { return point }
    met = backward.advance(forward, (x, y) => current[width - 1 - x] == source[height - 1 - y])
    if met is some((x, y)) { return (width - x, height - y) }
  }
}

// The point (x, y) has passed x items of one list and y of the other. It's on the diagonal x - y,
// so a match moves along a diagonal, and a difference steps onto the next.
type Search {
  width: Size,
  height: Size,
  rounds: Size = 0,
  furthest: List<Int>,  // the greatest x on each diagonal, with a spare diagonal at each end
}

const unreached = -1

fn Search.new(width: Size, height: Size) -> Search {
  Search { width, height, furthest: List.filled(width + height + 3, unreached) }
}

fn Search.slot(self, diagonal: Int) -> Int { diagonal + @height + 1 }

// Goes as far as it can with one difference for each earlier round. Returns a point that the
// opposite search has reached too, if there is one.
fn Search.advance(edit self, opposite: Search, is_match: fn(Int, Int) -> Bool) -> (Int, Int)? {
  // Neither list has more differences than items.
  lowest = max(-@rounds, @rounds - 2 * @height)
  highest = min(@rounds, 2 * @width - @rounds)
  @rounds += 1
  for diagonal in lowest..=highest by 2 {
    slot = @slot(diagonal)
    end = min(@width, @height + diagonal)
    var x = min(max(@furthest[slot - 1] + 1, @furthest[slot + 1]), end)
    while x < end and is_match(x, x - diagonal) { x += 1 }
    @furthest[slot] = x
    if x + opposite.furthest[@slot(@width - @height - diagonal)] >= @width {
      return (x, x - diagonal)
    }
  }

  none
}
