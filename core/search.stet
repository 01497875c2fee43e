// Finds the cheapest division by dynamic programming, adding one class at a time.
//
// Each measure obeys the quadrangle inequality: for a <= b < c <= d, the classes a..c and b..d
// together cost no more than a..d and b..c. So when the last class ends later, its best start is
// never earlier, and a layer over n keys takes n log n comparisons and not n^2. Size limits keep
// that true, since if they allow a..d and b..c, they allow the other two.

import big { Integer }
import ./bounds { Bounds }
import ./costs { Cost, Costs }
import ./sizes { Limits, is_too_large, is_too_small }
import ./tally { Tally }

// Layer c has a row for each prefix of the keys that can be divided into c classes. The cheapest
// division of the first `ends[row]` keys adds a class to row `parents[row]` of the layer before.
data Layer { ends: List<Int>, parents: List<Int> } where ends.size == parents.size

// The rows `first..=last` of a layer, which a new class may follow.
data Window { first: Int, last: Int } where first <= last

// Returns the edges of the cheapest division for each number of classes in `fewest..=most` that the
// limits allow. Class i is `edges[i]..edges[i + 1]`.
pub fn cheapest_edges(costs: Costs, limits: Limits, fewest: Int, most: Int) -> List<List<Int>> {
  require 1 <= fewest <= most <= costs.tally.keys.size

  size = costs.tally.keys.size
  var layers: List<Layer> = [Layer { ends: [0], parents: [0] }], found = List<List<Int>>()
  var scores: List<Bounds> = [Bounds.exactly(0)]  // The sum for each row of the last layer.
  for count in 1..=most {
    // The final layer has to reach the last key. Others leave a key for each class that must
    // follow.
    first_end = if count == most { size } else { count }
    last_end = size - max(fewest - count, 0)
    starts = layers[count - 1].ends
    (ends, windows) = reachable_ends(costs.tally, limits, starts, first_end, last_end)
    furthest = ends.last() else break

    (parents, next_scores) = choose_parents(costs, layers, scores, ends, windows)
    layers.push(Layer { ends, parents })
    scores = next_scores
    if furthest == size { found.push(trace_edges(layers)) }
  }

  found
}

// Returns the places in `first_end..=last_end` where one more class can end, each with its window.
fn reachable_ends(
  tally: Tally,
  limits: Limits,
  starts: [Int],
  first_end: Int,
  last_end: Int,
) -> (List<Int>, List<Window>) {
  var ends = List<Int>(), windows = List<Window>(), first = 0, next = 0
  for end in first_end..=last_end {
    while next < starts.size and not is_too_small(tally, limits, starts[next], end) { next += 1 }
    while first < next and is_too_large(tally, limits, starts[first], end) { first += 1 }
    if first < next {
      ends.push(end)
      windows.push(Window { first, last: next - 1 })
    }
  }

  (ends, windows)
}

// Returns the best parent for each end, and the score that it leads to. Each pass solves the rows
// halfway between those that are solved, and looks only between their parents.
fn choose_parents(
  costs: Costs,
  layers: [Layer],
  scores: [Bounds],
  ends: [Int],
  windows: [Window],
) -> (List<Int>, List<Bounds>) {
  var parents = List.filled(ends.size, 0), next_scores = List.filled(ends.size, Bounds.exactly(0))
  for pass in reverse 0..ends.size.bit_width() {
    gap = 1 << pass
    for row in gap - 1..ends.size by 2 * gap {
      var first = windows[row].first, last = windows[row].last
      if row >= gap { first = max(first, parents[row - gap]) }
      if row + gap < ends.size { last = min(last, parents[row + gap]) }
      window = Window { first, last }
      (parents[row], next_scores[row]) = choose_parent(costs, layers, scores, ends[row], window)
    }
  }

  (parents, next_scores)
}

// Returns the row that's cheapest to extend to `end`, and the score that gives. The first wins a
// tie.
fn choose_parent(
  costs: Costs,
  layers: [Layer],
  scores: [Bounds],
  end: Int,
  window: Window,
) -> (Int, Bounds) {
  starts = layers[layers.size - 1].ends
  var best = window.first, best_score = scores[best].add(costs.score(starts[best], end))
  for row in window.first + 1..=window.last {
    score = scores[row].add(costs.score(starts[row], end))
    is_better = score.is_less(best_score) else is_cheaper(costs, layers, end, row, best)
    if is_better { (best, best_score) = (row, score) }
  }

  (best, best_score)
}

// Says exactly whether extending `row` of the last layer to `end` costs less than extending
// `rival`. It follows both divisions back until they meet, since the rest is the same in both.
fn is_cheaper(costs: Costs, layers: [Layer], end: Int, row: Int, rival: Int) -> Bool {
  var balance = Balance { numerator: Integer.from_int(0), denominator: Integer.from_int(1) }
  var ours = row, theirs = rival, our_end = end, their_end = end
  for layer in reverse layers {
    our_start = layer.ends[ours]
    their_start = layer.ends[theirs]
    balance.weigh(costs.exact(our_start, our_end), costs.exact(their_start, their_end))
    if ours == theirs { break }

    (ours, our_end) = (layer.parents[ours], our_start)
    (theirs, their_end) = (layer.parents[theirs], their_start)
  }

  balance.numerator.negative
}

// A running difference of costs. Only its sign is needed, so it's never reduced.
data Balance { numerator: Integer, denominator: Integer }

// Adds `ours - theirs`.
fn Balance.weigh(edit self, ours: Cost, theirs: Cost) {
  difference =
    ours.numerator.mul_int(theirs.denominator).sub(theirs.numerator.mul_int(ours.denominator))
  denominator = Integer.from_i128(i128(ours.denominator) * theirs.denominator)
  @numerator = @numerator.mul(denominator).add(difference.mul(@denominator))
  @denominator = @denominator.mul(denominator)
}

// Returns the edges of the division in the last row of the last layer.
fn trace_edges(layers: [Layer]) -> List<Int> {
  var edges = List<Int>(), row = layers[layers.size - 1].ends.size - 1
  for layer in reverse layers {
    edges.push(layer.ends[row])
    row = layer.parents[row]
  }

  edges.reversed()
}
