// What the search's claims mean. A path is a list of edges whose class i is
// `edges[i]..edges[i + 1]`, and a division is a path that covers all the keys. Nothing here is
// compiled.

part proofs/legend, proofs/paths, proofs/spans

import ./costs { Costs }
import ./cuts { Cuts }
import ./meaning { Span }
import ./placing { Marks, Placement }
import ./ruling { Rules, is_allowed }
import ./sizes { Limits }
import ./tally { Tally }

// Says that the edges cover the first keys, with classes that the rules allow.
pub spec fn is_path(tally: Tally, rules: Rules, edges: [Int]) -> Bool {
  edges.first() == 0
    and every i in 1..edges.size { is_allowed(tally, rules, edges[i - 1], edges[i]) }
}

pub spec fn is_division(tally: Tally, rules: Rules, edges: [Int]) -> Bool {
  is_path(tally, rules, edges) and edges.last() == tally.keys.size
}

// What a path's classes cost together, multiplied by `costs.unit()`.
pub spec fn cost(costs: Costs, edges: [Int]) -> Int {
  opaque

  claim if edges.size < 2 { result == 0 }

  if edges.size < 2 { return 0 }
  cost(costs, edges[..edges.size - 1]) + costs.of(edges[edges.size - 2], edges[edges.size - 1])
}

// Says that our path costs less, or as much with the lower edge at the last place where they
// differ.
pub spec fn wins(costs: Costs, ours: [Int], theirs: [Int]) -> Bool {
  cost(costs, ours) < cost(costs, theirs)
    or (cost(costs, ours) == cost(costs, theirs)
      and ours.size == theirs.size
      and every i in 0..ours.size {
        ours[i] <= theirs[i] or any j in i + 1..ours.size { ours[j] != theirs[j] }
      })
}

// Says that this path wins against every other that has as many classes and covers the same keys.
pub spec fn is_cheapest(costs: Costs, rules: Rules, edges: [Int]) -> Bool {
  opaque

  claim if result { is_path(costs.tally, rules, edges) }

  is_path(costs.tally, rules, edges) and every rival: List<Int> {
    if is_path(costs.tally, rules, rival)
        and rival.size == edges.size
        and rival.last() == edges.last() {
      wins(costs, edges, rival)
    }
  }
}

// Says that the edges and the spans describe the same classes.
pub spec fn has_spans(tally: Tally, edges: [Int], spans: [Span]) -> Bool {
  edges.size == spans.size + 1 and every i, span in spans {
    0 <= edges[i] < edges[i + 1] <= tally.keys.size
      and span.low == tally.keys[edges[i]]
      and span.high == tally.keys[edges[i + 1] - 1]
  }
}

// Says that `found` has a division for each number of classes in `fewest..=most` that has one.
pub spec fn has_every_count(
  tally: Tally,
  rules: Rules,
  found: [List<Int>],
  fewest: Int,
  most: Int,
) -> Bool {
  opaque

  every rival: List<Int> {
    if is_division(tally, rules, rival) and fewest <= rival.size - 1 <= most {
      any edges in found { edges.size == rival.size }
    }
  }
}

// Says that `ends` has each place where a path of `count` classes can end, if it leaves room for a
// division into `fewest..=most` classes.
pub spec fn has_every_end(
  tally: Tally,
  rules: Rules,
  ends: [Int],
  count: Int,
  fewest: Int,
  most: Int,
) -> Bool {
  opaque

  every rival: List<Int> {
    if is_path(tally, rules, rival)
        and rival.size == count + 1
        and rules.cuts.leaves_room(rival[count], fewest - count, most - count) {
      ends.has(rival[count])
    }
  }
}

// Says that `ends` has each place in `first..=last` where a class from one of `starts` can end.
pub spec fn has_every_next_end(
  tally: Tally,
  rules: Rules,
  starts: [Int],
  ends: [Int],
  first: Int,
  last: Int,
) -> Bool {
  every end in first..=last {
    ends.has(end) or every start in starts { not is_allowed(tally, rules, start, end) }
  }
}
