// Lemmas about paths, and about which numbers of classes the rules allow.

part of paths

pub proof fn path_has_prefix(tally: Tally, rules: Rules, edges: [Int], count: Int) {
  require is_path(tally, rules, edges), 0 <= count < edges.size
  claim is_path(tally, rules, edges[..count + 1])
  claim count <= edges[count] <= edges[edges.size - 1] - (edges.size - 1 - count)
}

pub proof fn cost_grows(costs: Costs, edges: [Int], count: Int) {
  require 0 < count < edges.size
  claim cost(costs, edges[..count + 1])
    == cost(costs, edges[..count]) + costs.of(edges[count - 1], edges[count])
}

pub proof fn cheapest_wins(costs: Costs, rules: Rules, edges: [Int], rival: [Int]) {
  require is_cheapest(costs, rules, edges), is_path(costs.tally, rules, rival)
  require rival.size == edges.size, rival.last() == edges.last()
  claim wins(costs, edges, rival)

  unfold is_cheapest(costs, rules, edges)
}

// Each class of a path takes an open edge, and at most one pinned one.
pub proof fn path_uses_cuts(tally: Tally, rules: Rules, edges: [Int], from: Int, to: Int) {
  require is_path(tally, rules, edges), 0 <= from <= to < edges.size
  decreases to

  spec (cuts, start, end) = (rules.cuts, edges[from], edges[to])
  claim 0 <= start <= end <= cuts.key_count()
  claim cuts.pinned_after[start] - cuts.pinned_after[end]
    <= to - from
    <= cuts.open_after[start] - cuts.open_after[end]

  if from < to { path_uses_cuts(tally, rules, edges, from, to - 1) }
}

// A rival's first `count` classes are a path too, so `ends` has the place where they end.
pub proof fn prefix_ends_in(
  tally: Tally,
  rules: Rules,
  ends: [Int],
  count: Int,
  fewest: Int,
  most: Int,
  rival: [Int],
) {
  spec last = rival.size - 1

  require has_every_end(tally, rules, ends, count, fewest, most)
  require is_path(tally, rules, rival), 0 <= count <= last
  require rules.cuts.leaves_room(rival[last], fewest - last, most - last)

  claim ends.has(rival[count])

  path_has_prefix(tally, rules, rival, count)
  path_uses_cuts(tally, rules, rival, count, last)
}

pub proof fn ends_grow(
  tally: Tally,
  rules: Rules,
  starts: [Int],
  ends: [Int],
  count: Int,
  fewest: Int,
  most: Int,
  first: Int,
  last: Int,
) {
  require count > 0, has_every_end(tally, rules, starts, count - 1, fewest, most)
  require every end in 0..=rules.cuts.key_count() {
    if rules.cuts.leaves_room(end, fewest - count, most - count) { first <= end <= last }
  }

  require has_every_next_end(tally, rules, starts, ends, first, last)
  claim has_every_end(tally, rules, ends, count, fewest, most)

  prove every rival: List<Int> {
    if is_path(tally, rules, rival)
        and rival.size == count + 1
        and rules.cuts.leaves_room(rival[count], fewest - count, most - count) {
      ends.has(rival[count])
    }
  } by {
    prefix_ends_in(tally, rules, starts, count - 1, fewest, most, rival)
  }
}

// If no path of `count` classes leaves room for the rest, there's no division with more.
pub proof fn counts_run_out(
  tally: Tally,
  rules: Rules,
  found: [List<Int>],
  fewest: Int,
  count: Int,
  most: Int,
) {
  require 1 <= count <= most, rules.cuts.key_count() == tally.keys.size
  require has_every_count(tally, rules, found, fewest, count - 1)
  require has_every_end(tally, rules, [], count, fewest, most)
  claim has_every_count(tally, rules, found, fewest, most)

  prove every rival: List<Int> {
    if is_division(tally, rules, rival) and fewest <= rival.size - 1 <= most { rival.size <= count }
  } by {
    if rival.size > count { prefix_ends_in(tally, rules, [], count, fewest, most, rival) }
  }
}

pub proof fn counts_grow(
  tally: Tally,
  rules: Rules,
  before: [List<Int>],
  found: [List<Int>],
  fewest: Int,
  ends: [Int],
  count: Int,
  most: Int,
) {
  require 1 <= count <= most, rules.cuts.key_count() == tally.keys.size, before.is_prefix_of(found)
  require has_every_count(tally, rules, before, fewest, count - 1)
  require has_every_end(tally, rules, ends, count, fewest, most)
  require not ends.has(tally.keys.size) or (found.last() is some(edges) and edges.size == count + 1)
  claim has_every_count(tally, rules, found, fewest, count)
}

// If two numbers of classes are possible, so is each between.
pub proof fn counts_are_consecutive(
  tally: Tally,
  rules: Rules,
  found: [List<Int>],
  fewest: Int,
  most: Int,
) {
  require has_every_count(tally, rules, found, fewest, most)
  require every edges in found {
    fewest <= edges.size - 1 <= most and is_division(tally, rules, edges)
  }

  require every j in 0..found.size {
    every i in 0..j { found[i].size < found[j].size }
  }

  require 1 <= fewest, most <= tally.keys.size
  claim every i in 1..found.size { found[i].size == found[i - 1].size + 1 } by {
    splice_adds_class(tally, rules, found[i - 1], found[i], 0)
  }
}

// Follows the division with more classes until one of them lies within a class of the other, and
// then follows the other.
spec fn spliced(fewer: [Int], more: [Int], at: Int) -> [Int] {
  decreases max(fewer.size - at, 0)

  if at < 0 or at + 1 >= fewer.size or at + 2 >= more.size { return [] }
  if more[at + 2] <= fewer[at + 1] {
    more[..at + 2] + fewer[at + 1..]
  } else {
    spliced(fewer, more, at + 1)
  }
}

proof fn splice_adds_class(tally: Tally, rules: Rules, fewer: [Int], more: [Int], at: Int) {
  require is_division(tally, rules, fewer), is_division(tally, rules, more)
  require 0 <= at, at + 1 < fewer.size < more.size, fewer[at] <= more[at + 1]
  decreases fewer.size - at
  claim is_division(tally, rules, spliced(fewer, more, at))
  claim spliced(fewer, more, at).size == fewer.size + 1

  if more[at + 2] <= fewer[at + 1] {
    // The one new class is between two allowed ones in size.
    ruling.allows_between(tally, rules, fewer[at], more[at + 1], more[at + 2], fewer[at + 1])
  } else {
    splice_adds_class(tally, rules, fewer, more, at + 1)
  }
}
