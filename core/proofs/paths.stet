// Lemmas about which numbers of classes the limits allow.

part of paths

pub proof fn path_has_prefix(tally: Tally, limits: Limits, edges: [Int], count: Int) {
  require is_path(tally, limits, edges), 0 <= count < edges.size
  claim is_path(tally, limits, edges[..count + 1])
  claim count <= edges[count] <= edges[edges.size - 1] - (edges.size - 1 - count)

  prove every i in 0..edges.size { i <= edges[i] }
  prove every i in count..edges.size { edges[count] <= edges[i] - (i - count) }
}

pub proof fn cost_grows(costs: Costs, edges: [Int], count: Int) {
  require 0 < count < edges.size
  claim cost(costs, edges[..count + 1])
    == cost(costs, edges[..count]) + costs.of(edges[count - 1], edges[count])

  unfold cost(costs, edges[..count + 1])
  prove edges[..count + 1][..count] == edges[..count]
}

pub proof fn cheapest_wins(costs: Costs, limits: Limits, edges: [Int], rival: [Int]) {
  require is_cheapest(costs, limits, edges), is_path(costs.tally, limits, rival)
  require rival.size == edges.size, rival.last() == edges.last()
  claim wins(costs, edges, rival)

  path_has_prefix(costs.tally, limits, rival, 0)
  unfold is_cheapest(costs, limits, edges)
}

// Gives the path that `has_every_end` promises for a rival's first `count` classes.
pub proof fn prefix_ends_in(
  tally: Tally,
  limits: Limits,
  ends: [Int],
  count: Int,
  first: Int,
  last: Int,
  rival: [Int],
) {
  require has_every_end(tally, limits, ends, count, first, last)
  require is_path(tally, limits, rival), 0 <= count < rival.size, first <= rival[count] <= last
  claim ends.has(rival[count])

  path_has_prefix(tally, limits, rival, count)
  unfold has_every_end(tally, limits, ends, count, first, last)
  prefix = rival[..count + 1]
  prove prefix[count] == rival[count]
}

pub proof fn ends_grow(
  tally: Tally,
  limits: Limits,
  starts: [Int],
  ends: [Int],
  count: Int,
  last_start: Int,
  first: Int,
  last: Int,
) {
  require count > 0, last <= last_start + 1
  require has_every_end(tally, limits, starts, count - 1, count - 1, last_start)
  require has_every_step(tally, limits, starts, ends, first, last)
  claim has_every_end(tally, limits, ends, count, first, last)

  prove every rival: List<Int> {
    if is_path(tally, limits, rival) and rival.size == count + 1 and first <= rival[count] <= last {
      ends.has(rival[count])
    }
  } by {
    path_has_prefix(tally, limits, rival, count - 1)
    prefix_ends_in(tally, limits, starts, count - 1, count - 1, last_start, rival)
    prove is_allowed(tally, limits, rival[count - 1], rival[count])
  }
}

// If no path of `count` classes leaves room for the rest, there's no division with more.
pub proof fn counts_run_out(
  tally: Tally,
  limits: Limits,
  found: [List<Int>],
  fewest: Int,
  count: Int,
  most: Int,
  first: Int,
) {
  require 1 <= count <= most, first == if count == most { tally.keys.size } else { count }
  require has_every_count(tally, limits, found, fewest, count - 1)
  require has_every_end(tally, limits, [], count, first, tally.keys.size - max(fewest - count, 0))
  claim has_every_count(tally, limits, found, fewest, most)

  prove every rival: List<Int> {
    if is_division(tally, limits, rival) and fewest <= rival.size - 1 <= most {
      rival.size <= count
    }
  } by {
    if rival.size > count {
      path_has_prefix(tally, limits, rival, count)
      prefix_ends_in(
        tally,
        limits,
        [],
        count,
        first,
        tally.keys.size - max(fewest - count, 0),
        rival,
      )
    }
  }
}

pub proof fn counts_grow(
  tally: Tally,
  limits: Limits,
  before: [List<Int>],
  found: [List<Int>],
  fewest: Int,
  ends: [Int],
  count: Int,
  first: Int,
) {
  require count > 0, first <= tally.keys.size, before.is_prefix_of(found)
  require has_every_count(tally, limits, before, fewest, count - 1)
  require has_every_end(tally, limits, ends, count, first, tally.keys.size - max(fewest - count, 0))
  require not ends.has(tally.keys.size) or (found.last() is some(edges) and edges.size == count + 1)
  claim has_every_count(tally, limits, found, fewest, count)

  unfold has_every_count(tally, limits, before, fewest, count - 1)
  unfold has_every_end(tally, limits, ends, count, first, tally.keys.size - max(fewest - count, 0))
}

// If two numbers of classes are possible, so is each between.
pub proof fn counts_are_consecutive(
  tally: Tally,
  limits: Limits,
  found: [List<Int>],
  fewest: Int,
  most: Int,
) {
  require has_every_count(tally, limits, found, fewest, most)
  require every edges in found {
    fewest <= edges.size - 1 <= most and is_division(tally, limits, edges)
  }

  require every j in 0..found.size {
    every i in 0..j { found[i].size < found[j].size }
  }

  require 1 <= fewest, most <= tally.keys.size
  claim every i in 1..found.size { found[i].size == found[i - 1].size + 1 } by {
    between = spliced(found[i - 1], found[i], 0)
    splice_adds_class(tally, limits, found[i - 1], found[i], 0)
    has_count_of(tally, limits, found, fewest, most, between)
  }
}

pub proof fn has_count_of(
  tally: Tally,
  limits: Limits,
  found: [List<Int>],
  fewest: Int,
  most: Int,
  rival: [Int],
) {
  require has_every_count(tally, limits, found, fewest, most), most <= tally.keys.size
  require is_division(tally, limits, rival), fewest <= rival.size - 1 <= most
  claim any edges in found { edges.size == rival.size }

  unfold has_every_count(tally, limits, found, fewest, most)
}

// Follows the division with more classes until one of them lies within a class of the other, and
// then follows the other.
spec fn spliced(fewer: [Int], more: [Int], at: Int) -> [Int] {
  decreases max(fewer.size - at, 0)

  if at < 0 or at + 1 >= fewer.size or at + 2 >= more.size { return [] }
  if more[at + 2] <= fewer[at + 1] {
    more[..at + 2] + fewer[at + 1..]
  } else {
    spliced(fewer, more, at + 1)
  }
}

proof fn splice_adds_class(tally: Tally, limits: Limits, fewer: [Int], more: [Int], at: Int) {
  require is_division(tally, limits, fewer), is_division(tally, limits, more)
  require 0 <= at, at + 1 < fewer.size < more.size, fewer[at] <= more[at + 1]
  decreases fewer.size - at
  claim is_division(tally, limits, spliced(fewer, more, at))
  claim spliced(fewer, more, at).size == fewer.size + 1

  prove is_allowed(tally, limits, more[at + 1], more[at + 2])
  prove is_allowed(tally, limits, fewer[at], fewer[at + 1])

  if more[at + 2] <= fewer[at + 1] {
    sizes.allows_between(tally, limits, fewer[at], more[at + 1], more[at + 2], fewer[at + 1])
  } else {
    splice_adds_class(tally, limits, fewer, more, at + 1)
  }
}
