// What the search needs to know about costs.

part of costs

pub proof fn Costs.quadrangle(self, a: Int, b: Int, c: Int, d: Int) {
  require 0 <= a <= b < c <= d <= @tally.keys.size
  claim @of(a, c) + @of(b, d) <= @of(a, d) + @of(b, c)

  keys = @tally.keys
  meaning.quadrangle(@tally.source, @chosen_measure(), keys[a], keys[b], keys[c - 1], keys[d - 1])
}

pub proof fn Costs.scores_fit(self, first: Bounds, last: Bounds, start: Int, end: Int, cost: Int) {
  require @is_score(first, 0, start, cost), @is_score(last, start, end, @of(start, end))
  claim first.can_add(last)

  if @measure is :mean(sums) { sums.sum_fits(@tally, first, last, start, end) }
}

pub proof fn Costs.scores_add(
  self,
  first: Bounds,
  last: Bounds,
  sum: Bounds,
  start: Int,
  end: Int,
  first_cost: Int,
  last_cost: Int,
) {
  require @is_score(first, 0, start, first_cost), @is_score(last, start, end, last_cost)
  require sum.low == first.low + last.low, sum.high == first.high + last.high
  claim @is_score(sum, 0, end, first_cost + last_cost)
}

pub proof fn Costs.scores_compare(
  self,
  ours: Bounds,
  theirs: Bounds,
  end: Int,
  our_cost: Int,
  their_cost: Int,
) {
  require @is_score(ours, 0, end, our_cost), @is_score(theirs, 0, end, their_cost)
  claim if ours.is_less(theirs) is some(is_less) { is_less == (our_cost < their_cost) }

  unfold @is_score(ours, 0, end, our_cost)
  if @measure is :mean(sums) { sums.score_follows_cost(@tally, end, our_cost, their_cost) }
}
