// What the search needs to know about costs.

part of costs

pub proof fn Costs.quadrangle(self, a: Int, b: Int, c: Int, d: Int) {
  require 0 <= a <= b < c <= d <= @tally.keys.size
  claim @of(a, c) + @of(b, d) <= @of(a, d) + @of(b, c)

  keys = @tally.keys
  meaning.quadrangle(@tally.source, @chosen_measure(), keys[a], keys[b], keys[c - 1], keys[d - 1])
}

pub proof fn Costs.scores_add(
  self,
  first: Score,
  last: Score,
  sum: Score,
  start: Int,
  end: Int,
  first_cost: Int,
  last_cost: Int,
  count: Int,
) {
  require @is_score(first, 0, start, first_cost, count), @is_score(last, start, end, last_cost, 1)
  require sum.ticks() == first.ticks() + last.ticks()
  require if first.fraction == 0 { sum.fraction == last.fraction }
  claim @is_score(sum, 0, end, first_cost + last_cost, count + 1)
  claim @shortfall(sum, 0, end, first_cost + last_cost)
    == @shortfall(first, 0, start, first_cost) + @shortfall(last, start, end, last_cost)
}

// Scores compare as costs do, if they're further apart than rounding can make them, or if it took
// as much from each.
pub proof fn Costs.scores_compare(
  self,
  ours: Score,
  theirs: Score,
  end: Int,
  our_cost: Int,
  their_cost: Int,
  count: Int,
) {
  require @is_score(ours, 0, end, our_cost, count), @is_score(theirs, 0, end, their_cost, count)

  spec lead = ours.ticks() - theirs.ticks()
  spec is_even = @shortfall(ours, 0, end, our_cost) == @shortfall(theirs, 0, end, their_cost)
  claim if is_even or not -count <= lead <= count { (lead > 0) == (our_cost < their_cost) }

  scaling_keeps_order(lead, count, @unit())
}
