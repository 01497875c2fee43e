// What the search needs to know about costs.

part of costs

pub proof fn Costs.quadrangle(self, a: Int, b: Int, c: Int, d: Int) {
  require 0 <= a <= b < c <= d <= @tally.keys.size
  claim @of(a, c) + @of(b, d) <= @of(a, d) + @of(b, c)

  keys = @tally.keys
  meaning.quadrangle(@tally.source, @chosen_measure(), keys[a], keys[b], keys[c - 1], keys[d - 1])
}
