// Ties the running sums of squares to the cost of a class, and to its score.

part of squares

// Q for the first `end` keys.
pub spec fn squares_below(tally: Tally, end: Int) -> Int {
  opaque

  if 0 < end <= tally.keys.size {
    meaning.squares(tally.source, tally.keys[0], tally.keys[end - 1])
  } else {
    0
  }
}

pub spec fn Squares.is_for(self, tally: Tally) -> Bool {
  opaque

  @below.size == tally.keys.size + 1
    and every i, sum in @below { sum.value() == squares_below(tally, i) }
}

proof fn squares_of_class(tally: Tally, start: Int, end: Int) {
  require 0 <= start < end <= tally.keys.size
  claim squares_below(tally, end) - squares_below(tally, start)
    == meaning.squares(tally.source, tally.keys[start], tally.keys[end - 1])

  if start > 0 {
    meaning.totals_split(
      tally.source,
      tally.keys[0],
      tally.keys[start - 1],
      tally.keys[start],
      tally.keys[end - 1],
    )
  }
}

proof fn squares_take_key(tally: Tally, at: Int) {
  require 0 <= at < tally.keys.size

  spec key = tally.keys[at]
  claim squares_below(tally, at + 1) - squares_below(tally, at)
    == meaning.moment(tally.source, key, key) * key

  squares_of_class(tally, at, at + 1)
  meaning.totals_of_one_key(tally.source, key)
}

// A class costs Q - S^2 / W.
proof fn has_cost(tally: Tally, start: Int, end: Int) {
  require 0 <= start < end <= tally.keys.size

  spec low = tally.keys[start]
  spec high = tally.keys[end - 1]
  spec moment = meaning.moment(tally.source, low, high)
  spec squares = squares_below(tally, end) - squares_below(tally, start)
  claim meaning.cost(tally.source, low, high, :mean) * tally.weight(start, end)
    == (squares * tally.weight(start, end) - moment * moment)
      * meaning.cost_unit(tally.source, :mean)

  tally.adds_up(start, end)
  squares_of_class(tally, start, end)
  meaning.cost_from_mean(tally.source, low, high)
}

// Q less the class's cost, in a score's ticks, times the unit of cost.
pub spec fn true_ticks(tally: Tally, start: Int, end: Int) -> Int {
  require 0 <= start < end <= tally.keys.size

  squares = squares_below(tally, end) - squares_below(tally, start)
  cost = meaning.cost(tally.source, tally.keys[start], tally.keys[end - 1], :mean)
  (squares * meaning.cost_unit(tally.source, :mean) - cost) * (1 << 64)
}

// That's S^2 / W.
proof fn has_score(tally: Tally, start: Int, end: Int) {
  require 0 <= start < end <= tally.keys.size

  spec low = tally.keys[start]
  spec high = tally.keys[end - 1]
  spec weight = tally.weight(start, end)
  spec moment = meaning.moment(tally.source, low, high)
  claim -weight * (1 << 63) <= moment <= weight * (1 << 63)
  claim if weight == 0 { true_ticks(tally, start, end) == 0 }
  claim true_ticks(tally, start, end) * weight
    == moment * moment * (1 << 64) * meaning.cost_unit(tally.source, :mean)

  has_cost(tally, start, end)
  tally.moment_fits(start, end, 0)
  mul_monotonic(-(1 << 63), low, weight)
  mul_monotonic(high, 1 << 63, weight)
  if weight == 0 {
    tally.adds_up(start, end)
    squares_of_class(tally, start, end)
    meaning.weightless_totals(tally.source, low, high)
  }
}

// Restates what's known of moment^2 / weight in terms of top / unit, which is the same number.
proof fn square_is_score(square: Rounded, moment: Int, weight: Int, top: Int, unit: Int) {
  spec ticks = square.score.ticks()
  spec shortfall = top - ticks * unit

  require unit > 0,
    0 <= moment <= weight * (1 << 63),
    square.loss.top < square.loss.bottom == weight
  require ticks * weight + square.loss.top == moment * moment * (1 << 64)
  require top * weight == moment * moment * (1 << 64) * unit

  claim 0 <= shortfall <= unit and square.loss.is_ratio(shortfall, unit)
  claim 0 <= ticks <= weight * (1 << 190)

  prove shortfall * weight == square.loss.top * unit
  product_grows(moment, moment, weight * (1 << 63), weight * (1 << 63))
  scaling_keeps_order(ticks, weight * (1 << 190), weight)
}
