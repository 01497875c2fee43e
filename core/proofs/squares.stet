// Ties the running sums of squares to the cost of a class.

part of squares

// The sum of weight * (key - center)^2 over a class.
spec fn squares_about(items: [meaning.Item], low: Int, high: Int, center: Int) -> Int {
  meaning.squares(items, low, high)
    - 2 * center * meaning.moment(items, low, high)
    + center * center * meaning.weight(items, low, high)
}

// Q for the first `end` keys.
spec fn squares_below(tally: Tally, center: Int, end: Int) -> Int {
  opaque

  if 0 < end <= tally.keys.size {
    squares_about(tally.source, tally.keys[0], tally.keys[end - 1], center)
  } else {
    0
  }
}

pub spec fn Squares.is_for(self, tally: Tally) -> Bool {
  opaque

  is_scale(squares_below(tally, @center, tally.keys.size), @magnifier, @shift)
    and @below.size == tally.keys.size + 1
    and every i, sum in @below { sum.value() == squares_below(tally, @center, i) }
}

proof fn squares_of_class(tally: Tally, center: Int, start: Int, end: Int) {
  require 0 <= start < end <= tally.keys.size
  claim squares_below(tally, center, end) - squares_below(tally, center, start)
    == squares_about(tally.source, tally.keys[start], tally.keys[end - 1], center)

  if start > 0 {
    meaning.totals_split(
      tally.source,
      tally.keys[0],
      tally.keys[start - 1],
      tally.keys[start],
      tally.keys[end - 1],
    )
  }
}

proof fn squares_take_key(tally: Tally, center: Int, at: Int) {
  require 0 <= at < tally.keys.size

  spec key = tally.keys[at]
  claim squares_below(tally, center, at + 1) - squares_below(tally, center, at)
    == meaning.moment_about(tally.source, key, key, center) * (key - center)

  squares_of_class(tally, center, at, at + 1)
  meaning.totals_of_one_key(tally.source, key)
}

// A class costs Q - S^2 / W.
proof fn Squares.has_cost(self, tally: Tally, start: Int, end: Int) {
  require @is_for(tally), 0 <= start < end <= tally.keys.size

  spec low = tally.keys[start]
  spec high = tally.keys[end - 1]
  spec moment = meaning.moment_about(tally.source, low, high, @center)
  claim @below.size == tally.keys.size + 1
  claim meaning.cost(tally.source, low, high, :mean) * tally.weight(start, end)
    == ((@below[end].value() - @below[start].value()) * tally.weight(start, end) - moment * moment)
      * meaning.cost_unit(tally.source, :mean)

  unfold @is_for(tally)
  tally.adds_up(start, end)
  squares_of_class(tally, @center, start, end)
  meaning.cost_from_mean(tally.source, low, high)
}

// The score of any classes that cover the keys `start..end` and have this cost, times `score_unit`.
pub spec fn Squares.true_score(self, tally: Tally, start: Int, end: Int, cost: Int) -> Int {
  squares = squares_below(tally, @center, end) - squares_below(tally, @center, start)
  (cost - squares * meaning.cost_unit(tally.source, :mean)) * @magnifier * @magnifier
}

pub spec fn Squares.score_unit(self, tally: Tally) -> Int {
  claim result > 0

  meaning.cost_unit(tally.source, :mean) * (1 << max(@shift, 0))
}

pub proof fn Squares.score_follows_cost(self, tally: Tally, end: Int, lower: Int, higher: Int) {
  require @is_for(tally)
  claim (lower < higher) == (@true_score(tally, 0, end, lower) < @true_score(tally, 0, end, higher))
}

// A class's score is -S^2 / W, scaled.
proof fn Squares.has_score(self, tally: Tally, start: Int, end: Int) {
  require @is_for(tally), 0 <= start < end <= tally.keys.size

  spec low = tally.keys[start]
  spec high = tally.keys[end - 1]
  spec moment = meaning.moment_about(tally.source, low, high, @center)
  spec score = @true_score(tally, start, end, meaning.cost(tally.source, low, high, :mean))
  claim if tally.weight(start, end) == 0 { score == 0 }
  claim -score * tally.weight(start, end)
    == moment * moment * @magnifier * @magnifier * meaning.cost_unit(tally.source, :mean)

  unfold @is_for(tally)
  @has_cost(tally, start, end)
  if tally.weight(start, end) == 0 {
    tally.adds_up(start, end)
    squares_of_class(tally, @center, start, end)
    meaning.weightless_is_free(tally.source, low, high, :mean)
    meaning.weightless_totals(tally.source, low, high)
  }
}

// Restates bounds on square / (weight * divisor) as bounds on top / (unit * divisor).
proof fn bounds_rescale(
  bounds: Bounds,
  square: Int,
  weight: Int,
  divisor: Int,
  unit: Int,
  top: Int,
) {
  require weight > 0, unit > 0, top * weight == square * unit
  require bounds.has_ratio(square, weight * divisor)
  claim bounds.has_ratio(top, unit * divisor)

  scaling_keeps_order(bounds.high * weight * divisor, square, unit)
}
