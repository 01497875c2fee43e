// Shows that the scaled scores fit in an i128, whatever the keys and weights are.

part of squares

// Says that Q for all the keys, once it's scaled, fits in `score_bits`.
spec fn is_scale(total: Int, magnifier: Int, shift: Int) -> Bool {
  magnifier > 0
    and 0 <= shift <= 63
    and (shift == 0 or magnifier == 1)
    and total * magnifier * magnifier <= (1 << score_bits) * (1 << shift)
}

// Says that the bounds are between 0 and the scaled -Q of `start..end`, give or take one unit of
// rounding for each key.
pub spec fn Squares.has_room(self, tally: Tally, bounds: Bounds, start: Int, end: Int) -> Bool {
  squares = squares_below(tally, @center, end) - squares_below(tally, @center, start)
  bounds.low <= bounds.high <= 0
    and -(bounds.low + end - start) * (1 << max(@shift, 0)) <= squares * @magnifier * @magnifier
}

proof fn squares_are_positive(items: [meaning.Item], low: Int, high: Int, center: Int) {
  claim squares_about(items, low, high, center) >= 0

  meaning.squares_expand(items, low, high, 1, center)
}

proof fn squares_grow(tally: Tally, center: Int, start: Int, end: Int) {
  require 0 <= start <= end <= tally.keys.size
  claim squares_below(tally, center, start) <= squares_below(tally, center, end)
  claim squares_below(tally, center, 0) == 0

  if start < end {
    squares_of_class(tally, center, start, end)
    squares_are_positive(tally.source, tally.keys[start], tally.keys[end - 1], center)
  }
}

// The center is between 0 and the mean, so Q is no more than it would be around 0.
proof fn squares_are_limited(tally: Tally, center: Int) {
  spec size = tally.keys.size
  spec weight = tally.weight(0, size)

  require if weight == 0 {
    center == 0
  } else {
    size > 0
      and center == meaning.moment(tally.source, tally.keys[0], tally.keys[size - 1]) / weight
  }

  claim 0 <= squares_below(tally, center, size) < 1 << 189

  squares_grow(tally, center, 0, size)
  if size > 0 {
    tally.adds_up(0, size)
    meaning.squares_are_limited(tally.source, tally.keys[0], tally.keys[size - 1])
    if weight > 0 {
      center_is_closer(
        meaning.moment(tally.source, tally.keys[0], tally.keys[size - 1]),
        weight,
        center,
      )
    }
  }
}

proof fn center_is_closer(moment: Int, weight: Int, center: Int) {
  require weight > 0, center == moment / weight
  claim center * center * weight <= 2 * center * moment
}

proof fn scale_fits(sum: Integer, bits: Int) {
  spec total = sum.value()

  require 0 <= total < 1 << 189, bits >= 0
  require total < big.power(2, bits), bits == 0 or big.power(2, bits - 1) <= total

  claim bits <= 189
  claim is_scale(total, 1 << (max(score_bits - bits, 0) / 2), max(bits - score_bits, 0))

  power_of_two(bits)
  if bits > 0 { power_of_two(bits - 1) }
  if bits > 189 { pow2_grows(189, bits - 1) }
  half = max(score_bits - bits, 0) / 2
  if bits > score_bits {
    pow2_of_sum(score_bits, bits - score_bits)
    prove pow2(score_bits) == 1 << score_bits
      and pow2(bits - score_bits) == 1 << (bits - score_bits)
  } else {
    pow2_of_sum(half, half)
    pow2_of_sum(bits, 2 * half)
    pow2_grows(bits + 2 * half, score_bits)
    mul_monotonic(total, pow2(bits), pow2(2 * half))
    prove pow2(score_bits) == 1 << score_bits and pow2(half) == 1 << half
  }
}

proof fn power_of_two(n: Int) {
  require n >= 0
  claim big.power(2, n) == pow2(n)
}

// No cost is negative, so S^2 is at most Q * W.
proof fn Squares.square_fits(self, tally: Tally, start: Int, end: Int) {
  require @is_for(tally), 0 <= start < end <= tally.keys.size, tally.weight(start, end) > 0

  spec weight = tally.weight(start, end)
  spec moment = meaning.moment_about(tally.source, tally.keys[start], tally.keys[end - 1], @center)
  spec value = max(moment, -moment) * @magnifier
  spec squares = squares_below(tally, @center, end) - squares_below(tally, @center, start)
  claim 0 <= @shift <= 63 and 0 <= value < weight * (1 << 64)
  claim value * value <= squares * @magnifier * @magnifier * weight
  claim value * value <= (1 << score_bits) * weight * (1 << @shift)

  unfold @is_for(tally)
  @has_cost(tally, start, end)
  cost = meaning.cost(tally.source, tally.keys[start], tally.keys[end - 1], :mean)
  prove cost * weight >= 0
  scaling_keeps_order(squares * weight - moment * moment, 0, meaning.cost_unit(tally.source, :mean))
  prove moment * moment <= squares * weight
  squares_grow(tally, @center, 0, start)
  squares_grow(tally, @center, end, tally.keys.size)
  tally.moment_fits(start, end, @center)
  scaled_square_fits(
    max(moment, -moment),
    weight,
    squares,
    squares_below(tally, @center, tally.keys.size),
    @magnifier,
    @shift,
  )
}

proof fn scaled_square_fits(
  moment: Int,
  weight: Int,
  squares: Int,
  total: Int,
  magnifier: Int,
  shift: Int,
) {
  require is_scale(total, magnifier, shift), weight > 0, 0 <= moment < weight * (1 << 64)
  require squares <= total, moment * moment <= squares * weight

  spec value = moment * magnifier
  claim value * value <= squares * magnifier * magnifier * weight
  claim value * value <= (1 << score_bits) * weight * (1 << shift)
  claim 0 <= value < weight * (1 << 64)

  mul_monotonic(squares, total, magnifier * magnifier * weight)
  product_grows(weight * (1 << 64), 1 << 64, value, value)
}

proof fn Squares.class_has_room(
  self,
  tally: Tally,
  start: Int,
  end: Int,
  square: Bounds,
  value: Int,
) {
  require @is_for(tally), 0 <= start < end <= tally.keys.size, 0 <= @shift

  spec weight = tally.weight(start, end)
  spec squares = squares_below(tally, @center, end) - squares_below(tally, @center, start)

  require weight > 0, value * value <= squares * @magnifier * @magnifier * weight
  require square.low * weight * (1 << @shift) <= value * value
  require 0 <= square.low <= square.high <= square.low + 1

  claim @has_room(tally, square.neg(), start, end)

  scaling_keeps_order(square.low * (1 << @shift), squares * @magnifier * @magnifier, weight)
  mul_monotonic(square.high - (end - start), square.low, 1 << @shift)
}

pub proof fn Squares.sum_fits(
  self,
  tally: Tally,
  first: Bounds,
  last: Bounds,
  start: Int,
  end: Int,
) {
  require @is_for(tally), 0 <= start <= end <= tally.keys.size
  require @has_room(tally, first, 0, start), @has_room(tally, last, start, end)
  claim first.can_add(last)

  squares_grow(tally, @center, end, tally.keys.size)
  total = squares_below(tally, @center, tally.keys.size)
  mul_monotonic(squares_below(tally, @center, end), total, @magnifier * @magnifier)
}
