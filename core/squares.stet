// Squared distances from a class's mean.
//
// Take a class of weight W, and measure its keys from any fixed center. If S is the sum of
// weight * key, and Q is the sum of weight * key^2, then the class costs Q - S^2 / W.

part proofs/room, proofs/squares

import big { Integer }
import ./bounds { Bounds }
import ./meaning
import ./tally { Tally }

// Scores are scaled to fit in this many bits, which leaves an i128 room to round them up.
const score_bits = 126

// `below[i]` is Q for the first i keys. The center is the mean of all keys, which keeps Q small.
// Scores are multiplied by magnifier^2 / 2^shift.
pub type Squares { center: Int, below: List<Integer>, magnifier: u64, shift: Int }

pub fn Squares.new(tally: Tally) -> Squares {
  claim result.is_for(tally)

  size = tally.keys.size
  weight = tally.weight(0, size)
  proof if size > 0 { tally.moment_fits(0, size, 0) }
  center = if weight == 0 { 0 } else { Int(tally.moment(0, size, origin: 0) / weight) }

  var below = List<Integer>(), total = Integer.from_int(0)
  for i, key in tally.keys {
    invariant below.size == i and total.value() == squares_below(tally, center, i)
    invariant every j, sum in below { sum.value() == squares_below(tally, center, j) }

    proof squares_take_key(tally, center, i)
    moment = Integer.from_i128(tally.moment(i, i + 1, center))
    below.push(total)
    total = total.add(moment.mul(Integer.from_i128(i128(key) - center)))
  }

  below.push(total)

  // No cost is negative, so a division's sum of S^2 / W is at most Q for all the keys.
  proof {
    squares_are_limited(tally, center)
    scale_fits(total, total.magnitude.bit_length())
  }

  spare_bits = score_bits - total.magnitude.bit_length()
  Squares {
    center,
    below,
    magnifier: u64(1) << (max(spare_bits, 0) / 2),
    shift: max(-spare_bits, 0),
  }
}

// Returns a class's cost times its weight, which is a whole number.
pub fn Squares.cost_times_weight(self, tally: Tally, start: Int, end: Int) -> Integer {
  proved require @is_for(tally) and 0 <= start < end <= tally.keys.size
  claim result.value() * meaning.cost_unit(tally.source, :mean)
    == meaning.cost(tally.source, tally.keys[start], tally.keys[end - 1], :mean)
      * tally.weight(start, end)

  proof @has_cost(tally, start, end)
  moment = Integer.from_i128(tally.moment(start, end, @center))
  @below[end].sub(@below[start]).mul_int(tally.weight(start, end)).sub(moment.mul(moment))
}

// Returns bounds on -S^2 / W, scaled. Q is left out, since its sum is the same in every division.
pub fn Squares.score(self, tally: Tally, start: Int, end: Int) -> Bounds {
  proved require @is_for(tally) and 0 <= start < end <= tally.keys.size

  spec cost = meaning.cost(tally.source, tally.keys[start], tally.keys[end - 1], :mean)
  claim result.has_ratio(@true_score(tally, start, end, cost), @score_unit(tally))
  claim @has_room(tally, result, start, end)

  weight = tally.weight(start, end)
  proof @has_score(tally, start, end)

  if weight == 0 { return Bounds.exactly(0) }

  proof @square_fits(tally, start, end)
  value = tally.moment(start, end, @center).abs() * @magnifier
  square = Bounds.of_square_over(value, weight, @shift)
  proof bounds_rescale(
    square,
    value * value,
    weight,
    1 << @shift,
    meaning.cost_unit(tally.source, :mean),
    -@true_score(tally, start, end, cost),
  )
  proof @class_has_room(tally, start, end, square, value)
  square.neg()
}
