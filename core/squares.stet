// Squared distances from a class's mean.
//
// Take a class of weight W. If S is the sum of weight * key, and Q is the sum of weight * key^2,
// then the class costs Q - S^2 / W.

part proofs/squares

import big { Integer }
import ./meaning
import ./scoring { Rounded }
import ./tally { Tally }

// `below[i]` is Q for the first i keys.
pub type Squares { below: List<Integer> }

pub fn Squares.new(tally: Tally) -> Squares {
  claim result.is_for(tally)

  var below = List<Integer>(), total = Integer.from_int(0)
  for i, key in tally.keys {
    // `total` is Q for the keys so far.
    invariant below.size == i and total.value() == squares_below(tally, i)
    invariant every j, sum in below { sum.value() == squares_below(tally, j) }

    proof squares_take_key(tally, i)
    below.push(total)
    total = total.add(Integer.from_i128(tally.moment(i, i + 1, origin: 0)).mul_int(key))
  }

  below.push(total)
  Squares { below }
}

// Returns a class's cost times its weight, which is a whole number.
pub fn Squares.cost_times_weight(self, tally: Tally, start: Int, end: Int) -> Integer {
  proved require @is_for(tally) and 0 <= start < end <= tally.keys.size
  claim result.value() * meaning.cost_unit(tally.source, :mean)
    == meaning.cost(tally.source, tally.keys[start], tally.keys[end - 1], :mean)
      * tally.weight(start, end)

  proof {
    unfold @is_for(tally)
    has_cost(tally, start, end)
  }

  moment = Integer.from_i128(tally.moment(start, end, origin: 0))
  @below[end].sub(@below[start]).mul_int(tally.weight(start, end)).sub(moment.mul(moment))
}

// Returns S^2 / W, rounded down. Q is left out, since its sum is the same in every division.
pub inline fn score(tally: Tally, start: Int, end: Int) -> Rounded {
  proved require 0 <= start < end <= tally.keys.size

  spec unit = meaning.cost_unit(tally.source, :mean)
  spec shortfall = true_ticks(tally, start, end) - result.score.ticks() * unit
  claim 0 <= shortfall <= unit and result.loss.is_ratio(shortfall, unit)
  claim 0 <= result.score.ticks() <= tally.weight(start, end) * (1 << 190)

  weight = tally.weight(start, end)
  proof has_score(tally, start, end)
  if weight == 0 { return Rounded.zero() }

  moment = tally.moment(start, end, origin: 0).abs()
  square = Rounded.of_square_over(moment, weight)
  proof square_is_score(square, moment, weight, true_ticks(tally, start, end), unit)
  square
}
