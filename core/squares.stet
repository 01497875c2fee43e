// Squared distances from a class's mean.
//
// Take a class of weight W, and measure its keys from any fixed center. If S is the sum of
// weight * key, and Q is the sum of weight * key^2, then the class costs Q - S^2 / W.

import big { Integer }
import ./tally { Tally }

// `below[i]` is Q for the first i keys. The center is the mean of all keys, which keeps Q small.
pub type Squares { center: Int, below: List<Integer> }

pub fn Squares.new(tally: Tally) -> Squares {
  size = tally.keys.size
  weight = tally.weight(0, size)
  center = if weight == 0 { 0 } else { Int(tally.moment(0, size, origin: 0) / weight) }

  var below = List<Integer>(), total = Integer.from_int(0)
  for i, key in tally.keys {
    moment = Integer.from_i128(tally.moment(i, i + 1, center))
    below.push(total)
    total = total.add(moment.mul(Integer.from_i128(i128(key) - center)))
  }

  below.push(total)
  Squares { center, below }
}

// Returns a class's cost times its weight, which is a whole number.
pub fn Squares.cost_times_weight(self, tally: Tally, start: Int, end: Int) -> Integer {
  moment = Integer.from_i128(tally.moment(start, end, @center))
  @below[end].sub(@below[start]).mul_int(tally.weight(start, end)).sub(moment.mul(moment))
}
