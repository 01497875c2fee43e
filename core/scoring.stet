// Numbers in fixed point, which settle nearly every comparison without big integers. They have room
// for any score, so a far-out key takes no precision from the others. A tick is 2^-64, which
// is the least that two scores can differ by.

// `high` and `low` are the whole part, and `fraction` is the 64 bits after the point.
pub data Score { high: i128, low: u64, fraction: u64 }

// What rounding a score down took from it, which is top / bottom of a tick.
pub data Loss { top: u64, bottom: Int }

pub data Rounded { score: Score, loss: Loss }

// The score as a number of ticks.
pub spec fn Score.ticks(self) -> Int { @high * (1 << 128) + @low * (1 << 64) + @fraction }

// Says that two such scores can be added or subtracted.
pub spec fn Score.has_room(self) -> Bool { -(1 << 253) <= @ticks() <= 1 << 253 }

pub inline fn Score.add(self, other: Score) -> Score {
  proved require -(1 << 126) < @high < 1 << 126 and -(1 << 126) < other.high < 1 << 126
  claim result.ticks() == @ticks() + other.ticks()

  fraction = i128(@fraction) + other.fraction
  low = i128(@low) + other.low + (fraction >> 64)
  Score { high: @high + other.high + (low >> 64), low: u64.wrap(low), fraction: u64.wrap(fraction) }
}

inline fn Score.sub(self, other: Score) -> Score {
  proved require -(1 << 126) < @high < 1 << 126 and -(1 << 126) < other.high < 1 << 126
  claim result.ticks() == @ticks() - other.ticks()

  fraction = i128(@fraction) - other.fraction
  low = i128(@low) - other.low + (fraction >> 64)
  Score { high: @high - other.high + (low >> 64), low: u64.wrap(low), fraction: u64.wrap(fraction) }
}

pub inline fn Score.is_above(self, other: Score) -> Bool {
  proved require @has_room() and other.has_room()
  claim result == (@ticks() > other.ticks())

  other.sub(self).high < 0
}

// Says that the scores are at most `slack` ticks apart.
pub inline fn Score.is_near(self, other: Score, slack: Size) -> Bool {
  proved require @has_room() and other.has_room()
  claim result == (-slack <= @ticks() - other.ticks() <= slack)

  // The first test nearly always settles it.
  gap = other.sub(self)
  gap.fraction +% u64(slack) <= 2 * u64(slack)
    and if gap.fraction <= u64(slack) {
      gap.high == 0 and gap.low == 0
    } else {
      gap.high == -1 and gap.low == u64.max_value()
    }
}

// Says that the loss is amount / unit of a tick.
pub spec fn Loss.is_ratio(self, amount: Int, unit: Int) -> Bool {
  opaque

  @bottom > 0 and amount * @bottom == @top * unit
}

// Says that two losses are plainly the same, without reducing them.
pub fn Loss.matches(self, other: Loss) -> Bool {
  @top == other.top and (@top == 0 or @bottom == other.bottom)
}

pub proof fn matching_losses_are_equal(a: Loss, b: Loss, a_amount: Int, b_amount: Int, unit: Int) {
  require a.is_ratio(a_amount, unit), b.is_ratio(b_amount, unit)
  claim if a.matches(b) { a_amount == b_amount }
}

pub fn Rounded.zero() -> Rounded {
  Rounded { score: Score { high: 0, low: 0, fraction: 0 }, loss: Loss { top: 0, bottom: 1 } }
}

// Returns value^2 / divisor, rounded down to a tick. The square needn't fit in an i128.
pub inline fn Rounded.of_square_over(value: i128, divisor: Int) -> Rounded {
  proved require divisor > 0 and 0 <= value <= divisor * (1 << 63)
  claim result.score.ticks() * divisor + result.loss.top == value * value * (1 << 64)
  claim result.loss.top < result.loss.bottom == divisor

  // value^2 / divisor is quotient * (value + remainder) + remainder^2 / divisor.
  (quotient, remainder) = divide(value, divisor)
  proof product_grows(remainder, remainder, divisor - 1, 1 << 63)
  (carry, leftover) = divide(i128(remainder) * remainder, divisor)
  (fraction, lost) = leftover.div_wide(0, u64(divisor))

  // The large factor is split in two, so that neither product overflows.
  factor = value + remainder
  prove value * value == (quotient * factor + carry) * divisor + leftover
  proof {
    scaling_keeps_order(quotient, 1 << 63, divisor)
    scaling_keeps_order(carry, 1 << 63, divisor)
    product_grows(u64.wrap(factor), quotient, (1 << 64) - 1, 1 << 63)
    product_grows(factor >> 64, quotient, 1 << 63, 1 << 63)
  }

  low = i128(u64.wrap(factor)) * quotient + carry
  Rounded {
    score: Score { high: (factor >> 64) * quotient + (low >> 64), low: u64.wrap(low), fraction },
    loss: Loss { top: lost, bottom: divisor },
  }
}

// Returns the quotient, which has to fit in a u64, and the remainder.
fn divide(dividend: i128, divisor: Int) -> (u64, u64) {
  proved require 0 <= dividend < divisor * (1 << 64)
  claim result.0 * divisor + result.1 == dividend and result.1 < divisor

  u64(dividend >> 64).div_wide(u64.wrap(dividend), u64(divisor))
}

// Stands in for a List<Rounded>. The search reads each score many times and each loss once, and on
// a million keys it's up to a tenth quicker if the scores lie next to each other.
pub type RoundedList { pub readonly scores: List<Score>, pub readonly losses: List<Loss> }
  where scores.size == losses.size

pub fn RoundedList.zeros(size: Size) -> RoundedList {
  zero = Rounded.zero()
  RoundedList { scores: List.filled(size, zero.score), losses: List.filled(size, zero.loss) }
}

pub spec fn RoundedList.size(self) -> Int { @scores.size }

pub spec fn RoundedList.at(self, index: Int) -> Rounded {
  require 0 <= index < @size()

  Rounded { score: @scores[index], loss: @losses[index] }
}

pub inline fn RoundedList.set(edit self, index: Int, rounded: Rounded) {
  proved require 0 <= index < @size()

  (@scores[index], @losses[index]) = (rounded.score, rounded.loss)
}

pub fn RoundedList.into_scores(take self) -> List<Score> { take @scores }
