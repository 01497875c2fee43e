// Whole-number bounds on an exact value. They settle nearly every comparison without big numbers.

pub data Bounds { low: i128, high: i128 }

// Says that top / bottom is within the bounds.
pub spec fn Bounds.has_ratio(self, top: Int, bottom: Int) -> Bool {
  @low * bottom <= top <= @high * bottom
}

pub fn Bounds.exactly(value: i128) -> Bounds { Bounds { low: value, high: value } }

pub spec fn Bounds.can_add(self, other: Bounds) -> Bool {
  -(1 << 127) <= @low + other.low <= @high + other.high < 1 << 127
}

pub fn Bounds.add(self, other: Bounds) -> Bounds {
  proved require @can_add(other)

  Bounds { low: @low + other.low, high: @high + other.high }
}

pub fn Bounds.neg(self) -> Bounds {
  proved require 0 <= @low <= @high

  Bounds { low: -@high, high: -@low }
}

// Says whether this value is less than the other, or returns none if the bounds can't tell.
pub fn Bounds.is_less(self, other: Bounds) -> Bool? {
  claim every ours: i128 {
    every theirs: i128 {
      if result is some(is_less) and @low <= ours <= @high and other.low <= theirs <= other.high {
        is_less == (ours < theirs)
      }
    }
  }

  if @high < other.low { true } else if @low >= other.high { false } else { none }
}

// Returns value^2 / (divisor * 2^shift), rounded down and up. The square needn't fit in an i128.
// `i128.mul_div` could do this, but it's many times slower on such a square.
pub fn Bounds.of_square_over(value: i128, divisor: Int, shift: Int) -> Bounds {
  require value >= 0, divisor > 0, 0 <= shift <= 63
  proved require value < divisor * (1 << 64)
    and value * value <= (1 << 126) * divisor * (1 << shift)
  claim result.low * divisor * (1 << shift) <= value * value
  claim result.high * divisor * (1 << shift) >= value * value
  claim 0 <= result.low <= result.high <= result.low + 1
  claim never panics

  // value^2 / divisor is quotient * (value + remainder) + remainder^2 / divisor.
  (quotient, remainder) = divide(value, divisor)
  proof product_grows(remainder, remainder, divisor - 1, 1 << 63)
  (carry, leftover) = divide(i128(remainder) * remainder, divisor)

  // The large factor is split at the shift, so that neither product overflows.
  factor = value + remainder
  upper = factor >> shift
  prove value * value == (quotient * factor + carry) * divisor + leftover
  proof {
    scaling_keeps_order(quotient * factor + carry, (1 << 126) * (1 << shift), divisor)
    scaling_keeps_order(carry, 1 << 63, divisor)
    prove 0 <= factor - (upper << shift) < 1 << 63
    product_grows(factor - (upper << shift), quotient, (1 << 63) - 1, (1 << 64) - 1)
  }

  lower = (factor - (upper << shift)) * quotient + carry
  spec whole = upper * quotient + (lower >> shift)
  prove whole * (1 << shift) + lower - ((lower >> shift) << shift) == quotient * factor + carry
  proof {
    scaling_keeps_order(whole, 1 << 126, 1 << shift)
    mul_nonnegative(upper, quotient)
  }

  low = upper * quotient + (lower >> shift)
  is_exact = leftover == 0 and (lower >> shift) << shift == lower
  Bounds { low, high: if is_exact { low } else { low + 1 } }
}

// Returns the quotient, which has to fit in a u64, and the remainder.
fn divide(dividend: i128, divisor: Int) -> (u64, u64) {
  proved require 0 <= dividend < divisor * (1 << 64)
  claim result.0 * divisor + result.1 == dividend and result.1 < divisor

  u64(dividend >> 64).div_wide(u64.wrap(dividend), u64(divisor))
}
