// Adds up exact costs, for the comparisons that bounds can't settle.

import big { Integer }
import ./costs { Cost }

// The cost of `count` classes. The denominator is the least common multiple of theirs, which is far
// quicker to keep than a Fraction's lowest terms.
pub type Subtotal { pub readonly count: Size, numerator: Integer, denominator: Integer }

pub fn Subtotal.new() -> Subtotal {
  Subtotal { count: 0, numerator: Integer.from_int(0), denominator: Integer.from_int(1) }
}

pub fn Subtotal.plus(self, cost: Cost) -> Subtotal {
  common = cost.denominator.gcd(divide(@denominator, cost.denominator).1)
  our_factor = cost.denominator / common
  their_factor = divide(@denominator, common).0
  Subtotal {
    count: @count + 1,
    numerator: @numerator.mul_int(our_factor).add(cost.numerator.mul(their_factor)),
    denominator: @denominator.mul_int(our_factor),
  }
}

pub fn Subtotal.is_less(self, other: Subtotal) -> Bool {
  @numerator.mul(other.denominator).compare(other.numerator.mul(@denominator)) < 0
}

// Returns the quotient and the remainder.
fn divide(dividend: Integer, divisor: Int) -> (Integer, Int) {
  require divisor > 0

  division = dividend.div_rem_floor(Integer.from_int(divisor)) else panic("the divisor isn't 0")
  remainder = division.remainder.to_int() else panic("a remainder is less than its divisor")
  (division.quotient, remainder)
}
