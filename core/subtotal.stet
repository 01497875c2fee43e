// Adds up exact costs, for the comparisons that bounds can't settle.

import big { Integer }
import ./costs { Cost }

// The cost of `count` classes. The denominator is the least common multiple of theirs, which is far
// quicker to keep than a Fraction's lowest terms.
pub type Subtotal { pub readonly count: Size, numerator: Integer, denominator: Integer }
  claim @denominator.value() > 0

pub fn Subtotal.new() -> Subtotal {
  Subtotal { count: 0, numerator: Integer.from_int(0), denominator: Integer.from_int(1) }
}

pub fn Subtotal.plus(self, cost: Cost) -> Subtotal {
  // a/b + c/d is (a*d + c*b) / (b*d).
  spec numerator =
    @numerator.value() * cost.denominator + cost.numerator.value() * @denominator.value()
  claim result.numerator.value() * @denominator.value() * cost.denominator
    == numerator * result.denominator.value()

  (quotient, remainder) = divide(@denominator, cost.denominator)
  common = cost.denominator.gcd(remainder)
  our_factor = cost.denominator / common
  their_factor = quotient.mul_int(our_factor).add_int(remainder / common)
  prove their_factor.value() * common == @denominator.value()
  Subtotal {
    count: @count + 1,
    numerator: @numerator.mul_int(our_factor).add(cost.numerator.mul(their_factor)),
    denominator: @denominator.mul_int(our_factor),
  }
}

pub fn Subtotal.is_less(self, other: Subtotal) -> Bool {
  claim result
    == (@numerator.value() * other.denominator.value()
      < other.numerator.value() * @denominator.value())

  @numerator.mul(other.denominator).compare(other.numerator.mul(@denominator)) < 0
}

// Returns the quotient and the remainder.
fn divide(dividend: Integer, divisor: Int) -> (Integer, Int) {
  require divisor > 0
  claim result.0.value() * divisor + result.1 == dividend.value() and 0 <= result.1 < divisor

  division = dividend.div_rem_floor(Integer.from_int(divisor)) else panic("the divisor isn't 0")
  remainder = division.remainder.to_int() else panic("a remainder is less than its divisor")
  (division.quotient, remainder)
}
