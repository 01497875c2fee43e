// Adds up exact costs, for a division's total and for the comparisons that scores can't settle.

part proofs/subtotal

import big { Integer }
import ../fraction { Fraction }
import ./costs { Cost }

// The cost of `count` classes. The denominator is the least common multiple of theirs, which is far
// quicker to keep than a Fraction's lowest terms.
pub type Subtotal { pub readonly count: Size, numerator: Integer, denominator: Integer }
  claim @denominator.value() > 0

// Says that the subtotal's value is top / bottom.
pub spec fn Subtotal.is_ratio(self, top: Int, bottom: Int) -> Bool {
  bottom > 0 and @numerator.value() * bottom == top * @denominator.value()
}

pub spec fn Subtotal.is_sum(self, before: Subtotal, cost: Cost) -> Bool {
  // a/b + c/d is (a*d + c*b) / (b*d).
  numerator = before.numerator.value() * cost.denominator
    + cost.numerator.value() * before.denominator.value()
  @count == before.count + 1 and @is_ratio(numerator, before.denominator.value() * cost.denominator)
}

pub spec fn Subtotal.is_zero(self) -> Bool { @numerator.value() == 0 }

pub spec fn Subtotal.is_below(self, other: Subtotal) -> Bool {
  @numerator.value() * other.denominator.value() < other.numerator.value() * @denominator.value()
}

pub fn Subtotal.new() -> Subtotal {
  claim result.count == 0 and result.is_zero()

  Subtotal { count: 0, numerator: Integer.from_int(0), denominator: Integer.from_int(1) }
}

pub fn Subtotal.plus(self, cost: Cost) -> Subtotal {
  proved require @count < 1 << 56
  claim result.is_sum(self, cost)

  (quotient, remainder) = divide(@denominator, cost.denominator)
  common = cost.denominator.gcd(remainder)
  our_factor = cost.denominator / common
  their_factor = quotient.mul_int(our_factor).add_int(remainder / common)
  prove their_factor.value() * common == @denominator.value()
  prove their_factor.value() * cost.denominator == @denominator.value() * our_factor
  Subtotal {
    count: @count + 1,
    numerator: @numerator.mul_int(our_factor).add(cost.numerator.mul(their_factor)),
    denominator: @denominator.mul_int(our_factor),
  }
}

pub fn Subtotal.is_less(self, other: Subtotal) -> Bool {
  claim result == @is_below(other)

  // Divisions that tie often have classes of the same weights, and multiplying is the slowest step.
  if @denominator == other.denominator { return @numerator.compare(other.numerator) < 0 }
  @numerator.mul(other.denominator).compare(other.numerator.mul(@denominator)) < 0
}

pub fn Subtotal.fraction(self) -> Fraction {
  claim every top: Int {
    every bottom: Int {
      if @is_ratio(top, bottom) { result.is_ratio(top, bottom) }
    }
  }

  Fraction.from_big(@numerator, @denominator)
}

// Returns the quotient and the remainder.
fn divide(dividend: Integer, divisor: Int) -> (Integer, Int) {
  require divisor > 0
  claim result.0.value() * divisor + result.1 == dividend.value() and 0 <= result.1 < divisor

  division = dividend.div_rem_floor(Integer.from_int(divisor)) else panic("the divisor isn't 0")
  remainder = division.remainder.to_int() else panic("a remainder is less than its divisor")
  (division.quotient, remainder)
}
