// Exact fractions of any size, in which costs, representatives and gains are reported.

pub module

must only panic explicitly

import big { Integer }

// A fraction is always in its lowest terms, with a positive denominator, so `==` compares values.
pub type Fraction { pub readonly numerator: Integer, pub readonly denominator: Integer }
  where denominator.sign() == 1

pub Fraction is Equal

// Prints as "7" or "-7/2".
pub Fraction is Shown {
  fn text(self) -> Text {
    if @is_whole() { "{@numerator}" } else { "{@numerator}/{@denominator}" }
  }
}

// Says that the fraction's value is top / bottom.
pub spec fn Fraction.is_ratio(self, top: Int, bottom: Int) -> Bool {
  opaque

  bottom > 0 and @numerator.value() * bottom == top * @denominator.value()
}

pub fn Fraction.new(numerator: Int, denominator: Int = 1) -> Fraction {
  require denominator > 0
  claim result.is_ratio(numerator, denominator)

  Fraction.from_big(Integer.from_int(numerator), Integer.from_int(denominator))
}

pub fn Fraction.from_big(numerator: Integer, denominator: Integer) -> Fraction {
  require denominator.sign() == 1
  claim result.is_ratio(numerator.value(), denominator.value())

  common = numerator.magnitude.gcd(denominator.magnitude).to_integer()
  Fraction {
    numerator: exact_quotient(numerator, common),
    denominator: exact_quotient(denominator, common),
  }
}

// Says that the fraction is a + sign * b.
pub spec fn Fraction.is_sum(self, a: Fraction, b: Fraction, sign: Int) -> Bool {
  @is_ratio(
    a.numerator.value() * b.denominator.value()
      + sign * b.numerator.value() * a.denominator.value(),
    a.denominator.value() * b.denominator.value(),
  )
}

pub fn Fraction.add(self, other: Fraction) -> Fraction {
  claim result.is_sum(self, other, 1)

  numerator = @numerator.mul(other.denominator).add(other.numerator.mul(@denominator))
  Fraction.from_big(numerator, @denominator.mul(other.denominator))
}

pub fn Fraction.sub(self, other: Fraction) -> Fraction {
  claim result.is_sum(self, other, -1)

  @add(Fraction { numerator: other.numerator.neg(), denominator: other.denominator })
}

// Returns -1, 0 or 1, as this fraction is less than, equal to or greater than `other`.
pub fn Fraction.compare(self, other: Fraction) -> Int {
  spec difference =
    @numerator.value() * other.denominator.value() - other.numerator.value() * @denominator.value()
  claim result == if difference < 0 { -1 } else if difference == 0 { 0 } else { 1 }

  @numerator.mul(other.denominator).compare(other.numerator.mul(@denominator))
}

// Says that (a + b) / 2 <= whole.
internal spec fn is_midpoint_at_most(a: Fraction, b: Fraction, whole: Int) -> Bool {
  opaque

  a.numerator.value() * b.denominator.value() + b.numerator.value() * a.denominator.value()
    <= 2 * whole * (a.denominator.value() * b.denominator.value())
}

internal proof fn midpoint_of_ratios(
  a: Fraction,
  b: Fraction,
  a_top: Int,
  b_top: Int,
  bottom: Int,
  whole: Int,
) {
  require a.is_ratio(a_top, bottom), b.is_ratio(b_top, bottom)
  claim is_midpoint_at_most(a, b, whole) == (a_top + b_top <= 2 * (bottom * whole))

  product = a.denominator.value() * b.denominator.value()
  sum = a.numerator.value() * b.denominator.value() + b.numerator.value() * a.denominator.value()
  prove sum * bottom == (a_top + b_top) * product

  // Multiplied by these positive factors, the two comparisons become the same one.
  scaling_keeps_order(sum, 2 * whole * product, bottom)
  scaling_keeps_order(a_top + b_top, 2 * (bottom * whole), product)
}

// Says that `whole` is at least (a + b) / 2. It's quicker than `add`, since it reduces nothing.
internal fn reaches_midpoint(whole: Int, a: Fraction, b: Fraction) -> Bool {
  claim result == is_midpoint_at_most(a, b, whole)

  sum = a.numerator.mul(b.denominator).add(b.numerator.mul(a.denominator))
  Integer.from_i128(2 * i128(whole)).mul(a.denominator.mul(b.denominator)).compare(sum) >= 0
}

// Returns none unless the fraction is a whole number that fits in an Int.
pub fn Fraction.to_int(self) -> Int? {
  claim if result is some(whole) { @is_ratio(whole, 1) }

  if @is_whole() { @numerator.to_int() } else { none }
}

// Returns the nearest float, which is infinite beyond about 10^308.
pub fn Fraction.to_float(self) -> F64 {
  @numerator.divide_to_float(@denominator) else (F64(@numerator.sign()) * F64.infinity())
}

// Writes the fraction with that many decimal places. A half is rounded away from zero.
pub fn Fraction.to_fixed(self, places: Size) -> Text {
  units = nearest_quotient(@numerator.mul(Integer.from_int(10).pow(places)), @denominator)
  sign = if units.negative { "-" } else { "" }
  digits = units.magnitude.decimal().pad_start(places + 1, '0')
  point = digits.size - places
  if places == 0 { "{sign}{digits}" } else { "{sign}{digits[..point]}.{digits[point..]}" }
}

fn Fraction.is_whole(self) -> Bool { @denominator.to_int() == 1 }

// The library's `gcd` isn't proved, so this checks that what it found is a factor.
fn exact_quotient(dividend: Integer, factor: Integer) -> Integer {
  claim factor.value() != 0 and result.value() * factor.value() == dividend.value()

  division = dividend.div_rem_floor(factor) else panic("a denominator's factor isn't 0")
  if not division.remainder.is_zero() { panic("a common factor leaves no remainder") }
  division.quotient
}

fn nearest_quotient(dividend: Integer, divisor: Integer) -> Integer {
  dividend.div_rounded(divisor, :half_up) else panic("a denominator isn't 0")
}
