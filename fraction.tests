expect Fraction(6, 4) == Fraction(3, 2)
expect Fraction(0, 9) == Fraction(0)
expect "{Fraction(-14, 4)} and {Fraction(14, 2)}" == "-7/2 and 7"

expect Fraction(14, 2).to_int() == 7
expect Fraction(7, 2).to_int() is none
expect Fraction(Int.max_value()).add(Fraction(1)).to_int() is none

expect Fraction(-7, 2).to_float() == -3.5

expect Fraction.from_big(Integer.from_int(-10).pow(401), Integer.from_int(3)).to_float()
  == -F64.infinity()

expect Fraction(2, 3).to_fixed(2) == "0.67"
expect Fraction(-1, 200).to_fixed(2) == "-0.01"
expect Fraction(-1, 201).to_fixed(2) == "0.00"
expect Fraction(1999, 20).to_fixed(1) == "100.0"
expect Fraction(5, 2).to_fixed(0) == "3"

type Denominator = Int where 1 <= it <= 1000

test "arithmetic agrees with Ints" (a: i32, b: Denominator, c: i32, d: Denominator) {
  expect Fraction(a, b).add(Fraction(c, d)) == Fraction(a * d + c * b, b * d)
  expect Fraction(a, b).sub(Fraction(c, d)) == Fraction(a * d - c * b, b * d)
  expect Fraction(a, b).compare(Fraction(c, d)) == (a * d - c * b).sign()
}

test "a fraction is in its lowest terms" (a: i32, b: Denominator) {
  common = Int(a).abs().gcd(b)
  expect Fraction(a, b).numerator.to_int() == a / common
  expect Fraction(a, b).denominator.to_int() == b / common
}

// A cost's numerator and denominator can be many words long.
data LongRatio { is_negative: Bool, top: List<u64>, bottom: List<u64> }

fn positive(limbs: [u64]) -> Integer { big.Nat.from_limbs(limbs).to_integer().add_int(1) }

fn LongRatio.fraction(self) -> Fraction {
  numerator = Integer.from_sign_and_magnitude(@is_negative, big.Nat.from_limbs(@top))
  Fraction.from_big(numerator, positive(@bottom))
}

fn parse(text: Str) -> Integer? { Integer.parse_decimal(text, max_digits: text.size) }

fn distance(a: Fraction, b: Fraction) -> Fraction {
  if a.compare(b) < 0 { b.sub(a) } else { a.sub(b) }
}

test "a long fraction is in its lowest terms" (ratio: LongRatio, factor: [u64]) {
  fraction = ratio.fraction()
  common = positive(factor)
  expect Fraction.from_big(fraction.numerator.mul(common), fraction.denominator.mul(common))
    == fraction

  // This is Euclid's algorithm, so that the test doesn't rely on the library's `gcd`.
  var a = fraction.numerator, b = fraction.denominator
  while a.div_rem_floor(b) is some(division) { (a, b) = (b, division.remainder) }
  expect a.to_int() == 1
}

test "a fraction's text has its value" (ratio: LongRatio) {
  text = "{ratio.fraction()}"
  (top, bottom) = text.cut('/')
  expect Fraction.from_big(try parse(top), try parse(bottom else "1")) == ratio.fraction()
}

test "to_fixed is within half of its last place" (ratio: LongRatio, places: u8) {
  text = ratio.fraction().to_fixed(places)
  expect (text.cut('.').1 else "").size == places

  scale = Integer.from_int(10).pow(places)
  written = Fraction.from_big(try parse(text.replace(".", "")), scale)
  half_place = Fraction.from_big(Integer.from_int(1), scale.mul_int(2))
  expect distance(written, ratio.fraction()).compare(half_place) <= 0
}

// Dividing two exact floats rounds to the nearest, and scaling by a power of 2 loses nothing.
test "to_float is the nearest float" (a: i32, b: Denominator, shift: u8) {
  fraction = Fraction.from_big(Integer.from_int(a).shl(shift), Integer.from_int(b))
  expect fraction.to_float() == F64(a) / F64(b) * 2.0.powi(shift)
}

test "to_int finds every whole number" (whole: Int, bottom: [u64]) {
  expect Fraction.from_big(positive(bottom).mul_int(whole), positive(bottom)).to_int() == whole
}
