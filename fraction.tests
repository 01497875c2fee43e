expect Fraction(6, 4) == Fraction(3, 2)
expect Fraction(0, 9) == Fraction(0)
expect "{Fraction(-14, 4)} and {Fraction(14, 2)}" == "-7/2 and 7"

expect Fraction(14, 2).to_int() == 7
expect Fraction(7, 2).to_int() is none
expect Fraction(Int.max_value()).add(Fraction(1)).to_int() is none

expect Fraction(-7, 2).to_float() == -3.5

expect Fraction.from_big(Integer.from_int(-10).pow(401), Integer.from_int(3)).to_float()
  == -F64.infinity()

expect Fraction(2, 3).to_fixed(2) == "0.67"
expect Fraction(-1, 200).to_fixed(2) == "-0.01"
expect Fraction(-1, 201).to_fixed(2) == "0.00"
expect Fraction(1999, 20).to_fixed(1) == "100.0"
expect Fraction(5, 2).to_fixed(0) == "3"

type Denominator = Int where 1 <= it <= 1000

test "arithmetic agrees with Ints" (a: i32, b: Denominator, c: i32, d: Denominator) {
  expect Fraction(a, b).add(Fraction(c, d)) == Fraction(a * d + c * b, b * d)
  expect Fraction(a, b).sub(Fraction(c, d)) == Fraction(a * d - c * b, b * d)
  expect Fraction(a, b).compare(Fraction(c, d)) == (a * d - c * b).sign()
}

test "a fraction is in its lowest terms" (a: i32, b: Denominator) {
  common = Int(a).abs().gcd(b)
  expect Fraction(a, b).numerator.to_int() == a / common
  expect Fraction(a, b).denominator.to_int() == b / common
}
