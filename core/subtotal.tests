type Denominator = Int where it > 0

fn add_up(terms: [(Int, Denominator)]) -> (Subtotal, Fraction) {
  var subtotal = Subtotal(), fraction = Fraction(0)
  for (numerator, denominator) in terms {
    subtotal = subtotal.plus(Cost { numerator: Integer.from_int(numerator), denominator })
    fraction = fraction.add(Fraction(numerator, denominator))
  }

  (subtotal, fraction)
}

test "subtotals add and compare as fractions do" (
  ours: [(Int, Denominator)],
  theirs: [(Int, Denominator)],
) {
  (subtotal, fraction) = add_up(ours)
  (other_subtotal, other_fraction) = add_up(theirs)
  expect subtotal.count == ours.size
  expect Fraction.from_big(subtotal.numerator, subtotal.denominator) == fraction
  expect subtotal.is_less(other_subtotal) == (fraction.compare(other_fraction) < 0)
}

test "subtotals with one denominator compare by their numerators" (
  a: Int,
  b: Int,
  over: Denominator,
) {
  expect add_up([(a, over)]).0.is_less(add_up([(b, over)]).0) == (a < b)
}
