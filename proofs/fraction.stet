// Lemmas about the value of a fraction.

part of fraction

pub proof fn Fraction.adds_numerators(
  self,
  a: Fraction,
  b: Fraction,
  a_top: Int,
  b_top: Int,
  bottom: Int,
) {
  require @is_sum(a, b, 1), a.is_ratio(a_top, bottom), b.is_ratio(b_top, bottom)
  claim @is_ratio(a_top + b_top, bottom)

  top = a.numerator.value() * b.denominator.value() + b.numerator.value() * a.denominator.value()
  product = a.denominator.value() * b.denominator.value()
  @has_equal_ratio(top, product, a_top + b_top, bottom)
}

proof fn Fraction.has_equal_ratio(self, top: Int, bottom: Int, new_top: Int, new_bottom: Int) {
  require @is_ratio(top, bottom), new_bottom > 0, top * new_bottom == new_top * bottom
  claim @is_ratio(new_top, new_bottom)
}
