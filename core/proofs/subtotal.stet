// Over one denominator, subtotals add and compare as their numerators do.

part of subtotal

pub proof fn Subtotal.adds_numerators(
  self,
  before: Subtotal,
  cost: Cost,
  before_top: Int,
  cost_top: Int,
  bottom: Int,
) {
  require @is_sum(before, cost), before.is_ratio(before_top, bottom)
  require cost.numerator.value() * bottom == cost_top * cost.denominator
  claim @is_ratio(before_top + cost_top, bottom)

  (numerator, denominator) = (before.numerator.value(), before.denominator.value())
  top = numerator * cost.denominator + cost.numerator.value() * denominator
  @has_equal_ratio(top, denominator * cost.denominator, before_top + cost_top, bottom)
}

proof fn Subtotal.has_equal_ratio(self, top: Int, bottom: Int, new_top: Int, new_bottom: Int) {
  require @is_ratio(top, bottom), new_bottom > 0, top * new_bottom == new_top * bottom
  claim @is_ratio(new_top, new_bottom)
}

pub proof fn Subtotal.compares_numerators(
  self,
  other: Subtotal,
  top: Int,
  other_top: Int,
  bottom: Int,
) {
  require @is_ratio(top, bottom), other.is_ratio(other_top, bottom)
  claim @is_below(other) == (top < other_top)
}
