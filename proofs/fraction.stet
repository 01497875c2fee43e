// Lemmas about the value of a fraction.

part of fraction

pub proof fn Fraction.has_equal_ratio(self, top: Int, bottom: Int, new_top: Int, new_bottom: Int) {
  require @is_ratio(top, bottom), new_bottom > 0, top * new_bottom == new_top * bottom
  claim @is_ratio(new_top, new_bottom)
}
