import big { Integer }

expect Bounds { low: 1, high: 2 }.is_less(Bounds { low: 3, high: 4 }) == true
expect Bounds { low: 1, high: 3 }.is_less(Bounds { low: 3, high: 4 }) is none
expect Bounds { low: 4, high: 5 }.is_less(Bounds { low: 3, high: 4 }) == false
expect Bounds.exactly(3).is_less(Bounds.exactly(3)) == false

expect Bounds.of_square_over(12, 9, shift: 2) == Bounds.exactly(4)
expect Bounds.of_square_over(12, 9, shift: 5) == Bounds { low: 0, high: 1 }
expect Bounds.of_square_over(10, 3, shift: 0) == Bounds { low: 33, high: 34 }

type Divisor = Int where it > 0
type Shift = Int where 0 <= it <= 63

test "a square's bounds agree with big integers" (
  quotient: u64,
  extra: Divisor,
  divisor: Divisor,
  shift: Shift,
) {
  value = i128(quotient) * divisor + extra % divisor
  square = Integer.from_i128(value).pow(2)
  whole_divisor = Integer.from_int(divisor).shl(shift)
  low = try square.div_rounded(whole_divisor, :floor)
  high = try square.div_rounded(whole_divisor, :ceiling)

  // A caller chooses a shift that makes the result fit.
  if high.to_i128() is some(fitting) {
    expect Bounds.of_square_over(value, divisor, shift)
      == Bounds { low: try low.to_i128(), high: fitting }
  }
}
