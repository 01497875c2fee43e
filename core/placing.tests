fn between(below: Int, above: Int, permitted: Permitted, pins: [Int] = []) -> Int? {
  marks = Marks.of(Placement { permitted, pins }) else panic("the step is positive")
  marks.break_between(below, above)
}

expect Marks.of(Placement { permitted: :step(each(0, -1, Int.min_value())) }) is none

expect between(2, 100, :anywhere) == 100
expect between(2, 100, :step(10)) == 50
expect between(0, 10, :step(10)) == 10
expect between(10, 19, :step(10)) is none
expect between(-21, -9, :step(10)) == -10
expect between(2, 100, :list([100, 61, 41, 2, 41])) == 61
expect between(2, 100, :list([2, 101])) is none
expect between(2, 100, :list([])) is none
expect between(2, 100, each(Permitted.anywhere, :step(10), :list([])), [101, 3, 2, 3]) == 3

expect between(Int.min_value(), Int.max_value(), :step(1)) == 0
expect between(Int.min_value(), -5, :step(Int.max_value())) == -Int.max_value()
expect between(Int.max_value() - 1, Int.max_value(), :step(2)) is none

expect between(Int.min_value(), Int.max_value(), :list([Int.min_value(), Int.max_value()]))
  == Int.max_value()

type Offset = Int where 0 <= it <= 20
type Step = Int where 1 <= it <= 25

test "the break is the one that trying every number finds" (
  ends: (Offset, Offset),
  step: Step,
  offsets: [Offset],
) {
  origin = each(Int.min_value(), -10, Int.max_value() - 21)
  (below, above) = (origin + min(ends.0, ends.1), origin + max(ends.0, ends.1) + 1)
  listed = offsets.map(offset => origin + offset)

  // From the highest down, since the first wins a tie.
  numbers = List.filled_by(above - below, i => above - i)
  expect between(below, above, :step(step))
    == numbers.filter(n => n % step == 0).min_by(n => ((n - below) - (above - n)).abs())
  expect between(below, above, :list(listed))
    == numbers.filter(n => listed.has(n)).min_by(n => ((n - below) - (above - n)).abs())
}
