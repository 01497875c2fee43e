import ./samples { fitted_tally, tally_of }

expect tally_of([]).keys.is_empty()

test "equal keys are merged" {
  tally = tally_of([(7, 1), (-2, 5), (7, 3), (9, 0)])
  expect tally.keys == [-2, 7, 9]
  expect tally.items(1, 3) == 3 and tally.weight(1, 3) == 4
  expect tally.moment(0, 3, origin: 0) == 18 and tally.moment(0, 2, origin: 7) == -45
}

test "the widest moment fits" {
  tally = tally_of([(Int.min_value(), Int.max_value())])
  span = i128(Int.max_value()) - Int.min_value()
  expect tally.moment(0, 1, origin: Int.max_value()) == -span * Int.max_value()
}

test "the median is the first key to reach half of the weight" (pairs: [(Int, Weight)]) {
  tally = fitted_tally(pairs)
  for end in 1..=tally.keys.size {
    for start in 0..end {
      var first = start
      while tally.weight(start, first + 1) < tally.weight(first + 1, end) { first += 1 }
      expect tally.median(start, end) == first
    }
  }
}
