import random
import ./samples { fitted_tally, tally_of }
import ./tally { Weight }

// Returns the representative and the cost of one class that has all of these keys and weights.
fn describe(pairs: [(Int, Int)], measure: Measure) -> Text {
  tally = tally_of(pairs)
  costs = Costs(tally, measure)
  "{costs.representative(0, tally.keys.size)} costs {costs.exact(0, tally.keys.size).fraction()}"
}

expect describe([(1, 1), (2, 1), (7, 1)], :mean) == "10/3 costs 62/3"
expect describe([(1, 1), (2, 1), (7, 1)], :median) == "2 costs 6"
expect describe([(1, 1), (2, 1), (7, 1)], :maximum) == "7 costs 11"

expect describe([(-4, 3), (4, 1)], :mean) == "-2 costs 48"
expect describe([(-4, 1), (4, 3)], :median) == "4 costs 8"
expect describe([(-4, 3), (4, 3)], :median) == "-4 costs 24"
expect describe([(-4, 3), (4, 0)], :maximum) == "4 costs 24"

expect describe([(3, 0), (5, 0)], :mean) == "3 costs 0"
expect describe([(3, 0), (5, 0)], :median) == "3 costs 0"
expect describe([(3, 0), (5, 0)], :maximum) == "5 costs 0"

test "the widest and heaviest class is exact" {
  pairs = [(Int.min_value(), Int.max_value() - 1), (Int.max_value(), 1)]
  expect describe(pairs, :median) == "{Int.min_value()} costs 18446744073709551615"
  expect describe(pairs, :maximum)
    == "{Int.max_value()} costs 170141183460469231685570443531610226690"
  expect describe(pairs, :mean)
    == "-85070591730234615838173535747377725441/9223372036854775807"
      + " costs 3138550867693340380897047610841017817744064248268405604350/9223372036854775807"
}

// Big integers are slow, so a plain difference mustn't need them, whatever other keys there are.
test "scores and whole costs tell apart two divisions whose costs differ by a millionth" (
  seed: u32,
  others: [(Int, Weight)],
  measure: Measure,
) {
  var rng = random.new(seed)
  near = List<(Int, Weight)>.filled_by(5, _ => (rng.below(100), rng.below(6)))
  far = (each(Int.min_value(), 1 << 50, Int.max_value()), Weight(1 << rng.below(62)))
  tally = fitted_tally(near + [far] + others)
  costs = Costs(tally, measure)
  for end in 3..=min(tally.keys.size, 8) {
    exact = List.filled_by(end - 1, i => exact_split(costs, i + 1, end))
    for i, cost in exact {
      for j, other_cost in exact {
        if other_cost.sub(cost).compare(Fraction(1, 1_000_000)) >= 0 {
          expect is_plainly_cheaper(costs, i + 1, j + 1, end)
        }
      }
    }
  }
}

// Returns the cost of the classes `0..middle` and `middle..end`.
fn exact_split(costs: Costs, middle: Int, end: Int) -> Fraction {
  costs.exact(0, middle).fraction().add(costs.exact(middle, end).fraction())
}

// Says that it takes no big integers to prefer a split at `middle` to one at `rival`.
fn is_plainly_cheaper(costs: Costs, middle: Int, rival: Int, end: Int) -> Bool {
  if costs.is_whole() {
    return costs.whole(0, middle) + costs.whole(middle, end)
      < costs.whole(0, rival) + costs.whole(rival, end)
  }

  ours = costs.score(0, middle).score.add(costs.score(middle, end).score)
  theirs = costs.score(0, rival).score.add(costs.score(rival, end).score)
  ours.is_above(theirs) and not ours.is_near(theirs, slack: 2)
}
