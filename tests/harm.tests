// What would mislead a user, checked with no model, and on more keys than a model can handle. These
// would catch a mistake that the code shared with core/meaning.stet and tests/model.tests.

import breaks { Choice, Fraction, Limits, Measure, Values }
import random

// Returns pairs of a key and a weight, in clumps, with some equal keys and some weights of 0.
fn clumps(seed: u32) -> List<(Int, Int)> {
  var rng = random.new(seed)
  List.filled_by(200, _ => (rng.below(7) * 100 + rng.below(60) - 300, rng.below(4)))
}

fn compare(pairs: [(Int, Int)], measure: Measure, limits: Limits = Limits {}) -> List<Choice> {
  Values.weighted(pairs, pair => pair.0, pair => pair.1).compare(9, measure, limits)
}

fn costs(choices: [Choice]) -> List<Fraction> { choices.map(choice => choice.division.cost) }

test "with no minimum size, another class is never a loss" (seed: u32, measure: Measure) {
  limits = each(Limits {}, Limits { max_items: 70, max_weight: 100 })
  for gain in compare(clumps(seed), measure, limits).filter_map(choice => choice.gain) {
    expect gain.compare(Fraction(0)) >= 0
  }
}

test "a user who stops at a small gain misses no larger one" (seed: u32, measure: Measure) {
  limits = each(Limits {}, Limits { min_items: 15, max_items: 70, min_weight: 20, max_weight: 100 })
  gains = compare(clumps(seed), measure, limits).filter_map(choice => choice.gain)
  for i in 1..gains.size { expect gains[i].compare(gains[i - 1]) <= 0 }
}

type Minimum = Int where 0 <= it <= 40

test "gains behave the same way under other limits" (
  seed: u32,
  measure: Measure,
  items: (Minimum, u8),
  weights: (Minimum, u8),
) {
  maximums = Limits { max_items: items.0 + items.1, max_weight: weights.0 + weights.1 }
  limits = each(maximums, Limits { ..maximums, min_items: items.0, min_weight: weights.0 })
  choices = compare(clumps(seed), measure, limits) catch :limits_unmet { [] }
  gains = choices.filter_map(choice => choice.gain)
  for i in 1..gains.size { expect gains[i].compare(gains[i - 1]) <= 0 }
  if limits == maximums { expect gains.all(gain => gain.compare(Fraction(0)) >= 0) }
}

test "moving every key by the same amount changes no cost" (seed: u32, measure: Measure) {
  pairs = clumps(seed)
  offset = each(Int.min_value() + 300, Int.max_value() - 360)
  moved = pairs.map(((key, weight)) => (key + offset, weight))
  expect costs(compare(moved, measure)) == costs(compare(pairs, measure))
}

test "a weight costs as much as that many items" (seed: u32, measure: Measure) {
  pairs = clumps(seed).map(((key, weight)) => (key, weight + 1))
  keys = pairs.flat_map(((key, weight)) => List.filled(weight, key))
  expect costs(Values.of(keys, key => key).compare(9, measure)) == costs(compare(pairs, measure))
}
