// Compares whole answers with the model's.

import breaks { Choice, Division, Limits, Measure, Values }
import random
import ./model { Item }

// With so few values, equal keys, weights of 0 and ties are all common.
type SmallKey = Int where -4 <= it <= 4
type SmallWeight = Int where 0 <= it <= 3
type Minimum = Int where -1 <= it <= 5
type Maximum = Int where 0 <= it <= 12

// Seven of these weigh exactly as much as is allowed.
type LargeWeight = Int where 0 <= it <= Int.max_value() / 7

fn values_of(items: [Item]) -> Values {
  Values.weighted(items, item => item.key, item => item.weight)
}

fn expect_cheapest(items: [Item], measure: Measure, limits: Limits = Limits {}) {
  values = values_of(items)
  most = model.distinct_keys(items).size + 1
  var choices = List<Choice>(), one_fewer: Division? = none
  for count in 1..=most {
    expected = model.cheapest(items, count, measure, limits)
    found: Division? = values.divide(count, measure, limits) catch _ { none }
    expect found == expected

    if expected is some(division) {
      choices.push(Choice { division, gain: one_fewer.map(fewer => fewer.cost.sub(division.cost)) })
    }

    one_fewer = expected
  }

  if choices.is_empty() {
    expect values.compare(most, measure, limits) fails _
  } else {
    expect values.compare(most, measure, limits) == choices
  }
}

test "small items get the cheapest division" (pairs: [(SmallKey, SmallWeight)], measure: Measure) {
  expect_cheapest(pairs.map(((key, weight)) => Item { key, weight }), measure)
}

test "limits leave the cheapest division that meets them" (
  pairs: [(SmallKey, SmallWeight)],
  measure: Measure,
  items: (Minimum, Maximum?),
  weights: (Minimum, Maximum?),
) {
  limits = Limits {
    min_items: items.0,
    max_items: items.1 else Int.max_value(),
    min_weight: weights.0,
    max_weight: weights.1 else Int.max_value(),
  }

  expect_cheapest(pairs.map(((key, weight)) => Item { key, weight }), measure, limits)
}

test "large items get the cheapest division" (pairs: [(Int, LargeWeight); 7], measure: Measure) {
  expect_cheapest(pairs.map(((key, weight)) => Item { key, weight }), measure)
}

test "the largest costs that keys and weights allow are exact" {
  lowest = each(1, Int.max_value() / 2, Int.max_value() - 3)
  items = [
    Item { key: Int.min_value(), weight: lowest },
    Item { key: Int.min_value() + 1, weight: 0 },
    Item { key: 0, weight: 1 },
    Item { key: Int.max_value() - 1, weight: 1 },
    Item { key: Int.max_value(), weight: Int.max_value() - 2 - lowest },
  ]

  expect_cheapest(items, each(Measure.all))
}

test "costs that differ by less than the bounds can show are told apart" (
  nudges: [SmallWeight; 6],
) {
  // The two far keys make a unit of score worth 2^61, far more than a nudge changes a cost.
  heavy = Int.max_value() / 9
  near = List.filled_by(6, i => Item { key: i, weight: heavy - nudges[i] })
  far = [Int.min_value(), Int.max_value()].map(key => Item { key, weight: heavy })
  expect_cheapest(near + far, :mean)
}

// `periodic` has many exact ties. In `swamped`, two far keys leave every comparison among the
// others to big integers.
type Shape = scattered | periodic | swamped

fn sample(shape: Shape, edit rng: random.Rng) -> List<Item> {
  List.filled_by(36, i => match shape {
    :scattered => Item { key: rng.below(100), weight: rng.below(6) }
    :periodic => Item { key: i, weight: 1 + i % 3 }
    :swamped if i == 0 => Item { key: Int.min_value(), weight: 1 << 60 }
    :swamped if i == 1 => Item { key: Int.max_value(), weight: 1 << 60 }
    :swamped => Item { key: rng.below(100), weight: rng.below(6) }
  })
}

test "dozens of keys get the textbook algorithm's divisions" {
  var rng = random.new(each(1, 2, 3))
  items = sample(each(Shape.all), edit rng)
  measure = each(Measure.all)
  limits = each(Limits {}, Limits { min_items: 3 }, Limits { min_items: 4, max_items: 7 })

  expected = model.cheapest_for_each_count(items, measure, limits)
  values = values_of(items)
  expect values.compare(items.size, measure, limits).map(choice => choice.division) == expected
  for division in expected {
    expect values.divide(division.classes.size, measure, limits) == division
  }
}

test "order never changes the breaks" (
  pairs: [(SmallKey, SmallWeight)],
  measure: Measure,
  seed: u32,
) {
  items = pairs.map(((key, weight)) => Item { key, weight })
  var shuffled = copy items, rng = random.new(seed)
  rng.shuffle(edit shuffled)
  for count in 1..=model.distinct_keys(items).size {
    expect values_of(shuffled).divide(count, measure).breaks()
      == values_of(items).divide(count, measure).breaks()
  }
}
