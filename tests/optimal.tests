// Compares whole answers with the model's.

import big { Integer }
import breaks { Choice, Division, Limits, Measure, Permitted, Placement, Values }
import random
import ./model { Item }

// With so few values, equal keys, weights of 0 and ties are all common.
type SmallKey = Int where -4 <= it <= 4
type SmallWeight = Int where 0 <= it <= 3
type Minimum = Int where -1 <= it <= 5
type Maximum = Int where 0 <= it <= 12

type SmallStep = Int where 1 <= it <= 7
type SmallValue = Int where -9 <= it <= 9

// Seven of these weigh exactly as much as is allowed.
type LargeWeight = Int where 0 <= it <= Int.max_value() / 7

fn values_of(items: [Item]) -> Values {
  Values.weighted(items, item => item.key, item => item.weight)
}

fn limits_of(items: (Minimum, Maximum?), weights: (Minimum, Maximum?)) -> Limits {
  Limits {
    min_items: items.0,
    max_items: items.1 else Int.max_value(),
    min_weight: weights.0,
    max_weight: weights.1 else Int.max_value(),
  }
}

// Returns the extreme keys, and those around each place where the class for a key might change.
fn borderline_keys(division: Division) -> List<Int> {
  var places = division.breaks() + [Int.min_value(), Int.max_value()]
  for at, class in division.classes {
    places.extend([class.low, class.high])
    if at > 0 {
      sum = class.representative.add(division.classes[at - 1].representative)
      halfway = sum.numerator.div_rounded(sum.denominator.mul_int(2), :half_up)
      places.push(halfway?.to_int() else panic("it's between two keys"))
    }
  }

  places.flat_map(place => [-1, 0, 1].filter_map(offset => place.checked_add(offset)))
}

fn expect_classes_for_keys(division: Division, measure: Measure, placement: Placement) {
  for key in Set.of(borderline_keys(division)) {
    expect division.class_for(key) == model.class_for(division, measure, placement, key)
  }
}

fn expect_cheapest(
  items: [Item],
  measure: Measure,
  limits: Limits = Limits {},
  placement: Placement = Placement {},
) {
  values = values_of(items)
  var choices = List<Choice>(), one_fewer: Division? = none
  for count in 1..=model.distinct_keys(items).size + 1 {
    expected = model.cheapest(items, count, measure, limits, placement)
    if expected is some(division) {
      expect values.divide(count, measure, limits, placement) == division
      expect_classes_for_keys(division, measure, placement)
      choices.push(Choice { division, gain: one_fewer.map(fewer => fewer.cost.sub(division.cost)) })
    } else {
      expect values.divide(count, measure, limits, placement) fails problem
        and problem == model.refusal(items, count, count, placement)
    }

    if choices.is_empty() {
      expect values.compare(count, measure, limits, placement) fails problem
        and problem == model.refusal(items, 1, count, placement)
    } else {
      expect values.compare(count, measure, limits, placement) == choices
    }

    one_fewer = expected
  }
}

test "small items get the cheapest division" (pairs: [(SmallKey, SmallWeight)], measure: Measure) {
  expect_cheapest(pairs.map(((key, weight)) => Item { key, weight }), measure)
}

test "limits leave the cheapest division that meets them" (
  pairs: [(SmallKey, SmallWeight)],
  measure: Measure,
  items: (Minimum, Maximum?),
  weights: (Minimum, Maximum?),
) {
  limits = limits_of(items, weights)
  expect_cheapest(pairs.map(((key, weight)) => Item { key, weight }), measure, limits)
}

// The keys are even, so that a break can fall between two or on one.
test "a placement leaves the cheapest division that keeps to it" (
  pairs: [(SmallKey, SmallWeight)],
  measure: Measure,
  step: SmallStep,
  listed: [SmallValue],
  pins: (SmallValue?, SmallValue?, SmallValue?),
  items: (Minimum, Maximum?),
  weights: (Minimum, Maximum?),
) {
  placement = Placement {
    permitted: each(Permitted.anywhere, :step(step), :list(listed)),
    pins: [pins.0, pins.1, pins.2].filter_map(pin => pin),
  }

  limits = each(Limits {}, limits_of(items, weights))
  expect_cheapest(
    pairs.map(((key, weight)) => Item { key: 2 * key, weight }),
    measure,
    limits,
    placement,
  )
}

test "any numbers can be listed or pinned" (
  keys: [Int; 5],
  listed: [Int],
  pin: Int,
  measure: Measure,
) {
  placement = Placement { permitted: :list(listed), pins: each(List<Int>(), [pin], [pin, keys[0]]) }
  expect_cheapest(keys.map(key => Item { key, weight: 1 }), measure, Limits {}, placement)
}

test "large items get the cheapest division" (pairs: [(Int, LargeWeight); 7], measure: Measure) {
  expect_cheapest(pairs.map(((key, weight)) => Item { key, weight }), measure)
}

test "the largest costs that keys and weights allow are exact" {
  lowest = each(1, Int.max_value() / 2, Int.max_value() - 3)
  items = [
    Item { key: Int.min_value(), weight: lowest },
    Item { key: Int.min_value() + 1, weight: 0 },
    Item { key: 0, weight: 1 },
    Item { key: Int.max_value() - 1, weight: 1 },
    Item { key: Int.max_value(), weight: Int.max_value() - 2 - lowest },
  ]

  expect_cheapest(items, each(Measure.all))
}

test "small nudges to heavy weights are told apart beside far keys" (nudges: [SmallWeight; 6]) {
  heavy = Int.max_value() / 9
  near = List.filled_by(6, i => Item { key: i, weight: heavy - nudges[i] })
  far = [Int.min_value(), Int.max_value()].map(key => Item { key, weight: heavy })
  expect_cheapest(near + far, :mean)
}

// In each of these, the rounded scores alone would choose other breaks.
test "costs that differ by less than the scores can show are told apart" {
  nudges: List<Int> = each([0, 0, 1, 2, 2, 1, 0], [1, 2, 2, 1, 1, 0, 2, 1])
  heavy = Int.max_value() / nudges.size
  items = List.filled_by(nudges.size, i => Item { key: i, weight: heavy - nudges[i] })
  expect_cheapest(items, :mean)
}

// `periodic` has many exact ties, and `nudged` has costs so close that only big integers can tell
// them apart. In `swamped`, two far keys make the scores as large as they get. `tailed` and
// `sparse` have exact ties after classes whose scores are rounded.
type Shape = scattered | periodic | swamped | nudged | tailed | sparse

fn sample(shape: Shape, edit rng: random.Rng) -> List<Item> {
  List.filled_by(36, i => match shape {
    :scattered => Item { key: rng.below(100), weight: rng.below(6) }
    :periodic => Item { key: i, weight: 1 + i % 3 }
    :swamped if i == 0 => Item { key: Int.min_value(), weight: 1 << 60 }
    :swamped if i == 1 => Item { key: Int.max_value(), weight: 1 << 60 }
    :swamped => Item { key: rng.below(100), weight: rng.below(6) }
    :nudged => Item { key: i, weight: Int.max_value() / 36 - rng.below(2) }
    :tailed => Item { key: i, weight: if i < 12 { 1 + rng.below(1000) } else { 300 } }
    :sparse => Item { key: i, weight: if rng.below(3) == 0 { 1 + rng.below(1000) } else { 0 } }
  })
}

fn expect_textbook(
  items: [Item],
  measure: Measure,
  limits: Limits,
  placement: Placement = Placement {},
) {
  expected = model.cheapest_for_each_count(items, measure, limits, placement)
  values = values_of(items)
  found = values.compare(items.size, measure, limits, placement) catch :limits_unmet { [] }
  expect found.map(choice => choice.division) == expected

  counts = model.possible_counts(items, placement)
  for count in 1..=model.distinct_keys(items).size {
    if expected.first_where(division => division.classes.size == count) is some(division) {
      expect values.divide(count, measure, limits, placement) == division
    } else if counts.has(count) {
      expect values.divide(count, measure, limits, placement) fails :limits_unmet
    } else {
      expect values.divide(count, measure, limits, placement) fails :count_ruled_out(fewest, most)
        and fewest == counts.first()
        and most == counts.last()
    }
  }
}

test "dozens of keys get the textbook algorithm's divisions" {
  var rng = random.new(each(1, 2, 3))
  items = sample(each(Shape.all), edit rng)
  limits = each(Limits {}, Limits { min_items: 3 }, Limits { min_items: 4, max_items: 7 })
  expect_textbook(items, each(Measure.all), limits)
}

test "dozens of keys get the textbook algorithm's divisions within weight limits" {
  var rng = random.new(each(1, 2))
  shape = each(Shape.scattered, :periodic, :swamped)
  items = sample(shape, edit rng)

  // A far key has to fit in a class, and then it has room for only a little more.
  far_weight = if shape is :swamped { 1 << 60 } else { 0 }
  limits = each(
    Limits { min_weight: 7 },
    Limits { max_weight: far_weight + 14 },
    Limits { min_weight: 8, max_weight: far_weight + 17 },
    Limits { min_items: 2, max_items: 8, min_weight: 6, max_weight: far_weight + 20 },
  )

  measure = each(Measure.all)
  expect values_of(items).compare(items.size, measure, limits).size > 1
  expect_textbook(items, measure, limits)
}

// Narrow limits leave gaps among the places where a class can end, and often no division at all.
test "dozens of keys get the textbook algorithm's divisions within narrow limits" (
  seed: u32,
  measure: Measure,
  slack: Maximum,
) {
  var rng = random.new(seed)
  items = sample(if rng.below(2) == 0 { :scattered } else { :periodic }, edit rng)
  min_weight = rng.below(16)
  expect_textbook(items, measure, Limits { min_weight, max_weight: min_weight + slack })
}

// Pins a few keys after the first, so that no class is left empty.
fn sample_placement(items: [Item], edit rng: random.Rng) -> Placement {
  keys = model.distinct_keys(items)
  pins = List.filled_by(rng.below(5), _ => keys[1 + rng.below(keys.size - 1)])
  match rng.below(3) {
    0 => Placement { pins }
    1 => Placement { permitted: :step(2 + rng.below(9)), pins }
    else => Placement { permitted: :list(List.filled_by(20, _ => rng.below(100))), pins }
  }
}

test "dozens of keys get the textbook algorithm's divisions under a placement" (
  seed: u32,
  measure: Measure,
) {
  var rng = random.new(seed)
  items = sample(if rng.below(2) == 0 { :scattered } else { :periodic }, edit rng)
  limits = Limits { min_items: rng.below(4), max_weight: 15 + rng.below(60) }
  expect_textbook(items, measure, limits, sample_placement(items, edit rng))
}

// Returns the breaks and the cost for each number of classes, or why there are none.
fn outcomes(items: [Item], measure: Measure, limits: Limits) -> List<Text> {
  values = values_of(items)
  List.filled_by(items.size + 2, count => {
    division = values.divide(count, measure, limits) catch problem { return "{problem}" }
    "{division.breaks()} cost {division.cost}"
  })
}

fn expect_order_is_ignored(items: [Item], measure: Measure, limits: Limits, seed: u32) {
  var shuffled = copy items, rng = random.new(seed)
  rng.shuffle(edit shuffled)
  expect outcomes(shuffled, measure, limits) == outcomes(items, measure, limits)
}

test "order never changes the breaks" (
  pairs: [(SmallKey, SmallWeight)],
  measure: Measure,
  item_bounds: (Minimum, Maximum?),
  weight_bounds: (Minimum, Maximum?),
  seed: u32,
) {
  items = pairs.map(((key, weight)) => Item { key, weight })
  expect_order_is_ignored(items, measure, Limits {}, seed)
  expect_order_is_ignored(items, measure, limits_of(item_bounds, weight_bounds), seed)
}

test "order never changes the breaks of dozens of keys within limits" (
  measure: Measure,
  seed: u32,
) {
  var rng = random.new(seed)
  items = sample(each(Shape.scattered, Shape.periodic), edit rng)
  limits = Limits { min_items: 2, max_items: 9, min_weight: 4, max_weight: 22 }
  expect_order_is_ignored(items, measure, limits, seed)
}
