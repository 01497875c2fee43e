// What would mislead a user, checked with no model, and on more keys than a model can handle. These
// would catch a mistake that the code shared with core/meaning.stet and tests/model.tests.

import breaks { Choice, Division, Fraction, Limits, Measure, Placement }
import random
import ./inputs { plain, weighted }

// Returns pairs of a key and a weight, in clumps, with some equal keys and some weights of 0.
fn clumps(seed: u32) -> List<(Int, Int)> {
  var rng = random.new(seed)
  List.filled_by(200, _ => (rng.below(7) * 100 + rng.below(60) - 300, rng.below(4)))
}

fn compare(
  pairs: [(Int, Int)],
  measure: Measure,
  limits: Limits = Limits {},
  placement: Placement = Placement {},
) -> List<Choice> {
  weighted(pairs).compare(9, measure, limits, placement)
}

fn costs(choices: [Choice]) -> List<Fraction> { choices.map(choice => choice.division.cost) }

fn gains(choices: [Choice]) -> List<Fraction> { choices.filter_map(choice => choice.gain) }

fn expect_no_negative_gain(choices: [Choice]) {
  for gain in gains(choices) { expect gain.compare(Fraction(0)) >= 0 }
}

fn expect_no_growing_gain(choices: [Choice]) {
  found = gains(choices)
  for i in 1..found.size { expect found[i].compare(found[i - 1]) <= 0 }
}

test "with no minimum size, another class is never a loss" (seed: u32, measure: Measure) {
  limits = each(Limits {}, Limits { max_items: 70, max_weight: 100 })
  expect_no_negative_gain(compare(clumps(seed), measure, limits))
}

test "a user who stops at a small gain misses no larger one" (seed: u32, measure: Measure) {
  limits = each(Limits {}, Limits { min_items: 15, max_items: 70, min_weight: 20, max_weight: 100 })
  expect_no_growing_gain(compare(clumps(seed), measure, limits))
}

type Minimum = Int where 0 <= it <= 40

test "gains behave the same way under other limits" (
  seed: u32,
  measure: Measure,
  items: (Minimum, u8),
  weights: (Minimum, u8),
) {
  maximums = Limits { max_items: items.0 + items.1, max_weight: weights.0 + weights.1 }
  limits = each(maximums, Limits { ..maximums, min_items: items.0, min_weight: weights.0 })
  choices = compare(clumps(seed), measure, limits) catch :limits_unmet { [] }
  expect_no_growing_gain(choices)
  if limits == maximums { expect_no_negative_gain(choices) }
}

test "moving every key by the same amount changes no cost" (seed: u32, measure: Measure) {
  pairs = clumps(seed)
  offset = each(Int.min_value() + 300, Int.max_value() - 360)
  moved = pairs.map(((key, weight)) => (key + offset, weight))
  expect costs(compare(moved, measure)) == costs(compare(pairs, measure))
}

test "a weight costs as much as that many items" (seed: u32, measure: Measure) {
  pairs = clumps(seed).map(((key, weight)) => (key, weight + 1))
  keys = pairs.flat_map(((key, weight)) => List.filled(weight, key))
  expect costs(plain(keys).compare(9, measure)) == costs(compare(pairs, measure))
}

type Step = Int where 1 <= it <= 120

// Each pin has a clump on either side of it.
fn placement_of(step: Int) -> Placement { Placement { permitted: :step(step), pins: [-30, 175] } }

test "a reader of the legend puts every item in its class" (
  seed: u32,
  measure: Measure,
  step: Step,
) {
  pairs = clumps(seed)
  for choice in compare(pairs, measure, Limits {}, placement_of(step)) {
    legend = choice.division.breaks()
    expect legend.filter(value => value % step != 0 or value == -30 or value == 175) == [-30, 175]
    for at, class in choice.division.classes {
      for position in class.members {
        expect legend.count(value => value <= pairs[position].0) == at
      }
    }
  }
}

test "pinning a legend's breaks gives that legend back" (seed: u32, measure: Measure, step: Step) {
  values = weighted(clumps(seed))
  for choice in values.compare(9, measure, placement: placement_of(step)) {
    pins = choice.division.breaks()
    expect values.divide(pins.size + 1, measure, placement: Placement { pins }) == choice.division
  }
}

test "pinning free breaks changes only how a key finds its class" (seed: u32, measure: Measure) {
  values = weighted(clumps(seed))
  free = values.divide(5, measure)
  pinned = values.divide(5, measure, placement: Placement { pins: free.breaks() })
  expect pinned == if measure is :maximum { free } else { Division { ..free, lookup: :legend } }
}

test "under a placement, gains shrink and are never negative" (
  seed: u32,
  measure: Measure,
  step: Step,
) {
  choices = compare(clumps(seed), measure, Limits {}, placement_of(step))
  expect_no_growing_gain(choices)
  expect_no_negative_gain(choices)
}

test "a step is the same as a list of its multiples, in any order and with repeats" (
  seed: u32,
  measure: Measure,
  step: Step,
) {
  var listed = List.filled_by(2000, i => (i / 2 - 500) * step), rng = random.new(seed)
  rng.shuffle(edit listed)
  placement = Placement { permitted: :list(listed), pins: [175, -30, 175] }
  expect compare(clumps(seed), measure, Limits {}, placement)
    == compare(clumps(seed), measure, Limits {}, placement_of(step))
}

// Tight limits and pins put breaks inside clumps, and far from halfway between representatives.
fn varied_choices(seed: u32, measure: Measure, step: Int) -> List<Choice> {
  pairs = clumps(seed)
  compare(pairs, measure)
    + compare(pairs, measure, Limits { max_items: 35 })
    + compare(pairs, measure, Limits {}, placement_of(step))
}

test "a key within a class's range gets that class" (seed: u32, measure: Measure, step: Step) {
  for choice in varied_choices(seed, measure, step) {
    for at, class in choice.division.classes {
      for key in class.low..=class.high { expect choice.division.class_for(key) == at }
    }
  }
}

test "a higher key never gets a lower class" (seed: u32, measure: Measure, step: Step) {
  for choice in varied_choices(seed, measure, step) {
    answers = List.filled_by(800, i => choice.division.class_for(i - 400))
    found = answers.filter_map(answer => answer)
    expect found.is_sorted() and found.first() == 0
    expect found.last() == choice.division.classes.size - 1
    expect measure is :maximum or found.size == answers.size
  }
}

test "no box is too small, and no product that fits one is turned away" (seed: u32, step: Step) {
  for choice in varied_choices(seed, :maximum, step) {
    boxes = choice.division.classes.filter_map(class => class.representative.to_int())
    for length in -400..400 {
      if choice.division.class_for(length) is some(at) {
        expect boxes[at] >= length
      } else {
        expect boxes.all(box => box < length)
      }
    }
  }
}
