// Worked examples of finding the class for a key.

import big { Integer }
import breaks { Class, Division, Fraction, Limits, Measure, Placement }
import ./inputs { changes, districts, plain, products, weighted }

fn ranges(division: Division) -> List<(Int, Int)> {
  division.classes.map(class => (class.low, class.high))
}

fn representatives(division: Division) -> Text {
  division.classes.map(class => "{class.representative}").join(" ")
}

fn classes_for(division: Division, keys: [Int]) -> List<Int?> {
  keys.map(key => division.class_for(key))
}

test "a key gets the class with the nearest mean, however far out it is" {
  division = districts().divide(3, :mean)
  expect representatives(division) == "21/2 19 40"
  expect classes_for(division, [-100, 14, 15, 29, 30, 1000]) == [0, 0, 1, 1, 2, 2]
}

test "each division of a comparison has its own answer" {
  choices = districts().compare(3, :mean)
  expect choices.map(choice => choice.division.class_for(15)) == [0, 0, 1]
  expect choices.map(choice => choice.division.class_for(28)) == [0, 1, 1]
}

test "the higher median wins a tie, and a pin overrules the medians" {
  values = plain([1, 2, 3, 11, 12, 13])
  division = values.divide(2, :median)
  expect representatives(division) == "2 12"
  expect classes_for(division, [6, 7]) == [0, 1]

  pinned = values.divide(2, :median, placement: Placement { pins: [5] })
  expect classes_for(pinned, [4, 5]) == [0, 1]
}

test "the legend decides even if the placement moved no break" {
  placement = each(
    Placement { pins: [11] },
    Placement { permitted: :step(11) },
    Placement { permitted: :list([11]) },
  )
  measure = each(Measure.mean, :median)
  division = plain([1, 2, 3, 11, 12, 13]).divide(2, measure, Limits {}, placement)
  expect classes_for(division, [10, 11]) == [0, 1]
}

test "a key at a round break gets the class that starts there" {
  division = changes().divide(3, :median, placement: Placement { permitted: :step(5) })
  expect division.breaks() == [-5, 10]
  expect classes_for(division, [-6, -5, 9, 10]) == [0, 1, 1, 2]
}

test "a product gets the smallest box that fits, if any does" {
  boxes = products().divide(3, :maximum)
  expect representatives(boxes) == "15 30 60"
  expect classes_for(boxes, [1, 15, 16, 31, 60, 61]) == [0, 0, 1, 2, 2, none]
}

test "the breaks don't choose a product's box" {
  boxes = products().divide(3, :maximum, placement: Placement { permitted: :list([20, 50]) })
  expect boxes.breaks() == [20, 50] and representatives(boxes) == "15 30 60"
  expect classes_for(boxes, [18, 45]) == [1, 2]
}

test "the widest keys meet between -1 and 0" {
  (lowest, highest) = (Int.min_value(), Int.max_value())
  division = plain([lowest, highest]).divide(2, :mean)
  expect classes_for(division, [lowest, -1, 0, highest]) == [0, 0, 1, 1]
}

test "a distance that's shorter by less than a float can show is still shorter" {
  heavy = Int.max_value() / 2 - 1

  // The means are just above 0 and just below 100, so 50 is a tie when their weights match.
  (lower_weight, expected) = each((heavy - 1, 0), (heavy, 1), (heavy + 1, 1))
  division = weighted([(0, lower_weight), (1, 1), (99, 1), (100, heavy)]).divide(2, :mean)
  expect division.class_for(50) == expected
}

test "an item's key gets the item's class, even if a full one is nearer" {
  division = plain([1, 2, 3, 100]).divide(2, :mean, Limits { max_items: 2 })
  expect division.breaks() == [3]
  expect division.class_for(3) == 1
}

test "keys that a minimum size put in a far class get that class" {
  division = plain([1, 2, 3, 4, 6, 100]).divide(2, :mean, Limits { min_items: 3 })
  expect ranges(division) == [(1, 3), (4, 100)]
  expect classes_for(division, [3, 4, 5, 6]) == [0, 1, 1, 1]
}

test "the nearest mean decides only between the ranges" {
  division = plain([1, 2, 3, 10, 12, 100]).divide(2, :mean, Limits { min_items: 3 })
  expect ranges(division) == [(1, 3), (10, 100)] and representatives(division) == "2 122/3"
  expect classes_for(division, [3, 4, 9, 10, 11, 12]) == [0, 0, 0, 1, 1, 1]
}

test "the nearest median decides only between the ranges, and a full class can be the answer" {
  (values, limits) = (plain([0, 10, 12, 13]), Limits { max_items: 2 })
  division = each(values.divide(2, :median, limits), values.compare(2, :median, limits)[0].division)
  expect ranges(division) == [(0, 10), (12, 13)]
  expect classes_for(division, [5, 6, 10, 11, 12]) == [0, 0, 0, 1, 1]
}

test "a key of weight 0 widens the range that gets its class" {
  division = weighted([(1, 1), (2, 1), (3, 0), (100, 1), (101, 1)]).divide(2, :mean)
  expect ranges(division) == [(1, 2), (3, 101)]
  expect classes_for(division, [2, 3, 4, 50]) == [0, 1, 1, 1]
}

test "items that all weigh nothing still have classes, and so does a key between them" {
  (measure, expected) =
    each((Measure.mean, "3 5"), (Measure.median, "3 5"), (Measure.maximum, "3 9"))
  division = weighted([(3, 0), (5, 0), (9, 0)]).divide(2, measure)
  expect ranges(division) == [(3, 3), (5, 9)] and division.cost == Fraction(0)
  expect representatives(division) == expected
  expect division.class_for(4) == 1
}

test "a single class takes every key by the mean" {
  division = plain([4, 7, 20]).divide(1, :mean)
  expect division.breaks().is_empty() and division.cost == Fraction(434, 3)
  expect representatives(division) == "31/3"
  expect classes_for(division, [Int.min_value(), Int.max_value()]) == [0, 0]
}

test "a single box takes just the keys that fit it" {
  division = plain([4, 7, 20]).divide(1, :maximum)
  expect division.breaks().is_empty() and division.cost == Fraction(29)
  expect classes_for(division, [Int.min_value(), 20, 21]) == [0, 0, none]
}

// The minimum size makes one class wide, so its mean is far below its highest key.
fn wide_and_narrow() -> Division {
  plain([0, 50, 60, 100, 101, 102]).divide(2, :mean, Limits { min_items: 3 })
}

test "the class changes halfway between the means, and not halfway between the ranges" {
  division = wide_and_narrow()
  expect division.breaks() == [100] and division.cost == Fraction(6206, 3)
  expect representatives(division) == "110/3 101"
  expect classes_for(division, [61, 68, 69, 99]) == [0, 0, 1, 1]
}

test "each of ten clumps meets the next halfway between their representatives" {
  keys = List.filled_by(30, i => 1000 * (i / 3) + i % 3)
  division = plain(keys).divide(10, each(Measure.mean, :median))
  for clump in 0..9 {
    expect classes_for(division, [1000 * clump + 500, 1000 * clump + 501]) == [clump, clump + 1]
  }
}

test "a product that's below a pin gets the box above it, if the one below is too small" {
  values = weighted([(1, 5), (2, 5), (10, 0), (20, 5), (21, 5)])
  boxes = values.divide(2, :maximum, placement: Placement { pins: [15] })
  expect boxes.breaks() == [15] and boxes.cost == Fraction(90)
  expect representatives(boxes) == "10 21"
  expect classes_for(boxes, [10, 11, 22]) == [0, 1, none]
}

fn rebuilt(division: Division) -> Division {
  Division { classes, cost, moved_breaks, lookup } = division
  Division { classes, cost, moved_breaks, lookup }
}

test "boxes that are rebuilt with all their parts still fit" {
  expect classes_for(rebuilt(products().divide(3, :maximum)), [16, 61]) == [1, none]
}

test "a legend that's rebuilt with all its parts keeps its breaks" {
  division = rebuilt(changes().divide(3, :median, placement: Placement { permitted: :step(5) }))
  expect division.breaks() == [-5, 10] and division.class_for(10) == 2
}

// Writes the numerator and the denominator as decimal text, and reads them back.
fn through_text(fraction: Fraction) -> Fraction {
  numerator = Integer.parse_decimal(fraction.numerator.decimal()) else panic("it's a number")
  denominator = Integer.parse_decimal(fraction.denominator.decimal()) else panic("it's a number")
  Fraction.from_big(numerator, denominator)
}

test "a division whose fractions are saved as text is rebuilt as it was" {
  original = wide_and_narrow()
  classes = original.classes.map(class => Class {
    ..class,
    representative: through_text(class.representative),
    cost: through_text(class.cost),
  })

  division = Division { ..original, classes, cost: through_text(original.cost) }
  expect division == original
  expect classes_for(division, [68, 69]) == [0, 1]
}
