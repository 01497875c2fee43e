import ./tests/inputs { plain, weighted }

test "classes follow the clumps" {
  division = plain([50, 2, 11, 1, 10, 2]).divide(3, :mean)
  expect division.breaks() == [10, 50]
  expect division.cost == Fraction(7, 6)
  expect division.classes[0] == Class {
    low: 1,
    high: 2,
    members: [3, 1, 5],
    weight: 3,
    representative: Fraction(5, 3),
    cost: Fraction(2, 3),
  }
}

test "a heavy item draws the break toward it" {
  expect weighted([(0, 1), (4, 2), (10, 1)]).divide(2, :mean).breaks() == [10]
  expect weighted([(0, 9), (4, 2), (10, 1)]).divide(2, :mean).breaks() == [4]
}

test "the lowest breaks win a tie" {
  expect plain([1, 2, 3, 4]).divide(3, each(Measure.all)).breaks() == [2, 3]
}

test "a key of weight 0 between two classes joins the higher one" {
  values = weighted([(1, 1), (2, 1), (3, 0), (100, 1), (101, 1)])
  expect values.divide(2, each(Measure.all)).breaks() == [3]
}

test "with a small weight, that key joins the class where it costs least" {
  values = weighted([(1, 10), (2, 10), (3, 1), (100, 10), (101, 10)])
  expect values.divide(2, each(Measure.all)).breaks() == [100]
}

test "a key of weight 0 joins the lower class if no break may fall below it" {
  values = weighted([(1, 1), (2, 1), (3, 0), (100, 1), (101, 1)])
  division = values.divide(2, each(Measure.all), placement: Placement { permitted: :step(10) })
  expect division.breaks() == [50] and division.classes[0].high == 3
}

test "a key of weight 0 can be a class's maximum" {
  division = weighted([(10, 5), (20, 5), (1000, 0)]).divide(2, :maximum)
  expect division.classes.map(class => class.representative) == [Fraction(20), Fraction(1000)]
}

test "each limit keeps an outlier from having a class to itself" {
  values = weighted([(1, 2), (2, 2), (3, 2), (4, 2), (100, 2)])
  limits = each(
    Limits { min_items: 2 },
    Limits { max_items: 3 },
    Limits { min_weight: 4 },
    Limits { max_weight: 6 },
  )
  expect values.divide(2, :mean).breaks() == [100]
  expect values.divide(2, :mean, limits).breaks() == [4]
}

test "equal keys aren't separated to meet a limit" {
  limits = each(Limits { min_items: 2 }, Limits { max_items: 2 })
  expect plain([5, 5, 5, 6]).divide(2, :mean, limits) fails :limits_unmet
}

fn gains(choices: [Choice]) -> List<(Int, Fraction?)> {
  choices.map(choice => (choice.division.classes.size, choice.gain))
}

test "a comparison stops at the count that's asked for, or when the keys run out" {
  values = plain([1, 2, 10])
  expect gains(values.compare(2, :maximum)) == [(1, none), (2, Fraction(16))]
  expect gains(values.compare(Int.max_value(), :maximum))
    == [(1, none), (2, Fraction(16)), (3, Fraction(1))]
}

test "a minimum size can make another class a loss" {
  choices =
    plain([0, 1, 2, 100, 101, 102]).compare(6, :median, Limits { min_items: 2, max_items: 5 })
  expect gains(choices) == [(2, none), (3, Fraction(-96))]
}

expect plain([1, 2]).compare(0, :mean) fails :no_classes
expect plain([]).compare(3, :mean) fails :too_few_keys(0)
expect plain([1, 2]).compare(3, :mean, Limits { min_items: 3 }) fails :limits_unmet

expect plain([1, 2]).divide(each(0, -1, Int.min_value()), :mean) fails :no_classes
expect plain([5, 5, 5, 6]).divide(each(3, Int.max_value()), :mean) fails :too_few_keys(2)
expect plain([]).divide(1, :mean) fails :too_few_keys(0)
expect weighted([(1, 1), (2, -1)]) fails :negative_weight(1)
expect weighted([(1, Int.max_value()), (2, 1)]) fails :too_heavy
expect weighted([(1, Int.max_value()), (2, 1), (3, -1)]) fails :negative_weight(2)
expect "{Problem.too_few_keys(1)}" == "too many classes for 1 distinct key"
expect "{Problem.negative_weight(4)}" == "the item at position 4 has a negative weight"
expect "{Problem.too_heavy}" == "the weights add up to more than 9223372036854775807"
expect "{Problem.no_classes}" == "there has to be at least one class"
expect "{Problem.limits_unmet}" == "no division into that many classes meets the size limits"
