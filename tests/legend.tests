// Worked examples of steps, lists and pins.

import breaks { Choice, Division, Fraction, Limits, Placement, Problem }
import ./inputs { changes, districts, plain, products }

fn step(size: Int, pins: [Int] = []) -> Placement { Placement { permitted: :step(size), pins } }

fn legend(division: Division) -> Text { "{division.breaks()} cost {division.cost}" }

test "a step or pins move the breaks, and the classes with them" {
  values = districts()
  expect legend(values.divide(3, :mean)) == "[16, 38] cost 77/2"

  rounded = values.divide(3, :mean, placement: step(10))
  expect legend(rounded) == "[10, 30] cost 53"
  expect rounded.classes.map(class => (class.low, class.high)) == [(8, 8), (13, 22), (38, 42)]

  pinned = values.divide(3, :mean, placement: Placement { pins: [20, 40] })
  expect legend(pinned) == "[20, 40] cost 194"
}

test "a pin is a break, even if it's repeated or off the step" {
  expect legend(changes().divide(3, :median, placement: Placement { pins: [0] }))
    == "[0, 14] cost 16"
  expect legend(changes().divide(4, :median, placement: step(5, [0, 0]))) == "[-5, 0, 10] cost 9"
  expect legend(changes().divide(3, :median, placement: step(5, [2]))) == "[-5, 2] cost 21"
}

test "a comparison lists the counts that the step and the pins allow" {
  choices = changes().compare(6, :median, placement: step(10, [0]))
  expect choices.map(choice => legend(choice.division))
    == ["[0] cost 38", "[0, 10] cost 16", "[-10, 0, 10] cost 13"]
  expect choices.map(choice => choice.gain) == [none, Fraction(22), Fraction(3)]
}

test "the first refusal that applies is given" {
  placement = step(10, [0])
  expect changes().divide(each(1, 5), :median, Limits {}, placement) fails :count_ruled_out(2, 4)
  expect changes().compare(1, :median, Limits {}, placement) fails :count_ruled_out(2, 4)
  expect changes().divide(8, :median, Limits {}, placement) fails :too_few_keys(7)
  expect changes().divide(4, :median, Limits { min_items: 2 }, placement) fails :limits_unmet
  expect changes().divide(0, :median, placement: step(0, [0])) fails :bad_step
}

test "too few keys are reported before an empty class, and that before the limits" {
  (values, limits, placement) = (plain([1, 2, 3]), Limits { min_items: 5 }, Placement { pins: [9] })
  expect values.divide(4, :mean, limits, placement) fails :too_few_keys(3)
  expect values.divide(1, :mean, limits, placement) fails :empty_class(9)
}

test "the lowest pin that would leave a class empty is named" {
  expect changes().divide(2, :median, placement: Placement { pins: [-12] }) fails :empty_class(-12)
  expect changes().divide(2, :median, placement: Placement { pins: [19] }) fails :empty_class(19)
  expect legend(changes().divide(2, :median, placement: Placement { pins: [18] })) == "[18] cost 41"
  expect changes().divide(3, :median, placement: Placement { pins: [10, 5] }) fails :empty_class(5)
}

test "a list permits just its values" {
  values = products()
  listed = Placement { permitted: :list([50, 20, 40, 20, 13, 100]) }

  boxes = values.divide(3, :maximum, placement: listed)
  expect legend(boxes) == "[20, 50] cost 1460"
  expect boxes.classes.map(class => "{class.representative}") == ["15", "30", "60"]
  expect legend(values.divide(3, :maximum, Limits { min_weight: 100 }, listed))
    == "[13, 20] cost 19340"
  expect values.divide(2, :maximum, placement: Placement {
    permitted: :list([]),
  }) fails :count_ruled_out(1, 1)
}

test "with an empty list, a pin is the only break" {
  values = plain([1, 2, 3, 11, 12, 13])
  placement = Placement { permitted: :list([]), pins: [10] }
  division = values.divide(2, :mean, Limits {}, placement)
  expect legend(division) == "[10] cost 4"
  expect division.class_for(9) == 0 and division.class_for(10) == 1
  expect values.divide(3, :mean, Limits {}, placement) fails :count_ruled_out(2, 2)
  expect values.compare(5, :mean, Limits {}, placement) == [Choice { division, gain: none }]
}

test "the multiple that's nearest halfway is reported" {
  expect plain([2, 100]).divide(2, :mean, placement: step(10)).breaks() == [50]
  expect legend(plain([-25, -21, -19, -15]).divide(2, :mean, placement: step(10)))
    == "[-20] cost 16"
  expect legend(plain([0, 10, 20]).divide(2, :mean, placement: step(10))) == "[10] cost 50"
}

test "the widest keys and the largest step work" {
  (lowest, highest) = (Int.min_value(), Int.max_value())
  expect plain([lowest, highest]).divide(2, :mean, placement: step(1)).breaks() == [0]
  expect plain([lowest, highest, -5]).divide(3, :mean, placement: step(highest)).breaks()
    == [-highest, 0]
}

expect "{Problem.bad_step}" == "the step has to be at least 1"
expect "{Problem.empty_class(-12)}" == "the pin at -12 would leave a class empty"

expect "{Problem.count_ruled_out(2, 4)}"
  == "the pins and permitted values allow only 2 to 4 classes"

expect "{Problem.count_ruled_out(1, 1)}" == "the pins and permitted values allow only 1 class"
