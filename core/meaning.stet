// What the package's claims mean, in terms of the caller's items alone. Nothing here is compiled,
// and nothing here knows about sorting, tallies or the search.
//
// A class is the items whose keys are in `low..=high`.

part proofs/meaning, proofs/order, proofs/pins, proofs/quadrangle

import ./costs { Measure }
import ./placing { Placement }
import ./sizes { Limits }
import ./tally { Weight }

pub data Item { key: Int, weight: Weight }

pub spec fn is_rising(numbers: [Int]) -> Bool {
  every j in 0..numbers.size {
    every i in 0..j { numbers[i] < numbers[j] }
  }
}

pub spec fn has_key(items: [Item], key: Int) -> Bool {
  any item in items { item.key == key }
}

pub spec fn count(items: [Item], low: Int, high: Int) -> Int {
  items.sum(item => if low <= item.key <= high { 1 } else { 0 })
}

pub spec fn weight(items: [Item], low: Int, high: Int) -> Int {
  claim result >= 0

  items.sum(item => if low <= item.key <= high { item.weight } else { 0 })
}

pub spec fn moment(items: [Item], low: Int, high: Int) -> Int {
  items.sum(item => if low <= item.key <= high { item.weight * item.key } else { 0 })
}

// Means and costs are fractions, but a class's weight always divides this number. So keys are cut
// into this many parts, and then every mean, distance and cost is a whole number.
pub spec fn parts(items: [Item]) -> Int {
  opaque

  claim result > 0

  factorial(items.sum(item => item.weight))
}

spec fn factorial(n: Int) -> Int {
  opaque

  claim result > 0

  if n <= 0 { 1 } else { n * factorial(n - 1) }
}

// Says that `key` is the lowest with at least half of the class's weight at or below it.
pub spec fn is_median(items: [Item], low: Int, high: Int, key: Int) -> Bool {
  low <= key <= high
    and 2 * weight(items, low, key) >= weight(items, low, high)
    and (key == low or 2 * weight(items, low, key - 1) < weight(items, low, high))
}

pub spec fn median(items: [Item], low: Int, high: Int) -> Int {
  opaque

  claim if low <= high { is_median(items, low, high, result) }

  for key in low..high {
    invariant key == low or 2 * weight(items, low, key - 1) < weight(items, low, high)

    if 2 * weight(items, low, key) >= weight(items, low, high) { return key }
  }

  high
}

// The class's mean, median or maximum, in parts.
pub spec fn representative(items: [Item], low: Int, high: Int, measure: Measure) -> Int {
  opaque

  match measure {
    :mean if weight(items, low, high) == 0 => parts(items) * low
    :mean => moment(items, low, high) * (parts(items) / weight(items, low, high))
    :median => parts(items) * median(items, low, high)
    :maximum => parts(items) * high
  }
}

// What one unit of weight costs at this distance from its class's representative.
pub spec fn looseness(distance: Int, measure: Measure) -> Int {
  claim result >= 0

  if measure is :mean { distance * distance } else { max(distance, -distance) }
}

// What a class would cost if `point` represented it, with each key cut into `scale` parts.
pub spec fn cost_around(
  items: [Item],
  low: Int,
  high: Int,
  measure: Measure,
  scale: Int,
  point: Int,
) -> Int {
  items.sum(item => if low <= item.key <= high {
    item.weight * looseness(scale * item.key - point, measure)
  } else {
    0
  })
}

// A class's cost, multiplied by `cost_unit`.
pub spec fn cost(items: [Item], low: Int, high: Int, measure: Measure) -> Int {
  opaque

  claim result >= 0

  cost_around(items, low, high, measure, parts(items), representative(items, low, high, measure))
}

pub spec fn cost_unit(items: [Item], measure: Measure) -> Int {
  opaque

  claim result > 0

  looseness(parts(items), measure)
}

// The lowest and the highest key of a class. A list of these describes a division.
pub data Span { low: Int, high: Int }

// Says that the spans divide the items into consecutive classes that all meet the limits.
pub spec fn is_division(items: [Item], spans: [Span], limits: Limits) -> Bool {
  opaque

  not spans.is_empty()
    and (every span in spans { is_allowed(items, span, limits) })
    and (every i in 1..spans.size { spans[i - 1].high < spans[i].low })
    and every item in items {
      any span in spans { span.low <= item.key <= span.high }
    }
}

pub spec fn is_allowed(items: [Item], span: Span, limits: Limits) -> Bool {
  span.low <= span.high
    and has_key(items, span.low)
    and has_key(items, span.high)
    and limits.min_items <= count(items, span.low, span.high) <= limits.max_items
    and limits.min_weight <= weight(items, span.low, span.high) <= limits.max_weight
}

// Says that there's a permitted break between each class and the next, and that every pin is one.
pub spec fn is_legend(spans: [Span], breaks: [Int], placement: Placement) -> Bool {
  opaque

  breaks.size == spans.size - 1
    and (every i, value in breaks {
      spans[i].high < value <= spans[i + 1].low and is_permitted(placement, value)
    })
    and every pin in placement.pins { breaks.has(pin) }
}

pub spec fn has_legend(spans: [Span], placement: Placement) -> Bool {
  opaque

  any breaks: List<Int> { is_legend(spans, breaks, placement) }
}

pub spec fn can_divide(items: [Item], classes: Int, limits: Limits, placement: Placement) -> Bool {
  opaque

  any spans: List<Span> {
    spans.size == classes and is_division(items, spans, limits) and has_legend(spans, placement)
  }
}

pub spec fn total_cost(items: [Item], spans: [Span], measure: Measure) -> Int {
  spans.sum(span => cost(items, span.low, span.high, measure))
}

// Says that no other division into that many classes, within the limits, pins and permitted values,
// costs less. If one costs the same, then in the last class that starts at another key, it starts
// higher.
pub spec fn is_cheapest(
  items: [Item],
  spans: [Span],
  measure: Measure,
  limits: Limits,
  placement: Placement,
) -> Bool {
  opaque

  every rival: List<Span> {
    if rival.size == spans.size
        and is_division(items, rival, limits)
        and has_legend(rival, placement) {
      wins(items, spans, rival, measure)
    }
  }
}

pub spec fn wins(items: [Item], ours: [Span], theirs: [Span], measure: Measure) -> Bool {
  saving = total_cost(items, theirs, measure) - total_cost(items, ours, measure)
  saving > 0 or (saving == 0 and starts_no_higher(ours, theirs))
}

pub spec fn starts_no_higher(ours: [Span], theirs: [Span]) -> Bool {
  ours.size == theirs.size and every i in 0..ours.size {
    ours[i].low <= theirs[i].low or any j in i + 1..ours.size { ours[j].low != theirs[j].low }
  }
}

pub spec fn has_valid_step(placement: Placement) -> Bool {
  not (placement.permitted is :step(step) and step < 1)
}

pub spec fn is_multiple(value: Int, step: Int) -> Bool {
  opaque

  step > 0 and value.floor_mod(step) == 0
}

// Says that a break may fall at this value.
pub spec fn is_permitted(placement: Placement, value: Int) -> Bool {
  placement.pins.has(value) or match placement.permitted {
    :anywhere => true
    :step(step) => is_multiple(value, step)
    :list(values) => values.has(value)
  }
}

// Says that a break may fall between neighboring keys.
pub spec fn can_break(placement: Placement, below: Int, above: Int) -> Bool {
  any value in below + 1..=above { is_permitted(placement, value) }
}

pub spec fn has_pin(placement: Placement, below: Int, above: Int) -> Bool {
  any pin in placement.pins { below < pin <= above }
}

// Says that no key is below the pin, or that none is at or above it and below any next pin.
pub spec fn empties_class(items: [Item], pins: [Int], pin: Int) -> Bool {
  opaque

  (every item in items { item.key >= pin }) or every item in items {
    item.key < pin or any next in pins { pin < next <= item.key }
  }
}

pub spec fn has_empty_class(items: [Item], pins: [Int]) -> Bool {
  any pin in pins { empties_class(items, pins, pin) }
}

pub spec fn is_lowest_to_empty(items: [Item], pins: [Int], pin: Int) -> Bool {
  pins.has(pin)
    and empties_class(items, pins, pin)
    and every lower in pins { lower >= pin or not empties_class(items, pins, lower) }
}

// Says that `value` is nearer halfway between the keys than `other`, or as near and no lower.
pub spec fn is_nearer(value: Int, other: Int, below: Int, above: Int) -> Bool {
  ours = max(2 * value - below - above, below + above - 2 * value)
  theirs = max(2 * other - below - above, below + above - 2 * other)
  ours < theirs or (ours == theirs and value >= other)
}

// Says that this is the break to report between a class's highest key and the next one's lowest.
pub spec fn is_reported(placement: Placement, below: Int, above: Int, value: Int) -> Bool {
  opaque

  claim if result { below < value <= above and is_permitted(placement, value) }

  below < value <= above
    and if has_pin(placement, below, above) {
      placement.pins.has(value)
    } else if placement.permitted is :anywhere {
      value == above
    } else {
      is_permitted(placement, value) and every other in below + 1..=above {
        if is_permitted(placement, other) { is_nearer(value, other, below, above) }
      }
    }
}

// Says that each break is the one to report between its two classes.
pub spec fn are_reported(placement: Placement, spans: [Span], breaks: [Int]) -> Bool {
  breaks.size == spans.size - 1 and every i, value in breaks {
    is_reported(placement, spans[i].high, spans[i + 1].low, value)
  }
}
