// A slow, plain version of the package, which tries every division. It shares only the types of
// the results, and Fraction's arithmetic, which has its own tests.

import big { Integer }
import breaks { Class, Division, Fraction, Limits, Lookup, Measure, Placement, Problem }

pub data Item { key: Int, weight: Int }

// Returns the cheapest division into `count` classes, or none if there's no division.
pub fn cheapest(
  items: [Item],
  count: Int,
  measure: Measure,
  limits: Limits,
  placement: Placement,
) -> Division? {
  var best: Division? = none
  for division in every_division(items, distinct_keys(items), count, measure) {
    if division.classes.all(class => fits(class, limits))
        and placed(division, measure, placement) is some(legend) {
      keep_cheaper(edit best, legend)
    }
  }

  best
}

// Returns the cheapest division for each possible count, by the textbook dynamic program. It can
// handle more keys than `cheapest`, and assumes nothing about where a class is best started.
pub fn cheapest_for_each_count(
  items: [Item],
  measure: Measure,
  limits: Limits,
  placement: Placement,
) -> List<Division> {
  keys = distinct_keys(items)

  // best[end][count] divides the first `end` keys into `count` classes.
  var best = List.filled(keys.size + 1, List<Division?>.filled(keys.size + 1, none))
  best[0][0] = no_classes()
  for end in 1..=keys.size {
    if end < keys.size and break_between(keys[end - 1], keys[end], placement) is none { continue }

    for start in 0..end {
      last = class_between(items, keys[start], keys[end - 1], measure)
      if not fits(last, limits) or placement.pins.any(pin => last.low < pin <= last.high) {
        continue
      }

      for count in 0..=start {
        if best[start][count] is some(rest) {
          keep_cheaper(edit best[end][count + 1], extended(rest, last))
        }
      }
    }
  }

  best[keys.size].filter_map(division => placed(try division, measure, placement))
}

// Returns why a request for any count in `fewest..=most` is refused, given that it is.
pub fn refusal(items: [Item], fewest: Int, most: Int, placement: Placement) -> Problem {
  keys = distinct_keys(items)
  if placement.permitted is :step(step) and step < 1 { return :bad_step }
  if most < 1 { return :no_classes }
  if fewest > keys.size { return :too_few_keys(keys.size) }

  for pin in placement.pins.sorted() {
    next = placement.pins.filter(other => other > pin).min()
    from_pin = keys.filter(key => key >= pin and (next is not some(limit) or key < limit))
    if keys.all(key => key >= pin) or from_pin.is_empty() { return :empty_class(pin) }
  }

  counts = possible_counts(items, placement)
  if counts.any(count => fewest <= count <= most) { return :limits_unmet }
  :count_ruled_out(counts[0], counts[counts.size - 1])
}

// Returns the numbers of classes that the placement allows, with no limits.
pub fn possible_counts(items: [Item], placement: Placement) -> List<Int> {
  cheapest_for_each_count(items, :maximum, Limits {}, placement)
    .map(division => Int(division.classes.size))
}

// Returns the class for a key by trying each one, and doesn't read the division's `lookup`.
pub fn class_for(division: Division, measure: Measure, placement: Placement, key: Int) -> Int? {
  if division.classes.find_where(class => class.low <= key <= class.high) is some(at) { return at }

  points = division.classes.map(class => class.representative)
  match lookup(measure, placement) {
    :smallest_fit => points.find_where(point => point.compare(Fraction(key)) >= 0)
    :legend => division.breaks().count(value => value <= key)
    :nearest => {
      distances = points.map(point => total_distance([Item { key, weight: 1 }], point, power: 1))
      distances.find_last_where(ours => distances.all(theirs => ours.compare(theirs) <= 0))
    }
  }
}

// Returns the division with its breaks, or none if one isn't permitted or a pin isn't among them.
fn placed(division: Division, measure: Measure, placement: Placement) -> Division? {
  var breaks = List<Int>(), is_moved = false
  for i in 1..division.classes.size {
    low = division.classes[i].low
    value = try break_between(division.classes[i - 1].high, low, placement)
    breaks.push(value)
    if value != low { is_moved = true }
  }

  if not placement.pins.all(pin => breaks.has(pin)) { return none }
  moved_breaks: List<Int>? = if is_moved { breaks } else { none }
  Division { ..division, moved_breaks, lookup: lookup(measure, placement) }
}

fn lookup(measure: Measure, placement: Placement) -> Lookup {
  if measure is :maximum { return :smallest_fit }
  if placement.permitted is :step(_) | :list(_) or placement.pins.size > 0 { return :legend }
  :nearest
}

// Under a step this tries every number between the keys, so they have to be close.
fn break_between(below: Int, above: Int, placement: Placement) -> Int? {
  for pin in placement.pins {
    if below < pin <= above { return pin }
  }

  values = match placement.permitted {
    :anywhere => return above
    :step(step) => List.filled_by(above - below, i => above - i).filter(value => value % step == 0)
    :list(listed) => listed.filter(value => below < value <= above)
  }

  values.min_by(value => ((2 * i128(value) - below - above).abs(), -i128(value)))
}

pub fn distinct_keys(items: [Item]) -> List<Int> {
  Set.of(items.map(item => item.key)).keys().sorted()
}

fn fits(class: Class, limits: Limits) -> Bool {
  limits.min_items <= class.members.size <= limits.max_items
    and limits.min_weight <= class.weight <= limits.max_weight
}

fn keep_cheaper(edit best: Division?, division: Division) {
  if best is some(rival) and rival.cost.compare(division.cost) <= 0 { return }
  best = division
}

// Lists the divisions in the order that wins ties: by the last break, then the one before, and so
// on.
fn every_division(items: [Item], keys: [Int], count: Int, measure: Measure) -> List<Division> {
  if count == 0 {
    return if keys.is_empty() { [no_classes()] } else { [] }
  }

  var divisions = List<Division>()
  for start in 0..keys.size {
    last = class_between(items, keys[start], keys[keys.size - 1], measure)
    for rest in every_division(items, keys[..start], count - 1, measure) {
      divisions.push(extended(rest, last))
    }
  }

  divisions
}

// `placed` sets the breaks and the lookup, once a division has all its classes.
fn no_classes() -> Division {
  Division { classes: [], cost: Fraction(0), moved_breaks: none, lookup: :nearest }
}

fn extended(division: Division, last: Class) -> Division {
  Division { ..division, classes: division.classes + [last], cost: division.cost.add(last.cost) }
}

fn class_between(items: [Item], low: Int, high: Int, measure: Measure) -> Class {
  members = List
    .filled_by(items.size, i => Int(i))
    .filter(i => low <= items[i].key <= high)
    .sorted_by(i => (items[i].key, i))
  inside = members.map(i => items[i])
  representative = match measure {
    :mean => mean(inside)
    :median => Fraction(median(inside))
    :maximum => Fraction(high)
  }

  cost = total_distance(inside, representative, power: if measure is :mean { 2 } else { 1 })
  Class { low, high, members, weight: total_weight(inside), representative, cost }
}

fn total_weight(items: [Item]) -> Int { items.sum(item => item.weight) }

fn mean(sorted: [Item]) -> Fraction {
  if total_weight(sorted) == 0 { return Fraction(sorted[0].key) }

  var sum = Integer.from_int(0)
  for item in sorted {
    sum = sum.add(Integer.from_int(item.key).mul_int(item.weight))
  }

  Fraction.from_big(sum, Integer.from_int(total_weight(sorted)))
}

fn median(sorted: [Item]) -> Int {
  var at = 0
  while total_weight(sorted[..at + 1]) < total_weight(sorted[at + 1..]) { at += 1 }
  sorted[at].key
}

// Returns the sum of weight * |key - point|^power.
fn total_distance(items: [Item], point: Fraction, power: Size) -> Fraction {
  var sum = Integer.from_int(0)
  for item in items {
    distance = point.denominator.mul_int(item.key).sub(point.numerator).abs()
    sum = sum.add(distance.pow(power).mul_int(item.weight))
  }

  Fraction.from_big(sum, point.denominator.pow(power))
}
