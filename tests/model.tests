// A slow, plain version of the package, which tries every division. It shares only the types of
// the results, and Fraction's arithmetic, which has its own tests.

import big { Integer }
import breaks { Class, Division, Fraction, Limits, Measure }

pub data Item { key: Int, weight: Int }

// Returns the cheapest division into `count` classes, or none if there's no division.
pub fn cheapest(items: [Item], count: Int, measure: Measure, limits: Limits) -> Division? {
  var best: Division? = none
  for division in every_division(items, distinct_keys(items), count, measure) {
    if division.classes.all(class => fits(class, limits)) { keep_cheaper(edit best, division) }
  }

  best
}

// Returns the cheapest division for each possible count, by the textbook dynamic program. It can
// handle more keys than `cheapest`, and assumes nothing about where a class is best started.
pub fn cheapest_for_each_count(items: [Item], measure: Measure, limits: Limits) -> List<Division> {
  keys = distinct_keys(items)

  // best[end][count] divides the first `end` keys into `count` classes.
  var best = List.filled(keys.size + 1, List<Division?>.filled(keys.size + 1, none))
  best[0][0] = Division { classes: [], cost: Fraction(0) }
  for end in 1..=keys.size {
    for start in 0..end {
      last = class_between(items, keys[start], keys[end - 1], measure)
      if not fits(last, limits) { continue }

      for count in 0..=start {
        if best[start][count] is some(rest) {
          keep_cheaper(edit best[end][count + 1], extended(rest, last))
        }
      }
    }
  }

  best[keys.size].filter_map(division => division)
}

pub fn distinct_keys(items: [Item]) -> List<Int> {
  Set.of(items.map(item => item.key)).keys().sorted()
}

fn fits(class: Class, limits: Limits) -> Bool {
  limits.min_items <= class.members.size <= limits.max_items
    and limits.min_weight <= class.weight <= limits.max_weight
}

fn keep_cheaper(edit best: Division?, division: Division) {
  if best is some(rival) and rival.cost.compare(division.cost) <= 0 { return }
  best = division
}

// Lists the divisions in the order that wins ties: by the last break, then the one before, and so
// on.
fn every_division(items: [Item], keys: [Int], count: Int, measure: Measure) -> List<Division> {
  if count == 0 {
    return if keys.is_empty() { [Division { classes: [], cost: Fraction(0) }] } else { [] }
  }

  var divisions = List<Division>()
  for start in 0..keys.size {
    last = class_between(items, keys[start], keys[keys.size - 1], measure)
    for rest in every_division(items, keys[..start], count - 1, measure) {
      divisions.push(extended(rest, last))
    }
  }

  divisions
}

fn extended(division: Division, last: Class) -> Division {
  Division { classes: division.classes + [last], cost: division.cost.add(last.cost) }
}

fn class_between(items: [Item], low: Int, high: Int, measure: Measure) -> Class {
  members = List
    .filled_by(items.size, i => Int(i))
    .filter(i => low <= items[i].key <= high)
    .sorted_by(i => (items[i].key, i))
  inside = members.map(i => items[i])
  representative = match measure {
    :mean => mean(inside)
    :median => Fraction(median(inside))
    :maximum => Fraction(high)
  }

  cost = total_distance(inside, representative, power: if measure is :mean { 2 } else { 1 })
  Class { low, high, members, weight: total_weight(inside), representative, cost }
}

fn total_weight(items: [Item]) -> Int { items.sum(item => item.weight) }

fn mean(sorted: [Item]) -> Fraction {
  if total_weight(sorted) == 0 { return Fraction(sorted[0].key) }

  var sum = Integer.from_int(0)
  for item in sorted {
    sum = sum.add(Integer.from_int(item.key).mul_int(item.weight))
  }

  Fraction.from_big(sum, Integer.from_int(total_weight(sorted)))
}

fn median(sorted: [Item]) -> Int {
  var at = 0
  while total_weight(sorted[..at + 1]) < total_weight(sorted[at + 1..]) { at += 1 }
  sorted[at].key
}

// Returns the sum of weight * |key - point|^power.
fn total_distance(items: [Item], point: Fraction, power: Size) -> Fraction {
  var sum = Integer.from_int(0)
  for item in items {
    distance = point.denominator.mul_int(item.key).sub(point.numerator).abs()
    sum = sum.add(distance.pow(power).mul_int(item.weight))
  }

  Fraction.from_big(sum, point.denominator.pow(power))
}
