// Lemmas about the sums over a class.

part of meaning

// Says that `high` and `next_low` are neighbors, as where one class ends and the next starts.
pub spec fn is_gap(items: [Item], high: Int, next_low: Int) -> Bool {
  high < next_low and every item in items { item.key <= high or item.key >= next_low }
}

pub spec fn squares(items: [Item], low: Int, high: Int) -> Int {
  items.sum(item => if low <= item.key <= high { item.weight * item.key * item.key } else { 0 })
}

pub proof fn totals_split(items: [Item], low: Int, left: Int, right: Int, high: Int) {
  require low <= left + 1, right <= high + 1, is_gap(items, left, right)
  claim count(items, low, high) == count(items, low, left) + count(items, right, high)
  claim weight(items, low, high) == weight(items, low, left) + weight(items, right, high)
  claim moment(items, low, high) == moment(items, low, left) + moment(items, right, high)
  claim squares(items, low, high) == squares(items, low, left) + squares(items, right, high)
}

pub proof fn totals_of_one_key(items: [Item], key: Int) {
  claim moment(items, key, key) == weight(items, key, key) * key
  claim squares(items, key, key) == weight(items, key, key) * key * key
}

pub proof fn median_is_unique(items: [Item], low: Int, high: Int, key: Int) {
  require is_median(items, low, high, key)
  claim median(items, low, high) == key
}

// n! / factor.
spec fn factorial_without(n: Int, factor: Int) -> Int {
  decreases max(n - factor, 0)

  if n <= factor { factorial(n - 1) } else { n * factorial_without(n - 1, factor) }
}

proof fn factorial_has_factor(n: Int, factor: Int) {
  require 0 < factor <= n
  decreases n
  claim factorial_without(n, factor) * factor == factorial(n)

  if n > factor { factorial_has_factor(n - 1, factor) }
}

// The representative under `:mean` really is the mean, with nothing lost to rounding.
pub proof fn mean_is_exact(items: [Item], low: Int, high: Int) {
  claim representative(items, low, high, :mean) * weight(items, low, high)
    == moment(items, low, high) * parts(items)

  total = items.sum(item => item.weight)
  class_weight = weight(items, low, high)
  if class_weight > 0 {
    factorial_has_factor(total, class_weight)
    division_is_unique(parts(items), class_weight, factorial_without(total, class_weight), 0)
  }
}

pub proof fn weightless_totals(items: [Item], low: Int, high: Int) {
  require weight(items, low, high) == 0
  claim moment(items, low, high) == 0 and squares(items, low, high) == 0
}

pub proof fn weightless_is_free(items: [Item], low: Int, high: Int, measure: Measure) {
  require weight(items, low, high) == 0
  claim cost(items, low, high, measure) == 0
}

pub proof fn squares_expand(items: [Item], low: Int, high: Int, scale: Int, point: Int) {
  decreases items.size
  claim cost_around(items, low, high, :mean, scale, point)
    == scale * scale * squares(items, low, high)
      - 2 * scale * point * moment(items, low, high)
      + point * point * weight(items, low, high)

  if items.size > 0 {
    squares_expand(items[..items.size - 1], low, high, scale, point)
  }
}

pub proof fn cost_from_mean(items: [Item], low: Int, high: Int) {
  claim cost(items, low, high, :mean) * weight(items, low, high)
    == (
      squares(items, low, high) * weight(items, low, high)
        - moment(items, low, high) * moment(items, low, high)
    ) * cost_unit(items, :mean)

  mean = representative(items, low, high, :mean)
  mean_is_exact(items, low, high)
  squares_expand(items, low, high, parts(items), mean)
}

// The sum of weight * (key - origin).
pub spec fn moment_about(items: [Item], low: Int, high: Int, origin: Int) -> Int {
  moment(items, low, high) - weight(items, low, high) * origin
}

// `left` is the highest key below `key`, or any number that separates the same items.
proof fn distances_from_key(
  items: [Item],
  low: Int,
  left: Int,
  key: Int,
  high: Int,
  measure: Measure,
  scale: Int,
) {
  require measure is not :mean, scale > 0, low <= key <= high, is_gap(items, left, key)
  decreases items.size
  claim cost_around(items, low, high, measure, scale, scale * key)
    == scale * (moment_about(items, key, high, key) - moment_about(items, low, left, key))

  if items.last() is some(item) {
    distances_from_key(items[..items.size - 1], low, left, key, high, measure, scale)
    scaling_keeps_order(item.key, key, scale)
  }
}

proof fn distances_to_maximum(items: [Item], low: Int, high: Int, scale: Int) {
  require scale > 0
  decreases items.size
  claim cost_around(items, low, high, :maximum, scale, scale * high)
    == -scale * moment_about(items, low, high, high)

  if items.last() is some(item) {
    distances_to_maximum(items[..items.size - 1], low, high, scale)
    scaling_keeps_order(item.key, high, scale)
  }
}

pub proof fn cost_from_median(items: [Item], low: Int, left: Int, high: Int) {
  spec key = median(items, low, high)

  require low <= high, is_gap(items, left, key)

  claim cost(items, low, high, :median)
    == cost_unit(items, :median)
      * (moment_about(items, key, high, key) - moment_about(items, low, left, key))
  claim if left < low { moment_about(items, low, left, key) == 0 }

  distances_from_key(items, low, left, key, high, :median, parts(items))
}

pub proof fn cost_to_maximum(items: [Item], low: Int, high: Int) {
  claim cost(items, low, high, :maximum)
    == -cost_unit(items, :maximum) * moment_about(items, low, high, high)

  distances_to_maximum(items, low, high, parts(items))
}
