// Proves the quadrangle inequality, which is what lets the search skip most starts of a class.
//
// The argument is the same for each measure. A class's representative is the point that costs it
// least. So two overlapping classes cost no more than they would with the representatives of their
// union and their intersection, and those can be shared out so that no item ends up further away.

part of meaning

pub proof fn quadrangle(
  items: [Item],
  measure: Measure,
  outer_low: Int,
  low: Int,
  high: Int,
  outer_high: Int,
) {
  require outer_low <= low <= high <= outer_high
  claim cost(items, outer_low, high, measure) + cost(items, low, outer_high, measure)
    <= cost(items, outer_low, outer_high, measure) + cost(items, low, high, measure)

  outer = representative(items, outer_low, outer_high, measure)
  inner = representative(items, low, high, measure)
  unfold cost(items, low, high, measure)
  representative_is_in_range(items, outer_low, outer_high, measure)
  representative_is_in_range(items, low, high, measure)
  scaling_keeps_order(high, outer_high, parts(items))
  points_are_shared(items, measure, outer_low, low, high, outer_high, parts(items), outer, inner)
  representative_is_best(items, outer_low, high, measure, min(outer, inner))

  // The same goes for the higher class.
  representative_is_best(items, low, outer_high, measure, max(outer, inner))
}

// The lower class takes the lower point, and the higher class the higher.
proof fn points_are_shared(
  items: [Item],
  measure: Measure,
  outer_low: Int,
  low: Int,
  high: Int,
  outer_high: Int,
  scale: Int,
  outer: Int,
  inner: Int,
) {
  require outer_low <= low <= high <= outer_high, scale > 0, scale * low <= inner <= scale * high
  decreases items.size
  claim cost_around(items, outer_low, high, measure, scale, min(outer, inner))
      + cost_around(items, low, outer_high, measure, scale, max(outer, inner))
    <= cost_around(items, outer_low, outer_high, measure, scale, outer)
      + cost_around(items, low, high, measure, scale, inner)

  if items.last() is some(item) {
    points_are_shared(
      items[..items.size - 1],
      measure,
      outer_low,
      low,
      high,
      outer_high,
      scale,
      outer,
      inner,
    )
    nearer_costs_less(item.weight, scale * item.key - inner, scale * item.key - outer, measure)
  }
}

proof fn nearer_costs_less(item_weight: Int, near: Int, far: Int, measure: Measure) {
  require item_weight >= 0
  claim if 0 <= near <= far or far <= near <= 0 {
    item_weight * looseness(near, measure) <= item_weight * looseness(far, measure)
  }
}

pub proof fn moment_is_in_range(items: [Item], low: Int, high: Int) {
  decreases items.size
  claim weight(items, low, high) * low
    <= moment(items, low, high)
    <= weight(items, low, high) * high

  if items.last() is some(item) { moment_is_in_range(items[..items.size - 1], low, high) }
}

pub proof fn representative_is_in_range(items: [Item], low: Int, high: Int, measure: Measure) {
  require low <= high

  spec point = representative(items, low, high, measure)
  claim parts(items) * low <= point <= parts(items) * high
  claim if measure is :maximum { point == parts(items) * high }

  class_weight = weight(items, low, high)
  if measure is :mean and class_weight > 0 {
    mean_is_exact(items, low, high)
    moment_is_in_range(items, low, high)
    scaling_keeps_order(class_weight * low, moment(items, low, high), parts(items))
  }
}

// No other point would cost a class less. Under `:maximum`, the point has to cover every key.
pub proof fn representative_is_best(
  items: [Item],
  low: Int,
  high: Int,
  measure: Measure,
  point: Int,
) {
  require low <= high, measure is not :maximum or point >= parts(items) * high
  claim cost(items, low, high, measure)
    <= cost_around(items, low, high, measure, parts(items), point)

  best = representative(items, low, high, measure)
  class_weight = weight(items, low, high)
  if measure is :mean {
    mean_is_exact(items, low, high)
    squares_expand(items, low, high, parts(items), best)
    squares_expand(items, low, high, parts(items), point)
    mean_is_best(moment(items, low, high), class_weight, parts(items), best, point)
  } else {
    key = if measure is :median { median(items, low, high) } else { high }

    // The point moves away from the items up to `last`, and toward the others, or the reverse.
    last = if point >= best { key } else { key - 1 }
    moving_the_point(items, low, last, high, measure, parts(items), key, point)
    prove (point - best) * (2 * weight(items, low, last) - class_weight) >= 0
  }
}

proof fn mean_is_best(s: Int, w: Int, scale: Int, mean: Int, point: Int) {
  require w >= 0, mean * w == s * scale
  claim mean * mean * w - 2 * scale * mean * s <= point * point * w - 2 * scale * point * s

  multiply_both_sides(mean * w, s * scale, point - mean)
}

proof fn moving_the_point(
  items: [Item],
  low: Int,
  last: Int,
  high: Int,
  measure: Measure,
  scale: Int,
  key: Int,
  point: Int,
) {
  require measure is not :mean, scale > 0, low <= key <= high
  require last == if point >= scale * key { key } else { key - 1 }
  decreases items.size
  claim cost_around(items, low, high, measure, scale, point)
      - cost_around(items, low, high, measure, scale, scale * key)
    >= (point - scale * key) * (2 * weight(items, low, last) - weight(items, low, high))

  if items.last() is some(item) {
    rest = items[..items.size - 1]
    moving_the_point(rest, low, last, high, measure, scale, key, point)
    prove weight(items, low, last)
      == weight(rest, low, last) + if low <= item.key <= last { item.weight } else { 0 }
    prove weight(items, low, high)
      == weight(rest, low, high) + if low <= item.key <= high { item.weight } else { 0 }
    extra = looseness(scale * item.key - point, measure)
      - looseness(scale * item.key - scale * key, measure)
    least = if item.key <= last { point - scale * key } else { scale * key - point }
    mul_monotonic(least, extra, item.weight)
  }
}
