// Shows that there's just one cheapest division, and that it's the same for the items in any order.

part of meaning

proof fn cost_ignores_order(a: [Item], b: [Item], low: Int, high: Int, measure: Measure) {
  require is_permutation(a, b), low <= high
  claim cost(a, low, high, measure) == cost(b, low, high, measure)

  median_is_unique(b, low, high, median(a, low, high))
  prove parts(a) == parts(b)
  prove representative(a, low, high, measure) == representative(b, low, high, measure)
}

pub proof fn division_ignores_order(
  a: [Item],
  b: [Item],
  spans: [Span],
  measure: Measure,
  limits: Limits,
) {
  require is_permutation(a, b), is_division(a, spans, limits)
  claim is_division(b, spans, limits)
  claim total_cost(a, spans, measure) == total_cost(b, spans, measure)

  prove every span in spans {
    is_allowed(b, span, limits)
      and cost(a, span.low, span.high, measure) == cost(b, span.low, span.high, measure)
  } by {
    cost_ignores_order(a, b, span.low, span.high, measure)
  }
}

proof fn tie_has_one_winner(ours: [Span], theirs: [Span], from: Int) {
  require starts_no_higher(ours, theirs), starts_no_higher(theirs, ours), 0 <= from <= ours.size
  decreases ours.size - from
  claim every i in from..ours.size { ours[i].low == theirs[i].low }

  if from < ours.size { tie_has_one_winner(ours, theirs, from + 1) }
}

pub proof fn cheapest_ignores_order(
  a: [Item],
  b: [Item],
  ours: [Span],
  theirs: [Span],
  measure: Measure,
  limits: Limits,
  placement: Placement,
) {
  require is_permutation(a, b), ours.size == theirs.size, ours.size <= 1 << 48
  require is_division(a, ours, limits), is_cheapest(a, ours, measure, limits, placement)
  require is_division(b, theirs, limits), is_cheapest(b, theirs, measure, limits, placement)
  require has_legend(ours, placement), has_legend(theirs, placement)
  claim ours == theirs

  division_ignores_order(a, b, ours, measure, limits)
  division_ignores_order(b, a, theirs, measure, limits)
  tie_has_one_winner(ours, theirs, 0)
  ends_no_higher(a, ours, theirs, limits)
  ends_no_higher(a, theirs, ours, limits)
}

// Where a class ends follows from where the next one starts.
proof fn ends_no_higher(items: [Item], ours: [Span], theirs: [Span], limits: Limits) {
  require is_division(items, ours, limits), is_division(items, theirs, limits)
  require ours.size == theirs.size, every i in 0..ours.size { ours[i].low == theirs[i].low }
  claim every i in 0..ours.size { ours[i].high <= theirs[i].high } by {
    prove any j in 0..theirs.size { theirs[j].low <= ours[i].high <= theirs[j].high }
  }

  spans_rise(ours)
}

pub proof fn reported_breaks_agree(
  items: [Item],
  spans: [Span],
  limits: Limits,
  placement: Placement,
  ours: [Int],
  theirs: [Int],
) {
  require is_division(items, spans, limits), is_legend(spans, ours, placement)
  require are_reported(placement, spans, ours), are_reported(placement, spans, theirs)
  claim ours == theirs

  breaks_part_classes(items, spans, limits, ours, placement)
}
