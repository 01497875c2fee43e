// Shows that divisions of a tally's keys and divisions of the caller's items are the same thing.

part of paths

spec fn index_of(tally: Tally, key: Int) -> Int {
  opaque

  claim 0 <= result <= tally.keys.size
  claim if tally.keys.has(key) { tally.keys.get(result) == key }

  tally.keys.find_where(other => other == key) else 0
}

spec fn edges_of(tally: Tally, spans: [Span]) -> [Int] {
  opaque

  claim result.size == spans.size + 1 and result[spans.size] == tally.keys.size
  claim every i, span in spans { result[i] == index_of(tally, span.low) }

  spans.map(span => index_of(tally, span.low)) + [tally.keys.size]
}

// A class starts at the key after the one before it ended, or that key would be in no class.
proof fn span_has_edges(tally: Tally, limits: Limits, spans: [Span], at: Int) {
  require meaning.is_division(tally.source, spans, limits), 0 <= at < spans.size

  spec start = index_of(tally, spans[at].low)
  spec end = if at + 1 < spans.size { index_of(tally, spans[at + 1].low) } else { tally.keys.size }
  claim sizes.is_allowed(tally, limits, start, end) and (at > 0 or start == 0)
  claim tally.keys.get(start) == spans[at].low and tally.keys.get(end - 1) == spans[at].high

  meaning.spans_rise(spans)
  tally.has_every_key()
  prove every span in spans { tally.keys.has(span.low) and tally.keys.has(span.high) }
  key_is_covered(tally, limits, spans, 0)
  tally.adds_up(start, end)
}

proof fn key_is_covered(tally: Tally, limits: Limits, spans: [Span], at: Int) {
  require meaning.is_division(tally.source, spans, limits), 0 <= at < tally.keys.size
  claim any span in spans { span.low <= tally.keys[at] <= span.high }

  tally.has_every_key()
}

proof fn spans_have_edges(tally: Tally, limits: Limits, spans: [Span]) {
  require meaning.is_division(tally.source, spans, limits)

  spec edges = edges_of(tally, spans)
  claim 1 <= spans.size <= tally.keys.size
  claim edges[0] == 0
    and every i in 1..edges.size { sizes.is_allowed(tally, limits, edges[i - 1], edges[i]) }
  claim has_spans(tally, edges, spans)

  span_has_edges(tally, limits, spans, 0)
  prove every i in 1..edges.size {
    sizes.is_allowed(tally, limits, edges[i - 1], edges[i])
      and spans[i - 1].low == tally.keys[edges[i - 1]]
      and spans[i - 1].high == tally.keys[edges[i] - 1]
  } by {
    span_has_edges(tally, limits, spans, i - 1)
  }
}

pub proof fn edges_have_spans(tally: Tally, limits: Limits, edges: [Int], spans: [Span]) {
  require has_spans(tally, edges, spans), edges.size > 1
  require edges.first() == 0, edges.last() == tally.keys.size
  require every i in 1..edges.size { sizes.is_allowed(tally, limits, edges[i - 1], edges[i]) }
  claim meaning.is_division(tally.source, spans, limits)

  tally.has_every_key()
  prove every i, span in spans { meaning.is_allowed(tally.source, span, limits) } by {
    tally.adds_up(edges[i], edges[i + 1])
  }

  prove every at, key in tally.keys {
    any span in spans { span.low <= key <= span.high }
  } by {
    edges_cover(tally, edges, spans, at, spans.size)
  }
}

proof fn edges_cover(tally: Tally, edges: [Int], spans: [Span], at: Int, count: Int) {
  require has_spans(tally, edges, spans), 0 <= count <= spans.size, edges[0] <= at < edges[count]
  decreases count
  claim at < tally.keys.size and any span in spans { span.low <= tally.keys[at] <= span.high }

  if at < edges[count - 1] { edges_cover(tally, edges, spans, at, count - 1) }
}

pub proof fn classes_need_keys(tally: Tally, limits: Limits, placement: Placement) {
  claim every count: Int {
    if meaning.can_divide(tally.source, count, limits, placement) { 1 <= count <= tally.keys.size }
  }

  prove every spans: List<Span> {
    if meaning.is_division(tally.source, spans, limits) { 1 <= spans.size <= tally.keys.size }
  } by {
    spans_have_edges(tally, limits, spans)
  }
}

pub proof fn possible_counts_are_found(
  tally: Tally,
  rules: Rules,
  placement: Placement,
  found: [List<Int>],
  fewest: Int,
  most: Int,
) {
  require has_every_count(tally, rules, found, fewest, most), most <= tally.keys.size
  require rules.cuts.is_for(tally.keys, placement)
  claim every count in fewest..=most {
    if meaning.can_divide(tally.source, count, rules.limits, placement) {
      any edges in found { edges.size == count + 1 }
    }
  }

  prove every spans: List<Span> {
    if meaning.is_division(tally.source, spans, rules.limits)
        and meaning.has_legend(spans, placement)
        and fewest <= spans.size <= most {
      any edges in found { edges.size == spans.size + 1 }
    }
  } by {
    legend_has_edges(tally, rules, placement, spans)
  }
}

proof fn spans_cost_the_same(costs: Costs, edges: [Int], spans: [Span]) {
  require has_spans(costs.tally, edges, spans)
  decreases spans.size
  claim meaning.total_cost(costs.tally.source, spans, costs.chosen_measure()) == cost(costs, edges)

  if spans.size > 0 {
    spans_cost_the_same(costs, edges[..spans.size], spans[..spans.size - 1])
  }
}

proof fn spans_win(costs: Costs, edges: [Int], spans: [Span], rival_edges: [Int], rival: [Span]) {
  require has_spans(costs.tally, edges, spans), has_spans(costs.tally, rival_edges, rival)
  require edges.size == rival_edges.size,
    edges.last() == rival_edges.last(),
    wins(costs, edges, rival_edges)
  claim meaning.wins(costs.tally.source, spans, rival, costs.chosen_measure())

  spans_cost_the_same(costs, edges, spans)
  prove every i in 0..spans.size {
    (edges[i] <= rival_edges[i]) == (spans[i].low <= rival[i].low)
      and (edges[i] == rival_edges[i]) == (spans[i].low == rival[i].low)
  }
}

pub proof fn spans_are_cheapest(
  costs: Costs,
  rules: Rules,
  placement: Placement,
  edges: [Int],
  spans: [Span],
) {
  require is_division(costs.tally, rules, edges), is_cheapest(costs, rules, edges)
  require has_spans(costs.tally, edges, spans), rules.cuts.is_for(costs.tally.keys, placement)
  claim meaning.is_cheapest(
    costs.tally.source,
    spans,
    costs.chosen_measure(),
    rules.limits,
    placement,
  )

  prove every rival: List<Span> {
    if rival.size == spans.size
        and meaning.is_division(costs.tally.source, rival, rules.limits)
        and meaning.has_legend(rival, placement) {
      meaning.wins(costs.tally.source, spans, rival, costs.chosen_measure())
    }
  } by {
    legend_has_edges(costs.tally, rules, placement, rival)
    cheapest_wins(costs, rules, edges, edges_of(costs.tally, rival))
    spans_win(costs, edges, spans, edges_of(costs.tally, rival), rival)
  }
}
