// Shows that a division has a legend just when its edges keep to the cuts.

part of paths

// A class of a legend ends where a break is permitted, and has no pin inside it.
proof fn legend_keeps_to_cuts(
  tally: Tally,
  cuts: Cuts,
  placement: Placement,
  edges: [Int],
  spans: [Span],
  breaks: [Int],
  at: Int,
) {
  require cuts.is_for(tally.keys, placement), meaning.is_legend(spans, breaks, placement)
  require has_spans(tally, edges, spans), edges.last() == tally.keys.size, 0 <= at < spans.size
  claim edges[at + 1] <= cuts.key_count()
    and cuts.is_open(edges[at + 1])
    and not cuts.crosses_pin(edges[at], edges[at + 1])

  meaning.spans_rise(spans)
  cuts.finds_pins(tally.keys, placement, edges[at], edges[at + 1])
}

proof fn legend_has_edges(tally: Tally, rules: Rules, placement: Placement, spans: [Span]) {
  require rules.cuts.is_for(tally.keys, placement)
  require meaning.is_division(tally.source, spans, rules.limits),
    meaning.has_legend(spans, placement)
  claim is_division(tally, rules, edges_of(tally, spans))
  claim has_spans(tally, edges_of(tally, spans), spans)

  edges = edges_of(tally, spans)
  spans_have_edges(tally, rules.limits, spans)
  prove every breaks: List<Int> {
    every i in 1..edges.size {
      if meaning.is_legend(spans, breaks, placement) {
        is_allowed(tally, rules, edges[i - 1], edges[i])
      }
    }
  } by {
    legend_keeps_to_cuts(tally, rules.cuts, placement, edges, spans, breaks, i - 1)
  }
}

pub proof fn edges_can_break(
  tally: Tally,
  rules: Rules,
  placement: Placement,
  edges: [Int],
  spans: [Span],
) {
  require rules.cuts.is_for(tally.keys, placement)
  require is_division(tally, rules, edges), has_spans(tally, edges, spans)
  claim every i in 1..spans.size {
    spans[i - 1].high < spans[i].low
      and meaning.can_break(placement, spans[i - 1].high, spans[i].low)
  }
}

// No class crosses the pin, so it's between two. Another pin there would leave a class empty.
proof fn pin_is_reported(
  tally: Tally,
  rules: Rules,
  placement: Placement,
  edges: [Int],
  spans: [Span],
  breaks: [Int],
  pin: Int,
  last: Int,
) {
  require rules.cuts.is_for(tally.keys, placement),
    not meaning.has_empty_class(tally.source, placement.pins)
  require is_division(tally, rules, edges), has_spans(tally, edges, spans)
  require meaning.are_reported(placement, spans, breaks), placement.pins.has(pin)
  require 0 <= last < spans.size, spans[0].low < pin <= spans[last].high
  decreases last
  claim breaks.has(pin)

  rules.cuts.finds_pins(tally.keys, placement, edges[last], edges[last + 1])
  if pin <= spans[last - 1].high {
    pin_is_reported(tally, rules, placement, edges, spans, breaks, pin, last - 1)
  } else {
    tally.skips_no_key(edges[last])
    meaning.gap_reports_its_pin(
      tally.source,
      placement,
      spans[last - 1].high,
      spans[last].low,
      pin,
      breaks[last - 1],
    )
  }
}

pub proof fn edges_have_legend(
  tally: Tally,
  rules: Rules,
  placement: Placement,
  edges: [Int],
  spans: [Span],
  breaks: [Int],
) {
  require rules.cuts.is_for(tally.keys, placement),
    not meaning.has_empty_class(tally.source, placement.pins)
  require is_division(tally, rules, edges), has_spans(tally, edges, spans)
  require meaning.are_reported(placement, spans, breaks)
  claim meaning.is_legend(spans, breaks, placement)

  tally.has_every_key()
  prove every pin in placement.pins { breaks.has(pin) } by {
    pin_is_reported(tally, rules, placement, edges, spans, breaks, pin, spans.size - 1)
  }
}

// Returns a path among the first `end` keys that takes every pinned edge, and the first `extra` of
// the other open ones.
spec fn earliest_edges(cuts: Cuts, extra: Int, end: Int) -> [Int] {
  decreases max(end, 0)

  if end <= 0 or end > cuts.key_count() { return [0] }
  before = earliest_edges(cuts, extra, end - 1)
  if edges_taken(cuts, extra, end) > edges_taken(cuts, extra, end - 1) {
    before + [end]
  } else {
    before
  }
}

spec fn edges_taken(cuts: Cuts, extra: Int, end: Int) -> Int {
  require 0 <= end <= cuts.key_count()

  min(
    cuts.open_after[0] - cuts.open_after[end],
    cuts.pinned_after[0] - cuts.pinned_after[end] + extra,
  )
}

proof fn earliest_edges_are_a_path(tally: Tally, rules: Rules, extra: Int, end: Int) {
  require rules.limits == Limits {}, extra >= 0
  require 0 <= end <= tally.keys.size, tally.keys.size == rules.cuts.key_count()
  decreases end

  spec edges = earliest_edges(rules.cuts, extra, end)
  claim edges.size == edges_taken(rules.cuts, extra, end) + 1 and 1 <= edges.size <= end + 1
  claim is_path(tally, rules, edges)
  claim 0 <= edges[edges.size - 1] <= end
    and rules.cuts.pinned_after[edges[edges.size - 1]] == rules.cuts.pinned_after[end]

  if end > 0 { earliest_edges_are_a_path(tally, rules, extra, end - 1) }
}

spec fn spans_at(tally: Tally, edges: [Int]) -> [Span] {
  range_list(1, edges.size).map(i => Span {
    low: tally.keys.get(edges[i - 1]) else 0,
    high: tally.keys.get(edges[i] - 1) else 0,
  })
}

proof fn edges_can_divide(tally: Tally, rules: Rules, marks: Marks, edges: [Int]) {
  require rules.cuts.is_for(tally.keys, marks.source),
    not meaning.has_empty_class(tally.source, marks.source.pins)
  require is_division(tally, rules, edges), 1 < edges.size <= tally.keys.size + 1
  claim meaning.can_divide(tally.source, edges.size - 1, rules.limits, marks.source)

  spans = spans_at(tally, edges)
  edges_have_spans(tally, rules.limits, edges, spans)
  breaks =
    range_list(1, spans.size).map(i => marks.break_between(spans[i - 1].high, spans[i].low) else 0)
  edges_have_legend(tally, rules, marks.source, edges, spans, breaks)
}

// With no size limits, the possible counts are those from the cuts' fewest to their most.
pub proof fn cuts_give_counts(tally: Tally, cuts: Cuts, marks: Marks) {
  require cuts.is_for(tally.keys, marks.source),
    not meaning.has_empty_class(tally.source, marks.source.pins)
  require tally.keys.size > 0
  claim 1 <= cuts.pinned_after[0] <= cuts.open_after[0]
  claim every count in cuts.pinned_after[0]..=cuts.open_after[0] {
    meaning.can_divide(tally.source, count, Limits {}, marks.source)
  } by {
    rules = Rules { limits: Limits {}, cuts }
    extra = count - cuts.pinned_after[0]
    earliest_edges_are_a_path(tally, rules, extra, tally.keys.size)
    edges_can_divide(tally, rules, marks, earliest_edges(cuts, extra, tally.keys.size))
  }
}

pub proof fn cuts_limit_counts(tally: Tally, rules: Rules, placement: Placement) {
  require rules.cuts.is_for(tally.keys, placement)
  claim every count: Int {
    if meaning.can_divide(tally.source, count, rules.limits, placement) {
      rules.cuts.pinned_after[0] <= count <= rules.cuts.open_after[0]
    }
  }

  prove every spans: List<Span> {
    if meaning.is_division(tally.source, spans, rules.limits)
        and meaning.has_legend(spans, placement) {
      rules.cuts.pinned_after[0] <= spans.size <= rules.cuts.open_after[0]
    }
  } by {
    legend_has_edges(tally, rules, placement, spans)
    path_uses_cuts(tally, rules, edges_of(tally, spans), 0, spans.size)
  }
}
