// What follows from a legend for its pins.

part of meaning

pub proof fn spans_rise(spans: [Span]) {
  require every span in spans { span.low <= span.high }
  require every i in 1..spans.size { spans[i - 1].high < spans[i].low }
  claim every j in 0..spans.size {
    every i in 0..j { spans[i].high < spans[j].low }
  }
}

// A break is above every class before it, and at or below every class after it.
pub proof fn breaks_part_classes(
  items: [Item],
  spans: [Span],
  limits: Limits,
  breaks: [Int],
  placement: Placement,
) {
  require is_division(items, spans, limits), is_legend(spans, breaks, placement)
  claim every i, value in breaks {
    every j, span in spans {
      if j <= i { span.high < value } else { value <= span.low }
    }
  }
}

// The classes on either side of a pin have keys.
proof fn break_empties_no_class(
  items: [Item],
  spans: [Span],
  limits: Limits,
  breaks: [Int],
  placement: Placement,
  at: Int,
) {
  require is_division(items, spans, limits),
    is_legend(spans, breaks, placement),
    0 <= at < breaks.size
  claim not empties_class(items, placement.pins, breaks[at])

  breaks_part_classes(items, spans, limits, breaks, placement)

  // Any next pin is a later break, so it's above the lowest key of the higher class.
  prove every i, next in breaks { next <= breaks[at] or next > spans[at + 1].low } by {
    prove spans[i].high < next <= spans[i + 1].low
  }
}

pub proof fn divisions_empty_no_class(items: [Item], limits: Limits, placement: Placement) {
  claim every count: Int {
    if can_divide(items, count, limits, placement) { not has_empty_class(items, placement.pins) }
  }

  prove every spans: List<Span> {
    every breaks: List<Int> {
      if is_division(items, spans, limits) and is_legend(spans, breaks, placement) {
        not has_empty_class(items, placement.pins)
      }
    }
  } by {
    prove every at, value in breaks { not empties_class(items, placement.pins, value) } by {
      break_empties_no_class(items, spans, limits, breaks, placement, at)
    }
  }
}

// Of two pins between neighboring keys, the lower would leave a class empty.
pub proof fn gap_reports_its_pin(
  items: [Item],
  placement: Placement,
  below: Int,
  above: Int,
  pin: Int,
  value: Int,
) {
  require is_gap(items, below, above), not has_empty_class(items, placement.pins)
  require placement.pins.has(pin), below < pin <= above, is_reported(placement, below, above, value)
  claim value == pin
}
