// Lemmas that carry facts about the tally's keys over to the caller's items.

part of breaks

// The items of the keys `start..end` are a run of the sorted positions.
proof fn Values.has_members_by_rank(self, start: Int, end: Int) {
  require 0 <= start < end <= @tally.keys.size

  spec items = @items()
  spec low = @tally.keys[start]
  spec high = @tally.keys[end - 1]
  spec from = @tally.items(0, start)
  spec to = @tally.items(0, end)
  spec members = @positions[from..to]
  claim every position, item in items { members.has(position) == (low <= item.key <= high) }
  claim members.size == meaning.count(items, low, high)
  claim meaning.has_key(items, low) and meaning.has_key(items, high)
  claim @tally.weight(start, end) == meaning.weight(items, low, high)
  claim members.sum(position => @weight_at(position)) == meaning.weight(items, low, high)

  @tally.adds_up(start, end)
  @tally.has_every_key()
  prove every rank, position in @positions {
    (from <= rank < to) == (low <= items[position].key <= high)
  }

  prove every position in 0..items.size { @positions.has(position) } by {
    prove range_list(0, items.size)[position] == position
  }

  sum_bounds(@positions[..from], position => @weight_within(position, low, high), 0, 0)
  sum_bounds(@positions[to..], position => @weight_within(position, low, high), 0, 0)
  permutation_sum(
    @positions,
    range_list(0, items.size),
    position => @weight_within(position, low, high),
  )
  sum_same(
    members,
    position => @weight_at(position),
    position => @weight_within(position, low, high),
  )
  prove every n in 0..=items.size {
    range_list(0, n).sum(position => @weight_within(position, low, high))
      == meaning.weight(items[..n], low, high)
  }
}

spec fn Values.weight_within(self, position: Int, low: Int, high: Int) -> Int {
  if @items().get(position) is some(item) and low <= item.key <= high { item.weight } else { 0 }
}

proof fn same_breaks(
  a: Values,
  b: Values,
  ours: Division,
  measure: Measure,
  limits: Limits,
  placement: Placement,
) {
  require is_permutation(a.items(), b.items())
  require a.is_valid(ours, measure, limits), is_placed(ours, placement)
  require a.is_cheapest(ours, measure, limits, placement)

  spec spans = spans_of(ours.classes)
  claim ours.classes.size > 0 and meaning.has_valid_step(placement)
  claim meaning.can_divide(b.items(), ours.classes.size, limits, placement)
  claim every theirs: Division {
    if theirs.classes.size == ours.classes.size
        and b.is_valid(theirs, measure, limits)
        and is_placed(theirs, placement)
        and b.is_cheapest(theirs, measure, limits, placement) {
      breaks_of(theirs) == breaks_of(ours)
    }
  } by {
    meaning.cheapest_ignores_order(
      a.items(),
      b.items(),
      spans,
      spans_of(theirs.classes),
      measure,
      limits,
      placement,
    )
    meaning.reported_breaks_agree(
      a.items(),
      spans,
      limits,
      placement,
      breaks_of(ours),
      breaks_of(theirs),
    )
  }

  meaning.division_ignores_order(a.items(), b.items(), spans, measure, limits)
}
