// The terms that the claims in breaks.stet use, and then the package's other claims: about the
// defaults, which side of a break an item is on, the class that `class_for` gives a key, and the
// items' order.

part of breaks

// The keys and weights that the caller gave, in their order.
spec fn Values.items(self) -> [meaning.Item] { @tally.source }

// Says that the positions are in order of their items' keys, and then of position.
spec fn is_by_key(items: [meaning.Item], positions: [Int]) -> Bool {
  opaque

  every j in 0..positions.size {
    every i in 0..j {
      items.get(positions[i]) is some(earlier)
        and items.get(positions[j]) is some(later)
        and (earlier.key < later.key or (earlier.key == later.key and positions[i] < positions[j]))
    }
  }
}

// Says that the class has just the items in its range, which starts and ends at their keys, and
// that it reports their weight, representative and cost.
spec fn Values.is_class(self, class: Class, measure: Measure) -> Bool {
  opaque

  items = @items()
  (every position in class.members { 0 <= position < items.size })
    and (every position, item in items {
      class.members.has(position) == (class.low <= item.key <= class.high)
    })
    and is_by_key(items, class.members)
    and class.members.size == meaning.count(items, class.low, class.high)
    and meaning.has_key(items, class.low)
    and meaning.has_key(items, class.high)
    and class.weight == class.members.sum(position => @weight_at(position))
    and class.weight == meaning.weight(items, class.low, class.high)
    and class.representative.is_ratio(
      meaning.representative(items, class.low, class.high, measure),
      meaning.parts(items),
    )
    and class.cost.is_ratio(
      meaning.cost(items, class.low, class.high, measure),
      meaning.cost_unit(items, measure),
    )
}

spec fn Values.weight_at(self, position: Int) -> Int {
  if @items().get(position) is some(item) { item.weight } else { 0 }
}

spec fn spans_of(classes: [Class]) -> [meaning.Span] {
  classes.map(class => meaning.Span { low: class.low, high: class.high })
}

spec fn Values.is_valid(self, division: Division, measure: Measure, limits: Limits) -> Bool {
  @are_valid(division.classes, division.cost, measure, limits)
}

// Says that each item is in one class, whose range has its key, and that the classes meet the
// limits. Their ranges don't overlap, so equal keys share a class. `cost` is their total.
spec fn Values.are_valid(
  self,
  classes: [Class],
  cost: Fraction,
  measure: Measure,
  limits: Limits,
) -> Bool {
  classes.flat_map(class => class.members) == @positions
    and meaning.is_division(@items(), spans_of(classes), limits)
    and cost.is_ratio(
      meaning.total_cost(@items(), spans_of(classes), measure),
      meaning.cost_unit(@items(), measure),
    )
    and (every i in 1..classes.size { classes[i - 1].high < classes[i].low })
    and every class in classes {
      class.low <= class.high
        and @is_class(class, measure)
        and limits.min_items <= class.members.size <= limits.max_items
        and limits.min_weight <= class.weight <= limits.max_weight
    }
}

spec fn breaks_of(division: Division) -> [Int] {
  classes = division.classes
  if division.moved_breaks is some(moved) { return moved }
  classes[min(1, classes.size)..].map(class => class.low)
}

// Says that every pin is a break, and that each break is the permitted value that's to be reported
// between its two classes.
spec fn is_placed(division: Division, placement: Placement) -> Bool {
  opaque

  spans = spans_of(division.classes)
  meaning.has_valid_step(placement)
    and meaning.is_legend(spans, breaks_of(division), placement)
    and meaning.are_reported(placement, spans, breaks_of(division))
}

spec fn Values.is_cheapest(
  self,
  division: Division,
  measure: Measure,
  limits: Limits,
  placement: Placement,
) -> Bool {
  meaning.is_cheapest(@items(), spans_of(division.classes), measure, limits, placement)
}

// Says that each choice has one class more than the one before, and that its gain is what it saves
// over that one. The first has no gain.
spec fn has_gains(choices: [Choice]) -> Bool {
  every i, choice in choices {
    if i == 0 {
      choice.gain is none
    } else {
      fewer = choices[i - 1].division
      choice.division.classes.size == fewer.classes.size + 1
        and choice.gain is some(gain)
        and gain.is_sum(fewer.cost, choice.division.cost, -1)
    }
  }
}

// Says that this is the problem to report when no count in `fewest..=most` has a division. Each
// applies only if those before it don't.
spec fn Values.is_reason(
  self,
  problem: Problem,
  placement: Placement,
  fewest: Int,
  most: Int,
) -> Bool {
  items = @items()
  has_step = meaning.has_valid_step(placement)
  has_keys = has_step and most >= 1 and fewest <= @tally.keys.size
  pins_fit = has_keys and not meaning.has_empty_class(items, placement.pins)
  match problem {
    :bad_step => not has_step
    :no_classes => has_step and most < 1
    :too_few_keys(distinct) =>
      has_step and most >= 1 and distinct == @tally.keys.size and distinct < fewest
    :empty_class(pin) => has_keys and meaning.is_lowest_to_empty(items, placement.pins, pin)
    :count_ruled_out(low, high) => pins_fit
      and low <= high
      and (most < low or high < fewest)
      and every count: Int {
        meaning.can_divide(items, count, Limits {}, placement) == (low <= count <= high)
      }
    :limits_unmet => pins_fit
      and any count in fewest..=most { meaning.can_divide(items, count, Limits {}, placement) }
    :negative_weight(_) | :too_heavy => false
  }
}

// Says what `divide` and `compare` claim of each division, apart from its being the cheapest. It's
// also what the claims on `class_for` require of one.
spec fn Values.is_made_by(
  self,
  division: Division,
  measure: Measure,
  limits: Limits,
  placement: Placement,
) -> Bool {
  @is_valid(division, measure, limits)
    and is_placed(division, placement)
    and division.lookup == lookup_for(measure, placement)
}

// A class's representative, with each key cut into the parts that make that a whole number.
spec fn Values.point(self, class: Class, measure: Measure) -> Int {
  meaning.representative(@items(), class.low, class.high, measure)
}

// The exact distance from a class's representative to the key, in those parts.
spec fn Values.distance(self, class: Class, measure: Measure, key: Int) -> Int {
  offset = @point(class, measure) - meaning.parts(@items()) * key
  max(offset, -offset)
}

// A limit that's left out rules out no class.
pub proof fn default_limits_allow(values: Values, low: Int, high: Int) {
  require low <= high, meaning.has_key(values.items(), low), meaning.has_key(values.items(), high)
  claim meaning.is_allowed(values.items(), meaning.Span { low, high }, Limits {})

  if values.tally.keys.find(low) is some(first) and values.tally.keys.find(high) is some(last) {
    values.tally.adds_up(first, last + 1)
  }
}

// A placement that's left out rules out no division.
internal proof fn default_placement_allows(values: Values, spans: [meaning.Span], limits: Limits) {
  require meaning.is_division(values.items(), spans, limits), spans.size <= 1 << 48
  claim meaning.has_legend(spans, Placement {})

  prove meaning.is_legend(spans, spans[1..].map(span => span.low), Placement {})
}

// With no limits or placement, a request is never refused if each class can have a key.
pub proof fn enough_keys_suffice(values: Values, count: Int, measure: Measure) {
  require 1 <= count <= values.tally.keys.size
  claim not values.divide(count, measure) fails _
  claim not values.compare(count, measure) fails _

  // Each class but the last has one key.
  keys = values.tally.keys
  edges = range_list(0, count) + [keys.size]
  spans = keys[..count - 1].map(key => meaning.Span { low: key, high: key })
    + [meaning.Span { low: keys[count - 1], high: keys[keys.size - 1] }]
  paths.edges_have_spans(values.tally, Limits {}, edges, spans)
  default_placement_allows(values, spans, Limits {})
}

// An item's key is below a break just if its class is, so a legend sorts the items as they're
// divided.
pub proof fn breaks_sort_items(
  values: Values,
  division: Division,
  measure: Measure,
  limits: Limits,
  placement: Placement,
) {
  require values.is_valid(division, measure, limits), is_placed(division, placement)
  claim every at, class in division.classes {
    every position in class.members {
      every i, value in breaks_of(division) {
        values.items().get(position) is some(item) and (item.key < value) == (at <= i)
      }
    }
  }

  meaning.breaks_part_classes(
    values.items(),
    spans_of(division.classes),
    limits,
    breaks_of(division),
    placement,
  )
}

// However a division was made, a key within a class's range gets that class. So a new item goes
// with any that has the same key.
pub proof fn key_in_range_gets_its_class(
  values: Values,
  division: Division,
  measure: Measure,
  limits: Limits,
  placement: Placement,
  key: Int,
) {
  require values.is_made_by(division, measure, limits, placement)
  claim every at, class in division.classes {
    if class.low <= key <= class.high { division.class_for(key) == at }
  }

  values.classes_rise(division, measure, limits)
  values.breaks_rise(division, measure, limits, placement)
}

// By the maximum, a key gets the smallest box that it fits, and has no class just if it fits none.
pub proof fn key_gets_smallest_box(
  values: Values,
  division: Division,
  limits: Limits,
  placement: Placement,
  key: Int,
) {
  require values.is_made_by(division, :maximum, limits, placement)

  spec boxes = division.classes
  claim every box in boxes { box.representative.is_ratio(box.high, 1) }
  claim (division.class_for(key) is none) == every box in boxes { box.high < key }
  claim if division.class_for(key) is some(at) {
    key <= boxes[at].high and every box in boxes { box.high < key or boxes[at].high <= box.high }
  }

  values.classes_rise(division, :maximum, limits)
}

// By the mean or the median, with a step, a list or a pin, the legend decides.
pub proof fn key_follows_legend(
  values: Values,
  division: Division,
  measure: Measure,
  limits: Limits,
  placement: Placement,
  key: Int,
) {
  require values.is_made_by(division, measure, limits, placement), measure is not :maximum
  require placement.permitted is not :anywhere or not placement.pins.is_empty()
  claim division.class_for(key) is some(at)
    and at == breaks_of(division).count(value => value <= key)

  values.breaks_rise(division, measure, limits, placement)
  count_of_prefix(breaks_of(division), division.class_in_legend(key), key)
}

// With none of those, a key outside every range gets the class with the nearest representative, the
// higher on a tie.
pub proof fn key_gets_nearest_class(
  values: Values,
  division: Division,
  measure: Measure,
  limits: Limits,
  key: Int,
) {
  require values.is_made_by(division, measure, limits, Placement {}), measure is not :maximum
  require every class in division.classes { key < class.low or class.high < key }
  claim division.class_for(key) is some(at) and every i, other in division.classes {
    ours = values.distance(division.classes[at], measure, key)
    theirs = values.distance(other, measure, key)
    ours < theirs or (ours == theirs and i <= at)
  }

  values.classes_rise(division, measure, limits)
  values.nearest_is_between_midpoints(division, measure, limits, key)
  values.point_is_in_class(division.classes[division.nearest_class(key)], measure, key)
}

// A higher key never gets a lower class. If it has a class at all, so does each lower key.
pub proof fn higher_key_gets_no_lower_class(
  values: Values,
  division: Division,
  measure: Measure,
  limits: Limits,
  placement: Placement,
  lower: Int,
  higher: Int,
) {
  require values.is_made_by(division, measure, limits, placement), lower <= higher
  claim if division.class_for(higher) is some(above) {
    division.class_for(lower) is some(below) and below <= above
  }

  values.classes_rise(division, measure, limits)
  values.breaks_rise(division, measure, limits, placement)
  values.nearest_is_between_midpoints(division, measure, limits, lower)
  values.nearest_is_between_midpoints(division, measure, limits, higher)
  scaling_keeps_order(lower, higher, meaning.parts(values.items()))
}

// The same items in another order get the same breaks, and aren't refused.
pub proof fn divide_ignores_order(
  a: Values,
  b: Values,
  count: Int,
  measure: Measure,
  limits: Limits,
  placement: Placement,
) {
  require is_permutation(a.items(), b.items())
  claim if a.divide(count, measure, limits, placement) returns _
      and b.divide(count, measure, limits, placement) fails _ {
    false
  }

  claim if a.divide(count, measure, limits, placement) returns ours
      and b.divide(count, measure, limits, placement) returns theirs {
    theirs.breaks() == ours.breaks()
  }

  if a.divide(count, measure, limits, placement) returns ours {
    same_breaks(a, b, ours, measure, limits, placement)
  }
}

pub proof fn compare_ignores_order(
  a: Values,
  b: Values,
  most: Int,
  measure: Measure,
  limits: Limits,
  placement: Placement,
) {
  require is_permutation(a.items(), b.items())
  claim if a.compare(most, measure, limits, placement) returns _
      and b.compare(most, measure, limits, placement) fails _ {
    false
  }

  claim if a.compare(most, measure, limits, placement) returns ours
      and b.compare(most, measure, limits, placement) returns theirs {
    every choice in ours {
      any other in theirs { other.division.breaks() == choice.division.breaks() }
    }
  }

  if a.compare(most, measure, limits, placement) returns ours {
    same_breaks(a, b, ours[0].division, measure, limits, placement)
    if b.compare(most, measure, limits, placement) returns theirs {
      prove every choice in ours {
        any other in theirs { other.division.breaks() == choice.division.breaks() }
      } by {
        same_breaks(a, b, choice.division, measure, limits, placement)
      }
    }
  }
}
