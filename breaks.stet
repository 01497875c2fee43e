// Groups items along one whole-number key into the tightest possible classes.
//
//     values = breaks.Values.of(districts, district => district.income)
//     for class in values.divide(5, :mean).classes { … class.low … class.high … class.members … }

pub module

part promises, proofs/breaks, proofs/lookup

// This covers core/ too: every index, sum and conversion is proved to fit.
must only panic explicitly

import ./core/costs { Costs }
import ./core/cuts { Cuts }
import ./core/meaning
import ./core/paths
import ./core/placing { Marks }
import ./core/ruling { Rules }
import ./core/search
import ./core/sizes
import ./core/subtotal { Subtotal }
import ./core/tally { Entry, Tally, Weight }
import ./fraction

pub type Fraction = fraction.Fraction

// How looseness is measured: `:mean`, `:median` or `:maximum`.
pub type Measure = costs.Measure

// Bounds on each class: `min_items`, `max_items`, `min_weight` and `max_weight`, all optional.
pub type Limits = sizes.Limits

// Where a break may fall: `:anywhere`, at the multiples of a `:step(n)`, or in a `:list(values)`.
pub type Permitted = placing.Permitted

// The `permitted` values, and `pins` that have to be breaks, both optional.
pub type Placement = placing.Placement

// - negative_weight: the item at that position is the first that weighs less than 0
// - too_heavy: no weight is negative, but they add up to more than an Int holds
// - bad_step: the step is below 1
// - no_classes: fewer than one class was asked for
// - too_few_keys: there are only that many distinct keys, and each class needs one
// - empty_class: that pin is the lowest with no key below it, or none from it up to any next pin
// - count_ruled_out: the pins and permitted values allow only from this many classes to that many
// - limits_unmet: every division has a class that's too small or too large
pub type Problem =
  | negative_weight(Int)
  | too_heavy
  | bad_step
  | no_classes
  | too_few_keys(Int)
  | empty_class(Int)
  | count_ruled_out(Int, Int)
  | limits_unmet

pub Problem is Shown {
  fn text(self) -> Text {
    match self {
      :negative_weight(position) => "the item at position {position} has a negative weight"
      :too_heavy => "the weights add up to more than {Int.max_value()}"
      :bad_step => "the step has to be at least 1"
      :no_classes => "there has to be at least one class"
      :too_few_keys(count) =>
        "too many classes for {count.with_noun("distinct key", "distinct keys")}"
      :empty_class(pin) => "the pin at {pin} would leave a class empty"
      :count_ruled_out(fewest, most) if fewest == most =>
        "the pins and permitted values allow only {most.with_noun("class", "classes")}"
      :count_ruled_out(fewest, most) =>
        "the pins and permitted values allow only {fewest} to {most} classes"
      :limits_unmet => "no division into that many classes meets the size limits"
    }
  }
}

pub data Class {
  low: Int,            // The lowest key in the class.
  high: Int,           // The highest key in the class.
  members: List<Int>,  // The items' positions in the caller's list, by key and then by position.
  weight: Int,
  representative: Fraction,  // The mean, the median or the maximum.
  cost: Fraction,
}

// How a division finds the class for a key, which follows from how it was made.
// - smallest_fit: by the maximum
// - legend: by the mean or the median, with a step, a list or a pin
// - nearest: by the mean or the median, with none of those
pub type Lookup = smallest_fit | legend | nearest

// The classes go from the lowest keys to the highest, and `cost` is the sum of theirs. Read
// the breaks by `breaks()`, since `moved_breaks` is none if each is the lowest key of its class.
// No field has a default, since a division that was rebuilt without one would answer differently.
pub data Division { classes: List<Class>, cost: Fraction, moved_breaks: List<Int>?, lookup: Lookup }

// The best division for one number of classes. `gain` is how much less it costs than the best with
// one class fewer, or none if there's no such division. A minimum size can make it negative.
pub data Choice { division: Division, gain: Fraction? }

// The keys and weights of a list of items, sorted once so that they can be divided in many ways.
// `positions` lists the items by key.
pub type Values { tally: Tally, positions: List<Int> }
  claim every rank, position in @positions {
    @tally.source.get(position) is some(item) and @tally.has_key_at(rank, item.key)
  }
  claim @positions.size == @tally.items(0, @tally.keys.size)
  claim is_permutation(@positions, range_list(0, @tally.source.size))
  claim is_by_key(@tally.source, @positions)

// Gives each item a weight of 1.
pub fn Values.of<Item>(items: [Item], key: fn(Item) -> Int) -> Values {
  claim result.items() == items.map(item => meaning.Item { key: key(item), weight: 1 })

  Values.from_entries(List.filled_by(items.size, position => Entry {
    key: key(items[position]),
    weight: 1,
    position,
  }))
}

// An item of weight 3 costs as much as three items with its key.
pub fn Values.weighted<Item>(items: [Item], key: fn(Item) -> Int, weight: fn(Item) -> Int) -> Values
    fails Problem {
  claim if succeeds {
    result.items().size == items.size and every position, item in result.items() {
      item.key == key(items[position]) and item.weight == weight(items[position])
    }
  }

  claim fails == (items.any(item => weight(item) < 0) or items.sum(weight) > Int.max_value())
  claim if fails problem {
    match problem {
      :negative_weight(position) => items.find_where(item => weight(item) < 0) == position
      :too_heavy => items.all(item => weight(item) >= 0) and items.sum(weight) > Int.max_value()
      else => false
    }
  }

  var entries = List<Entry>(), total = i128(0)
  for position, item in items {
    item_weight = Weight.of(weight(item)) else fail :negative_weight(position)
    total += item_weight
    entries.push(Entry { key: key(item), weight: item_weight, position })
  }

  if total > Int.max_value() { fail :too_heavy }
  Values.from_entries(entries)
}

// Returns the cheapest division into exactly `count` classes that all meet the limits, with its
// breaks where the placement lets them fall.
pub fn Values.divide(
  self,
  count: Int,
  measure: Measure,
  limits: Limits = Limits {},
  placement: Placement = Placement {},
) -> Division fails Problem {
  claim if succeeds {
    result.classes.size == count
      and @is_valid(result, measure, limits)
      and is_placed(result, placement)
  }

  // No other division into that many classes, within the limits and the placement, costs less.
  claim if succeeds { @is_cheapest(result, measure, limits, placement) }

  // This is what the claims about `class_for`, in promises.stet, require of a division.
  claim if succeeds { @is_made_by(result, measure, limits, placement) }

  // A request is only refused if no division meets it, or its step is below 1.
  claim if meaning.has_valid_step(placement)
      and meaning.can_divide(@items(), count, limits, placement) {
    succeeds
  }

  claim if fails problem { @is_reason(problem, placement, count, count) }
  claim terminates

  var divisions = @cheapest_divisions(measure, limits, placement, count, count)
  divisions.remove(0)
}

// Returns a Choice for each number of classes up to `max_count`, from the fewest to the most. It
// leaves out the numbers that the keys, the limits or the placement rule out, and fails if that's
// all of them.
pub fn Values.compare(
  self,
  max_count: Int,
  measure: Measure,
  limits: Limits = Limits {},
  placement: Placement = Placement {},
) -> List<Choice> fails Problem {
  claim if succeeds {
    every choice in result {
      choice.division.classes.size <= max_count
        and @is_valid(choice.division, measure, limits)
        and is_placed(choice.division, placement)
        and @is_made_by(choice.division, measure, limits, placement)
        and @is_cheapest(choice.division, measure, limits, placement)
    }
  }

  // No possible number of classes is left out.
  claim every count in 1..=max_count {
    if meaning.has_valid_step(placement)
        and meaning.can_divide(@items(), count, limits, placement) {
      succeeds and any choice in result { choice.division.classes.size == count }
    }
  }

  claim if succeeds { not result.is_empty() and has_gains(result) }
  claim if fails problem { @is_reason(problem, placement, 1, max_count) }
  claim terminates

  var choices = List<Choice>()
  divisions = @cheapest_divisions(measure, limits, placement, 1, max_count)
  for at, division in divisions {
    invariant choices.size == at and every i, choice in choices { choice.division == divisions[i] }

    gain = choices.last().map(fewer => fewer.division.cost.sub(division.cost))
    choices.push(Choice { division, gain })
  }

  choices
}

// Returns the values at which a new class starts, which are one fewer than the classes.
pub fn Division.breaks(self) -> List<Int> {
  require not @classes.is_empty()
  claim result == breaks_of(self)

  @moved_breaks else @classes[1..].map(class => class.low)
}

// Returns the position in `classes` of the class for an item with this key, whatever the limits.
// A key within a class's range gets that class. For any other key:
// - By the maximum, it's the smallest that fits, or none if the key is above them all.
// - By the mean or the median there's always one. With a step, a list or a pin, the breaks decide.
//   Otherwise it's the one whose representative is nearest, the higher on a tie.
pub fn Division.class_for(self, key: Int) -> Int? {
  require not @classes.is_empty()
  claim terminates

  match @lookup {
    :smallest_fit => @smallest_fit(key)
    :legend => @class_in_legend(key)
    :nearest => @nearest_class(key)
  }
}

// By the maximum, a class's representative is its highest key.
fn Division.smallest_fit(self, key: Int) -> Int? {
  at = @classes.partition_point(class => class.high < key)
  if at < @classes.size { at } else { none }
}

fn Division.class_in_legend(self, key: Int) -> Int {
  require not @classes.is_empty()

  breaks = @moved_breaks else return @class_by_lowest_keys(key)
  breaks.partition_point(value => value <= key)
}

// Returns the last class that starts at or below the key, or else the first.
fn Division.class_by_lowest_keys(self, key: Int) -> Int {
  require not @classes.is_empty()

  @classes[1..].partition_point(class => class.low <= key)
}

// A representative lies in its class's range, so outside the ranges the nearest is a neighbor's.
fn Division.nearest_class(self, key: Int) -> Int {
  require not @classes.is_empty()

  at = @class_by_lowest_keys(key)
  if key <= @classes[at].high { return at }
  if at + 1 < @classes.size and @is_halfway_to(at + 1, key) { at + 1 } else { at }
}

// Says that the key is at least halfway up to this class's representative from the one before.
fn Division.is_halfway_to(self, at: Int, key: Int) -> Bool {
  require 0 < at < @classes.size

  fraction.reaches_midpoint(key, @classes[at - 1].representative, @classes[at].representative)
}

// Moves each break to the value that's to be reported there.
fn Division.placed(take self, marks: Marks) -> Division {
  proved require not @classes.is_empty() and @moved_breaks is none
  proved require every i in 1..@classes.size {
    @classes[i - 1].high < @classes[i].low
      and meaning.can_break(marks.source, @classes[i - 1].high, @classes[i].low)
  }

  claim identical(result.classes, old @classes) and identical(result.cost, old @cost)
  claim meaning.are_reported(marks.source, spans_of(result.classes), breaks_of(result))
  claim never panics

  breaks = List.filled_by(@classes.size - 1, i => {
    marks.break_between(@classes[i].high, @classes[i + 1].low) else panic("the edge is open")
  })

  if breaks == @breaks() { self } else { Division { ..self, moved_breaks: breaks } }
}

fn lookup_for(measure: Measure, placement: Placement) -> Lookup {
  match measure {
    :maximum => :smallest_fit
    :mean | :median if placement == Placement {} => :nearest
    :mean | :median => :legend
  }
}

fn Values.from_entries(take entries: List<Entry>) -> Values {
  proved require every i, entry in entries { entry.position == i }
  proved require entries.sum(entry => entry.weight) <= Int.max_value()
  claim result.items() == (old entries).map(entry => entry.item())

  prove entries.map(entry => Int(entry.position)) == range_list(0, entries.size)
  spec items = entries.map(entry => entry.item())
  entries.sort_by_int(entry => entry.key)
  prove every j in 0..entries.size {
    every i in 0..j {
      if entries[i].key == entries[j].key { entries[i].position < entries[j].position }
    }
  } by {
    tied_items_kept_order(entries, old entries, i, j, (a, b) => a.key < b.key)
  }

  Values {
    tally: Tally(entries, proof_only(items)),
    positions: entries.map(entry => Int(entry.position)),
  }
}

// Returns at least one division: the cheapest for each possible count in `fewest..=most`.
fn Values.cheapest_divisions(
  self,
  measure: Measure,
  limits: Limits,
  placement: Placement,
  fewest: Int,
  most: Int,
) -> List<Division> fails Problem {
  require fewest == 1 or fewest == most
  claim if succeeds {
    every division in result {
      fewest <= division.classes.size <= most
        and @is_valid(division, measure, limits)
        and is_placed(division, placement)
        and division.lookup == lookup_for(measure, placement)
        and @is_cheapest(division, measure, limits, placement)
    }
  }

  claim if succeeds {
    not result.is_empty()
      and every i in 1..result.size { result[i].classes.size == result[i - 1].classes.size + 1 }
  }

  claim every count in fewest..=most {
    if meaning.has_valid_step(placement)
        and meaning.can_divide(@items(), count, limits, placement) {
      succeeds and any division in result { division.classes.size == count }
    }
  }

  claim if fails problem { @is_reason(problem, placement, fewest, most) }

  proof {
    paths.classes_need_keys(@tally, limits, placement)
    meaning.divisions_empty_no_class(@items(), limits, placement)
  }

  key_count = @tally.keys.size
  marks = Marks.of(placement) else fail :bad_step
  if most < 1 { fail :no_classes }
  if fewest > key_count { fail :too_few_keys(key_count) }
  if marks.emptying_pin(@tally) is some(pin) { fail :empty_class(pin) }

  cuts = Cuts(@tally.keys, marks)
  proof {
    paths.cuts_give_counts(@tally, cuts, marks)
    paths.cuts_limit_counts(@tally, Rules { limits: Limits {}, cuts }, placement)
    paths.cuts_limit_counts(@tally, Rules { limits, cuts }, placement)
  }

  if most < cuts.pinned_after[0] or cuts.open_after[0] < fewest {
    fail :count_ruled_out(cuts.pinned_after[0], cuts.open_after[0])
  }

  prove meaning.can_divide(@items(), max(fewest, cuts.pinned_after[0]), Limits {}, placement)
  rules = Rules { limits, cuts }
  class_costs = Costs(@tally, measure)
  found = search.cheapest_edges(class_costs, rules, fewest, min(most, key_count))
  proof paths.possible_counts_are_found(
    @tally,
    rules,
    placement,
    found,
    fewest,
    min(most, key_count),
  )
  if found.is_empty() { fail :limits_unmet }

  lookup = lookup_for(measure, placement)
  found.map(edges => @legend(class_costs, rules, marks, edges, lookup))
}

// Returns the division that has these edges, with its breaks placed.
fn Values.legend(
  self,
  class_costs: Costs,
  rules: Rules,
  marks: Marks,
  edges: [Int],
  lookup: Lookup,
) -> Division {
  spec measure = class_costs.chosen_measure()
  spec placement = marks.source
  proved require identical(class_costs.tally, @tally) and edges.size > 1
  proved require rules.cuts.is_for(@tally.keys, placement)
  proved require not meaning.has_empty_class(@items(), placement.pins)
  proved require paths.is_division(@tally, rules, edges)
    and paths.is_cheapest(class_costs, rules, edges)
  claim result.classes.size == edges.size - 1 and @is_valid(result, measure, rules.limits)
  claim is_placed(result, placement) and @is_cheapest(result, measure, rules.limits, placement)
  claim result.lookup == lookup

  division = @division(class_costs, edges, lookup)
  spec spans = spans_of(division.classes)
  proof {
    paths.spans_are_cheapest(class_costs, rules, placement, edges, spans)
    paths.edges_can_break(@tally, rules, placement, edges, spans)
  }

  legend = division.placed(marks)
  proof paths.edges_have_legend(@tally, rules, placement, edges, spans, breaks_of(legend))
  legend
}

fn Values.division(self, class_costs: Costs, edges: [Int], lookup: Lookup) -> Division {
  require edges.first() == 0, edges.size > 1
  proved require identical(class_costs.tally, @tally)
  proved require every i in 1..edges.size { 0 <= edges[i - 1] < edges[i] <= @tally.keys.size }

  spec measure = class_costs.chosen_measure()
  claim paths.has_spans(@tally, edges, spans_of(result.classes)) and result.moved_breaks is none
  claim result.lookup == lookup
  claim every rules: Rules {
    if paths.is_division(@tally, rules, edges) { @is_valid(result, measure, rules.limits) }
  }

  var classes = List<Class>(), cost = Subtotal()
  for i in 1..edges.size {
    invariant classes.size == i - 1 and cost.count == i - 1
    invariant classes.flat_map(done => done.members) == @positions[..@tally.items(0, edges[i - 1])]
    invariant every done in classes { @is_class(done, measure) }
    invariant cost.is_ratio(
      meaning.total_cost(@items(), spans_of(classes), measure),
      class_costs.unit(),
    )
    invariant every j, done in classes {
      done.low == @tally.keys[edges[j]]
        and done.high == @tally.keys[edges[j + 1] - 1]
        and done.members.size == @tally.items(edges[j], edges[j + 1])
        and done.weight == @tally.weight(edges[j], edges[j + 1])
    }

    class = @class(class_costs, edges[i - 1], edges[i])
    added = class_costs.exact(edges[i - 1], edges[i])
    spec before = cost
    cost = cost.plus(added)
    proof cost.adds_numerators(
      before,
      added,
      meaning.total_cost(@items(), spans_of(classes), measure),
      meaning.cost(@items(), class.low, class.high, measure),
      class_costs.unit(),
    )
    classes.push(class)
  }

  prove every rules: Rules {
    if paths.is_division(@tally, rules, edges) {
      meaning.is_division(@items(), spans_of(classes), rules.limits)
    }
  } by {
    paths.edges_have_spans(@tally, rules.limits, edges, spans_of(classes))
  }

  Division { classes, cost: cost.fraction(), moved_breaks: none, lookup }
}

fn Values.class(self, class_costs: Costs, start: Int, end: Int) -> Class {
  require 0 <= start < end <= @tally.keys.size
  proved require identical(class_costs.tally, @tally)
  claim @is_class(result, class_costs.chosen_measure())

  proof @has_members_by_rank(start, end)
  Class {
    low: @tally.keys[start],
    high: @tally.keys[end - 1],
    members: @positions[@tally.items(0, start)..@tally.items(0, end)],
    weight: @tally.weight(start, end),
    representative: class_costs.representative(start, end),
    cost: class_costs.exact(start, end).fraction(),
  }
}
