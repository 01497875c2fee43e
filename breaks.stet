// Groups items along one whole-number key into the tightest possible classes.
//
//     values = breaks.Values.of(districts, district => district.income)
//     for class in values.divide(5, :mean).classes { … class.low … class.high … class.members … }

pub module

// promises.stet has the terms that these claims use, and parts/ has how the calls do their work.
part promises, parts/assembly, parts/lookup, parts/requests, parts/sorting
part proofs/breaks, proofs/lookup

// This covers core/ too: every index, sum and conversion is proved to fit.
must only panic explicitly

import ./core/costs { Costs }
import ./core/cuts { Cuts }
import ./core/meaning
import ./core/paths
import ./core/placing { Marks }
import ./core/ruling { Rules }
import ./core/search
import ./core/sizes
import ./core/subtotal { Subtotal }
import ./core/tally { Entry, Tally, Weight }
import ./fraction

pub type Fraction = fraction.Fraction

// How looseness is measured: `:mean`, `:median` or `:maximum`.
pub type Measure = costs.Measure

// Bounds on each class: `min_items`, `max_items`, `min_weight` and `max_weight`, all optional.
pub type Limits = sizes.Limits

// Where a break may fall: `:anywhere`, at the multiples of a `:step(n)`, or in a `:list(values)`.
pub type Permitted = placing.Permitted

// The `permitted` values, and `pins` that have to be breaks, both optional.
pub type Placement = placing.Placement

// - negative_weight: the item at that position is the first that weighs less than 0
// - too_heavy: no weight is negative, but they add up to more than an Int holds
// - bad_step: the step is below 1
// - no_classes: fewer than one class was asked for
// - too_few_keys: there are only that many distinct keys, and each class needs one
// - empty_class: that pin is the lowest with no key below it, or none from it up to any next pin
// - count_ruled_out: the pins and permitted values allow only from this many classes to that many
// - limits_unmet: every division has a class that's too small or too large
pub type Problem =
  | negative_weight(Int)
  | too_heavy
  | bad_step
  | no_classes
  | too_few_keys(Int)
  | empty_class(Int)
  | count_ruled_out(Int, Int)
  | limits_unmet

pub Problem is Shown {
  fn text(self) -> Text {
    match self {
      :negative_weight(position) => "the item at position {position} has a negative weight"
      :too_heavy => "the weights add up to more than {Int.max_value()}"
      :bad_step => "the step has to be at least 1"
      :no_classes => "there has to be at least one class"
      :too_few_keys(count) =>
        "too many classes for {count.with_noun("distinct key", "distinct keys")}"
      :empty_class(pin) => "the pin at {pin} would leave a class empty"
      :count_ruled_out(fewest, most) if fewest == most =>
        "the pins and permitted values allow only {most.with_noun("class", "classes")}"
      :count_ruled_out(fewest, most) =>
        "the pins and permitted values allow only {fewest} to {most} classes"
      :limits_unmet => "no division into that many classes meets the size limits"
    }
  }
}

pub data Class {
  low: Int,            // The lowest key in the class.
  high: Int,           // The highest key in the class.
  members: List<Int>,  // The items' positions in the caller's list, by key and then by position.
  weight: Int,
  representative: Fraction,  // The mean, the median or the maximum.
  cost: Fraction,
}

// How a division finds the class for a key, which follows from how it was made.
// - smallest_fit: by the maximum
// - legend: by the mean or the median, with a step, a list or a pin
// - nearest: by the mean or the median, with none of those
pub type Lookup = smallest_fit | legend | nearest

// The classes go from the lowest keys to the highest, and `cost` is the sum of theirs. Read
// the breaks by `breaks()`, since `moved_breaks` is none if each is the lowest key of its class.
// No field has a default, since a division that was rebuilt without one would answer differently.
pub data Division { classes: List<Class>, cost: Fraction, moved_breaks: List<Int>?, lookup: Lookup }

// The best division for one number of classes. `gain` is how much less it costs than the best with
// one class fewer, or none if there's no such division. A minimum size can make it negative.
pub data Choice { division: Division, gain: Fraction? }

// The keys and weights of a list of items, sorted once so that they can be divided in many ways.
// `positions` lists the items by key.
pub type Values { tally: Tally, positions: List<Int> }
  claim every rank, position in @positions {
    @tally.source.get(position) is some(item) and @tally.has_key_at(rank, item.key)
  }
  claim @positions.size == @tally.items(0, @tally.keys.size)
  claim is_permutation(@positions, range_list(0, @tally.source.size))
  claim is_by_key(@tally.source, @positions)

// Gives each item a weight of 1.
pub fn Values.of<Item>(items: [Item], key: fn(Item) -> Int) -> Values {
  claim result.items() == items.map(item => meaning.Item { key: key(item), weight: 1 })

  Values.from_entries(List.filled_by(items.size, position => Entry {
    key: key(items[position]),
    weight: 1,
    position,
  }))
}

// An item of weight 3 costs as much as three items with its key.
pub fn Values.weighted<Item>(items: [Item], key: fn(Item) -> Int, weight: fn(Item) -> Int) -> Values
    fails Problem {
  claim if succeeds {
    result.items().size == items.size and every position, item in result.items() {
      item.key == key(items[position]) and item.weight == weight(items[position])
    }
  }

  claim fails == (items.any(item => weight(item) < 0) or items.sum(weight) > Int.max_value())
  claim if fails problem {
    match problem {
      :negative_weight(position) => items.find_where(item => weight(item) < 0) == position
      :too_heavy => items.all(item => weight(item) >= 0) and items.sum(weight) > Int.max_value()
      else => false
    }
  }

  var entries = List<Entry>(), total = i128(0)
  for position, item in items {
    item_weight = Weight.of(weight(item)) else fail :negative_weight(position)
    total += item_weight
    entries.push(Entry { key: key(item), weight: item_weight, position })
  }

  if total > Int.max_value() { fail :too_heavy }
  Values.from_entries(entries)
}

// Returns the cheapest division into exactly `count` classes that all meet the limits, with its
// breaks where the placement lets them fall.
pub fn Values.divide(
  self,
  count: Int,
  measure: Measure,
  limits: Limits = Limits {},
  placement: Placement = Placement {},
) -> Division fails Problem {
  claim if succeeds {
    result.classes.size == count and @is_made_by(result, measure, limits, placement)
  }

  // No other division into that many classes, within the limits and the placement, costs less.
  claim if succeeds { @is_cheapest(result, measure, limits, placement) }

  // A request is only refused if no division meets it, or its step is below 1.
  claim if meaning.has_valid_step(placement)
      and meaning.can_divide(@items(), count, limits, placement) {
    succeeds
  }

  claim if fails problem { @is_reason(problem, placement, count, count) }
  claim terminates

  var divisions = @cheapest_divisions(measure, limits, placement, count, count)
  divisions.remove(0)
}

// Returns a Choice for each number of classes up to `max_count`, from the fewest to the most. It
// leaves out the numbers that the keys, the limits or the placement rule out, and fails if that's
// all of them.
pub fn Values.compare(
  self,
  max_count: Int,
  measure: Measure,
  limits: Limits = Limits {},
  placement: Placement = Placement {},
) -> List<Choice> fails Problem {
  claim if succeeds {
    every choice in result {
      choice.division.classes.size <= max_count
        and @is_made_by(choice.division, measure, limits, placement)
        and @is_cheapest(choice.division, measure, limits, placement)
    }
  }

  // No possible number of classes is left out.
  claim every count in 1..=max_count {
    if meaning.has_valid_step(placement)
        and meaning.can_divide(@items(), count, limits, placement) {
      succeeds and any choice in result { choice.division.classes.size == count }
    }
  }

  claim if succeeds { not result.is_empty() and has_gains(result) }
  claim if fails problem { @is_reason(problem, placement, 1, max_count) }
  claim terminates

  var choices = List<Choice>()
  divisions = @cheapest_divisions(measure, limits, placement, 1, max_count)
  for at, division in divisions {
    invariant choices.size == at and every i, choice in choices { choice.division == divisions[i] }

    gain = choices.last().map(fewer => fewer.division.cost.sub(division.cost))
    choices.push(Choice { division, gain })
  }

  choices
}

// Returns the values at which a new class starts, which are one fewer than the classes.
pub fn Division.breaks(self) -> List<Int> {
  require not @classes.is_empty()
  claim result == breaks_of(self)

  @moved_breaks else @classes[1..].map(class => class.low)
}

// Returns the position in `classes` of the class for an item with this key, whatever the limits.
// A key within a class's range gets that class. For any other key:
// - By the maximum, it's the smallest that fits, or none if the key is above them all.
// - By the mean or the median there's always one. With a step, a list or a pin, the breaks decide.
//   Otherwise it's the one whose representative is nearest, the higher on a tie.
pub fn Division.class_for(self, key: Int) -> Int? {
  require not @classes.is_empty()
  claim terminates

  match @lookup {
    :smallest_fit => @smallest_fit(key)
    :legend => @class_in_legend(key)
    :nearest => @nearest_class(key)
  }
}
