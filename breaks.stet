// Groups items along one whole-number key into the tightest possible classes.
//
//     values = breaks.Values.of(districts, district => district.income)
//     for class in values.divide(5, :mean).classes { … class.low … class.high … class.members … }

pub module

import ./core/costs { Costs }
import ./core/search
import ./core/sizes
import ./core/tally { Entry, Tally, Weight }
import ./fraction

pub type Fraction = fraction.Fraction

// How looseness is measured: `:mean`, `:median` or `:maximum`.
pub type Measure = costs.Measure

// Bounds on each class: `min_items`, `max_items`, `min_weight` and `max_weight`, all optional.
pub type Limits = sizes.Limits

// - negative_weight: the item at that position weighs less than 0
// - too_heavy: the weights add up to more than an Int holds
// - no_classes: fewer than one class was asked for
// - too_few_keys: there are only that many distinct keys, and each class needs one
// - limits_unmet: every division has a class that's too small or too large
pub type Problem = negative_weight(Int) | too_heavy | no_classes | too_few_keys(Int) | limits_unmet

pub Problem is Shown {
  fn text(self) -> Text {
    match self {
      :negative_weight(position) => "the item at position {position} has a negative weight"
      :too_heavy => "the weights add up to more than {Int.max_value()}"
      :no_classes => "there has to be at least one class"
      :too_few_keys(count) =>
        "too many classes for {count.with_noun("distinct key", "distinct keys")}"
      :limits_unmet => "no division into that many classes meets the size limits"
    }
  }
}

pub data Class {
  low: Int,            // The lowest key in the class.
  high: Int,           // The highest key in the class.
  members: List<Int>,  // The items' positions in the caller's list, by key and then by position.
  weight: Int,
  representative: Fraction,  // The mean, the median or the maximum.
  cost: Fraction,
}

// The classes go from the lowest keys to the highest, and `cost` is the sum of theirs.
pub data Division { classes: List<Class>, cost: Fraction }

// The best division for one number of classes. `gain` is how much less it costs than the best with
// one class fewer, or none if there's no such division. A minimum size can make it negative.
pub data Choice { division: Division, gain: Fraction? }

// The keys and weights of a list of items, sorted once so that they can be divided in many ways.
pub type Values { tally: Tally, positions: List<Int> }

// Gives each item a weight of 1.
pub fn Values.of<Item>(items: [Item], key: fn(Item) -> Int) -> Values {
  Values.from_entries(List.filled_by(items.size, position => Entry {
    key: key(items[position]),
    weight: 1,
    position,
  }))
}

// An item of weight 3 costs as much as three items with its key.
pub fn Values.weighted<Item>(items: [Item], key: fn(Item) -> Int, weight: fn(Item) -> Int) -> Values
    fails Problem {
  var entries = List<Entry>(), total = 0
  for position, item in items {
    item_weight = Weight.of(weight(item)) else fail :negative_weight(position)
    total = total.checked_add(item_weight) else fail :too_heavy
    entries.push(Entry { key: key(item), weight: item_weight, position })
  }

  Values.from_entries(entries)
}

// Returns the cheapest division into exactly `count` classes that all meet the limits.
pub fn Values.divide(self, count: Int, measure: Measure, limits: Limits = Limits {}) -> Division
    fails Problem {
  var divisions = @cheapest_divisions(measure, limits, count, count)
  divisions.remove(0)
}

// Returns a Choice for each number of classes up to `max_count`, from the fewest to the most. It
// leaves out the numbers that the keys or the limits rule out, and fails if that's all of them.
pub fn Values.compare(
  self,
  max_count: Int,
  measure: Measure,
  limits: Limits = Limits {},
) -> List<Choice> fails Problem {
  var choices = List<Choice>()
  for division in @cheapest_divisions(measure, limits, 1, max_count) {
    // If two numbers of classes are possible, so is each between, so the last has one class fewer.
    gain = choices.last().map(fewer => fewer.division.cost.sub(division.cost))
    choices.push(Choice { division, gain })
  }

  choices
}

// Returns the keys at which a new class starts, which are one fewer than the classes.
pub fn Division.breaks(self) -> List<Int> {
  require not @classes.is_empty()

  @classes[1..].map(class => class.low)
}

fn Values.from_entries(take entries: List<Entry>) -> Values {
  entries.sort_by_int(entry => entry.key)
  Values { tally: Tally(entries), positions: entries.map(entry => Int(entry.position)) }
}

// Returns at least one division: the cheapest for each possible count in `fewest..=most`.
fn Values.cheapest_divisions(
  self,
  measure: Measure,
  limits: Limits,
  fewest: Int,
  most: Int,
) -> List<Division> fails Problem {
  key_count = @tally.keys.size
  if most < 1 { fail :no_classes }
  if fewest > key_count { fail :too_few_keys(key_count) }

  class_costs = Costs(@tally, measure)
  found = search.cheapest_edges(class_costs, limits, fewest, min(most, key_count))
  if found.is_empty() { fail :limits_unmet }

  found.map(edges => @division(class_costs, edges))
}

fn Values.division(self, class_costs: Costs, edges: [Int]) -> Division {
  var classes = List<Class>(), cost = fraction.Fraction(0)
  for i in 1..edges.size {
    class = @class(class_costs, edges[i - 1], edges[i])
    cost = cost.add(class.cost)
    classes.push(class)
  }

  Division { classes, cost }
}

fn Values.class(self, class_costs: Costs, start: Int, end: Int) -> Class {
  Class {
    low: @tally.keys[start],
    high: @tally.keys[end - 1],
    members: @positions[@tally.items(0, start)..@tally.items(0, end)],
    weight: @tally.weight(start, end),
    representative: class_costs.representative(start, end),
    cost: class_costs.exact(start, end).fraction(),
  }
}
