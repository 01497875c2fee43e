// How small and how large a class may be.

import ./tally { Tally }

// Every class has to meet all four limits, which are inclusive.
pub data Limits {
  min_items: Int = 1,
  max_items: Int = Int.max_value(),
  min_weight: Int = 0,
  max_weight: Int = Int.max_value(),
}

pub spec fn is_allowed(tally: Tally, limits: Limits, start: Int, end: Int) -> Bool {
  0 <= start < end <= tally.keys.size
    and limits.min_items <= tally.items(start, end) <= limits.max_items
    and limits.min_weight <= tally.weight(start, end) <= limits.max_weight
}

// A class with no keys is too small whatever the limits say.
pub fn is_too_small(tally: Tally, limits: Limits, start: Int, end: Int) -> Bool {
  require 0 <= start and end <= tally.keys.size

  start >= end
    or tally.items(start, end) < limits.min_items
    or tally.weight(start, end) < limits.min_weight
}

pub fn is_too_large(tally: Tally, limits: Limits, start: Int, end: Int) -> Bool {
  require 0 <= start <= end <= tally.keys.size

  tally.items(start, end) > limits.max_items or tally.weight(start, end) > limits.max_weight
}
