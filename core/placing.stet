// Where a caller lets breaks fall, and which value to report between two keys.

import ./meaning { is_rising }
import ./tally { Tally }

// - anywhere: any whole number
// - step: its multiples, including zero and negative ones
// - list: its values, in any order
pub type Permitted = anywhere | step(Int) | list(List<Int>)

// Each pin has to be a break, and is permitted whatever `permitted` says.
pub data Placement { permitted: Permitted = :anywhere, pins: List<Int> = [] }

// A Placement whose pins and list are sorted, with no repeats.
pub type Marks { permitted: Permitted, pins: List<Int>, pub readonly source: ProofOnly<Placement> }
  claim is_sorted_set(@pins, @source.pins)
  claim match @permitted {
    :anywhere => @source.permitted is :anywhere
    :step(step) => step > 0 and @source.permitted == :step(step)
    :list(values) => @source.permitted is :list(given) and is_sorted_set(values, given)
  }

// Returns none if the step is below 1.
pub fn Marks.of(placement: Placement) -> Marks? {
  claim (result is not none) == meaning.has_valid_step(placement)
  claim if result is some(marks) { marks.source == placement }

  permitted: Permitted = match placement.permitted {
    :anywhere => :anywhere
    :step(step) if step < 1 => return none
    :step(step) => :step(step)
    :list(values) => :list(sorted_set(values))
  }

  Marks { permitted, pins: sorted_set(placement.pins), source: proof_only(placement) }
}

// Returns the lowest pin that would leave a class empty.
pub fn Marks.emptying_pin(self, tally: Tally) -> Int? {
  claim (result is not none) == meaning.has_empty_class(tally.source, @source.pins)
  claim if result is some(pin) { meaning.is_lowest_to_empty(tally.source, @source.pins, pin) }

  for at, pin in @pins {
    // The pins rise, so the first that's found is the lowest.
    invariant every i in 0..at {
      not meaning.empties_class(tally.source, @source.pins, @pins[i])
    }

    if @empties_class(tally, at) { return pin }
  }

  none
}

fn Marks.empties_class(self, tally: Tally, at: Size) -> Bool {
  proved require at < @pins.size
  claim result == meaning.empties_class(tally.source, @source.pins, @pins[at])

  proof tally.has_every_key()
  keys_below = tally.keys.partition_point(key => key < @pins[at])
  key = tally.keys.get(keys_below) else return true
  keys_below == 0 or (@pins.get(at + 1) is some(next) and next <= key)
}

// Returns the break to report between neighboring keys, or none if no break may fall there.
pub fn Marks.break_between(self, below: Int, above: Int) -> Int? {
  require below < above
  claim (result is not none) == meaning.can_break(@source, below, above)
  claim if result is some(value) { meaning.is_reported(@source, below, above, value) }

  if @pin_between(below, above) is some(pin) { return pin }

  // If the value that's nearest halfway isn't between the keys, no other is.
  nearest: i128 = match @permitted {
    :anywhere => above
    :step(step) => nearest_multiple(step, below, above)
    :list(values) => try nearest_listed(values, below, above)
  }

  if below < nearest <= above { Int(nearest) } else { none }
}

pub fn Marks.pin_between(self, below: Int, above: Int) -> Int? {
  claim (result is not none) == meaning.has_pin(@source, below, above)
  claim if result is some(pin) { @source.pins.has(pin) and below < pin <= above }

  next = try @pins.get(@pins.partition_point(pin => pin <= below))
  if next <= above { next } else { none }
}

// Returns the multiple that's nearest halfway between the keys, the higher on a tie.
fn nearest_multiple(step: Int, below: Int, above: Int) -> i128 {
  require step > 0
  claim meaning.is_multiple(result, step)
  claim every other in below + 1..=above {
    if meaning.is_multiple(other, step) { meaning.is_nearer(result, other, below, above) }
  }

  (i128(below) + above + step).floor_div(2 * i128(step)) * step
}

// Returns the value that's nearest halfway between the keys, the higher on a tie.
fn nearest_listed(values: [Int], below: Int, above: Int) -> Int? {
  proved require is_rising(values)
  claim (result is none) == values.is_empty()
  claim if result is some(value) {
    values.has(value) and every other in values { meaning.is_nearer(value, other, below, above) }
  }

  twice_halfway = i128(below) + above
  at = values.partition_point(value => 2 * i128(value) < twice_halfway)
  higher = values.get(at) else return values.last()
  if at > 0 and i128(values[at - 1]) + higher > twice_halfway { values[at - 1] } else { higher }
}

fn sorted_set(values: [Int]) -> List<Int> {
  claim is_sorted_set(result, values)

  var sorted = values.sorted()
  sorted.dedup()
  sorted
}

spec fn is_sorted_set(sorted: [Int], values: [Int]) -> Bool {
  is_rising(sorted)
    and (every value in sorted { values.has(value) })
    and every value in values { sorted.has(value) }
}
