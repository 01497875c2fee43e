// Checks that time grows about in step with the number of classes.

import breaks { Values }
import random
import tasks

const item_count = 1500
const few_classes = 16
const many_classes = 512

// How many times longer each of many classes may take than each of a few.
const slack = 3

// Only the second call is judged by its CPU time, so a busy machine can't make this false.
fn keeps_pace(work: fn(Int)) -> Bool {
  start = Clock.monotonic()
  work(few_classes)
  allowed = (Clock.monotonic() - start) * (slack * many_classes / few_classes)

  limits = tasks.Limits { cpu: :total(allowed) }
  tasks.isolated(limits: limits, () => work(many_classes)) catch tasks.StopReport(_) {
    return false
  }

  true
}

fn main() -> u8 {
  var rng = random.new(1)
  items = List.filled_by(item_count, _ => (rng.below(1_000_000), rng.below(1_000_000_000_000)))
  heavy = Values.weighted(items, item => item.0, item => item.1)
  sparse = Values.weighted(items, item => item.0, item => if item.0 % 3 == 0 { 0 } else { item.1 })

  compares = keeps_pace(count => {
    _ = heavy.compare(count, :mean) catch e { panic("{e}") }
  })

  divides = keeps_pace(count => {
    _ = sparse.divide(count, :mean) catch e { panic("{e}") }
  })

  if not compares { Log.line("compare is too slow") }
  if not divides { Log.line("divide is too slow with weights of 0") }
  if compares and divides { 0 } else { 1 }
}
