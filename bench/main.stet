// Times a division of several shapes of data under each measure. Its arguments are the number of
// items and the number of classes.

import breaks { Measure, Values }
import random

// `periodic` and `patterned` have many ties that only big integers can settle under the mean, and
// the varied weights in the lower half of `patterned` make those integers long.
type Shape = scattered | wide | even | outliers | sparse | tailed | periodic | patterned

// Returns an item's key and weight.
fn item(shape: Shape, position: Int, size: Int, edit rng: random.Rng) -> (Int, Int) {
  match shape {
    :scattered => (rng.below(1_000_000_000), rng.below(1000))
    :wide => (rng.below(Int.max_value()), rng.below(1_000_000_000))
    :even => (position, 1)
    :periodic => (position, 1 + position % 3)
    :outliers if position < 2 => (if position == 0 { Int.min_value() } else { Int.max_value() }, 1)
    :outliers => (position, 1)
    :sparse =>
      (rng.below(1_000_000_000), if position % 100 == 0 { rng.below(1_000_000) } else { 0 })
    :tailed | :patterned if position < size / 2 => (position, rng.below(1_000_000_000))
    :tailed => (position, 500_000_000)
    :patterned => (position, 200_000_000 * (1 + position % 3))
  }
}

fn main() -> u8 {
  [some(size), some(count)] = Env.args().map(arg => Size.of(try arg.to_int())) else {
    Log.line("usage: bench ITEMS CLASSES")
    return 2
  }

  for shape in Shape.all {
    var rng = random.new(1)
    items = List.filled_by(size, position => item(shape, position, size, edit rng))
    for measure in Measure.all {
      start = Clock.monotonic()
      division = Values.weighted(items, pair => pair.0, pair => pair.1).divide(count, measure)
      elapsed = Clock.monotonic() - start
      Console.print(
        "{shape.name}, {measure.name}: {elapsed.ms()} ms, cost {division.cost.to_float()}"
      )
    }
  }

  0
}
