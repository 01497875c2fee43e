// Checks that drawn mixtures of varied, equal and missing weights keep pace with plain items.

import breaks { Limits }
import random
import ./helpers/plain_items { Items, time_against_plain, varied_weight }

type Stretch = varied | equal | sparse

// Returns evenly spaced keys in four stretches. The first has varied weights, and each of the
// others has equal weights, mostly weights of 0 or varied ones. Sometimes the first key is far out.
fn mixture(edit rng: random.Rng) -> Items {
  var items = Items(), key = 0
  for stretch in 0..4 {
    kind = if stretch == 0 { Stretch.varied } else { Stretch.all[rng.below(Stretch.all.size)] }
    (gap, equal, rarity) = (1 + rng.below(9), 1 + rng.below(1_000_000_000), 2 + rng.below(30))
    for _ in 0..1500 {
      weight = match kind {
        :equal => equal
        :sparse if rng.below(rarity) > 0 => 0
        :sparse | :varied => 1 + rng.below(1_000_000_000)
      }

      key += gap
      items.push((key, weight))
    }
  }

  if rng.below(2) == 0 { items[0].0 = Int.min_value() }
  items
}

fn main() {
  for seed in 0..12 {
    var rng = random.new(seed)
    items = mixture(edit rng)
    plain = List.filled_by(items.size, i => (i, varied_weight(i)))
    limits = [Limits {}, Limits { min_items: 10 }, Limits { max_items: 40 }][seed % 3]
    _ = time_against_plain("mixture {seed}", items, plain, 200, limits)
  }
}
