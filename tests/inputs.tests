// Makes the values that the tests of the package's calls share.

import breaks { Values }

pub fn plain(keys: [Int]) -> Values { Values.of(keys, key => key) }

// Takes pairs of a key and a weight.
pub fn weighted(pairs: [(Int, Int)]) -> Values {
  Values.weighted(pairs, pair => pair.0, pair => pair.1)
}

pub fn districts() -> Values { plain([8, 13, 16, 19, 22, 38, 42]) }

pub fn changes() -> Values { plain([-12, -9, -2, 1, 3, 14, 18]) }

// Each product has a length, and weighs as much as its orders.
pub fn products() -> Values {
  weighted([(12, 340), (15, 510), (28, 220), (30, 410), (60, 25)])
}
