// Makes tallies for the tests of core/.

import ./tally { Entry, Tally, Weight }

// Takes pairs of a key and a weight, in any order.
pub fn tally_of(pairs: [(Int, Int)]) -> Tally {
  entries =
    List.filled_by(pairs.size, i => Entry { key: pairs[i].0, weight: pairs[i].1, position: i })
  spec items = entries.map(entry => entry.item())
  Tally(entries.sorted_by(entry => entry.key), proof_only(items))
}

// Takes generated pairs, and cuts a weight short where the total would overflow, which the package
// refuses. So many of these tallies have the largest weight that's allowed.
pub fn fitted_tally(pairs: [(Int, Weight)]) -> Tally {
  var fitted = List<(Int, Int)>(), room = Int.max_value()
  for (key, weight) in pairs {
    fitted.push((key, min(weight, room)))
    room -= min(weight, room)
  }

  tally_of(fitted)
}
