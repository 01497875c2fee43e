// The divisions that the search has found so far, and the terms in which its claims speak of them.

import ./costs { Costs }
import ./paths
import ./tally { Tally }

// Layer c has a row for each prefix of the keys that can be divided into c classes. The cheapest
// division of the first `ends[row]` keys adds a class to row `parents[row]` of the layer before.
pub data Layer { ends: List<Int>, parents: List<Int> } where ends.size == parents.size

// Returns just layer 0, whose one row divides no keys into no classes.
pub fn first_layers() -> List<Layer> { [Layer { ends: [0], parents: [0] }] }

// Returns the edges of the division in the last row of the last layer.
pub fn last_edges(layers: [Layer], tally: ProofOnly<Tally>) -> List<Int> {
  proved require is_chain(tally, layers) and not last_ends(layers).is_empty()
  claim result == path(layers, last_ends(layers).size - 1)

  var edges = List.filled(layers.size, 0), row = layers[layers.size - 1].ends.size - 1
  spec whole = path(layers, row)
  for count, layer in reverse layers {
    invariant whole[..count] == path(layers[..count], row)
    invariant every i in count..edges.size { edges[i] == whole[i] }

    edges[count] = layer.ends[row]
    row = layer.parents[row]
  }

  edges
}

// The edges of a row of the last layer.
pub spec fn path(layers: [Layer], row: Int) -> [Int] {
  opaque

  claim result.size == layers.size
  claim if layers.last() is some(layer) and 0 <= row < layer.ends.size {
    result.last() == layer.ends[row]
  }

  layer = layers.last() else return []
  if not 0 <= row < layer.ends.size { return range_list(0, layers.size) }
  path(layers[..layers.size - 1], layer.parents[row]) + [layer.ends[row]]
}

pub spec fn last_ends(layers: [Layer]) -> [Int] {
  if layers.last() is some(layer) { layer.ends } else { [] }
}

pub spec fn row_cost(costs: Costs, layers: [Layer], row: Int) -> Int {
  paths.cost(costs, path(layers, row))
}

// What a row of the last layer costs with one more class, which ends at `end`.
pub spec fn extended_cost(costs: Costs, layers: [Layer], row: Int, end: Int) -> Int {
  row_cost(costs, layers, row) + costs.of(last_ends(layers).get(row) else 0, end)
}

// Says that no row in the window is cheaper to extend than `parent`, and no earlier one as cheap.
pub spec fn is_best_parent(
  costs: Costs,
  layers: [Layer],
  end: Int,
  first: Int,
  last: Int,
  parent: Int,
) -> Bool {
  first <= parent <= last and every row in first..=last {
    extended_cost(costs, layers, parent, end) + (if row < parent { 1 } else { 0 })
      <= extended_cost(costs, layers, row, end)
  }
}

// Says that each row adds a class of the tally's keys to a row of the layer before.
pub spec fn follows(tally: Tally, before: Layer, layer: Layer) -> Bool {
  every row, parent in layer.parents {
    before.ends.get(parent) is some(start) and 0 <= start < layer.ends[row] <= tally.keys.size
  }
}

pub spec fn is_chain(tally: Tally, layers: [Layer]) -> Bool {
  layers.size > 0 and every i in 1..layers.size { follows(tally, layers[i - 1], layers[i]) }
}

// Says that a class can run from the end of each row in the window to `end`.
pub spec fn can_extend(tally: Tally, layers: [Layer], first: Int, last: Int, end: Int) -> Bool {
  0 <= first
    and last < last_ends(layers).size
    and every row in first..=last { 0 <= last_ends(layers)[row] < end <= tally.keys.size }
}
