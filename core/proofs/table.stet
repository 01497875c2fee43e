// What the table's rows stand for, and why comparing two of them is exact.

part of search

// The edges of a row of the last layer.
spec fn path(layers: [Layer], row: Int) -> [Int] {
  opaque

  claim result.size == layers.size
  claim if layers.last() is some(layer) and 0 <= row < layer.ends.size {
    result.last() == layer.ends[row]
  }

  layer = layers.last() else return []
  if not 0 <= row < layer.ends.size { return range_list(0, layers.size) }
  path(layers[..layers.size - 1], layer.parents[row]) + [layer.ends[row]]
}

spec fn last_ends(layers: [Layer]) -> [Int] {
  if layers.last() is some(layer) { layer.ends } else { [] }
}

spec fn row_cost(costs: Costs, layers: [Layer], row: Int) -> Int {
  paths.cost(costs, path(layers, row))
}

// What a row of the last layer costs with one more class, which ends at `end`.
spec fn extended_cost(costs: Costs, layers: [Layer], row: Int, end: Int) -> Int {
  row_cost(costs, layers, row) + costs.of(last_ends(layers).get(row) else 0, end)
}

// Says that no row in the window is cheaper to extend than `parent`, and no earlier one as cheap.
spec fn is_best_parent(
  costs: Costs,
  layers: [Layer],
  end: Int,
  first: Int,
  last: Int,
  parent: Int,
) -> Bool {
  first <= parent <= last and every row in first..=last {
    extended_cost(costs, layers, parent, end) + (if row < parent { 1 } else { 0 })
      <= extended_cost(costs, layers, row, end)
  }
}

spec fn is_extended_score(costs: Costs, layers: [Layer], row: Int, end: Int, score: Score) -> Bool {
  costs.is_score(score, 0, end, extended_cost(costs, layers, row, end), layers.size)
}

spec fn is_subtotal(costs: Costs, edges: [Int], subtotal: Subtotal) -> Bool {
  subtotal.count < edges.size
    and subtotal.is_ratio(paths.cost(costs, edges[..subtotal.count + 1]), costs.unit())
}

spec fn has_scores(costs: Costs, layers: [Layer], scores: [Score]) -> Bool {
  scores.size == last_ends(layers).size and every row, end in last_ends(layers) {
    costs.is_score(scores[row], 0, end, row_cost(costs, layers, row), layers.size - 1)
  }
}

spec fn has_subtotals(costs: Costs, layers: [Layer], subtotals: [Frozen<Subtotal>]) -> Bool {
  subtotals.size == last_ends(layers).size
    and every row, subtotal in subtotals { is_subtotal(costs, path(layers, row), subtotal) }
}

// Says that each row adds a class of the tally's keys to a row of the layer before.
spec fn follows(tally: Tally, before: Layer, layer: Layer) -> Bool {
  every row, parent in layer.parents {
    before.ends.get(parent) is some(start) and 0 <= start < layer.ends[row] <= tally.keys.size
  }
}

spec fn is_chain(tally: Tally, layers: [Layer]) -> Bool {
  layers.size > 0 and every i in 1..layers.size { follows(tally, layers[i - 1], layers[i]) }
}

// Says that a class can run from the end of each row in the window to `end`.
spec fn can_extend(tally: Tally, layers: [Layer], first: Int, last: Int, end: Int) -> Bool {
  0 <= first
    and last < last_ends(layers).size
    and every row in first..=last { 0 <= last_ends(layers)[row] < end <= tally.keys.size }
}

spec fn Table.has_costs(self, costs: Costs) -> Bool {
  is_chain(costs.tally, @layers)
    and has_scores(costs, @layers, @scores)
    and has_subtotals(costs, @layers, @subtotals)
}

proof fn first_row_is_free(costs: Costs, table: Table) {
  require table.layers == [Layer { ends: [0], parents: [0] }], table.scores == [Score.from_whole(0)]
  require table.subtotals.size == 1, table.subtotals[0].count == 0, table.subtotals[0].is_zero()
  claim table.has_costs(costs) and path(table.layers, 0) == [0]
}

proof fn layer_has_costs(
  costs: Costs,
  layers: [Layer],
  inherited: [Frozen<Subtotal>],
  table: Table,
) {
  require table.layers.size == layers.size + 1, table.layers[..layers.size] == layers

  spec layer = table.layers[layers.size]

  require has_subtotals(costs, layers, inherited)
  require is_chain(costs.tally, layers), follows(costs.tally, layers[layers.size - 1], layer)
  require table.scores.size == layer.ends.size, table.subtotals.size == layer.ends.size
  require every row, parent in layer.parents {
    0 <= parent < inherited.size
      and identical(table.subtotals[row], inherited[parent])
      and is_extended_score(costs, layers, parent, layer.ends[row], table.scores[row])
  }

  claim table.has_costs(costs)
}
