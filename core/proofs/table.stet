// What the table's rows stand for, and why comparing two of them is exact.

part of search

spec fn is_extended_score(costs: Costs, layers: [Layer], row: Int, end: Int, score: Score) -> Bool {
  costs.is_score(score, 0, end, extended_cost(costs, layers, row, end), layers.size)
}

// What rounding has taken from a score for extending a row of the last layer to `end`.
spec fn extended_shortfall(costs: Costs, layers: [Layer], row: Int, end: Int, score: Score) -> Int {
  costs.shortfall(score, 0, end, extended_cost(costs, layers, row, end))
}

spec fn row_shortfall(costs: Costs, layers: [Layer], scores: [Score], row: Int) -> Int {
  opaque

  if not (0 <= row < scores.size and row < last_ends(layers).size) { return 0 }
  costs.shortfall(scores[row], 0, last_ends(layers)[row], row_cost(costs, layers, row))
}

// Says that this is the score of extending a row to `end`, and what it has lost beyond the row's.
spec fn is_extension(
  costs: Costs,
  layers: [Layer],
  scores: [Score],
  row: Int,
  end: Int,
  score: Score,
  loss: Loss,
) -> Bool {
  opaque

  claim if result { is_extended_score(costs, layers, row, end, score) }

  shortfall = extended_shortfall(costs, layers, row, end, score)
  is_extended_score(costs, layers, row, end, score)
    and loss.is_ratio(shortfall - row_shortfall(costs, layers, scores, row), costs.unit())
}

spec fn has_scores(costs: Costs, layers: [Layer], scores: [Score]) -> Bool {
  scores.size == last_ends(layers).size and every row, end in last_ends(layers) {
    costs.is_score(scores[row], 0, end, row_cost(costs, layers, row), layers.size - 1)
  }
}

// Says that rounding has taken as much from any two rows that are in one group.
spec fn has_groups(costs: Costs, layers: [Layer], scores: [Score], groups: LossGroups) -> Bool {
  opaque

  claim if result {
    groups.layer < layers.size and groups.row_count() == last_ends(layers).size
  }

  groups.layer < layers.size
    and groups.row_count() == last_ends(layers).size
    and every i in 0..groups.row_count() {
      every j in 0..groups.row_count() {
        if groups.are_together(i, j) {
          row_shortfall(costs, layers, scores, i) == row_shortfall(costs, layers, scores, j)
        }
      }
    }
}

spec fn Table.has_costs(self, costs: Costs) -> Bool {
  is_chain(costs.tally, @layers)
    and has_scores(costs, @layers, @scores)
    and has_groups(costs, @layers, @scores, @groups)
    and @subtotals.are_for(costs, @layers)
}

// Rows in one group have lost as much, and they still have once their new classes lose as much.
proof fn Table.losses_add_up(
  self,
  costs: Costs,
  row: Int,
  end: Int,
  score: Score,
  loss: Loss,
  rival: Int,
  rival_end: Int,
  rival_score: Score,
  rival_loss: Loss,
) {
  require has_groups(costs, @layers, @scores, @groups)
  require 0 <= row < @groups.row_count(),
    is_extension(costs, @layers, @scores, row, end, score, loss)
  require 0 <= rival < @groups.row_count(),
    is_extension(costs, @layers, @scores, rival, rival_end, rival_score, rival_loss)

  spec ours = extended_shortfall(costs, @layers, row, end, score)
  spec theirs = extended_shortfall(costs, @layers, rival, rival_end, rival_score)
  claim if @groups.are_together(row, rival) and loss.matches(rival_loss) { ours == theirs }

  scoring.matching_losses_are_equal(
    loss,
    rival_loss,
    ours - row_shortfall(costs, @layers, @scores, row),
    theirs - row_shortfall(costs, @layers, @scores, rival),
    costs.unit(),
  )
}

// Where every cost is whole, nothing is ever lost.
proof fn Table.whole_is_extension(self, costs: Costs, row: Int, end: Int, cost: i128) {
  require costs.is_whole(), has_scores(costs, @layers, @scores), 0 <= row < @scores.size
  require costs.is_whole_cost(cost, 0, end, extended_cost(costs, @layers, row, end))

  spec rounded = Rounded.from_whole(-cost)
  claim is_extension(costs, @layers, @scores, row, end, rounded.score, rounded.loss)

  prove extended_shortfall(costs, @layers, row, end, rounded.score) == 0
}

proof fn first_row_is_free(costs: Costs, table: Table) {
  require table.layers == [Layer { ends: [0], parents: [0] }], table.scores == [Score.from_whole(0)]
  require table.groups.layer == 0, table.groups.row_count() == 1
  require identical(table.subtotals, Subtotals())
  claim table.has_costs(costs) and path(table.layers, 0) == [0]
}

proof fn layer_has_costs(costs: Costs, before: Table, losses: [Loss], table: Table) {
  spec layers = before.layers

  require table.layers.size == layers.size + 1, table.layers[..layers.size] == layers

  spec layer = table.layers[layers.size]
  spec (ends, parents, scores) = (layer.ends, layer.parents, table.scores)

  require before.has_costs(costs), follows(costs.tally, layers[layers.size - 1], layer)
  require scores.size == ends.size, losses.size == ends.size
  require every row, parent in parents {
    0 <= parent < before.scores.size
      and is_extension(costs, layers, before.scores, parent, ends[row], scores[row], losses[row])
  }

  require identical(table.subtotals, before.subtotals.after(parents))
  require table.groups.layer == layers.size, table.groups.follows(before.groups, parents, losses)

  claim table.has_costs(costs)

  prove every row, parent in parents {
    row_shortfall(costs, table.layers, scores, row)
      == extended_shortfall(costs, layers, parent, ends[row], scores[row])
  }

  prove every i in 0..ends.size {
    every j in 0..ends.size {
      if table.groups.are_together(i, j) {
        row_shortfall(costs, table.layers, scores, i)
          == row_shortfall(costs, table.layers, scores, j)
      }
    }
  } by {
    before.losses_add_up(
      costs,
      parents[i],
      ends[i],
      scores[i],
      losses[i],
      parents[j],
      ends[j],
      scores[j],
      losses[j],
    )
  }
}
