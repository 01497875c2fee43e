// What rounding has taken from each row's score, and why it's the same throughout a group.

part of rounded

spec fn is_extended_score(costs: Costs, layers: [Layer], row: Int, end: Int, score: Score) -> Bool {
  costs.is_score(score, 0, end, extended_cost(costs, layers, row, end), layers.size)
}

// What rounding has taken from a score for extending a row of the last layer to `end`.
spec fn extended_shortfall(costs: Costs, layers: [Layer], row: Int, end: Int, score: Score) -> Int {
  costs.shortfall(score, 0, end, extended_cost(costs, layers, row, end))
}

spec fn row_shortfall(costs: Costs, layers: [Layer], scores: [Score], row: Int) -> Int {
  opaque

  if not (0 <= row < scores.size and row < last_ends(layers).size) { return 0 }
  costs.shortfall(scores[row], 0, last_ends(layers)[row], row_cost(costs, layers, row))
}

// Says that this is the score of extending a row to `end`, and what it has lost beyond the row's.
spec fn is_extension(
  costs: Costs,
  layers: [Layer],
  scores: [Score],
  row: Int,
  end: Int,
  rounded: Rounded,
) -> Bool {
  opaque

  claim if result { is_extended_score(costs, layers, row, end, rounded.score) }

  shortfall = extended_shortfall(costs, layers, row, end, rounded.score)
  is_extended_score(costs, layers, row, end, rounded.score)
    and rounded.loss.is_ratio(shortfall - row_shortfall(costs, layers, scores, row), costs.unit())
}

spec fn has_scores(costs: Costs, layers: [Layer], scores: [Score]) -> Bool {
  scores.size == last_ends(layers).size and every row, end in last_ends(layers) {
    costs.is_score(scores[row], 0, end, row_cost(costs, layers, row), layers.size - 1)
  }
}

// Says that rounding has taken as much from any two rows that are in one group.
spec fn has_groups(costs: Costs, layers: [Layer], scores: [Score], groups: LossGroups) -> Bool {
  opaque

  claim if result {
    groups.layer < layers.size and groups.row_count() == last_ends(layers).size
  }

  groups.layer < layers.size
    and groups.row_count() == last_ends(layers).size
    and every i in 0..groups.row_count() {
      every j in 0..groups.row_count() {
        if groups.are_together(i, j) {
          row_shortfall(costs, layers, scores, i) == row_shortfall(costs, layers, scores, j)
        }
      }
    }
}

// Rows in one group have lost as much, and they still have once their new classes lose as much.
proof fn Scores.losses_add_up(
  self,
  costs: Costs,
  layers: [Layer],
  row: Int,
  end: Int,
  rounded: Rounded,
  rival: Int,
  rival_end: Int,
  rival_rounded: Rounded,
) {
  require has_groups(costs, layers, @last, @groups)
  require 0 <= row < @groups.row_count(), is_extension(costs, layers, @last, row, end, rounded)
  require 0 <= rival < @groups.row_count(),
    is_extension(costs, layers, @last, rival, rival_end, rival_rounded)

  spec ours = extended_shortfall(costs, layers, row, end, rounded.score)
  spec theirs = extended_shortfall(costs, layers, rival, rival_end, rival_rounded.score)
  claim if @groups.are_together(row, rival) and rounded.loss.matches(rival_rounded.loss) {
    ours == theirs
  }

  scoring.matching_losses_are_equal(
    rounded.loss,
    rival_rounded.loss,
    ours - row_shortfall(costs, layers, @last, row),
    theirs - row_shortfall(costs, layers, @last, rival),
    costs.unit(),
  )
}

// What `finish_layer` makes of the scores, groups and subtotals is right for the new layer.
proof fn Scores.follow_from(self, before: Scores, costs: Costs, layers: [Layer], layer: Layer) {
  spec (ends, parents, scores, longer) = (layer.ends, layer.parents, @last, layers + [layer])

  require before.are_for(costs, layers), follows(costs.tally, layers[layers.size - 1], layer)
  require before.next.size() == ends.size, scores == before.next.scores
  require every row, parent in parents {
    0 <= parent < before.last.size
      and is_extension(costs, layers, before.last, parent, ends[row], before.next.at(row))
  }

  require identical(@subtotals, before.subtotals.after(parents))
  require @groups.layer == layers.size, @groups.follows(before.groups, parents, before.next.losses)

  claim @are_for(costs, longer)

  prove every row, parent in parents {
    row_shortfall(costs, longer, scores, row)
      == extended_shortfall(costs, layers, parent, ends[row], scores[row])
  }

  prove every i in 0..ends.size {
    every j in 0..ends.size {
      if @groups.are_together(i, j) {
        row_shortfall(costs, longer, scores, i) == row_shortfall(costs, longer, scores, j)
      }
    }
  } by {
    before.losses_add_up(
      costs,
      layers,
      parents[i],
      ends[i],
      before.next.at(i),
      parents[j],
      ends[j],
      before.next.at(j),
    )
  }
}
