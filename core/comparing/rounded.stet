// Compares rows by the mean, from their rounded scores where those can decide. RowCosts, in
// ../comparing.stet, says what each method has to do.
//
// A division costs its keys' sum of squares less its true score, as ../squares.stet shows. That sum
// is the same for every division of the same keys, so the one with the higher score is the cheaper.

part proofs/rounded

import ../costs { Costs }
import ../layers {
  Layer, can_extend, extended_cost, follows, is_best_parent, is_chain, last_ends, row_cost,
}
import ../loss_groups { LossGroups }
import ../scoring { Rounded, RoundedList, Score }
import ../windows { Window }
import ./exact { Subtotals }

// A row's score is for its whole division. `next` has the next layer's scores, each with what the
// row's own class lost, and the other fields are for the rows of the last layer.
pub type Scores {
  pub readonly last: List<Score>,
  pub readonly next: RoundedList,
  groups: LossGroups,
  subtotals: Subtotals,
}

pub spec fn Scores.are_for(self, costs: Costs, layers: [Layer]) -> Bool {
  not costs.is_whole()
    and is_chain(costs.tally, layers)
    and has_scores(costs, layers, @last)
    and has_groups(costs, layers, @last, @groups)
    and @subtotals.are_for(costs, layers)
}

pub spec fn Scores.has_next(
  self,
  costs: Costs,
  layers: [Layer],
  row: Int,
  parent: Int,
  end: Int,
) -> Bool {
  0 <= row < @next.size() and is_extension(costs, layers, @last, parent, end, @next.at(row))
}

pub fn Scores.new() -> Scores {
  Scores {
    last: [Rounded.zero().score],
    next: RoundedList.zeros(0),
    groups: LossGroups(),
    subtotals: Subtotals(),
  }
}

pub fn Scores.start_layer(edit self, row_count: Size) { @next = RoundedList.zeros(row_count) }

pub fn Scores.choose_parent(
  edit self,
  costs: Costs,
  layers: [Layer],
  row: Int,
  end: Int,
  window: Window,
) -> Int {
  proved require @are_for(costs, layers) and 0 <= row < @next.size()
  proved require can_extend(costs.tally, layers, window.first, window.last, end)
  claim is_best_parent(costs, layers, end, window.first, window.last, result)
  claim @has_next(costs, layers, row, result, end)
  claim @are_for(costs, layers) and @last == old @last and @next.size() == (old @next).size()
  claim every other in 0..@next.size() { other == row or @next.at(other) == (old @next).at(other) }

  var best = window.first, theirs = @extended(costs, layers, best, end)
  for parent in window.first + 1..=window.last {
    // `best` is the first of the cheapest parents so far.
    invariant is_best_parent(costs, layers, end, window.first, parent - 1, best)

    spec our_cost = extended_cost(costs, layers, parent, end)
    spec best_cost = extended_cost(costs, layers, best, end)
    ours = @extended(costs, layers, parent, end)
    proof {
      @losses_add_up(costs, layers, parent, end, ours, best, end, theirs)
      costs.scores_compare(ours.score, theirs.score, end, our_cost, best_cost, layers.size)
    }

    is_settled = not ours.score.is_near(theirs.score, slack: layers.size)
      or (@groups.are_together(parent, best) and ours.loss.matches(theirs.loss))
    is_cheaper = if is_settled {
      ours.score.is_above(theirs.score)
    } else {
      @subtotals.is_cheaper_to_extend(costs, layers, parent, best, end)
    }

    // Whichever way it was settled, the comparison is exact.
    prove is_cheaper == (our_cost < best_cost)
    if is_cheaper { (best, theirs) = (parent, ours) }
  }

  @next.set(row, theirs)
  best
}

pub fn Scores.finish_layer(edit self, costs: Costs, layers: [Layer], layer: Layer) {
  proved require @are_for(costs, layers) and follows(costs.tally, layers[layers.size - 1], layer)
  proved require @next.size() == layer.ends.size and every row, parent in layer.parents {
    @has_next(costs, layers, row, parent, layer.ends[row])
  }

  claim @are_for(costs, layers + [layer])

  spec before = self
  @groups = @groups.after(layers.size, layer.parents, @next.losses)
  @subtotals = @subtotals.after(layer.parents)
  @last = replace(edit @next, RoundedList.zeros(0)).into_scores()
  proof @follow_from(before, costs, layers, layer)
}

// Returns the score of extending a row of the last layer to `end`, and what the new class lost.
inline fn Scores.extended(self, costs: Costs, layers: [Layer], row: Int, end: Int) -> Rounded {
  proved require not costs.is_whole() and has_scores(costs, layers, @last)
  proved require can_extend(costs.tally, layers, row, row, end)
  claim is_extension(costs, layers, @last, row, end, result)

  start = layers[layers.size - 1].ends[row]
  added = costs.score(start, end)
  score = @last[row].add(added.score)
  proof costs.scores_add(
    @last[row],
    added.score,
    score,
    start,
    end,
    row_cost(costs, layers, row),
    costs.of(start, end),
    layers.size - 1,
  )
  Rounded { score, loss: added.loss }
}
