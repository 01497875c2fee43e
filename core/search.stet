// Finds the cheapest division by dynamic programming, adding one class at a time.
//
// Each measure obeys the quadrangle inequality: for a <= b < c <= d, the classes a..c and b..d
// together cost no more than a..d and b..c. So when the last class ends later, its best start is
// never earlier, and a layer over n keys takes n log n comparisons and not n^2. Size limits, pins
// and permitted values keep that true, since if they allow a..d and b..c, they allow the other two.
// proofs/quadrangle.stet and proofs/narrowing.stet prove these.

part proofs/cheapest, proofs/narrowing, proofs/table

import ./comparing/exact { Subtotals }
import ./costs { Costs }
import ./layers {
  Layer, can_extend, extended_cost, follows, is_best_parent, is_chain, last_edges, last_ends, path,
  row_cost,
}
import ./loss_groups { LossGroups }
import ./meaning { is_rising }
import ./paths { is_division }
import ./ruling { Rules }
import ./scoring { Loss, Rounded, Score }
import ./tally { Tally }
import ./windows { Window, are_windows, is_window, reachable_ends, windows_slide }

// The other fields are for the rows of the last layer. A score is for the row's whole division.
type Table { layers: List<Layer>, scores: List<Score>, groups: LossGroups, subtotals: Subtotals }

// Returns the edges of the cheapest division for each number of classes in `fewest..=most` that the
// rules allow. Class i is `edges[i]..edges[i + 1]`.
pub fn cheapest_edges(costs: Costs, rules: Rules, fewest: Int, most: Int) -> List<List<Int>> {
  require 1 <= fewest <= most <= costs.tally.keys.size
  proved require rules.cuts.key_count() == costs.tally.keys.size
  claim every edges in result {
    fewest <= edges.size - 1 <= most
      and is_division(costs.tally, rules, edges)
      and paths.is_cheapest(costs, rules, edges)
  }

  claim paths.has_every_count(costs.tally, rules, result, fewest, most)
  claim every i in 1..result.size { result[i].size == result[i - 1].size + 1 }

  size = costs.tally.keys.size
  var table = Table(), found = List<List<Int>>()
  proof {
    first_row_is_free(costs, table)
    first_layer_is_best(costs, rules, table.layers, fewest, most)
  }

  for count in 1..=most {
    invariant table.layers.size == count and table.has_costs(costs)
    invariant is_best_layer(costs, rules, table.layers, fewest, most)
    invariant is_rising(last_ends(table.layers))
      and every end in last_ends(table.layers) { 0 <= end <= size }
    invariant every edges in found {
      fewest <= edges.size - 1 < count
        and is_division(costs.tally, rules, edges)
        and paths.is_cheapest(costs, rules, edges)
    }

    invariant every j in 0..found.size {
      every i in 0..j { found[i].size < found[j].size }
    }

    invariant paths.has_every_count(costs.tally, rules, found, fewest, count - 1)

    // A layer leaves room for the classes that follow it, so the final one ends at the last key.
    (first_end, last_end) = rules.cuts.edges_with_room(fewest - count, most - count)
    starts = table.layers[count - 1].ends
    (ends, windows) = reachable_ends(costs.tally, rules, starts, first_end, last_end)
    spec (layers, reached, before) = (table.layers, ends, found)
    proof {
      unfold is_best_layer(costs, rules, layers, fewest, most)
      paths.ends_grow(costs.tally, rules, starts, ends, count, fewest, most, first_end, last_end)
      if ends.is_empty() {
        paths.counts_run_out(costs.tally, rules, found, fewest, count, most)
      }
    }

    furthest = ends.last() else break

    table.add_layer(costs, ends, windows)
    prove table.layers == layers + [table.layers[count]]
    proof layer_is_cheapest(costs, rules, layers, fewest, most, windows, table.layers[count])

    if furthest == size {
      found.push(last_edges(table.layers, proof_only(costs.tally)))
    }

    proof paths.counts_grow(costs.tally, rules, before, found, fewest, reached, count, most)
  }

  proof paths.counts_are_consecutive(costs.tally, rules, found, fewest, most)
  found
}

// Starts with layer 0, whose one row divides no keys into no classes.
fn Table.new() -> Table {
  Table {
    layers: [Layer { ends: [0], parents: [0] }],
    scores: [Score.from_whole(0)],
    groups: LossGroups(),
    subtotals: Subtotals(),
  }
}

// Finds the best parent for each end. Each pass solves the rows halfway between those that are
// solved, and looks only between their parents.
fn Table.add_layer(edit self, costs: Costs, take ends: List<Int>, windows: [Window]) {
  require windows.size == ends.size
  proved require @has_costs(costs) and windows_slide(costs.tally, last_ends(@layers), ends, windows)
  claim @has_costs(costs)
  claim @layers.size == old @layers.size + 1 and @layers[..@layers.size - 1] == old @layers
  claim @layers[@layers.size - 1].ends == old ends
  claim every row, window in windows {
    parent = @layers[@layers.size - 1].parents[row]
    is_best_parent(costs, old @layers, (old ends)[row], window.first, window.last, parent)
  }

  var parents = List.filled(ends.size, 0), scores = List.filled(ends.size, Score.from_whole(0))
  var losses = List.filled(ends.size, Loss { top: 0, bottom: 1 })
  for pass in reverse 0..ends.size.bit_width() {
    invariant every i, window in windows {
      if (i + 1) % (1 << pass) == 0 {
        is_solved(costs, @layers, ends[i], window, parents[i])
          and is_extension(costs, @layers, @scores, parents[i], ends[i], scores[i], losses[i])
      }
    }

    gap = 1 << pass
    for row in gap - 1..ends.size by 2 * gap {
      invariant (row + 1) % (2 * gap) == gap
      invariant every i, window in windows {
        if (i + 1) % (2 * gap) == 0 or (i < row and (i + 1) % (2 * gap) == gap) {
          is_solved(costs, @layers, ends[i], window, parents[i])
            and is_extension(costs, @layers, @scores, parents[i], ends[i], scores[i], losses[i])
        }
      }

      var first = windows[row].first, last = windows[row].last
      if row >= gap { first = max(first, parents[row - gap]) }
      if row + gap < ends.size { last = min(last, parents[row + gap]) }
      proof narrowing_leaves_a_row(costs, @layers, ends, windows, parents, row, gap)
      (parent, rounded) = @best_parent(costs, ends[row], Window { first, last })
      (parents[row], scores[row], losses[row]) = (parent, rounded.score, rounded.loss)
      proof narrowing_is_safe(costs, @layers, ends, windows, parents, row, gap)
    }
  }

  spec before = self
  @scores = scores
  @groups = @groups.after(@layers.size, parents, losses)
  @subtotals = @subtotals.after(parents)
  @layers.push(Layer { ends, parents })
  proof layer_has_costs(costs, before, losses, self)
}

// Returns the row that's cheapest to extend to `end`, with the new score. The first wins a tie.
fn Table.best_parent(edit self, costs: Costs, end: Int, window: Window) -> (Int, Rounded) {
  proved require @has_costs(costs)
    and can_extend(costs.tally, @layers, window.first, window.last, end)
  claim @layers == old @layers and @scores == old @scores and @has_costs(costs)
  claim is_best_parent(costs, @layers, end, window.first, window.last, result.0)
  claim is_extension(costs, @layers, @scores, result.0, end, result.1.score, result.1.loss)

  if costs.is_whole() { return @best_whole_parent(costs, end, window) }

  var best = window.first, theirs = @extended_score(costs, best, end)
  for row in window.first + 1..=window.last {
    // `best` is the first of the cheapest rows so far.
    invariant is_best_parent(costs, @layers, end, window.first, row - 1, best)

    spec our_cost = extended_cost(costs, @layers, row, end)
    spec best_cost = extended_cost(costs, @layers, best, end)
    ours = @extended_score(costs, row, end)
    proof {
      @losses_add_up(costs, row, end, ours.score, ours.loss, best, end, theirs.score, theirs.loss)
      costs.scores_compare(ours.score, theirs.score, end, our_cost, best_cost, @layers.size)
    }

    is_settled = not ours.score.is_near(theirs.score, slack: @layers.size)
      or (@groups.are_together(row, best) and ours.loss.matches(theirs.loss))
    is_cheaper = if is_settled {
      ours.score.is_above(theirs.score)
    } else {
      @subtotals.is_cheaper_to_extend(costs, @layers, row, best, end)
    }

    // Whichever way it was settled, the comparison is exact.
    prove is_cheaper == (our_cost < best_cost)
    if is_cheaper { (best, theirs) = (row, ours) }
  }

  (best, theirs)
}

// Does the same where no score is rounded, which takes only an i128 and is quicker.
inline fn Table.best_whole_parent(self, costs: Costs, end: Int, window: Window) -> (Int, Rounded) {
  proved require costs.is_whole() and has_scores(costs, @layers, @scores)
  proved require can_extend(costs.tally, @layers, window.first, window.last, end)
  claim is_best_parent(costs, @layers, end, window.first, window.last, result.0)
  claim is_extension(costs, @layers, @scores, result.0, end, result.1.score, result.1.loss)

  var best = window.first, least = @extended_whole(costs, best, end)
  for row in window.first + 1..=window.last {
    invariant is_best_parent(costs, @layers, end, window.first, row - 1, best)
    invariant costs.is_whole_cost(least, 0, end, extended_cost(costs, @layers, best, end))

    cost = @extended_whole(costs, row, end)

    // Testing a sign is quicker than comparing two i128s, by a tenth of the median's time.
    if cost - least < 0 { (best, least) = (row, cost) }
  }

  proof @whole_is_extension(costs, best, end, least)
  (best, Rounded.from_whole(-least))
}

// Returns the cost of extending a row of the last layer to `end`.
inline fn Table.extended_whole(self, costs: Costs, row: Int, end: Int) -> i128 {
  proved require costs.is_whole() and has_scores(costs, @layers, @scores)
  proved require can_extend(costs.tally, @layers, row, row, end)
  claim costs.is_whole_cost(result, 0, end, extended_cost(costs, @layers, row, end))

  start = @layers[@layers.size - 1].ends[row]
  costs.whole(start, end) - @scores[row].to_whole()
}

// Returns the score of extending a row of the last layer to `end`, and what the new class lost.
inline fn Table.extended_score(self, costs: Costs, row: Int, end: Int) -> Rounded {
  proved require has_scores(costs, @layers, @scores)
    and can_extend(costs.tally, @layers, row, row, end)
  claim is_extension(costs, @layers, @scores, row, end, result.score, result.loss)

  start = @layers[@layers.size - 1].ends[row]
  added = costs.score(start, end)
  score = @scores[row].add(added.score)
  proof costs.scores_add(
    @scores[row],
    added.score,
    score,
    start,
    end,
    row_cost(costs, @layers, row),
    costs.of(start, end),
    @layers.size - 1,
  )
  Rounded { score, loss: added.loss }
}
