// Finds the cheapest division by dynamic programming, adding one class at a time.
//
// Each measure obeys the quadrangle inequality: for a <= b < c <= d, the classes a..c and b..d
// together cost no more than a..d and b..c. So when the last class ends later, its best start is
// never earlier, and a layer over n keys takes n log n comparisons and not n^2. Size limits, pins
// and permitted values keep that true, since if they allow a..d and b..c, they allow the other two.
// proofs/quadrangle.stet and proofs/narrowing.stet prove these.

part proofs/cheapest, proofs/narrowing, proofs/table

import ./costs { Costs }
import ./loss_groups { LossGroups }
import ./meaning { is_rising }
import ./paths { is_division }
import ./ruling { Rules }
import ./scoring { Loss, Rounded, Score }
import ./subtotal { Subtotal }
import ./tally { Tally }
import ./windows { Window, are_windows, is_window, reachable_ends, windows_slide }

// Layer c has a row for each prefix of the keys that can be divided into c classes. The cheapest
// division of the first `ends[row]` keys adds a class to row `parents[row]` of the layer before.
data Layer { ends: List<Int>, parents: List<Int> } where ends.size == parents.size

// The other fields are for the rows of the last layer. A score is for the row's whole division, and
// a subtotal is for as many of its first classes as a comparison has needed so far. A row inherits
// its parent's, so that data with many ties doesn't add up every class for each tie.
type Table {
  layers: List<Layer>,
  scores: List<Score>,
  groups: LossGroups,
  subtotals: List<Frozen<Subtotal>>,
}

// Returns the edges of the cheapest division for each number of classes in `fewest..=most` that the
// rules allow. Class i is `edges[i]..edges[i + 1]`.
pub fn cheapest_edges(costs: Costs, rules: Rules, fewest: Int, most: Int) -> List<List<Int>> {
  require 1 <= fewest <= most <= costs.tally.keys.size
  proved require rules.cuts.key_count() == costs.tally.keys.size
  claim every edges in result {
    fewest <= edges.size - 1 <= most
      and is_division(costs.tally, rules, edges)
      and paths.is_cheapest(costs, rules, edges)
  }

  claim paths.has_every_count(costs.tally, rules, result, fewest, most)
  claim every i in 1..result.size { result[i].size == result[i - 1].size + 1 }

  size = costs.tally.keys.size
  var table = Table(), found = List<List<Int>>()
  proof {
    first_row_is_free(costs, table)
    first_layer_is_best(costs, rules, table.layers, fewest, most)
  }

  for count in 1..=most {
    invariant table.layers.size == count and table.has_costs(costs)
    invariant is_best_layer(costs, rules, table.layers, fewest, most)
    invariant is_rising(last_ends(table.layers))
      and every end in last_ends(table.layers) { 0 <= end <= size }
    invariant every edges in found {
      fewest <= edges.size - 1 < count
        and is_division(costs.tally, rules, edges)
        and paths.is_cheapest(costs, rules, edges)
    }

    invariant every j in 0..found.size {
      every i in 0..j { found[i].size < found[j].size }
    }

    invariant paths.has_every_count(costs.tally, rules, found, fewest, count - 1)

    // A layer leaves room for the classes that follow it, so the final one ends at the last key.
    (first_end, last_end) = rules.cuts.edges_with_room(fewest - count, most - count)
    starts = table.layers[count - 1].ends
    (ends, windows) = reachable_ends(costs.tally, rules, starts, first_end, last_end)
    spec (layers, reached, before) = (table.layers, ends, found)
    proof {
      unfold is_best_layer(costs, rules, layers, fewest, most)
      paths.ends_grow(costs.tally, rules, starts, ends, count, fewest, most, first_end, last_end)
      if ends.is_empty() {
        paths.counts_run_out(costs.tally, rules, found, fewest, count, most)
      }
    }

    furthest = ends.last() else break

    table.add_layer(costs, ends, windows)
    prove table.layers == layers + [table.layers[count]]
    proof layer_is_cheapest(costs, rules, layers, fewest, most, windows, table.layers[count])

    if furthest == size { found.push(table.last_edges(proof_only(costs.tally))) }
    proof paths.counts_grow(costs.tally, rules, before, found, fewest, reached, count, most)
  }

  proof paths.counts_are_consecutive(costs.tally, rules, found, fewest, most)
  found
}

// Starts with layer 0, whose one row divides no keys into no classes.
fn Table.new() -> Table {
  Table {
    layers: [Layer { ends: [0], parents: [0] }],
    scores: [Score.from_whole(0)],
    groups: LossGroups(),
    subtotals: [Frozen.of(Subtotal())],
  }
}

// Finds the best parent for each end. Each pass solves the rows halfway between those that are
// solved, and looks only between their parents.
fn Table.add_layer(edit self, costs: Costs, take ends: List<Int>, windows: [Window]) {
  require windows.size == ends.size
  proved require @has_costs(costs) and windows_slide(costs.tally, last_ends(@layers), ends, windows)
  claim @has_costs(costs)
  claim @layers.size == old @layers.size + 1 and @layers[..@layers.size - 1] == old @layers
  claim @layers[@layers.size - 1].ends == old ends
  claim every row, window in windows {
    parent = @layers[@layers.size - 1].parents[row]
    is_best_parent(costs, old @layers, (old ends)[row], window.first, window.last, parent)
  }

  var parents = List.filled(ends.size, 0), scores = List.filled(ends.size, Score.from_whole(0))
  var losses = List.filled(ends.size, Loss { top: 0, bottom: 1 })
  for pass in reverse 0..ends.size.bit_width() {
    invariant every i, window in windows {
      if (i + 1) % (1 << pass) == 0 {
        is_solved(costs, @layers, ends[i], window, parents[i])
          and is_extension(costs, @layers, @scores, parents[i], ends[i], scores[i], losses[i])
      }
    }

    gap = 1 << pass
    for row in gap - 1..ends.size by 2 * gap {
      invariant (row + 1) % (2 * gap) == gap
      invariant every i, window in windows {
        if (i + 1) % (2 * gap) == 0 or (i < row and (i + 1) % (2 * gap) == gap) {
          is_solved(costs, @layers, ends[i], window, parents[i])
            and is_extension(costs, @layers, @scores, parents[i], ends[i], scores[i], losses[i])
        }
      }

      var first = windows[row].first, last = windows[row].last
      if row >= gap { first = max(first, parents[row - gap]) }
      if row + gap < ends.size { last = min(last, parents[row + gap]) }
      proof narrowing_leaves_a_row(costs, @layers, ends, windows, parents, row, gap)
      (parent, rounded) = @best_parent(costs, ends[row], Window { first, last })
      (parents[row], scores[row], losses[row]) = (parent, rounded.score, rounded.loss)
      proof narrowing_is_safe(costs, @layers, ends, windows, parents, row, gap)
    }
  }

  spec before = self
  @scores = scores
  @groups = @groups.after(@layers.size, parents, losses)
  @subtotals = parents.map(parent => @subtotals[parent])
  @layers.push(Layer { ends, parents })
  proof layer_has_costs(costs, before, losses, self)
}

// Returns the row that's cheapest to extend to `end`, with the new score. The first wins a tie.
fn Table.best_parent(edit self, costs: Costs, end: Int, window: Window) -> (Int, Rounded) {
  proved require @has_costs(costs)
    and can_extend(costs.tally, @layers, window.first, window.last, end)
  claim @layers == old @layers and @scores == old @scores and @has_costs(costs)
  claim is_best_parent(costs, @layers, end, window.first, window.last, result.0)
  claim is_extension(costs, @layers, @scores, result.0, end, result.1.score, result.1.loss)

  if costs.is_whole() { return @best_whole_parent(costs, end, window) }

  var best = window.first, theirs = @extended_score(costs, best, end)
  for row in window.first + 1..=window.last {
    // `best` is the first of the cheapest rows so far.
    invariant is_best_parent(costs, @layers, end, window.first, row - 1, best)

    spec our_cost = extended_cost(costs, @layers, row, end)
    spec best_cost = extended_cost(costs, @layers, best, end)
    ours = @extended_score(costs, row, end)
    proof {
      @losses_add_up(costs, row, end, ours.score, ours.loss, best, end, theirs.score, theirs.loss)
      costs.scores_compare(ours.score, theirs.score, end, our_cost, best_cost, @layers.size)
    }

    is_settled = not ours.score.is_near(theirs.score, slack: @layers.size)
      or (@groups.are_together(row, best) and ours.loss.matches(theirs.loss))
    is_cheaper = if is_settled {
      ours.score.is_above(theirs.score)
    } else {
      @is_cheaper_to_extend(costs, row, best, end)
    }

    // Whichever way it was settled, the comparison is exact.
    prove is_cheaper == (our_cost < best_cost)
    if is_cheaper { (best, theirs) = (row, ours) }
  }

  (best, theirs)
}

// Does the same where no score is rounded, which takes only an i128 and is quicker.
inline fn Table.best_whole_parent(self, costs: Costs, end: Int, window: Window) -> (Int, Rounded) {
  proved require costs.is_whole() and has_scores(costs, @layers, @scores)
  proved require can_extend(costs.tally, @layers, window.first, window.last, end)
  claim is_best_parent(costs, @layers, end, window.first, window.last, result.0)
  claim is_extension(costs, @layers, @scores, result.0, end, result.1.score, result.1.loss)

  var best = window.first, least = @extended_whole(costs, best, end)
  for row in window.first + 1..=window.last {
    invariant is_best_parent(costs, @layers, end, window.first, row - 1, best)
    invariant costs.is_whole_cost(least, 0, end, extended_cost(costs, @layers, best, end))

    cost = @extended_whole(costs, row, end)

    // Testing a sign is quicker than comparing two i128s, by a tenth of the median's time.
    if cost - least < 0 { (best, least) = (row, cost) }
  }

  proof @whole_is_extension(costs, best, end, least)
  (best, Rounded.from_whole(-least))
}

// Returns the cost of extending a row of the last layer to `end`.
inline fn Table.extended_whole(self, costs: Costs, row: Int, end: Int) -> i128 {
  proved require costs.is_whole() and has_scores(costs, @layers, @scores)
  proved require can_extend(costs.tally, @layers, row, row, end)
  claim costs.is_whole_cost(result, 0, end, extended_cost(costs, @layers, row, end))

  start = @layers[@layers.size - 1].ends[row]
  costs.whole(start, end) - @scores[row].to_whole()
}

// Returns the score of extending a row of the last layer to `end`, and what the new class lost.
inline fn Table.extended_score(self, costs: Costs, row: Int, end: Int) -> Rounded {
  proved require has_scores(costs, @layers, @scores)
    and can_extend(costs.tally, @layers, row, row, end)
  claim is_extension(costs, @layers, @scores, row, end, result.score, result.loss)

  start = @layers[@layers.size - 1].ends[row]
  added = costs.score(start, end)
  score = @scores[row].add(added.score)
  proof costs.scores_add(
    @scores[row],
    added.score,
    score,
    start,
    end,
    row_cost(costs, @layers, row),
    costs.of(start, end),
    @layers.size - 1,
  )
  Rounded { score, loss: added.loss }
}

// Compares the exact costs of extending two rows of the last layer to `end`.
fn Table.is_cheaper_to_extend(edit self, costs: Costs, row: Int, rival: Int, end: Int) -> Bool {
  proved require @has_costs(costs)
    and can_extend(costs.tally, @layers, row, row, end)
    and can_extend(costs.tally, @layers, rival, rival, end)

  spec our_cost = extended_cost(costs, old @layers, row, end)
  spec their_cost = extended_cost(costs, old @layers, rival, end)
  claim @layers == old @layers and @scores == old @scores and @has_costs(costs)
  claim result == (our_cost < their_cost)

  // Rows with one parent differ only in their last two classes. Those may tie by chance, and then
  // it's a waste to add up all of their classes.
  parents = @layers[@layers.size - 1].parents
  if @layers.size > 1 and parents[row] == parents[rival] {
    spec common = row_cost(costs, @layers[..@layers.size - 1], parents[row])
    ours = cost_after_parent(costs, @layers, row, end)
    theirs = cost_after_parent(costs, @layers, rival, end)
    proof ours.compares_numerators(theirs, our_cost - common, their_cost - common, costs.unit())
    return ours.is_less(theirs)
  }

  ours = exact_cost(costs, @layers, row, end, edit @subtotals[row])
  theirs = exact_cost(costs, @layers, rival, end, edit @subtotals[rival])
  ours.is_less(theirs)
}

// Returns the cost of a row's own class, and of one more that ends at `end`.
fn cost_after_parent(costs: Costs, layers: [Layer], row: Int, end: Int) -> Subtotal {
  proved require layers.size > 1
  proved require is_chain(costs.tally, layers) and can_extend(costs.tally, layers, row, row, end)

  spec parent_cost =
    row_cost(costs, layers[..layers.size - 1], layers[layers.size - 1].parents[row])
  claim result.is_ratio(extended_cost(costs, layers, row, end) - parent_cost, costs.unit())

  layer = layers[layers.size - 1]
  (start, middle) = (layers[layers.size - 2].ends[layer.parents[row]], layer.ends[row])
  (own, added) = (costs.exact(start, middle), costs.exact(middle, end))
  empty = Subtotal()
  one = empty.plus(own)
  both = one.plus(added)
  proof {
    one.adds_numerators(empty, own, 0, costs.of(start, middle), costs.unit())
    both.adds_numerators(one, added, costs.of(start, middle), costs.of(middle, end), costs.unit())
  }

  both
}

// Returns the cost of extending a row of the last layer to `end`. On the way, it completes that
// row's subtotal.
fn exact_cost(
  costs: Costs,
  layers: [Layer],
  row: Int,
  end: Int,
  edit subtotal: Frozen<Subtotal>,
) -> Subtotal {
  spec edges = path(layers, row)
  proved require is_chain(costs.tally, layers) and can_extend(costs.tally, layers, row, row, end)
  proved require is_subtotal(costs, edges, subtotal)
  claim is_subtotal(costs, edges, subtotal)
  claim result.is_ratio(extended_cost(costs, layers, row, end), costs.unit())

  var child = row
  spec var total = paths.cost(costs, edges[..subtotal.count + 1])
  for layer in reverse subtotal.count + 1..layers.size {
    invariant 0 <= child < layers[layer - 1].ends.size
    invariant edges[..layer] == path(layers[..layer], child)
    invariant subtotal.count == (old subtotal).count + layers.size - layer
      and subtotal.is_ratio(total, costs.unit())
    invariant total - paths.cost(costs, edges[..(old subtotal).count + 1])
      == paths.cost(costs, edges) - paths.cost(costs, edges[..layer])

    parent = layers[layer].parents[child]
    (start, next) = (layers[layer - 1].ends[parent], layers[layer].ends[child])
    cost = costs.exact(start, next)
    longer = subtotal.plus(cost)
    proof longer.adds_numerators(subtotal, cost, total, costs.of(start, next), costs.unit())
    spec total += costs.of(start, next)
    subtotal = Frozen.of(longer)
    child = parent
  }

  subtotal.plus(costs.exact(layers[layers.size - 1].ends[row], end))
}

// Returns the edges of the division in the last row of the last layer.
fn Table.last_edges(self, tally: ProofOnly<Tally>) -> List<Int> {
  proved require is_chain(tally, @layers) and not last_ends(@layers).is_empty()
  claim result == path(@layers, last_ends(@layers).size - 1)

  var edges = List.filled(@layers.size, 0), row = @layers[@layers.size - 1].ends.size - 1
  spec whole = path(@layers, row)
  for count, layer in reverse @layers {
    invariant whole[..count] == path(@layers[..count], row)
    invariant every i in count..edges.size { edges[i] == whole[i] }

    edges[count] = layer.ends[row]
    row = layer.parents[row]
  }

  edges
}
