// Chooses the cheapest parent for each row of a new layer. There are three ways to compare what two
// parents would cost. Each gives the exact answer where it's used, so only their speed differs.
//
// - By the median or the maximum, costs are whole numbers that fit in an i128, so they're compared
//   as they are (comparing/whole.stet).
// - By the mean, costs are fractions, so rounded scores stand in for them. Two scores decide if
//   they're further apart than rounding could make them, or if it took as much from each
//   (comparing/rounded.stet).
// - Only where the scores can't decide are the fractions added up, as subtotals in big integers
//   (comparing/exact.stet).

import ./comparing/rounded { Scores }
import ./comparing/whole { WholeCosts }
import ./costs { Costs }
import ./layers { Layer, can_extend, first_layers, follows, is_best_parent, is_chain }
import ./windows { Window }

// What each row of the last layer costs, and each that has a parent so far in the next. For a new
// layer, call `start_layer`, then `choose_parent` for each of its rows, and then `finish_layer`.
pub type RowCosts = whole(WholeCosts) | rounded(Scores)

// Says that these are the costs of the last layer's rows.
pub spec fn RowCosts.are_for(self, costs: Costs, layers: [Layer]) -> Bool {
  opaque

  claim if result { is_chain(costs.tally, layers) }

  is_chain(costs.tally, layers) and match self {
    :whole(wholes) => wholes.are_for(costs, layers)
    :rounded(scores) => scores.are_for(costs, layers)
  }
}

pub spec fn RowCosts.next_size(self) -> Int {
  match self {
    :whole(wholes) => wholes.next.size
    :rounded(scores) => scores.next.size()
  }
}

// Says that a row of the next layer has the cost of extending `parent` to `end`.
pub spec fn RowCosts.has_next(
  self,
  costs: Costs,
  layers: [Layer],
  row: Int,
  parent: Int,
  end: Int,
) -> Bool {
  opaque

  match self {
    :whole(wholes) => wholes.has_next(costs, layers, row, parent, end)
    :rounded(scores) => scores.has_next(costs, layers, row, parent, end)
  }
}

pub fn RowCosts.new(costs: Costs) -> RowCosts {
  claim result.are_for(costs, first_layers())

  if costs.is_whole() { :whole(WholeCosts()) } else { :rounded(Scores()) }
}

pub fn RowCosts.start_layer(edit self, row_count: Size) {
  match edit self {
    :whole(wholes) => wholes.start_layer(row_count)
    :rounded(scores) => scores.start_layer(row_count)
  }
}

// Returns the parent in the window that's cheapest to extend to `end`, and records that cost for
// `row` of the next layer. The first parent wins a tie.
pub inline fn RowCosts.choose_parent(
  edit self,
  costs: Costs,
  layers: [Layer],
  row: Int,
  end: Int,
  window: Window,
) -> Int {
  proved require @are_for(costs, layers) and 0 <= row < @next_size()
  proved require can_extend(costs.tally, layers, window.first, window.last, end)
  claim is_best_parent(costs, layers, end, window.first, window.last, result)
  claim @has_next(costs, layers, row, result, end)

  // The other rows keep their costs.
  claim @are_for(costs, layers) and @next_size() == (old self).next_size()
  claim every other: Int {
    every parent: Int {
      every other_end: Int {
        if other != row and (old self).has_next(costs, layers, other, parent, other_end) {
          @has_next(costs, layers, other, parent, other_end)
        }
      }
    }
  }

  match edit self {
    :whole(wholes) => wholes.choose_parent(costs, layers, row, end, window)
    :rounded(scores) => scores.choose_parent(costs, layers, row, end, window)
  }
}

// Makes `layer`, which is about to be added to `layers`, the last one.
pub fn RowCosts.finish_layer(edit self, costs: Costs, layers: [Layer], layer: Layer) {
  proved require @are_for(costs, layers) and follows(costs.tally, layers[layers.size - 1], layer)
  proved require @next_size() == layer.ends.size and every row, parent in layer.parents {
    @has_next(costs, layers, row, parent, layer.ends[row])
  }

  claim @are_for(costs, layers + [layer])

  match edit self {
    :whole(wholes) => wholes.finish_layer()
    :rounded(scores) => scores.finish_layer(costs, layers, layer)
  }
}
