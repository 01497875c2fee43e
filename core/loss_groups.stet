// Keeps track of which rows of a layer have lost exactly as much to rounding. The scores of two
// such rows differ just as their costs do, so they can settle even a tie.
//
// Nearly every tie that keys of weight 0 cause is between such rows, since those keys change no
// class's sums. So is a tie among evenly spaced keys of equal weight, whose classes lose nothing.

import ./scoring { Loss }

// A group is named after the row that started it, which may be in an earlier layer.
data Name { layer: Int, row: Int }

pub type LossGroups { pub readonly layer: Int, names: List<Name> }
  claim every name in @names { name.layer <= @layer }

// Starts with layer 0, which has one row.
pub fn LossGroups.new() -> LossGroups {
  LossGroups { layer: 0, names: [Name { layer: 0, row: 0 }] }
}

pub spec fn LossGroups.row_count(self) -> Int { @names.size }

pub fn LossGroups.are_together(self, row: Int, other: Int) -> Bool {
  proved require 0 <= row < @row_count() and 0 <= other < @row_count()

  @names[row] == @names[other]
}

// Says that two rows are together only if their parents were, and their own classes lost as much.
pub spec fn LossGroups.follows(self, before: LossGroups, parents: [Int], losses: [Loss]) -> Bool {
  @row_count() == parents.size == losses.size
    and (every parent in parents { 0 <= parent < before.row_count() })
    and every i in 0..parents.size {
      every j in 0..parents.size {
        if @are_together(i, j) {
          before.are_together(parents[i], parents[j]) and losses[i].matches(losses[j])
        }
      }
    }
}

// Returns the groups of a later layer, given each row's parent and what its own class lost.
pub fn LossGroups.after(self, layer: Int, parents: [Int], losses: [Loss]) -> LossGroups {
  proved require layer > @layer and parents.size == losses.size
  proved require every parent in parents { 0 <= parent < @row_count() }
  claim result.layer == layer and result.follows(self, parents, losses)

  var names = List.filled(parents.size, Name { layer, row: 0 })
  for row, parent in parents {
    invariant every i in 0..row {
      if losses[i].top == 0 {
        names[i] == @names[parents[i]]
      } else {
        first = names[i].row
        names[i].layer == layer
          and 0 <= first <= i
          and @are_together(parents[i], parents[first])
          and losses[i] == losses[first]
      }
    }

    names[row] = if losses[row].top == 0 {
      @names[parent]
    } else if row > 0
        and losses[row] == losses[row - 1]
        and @are_together(parent, parents[row - 1]) {
      names[row - 1]
    } else {
      Name { layer, row }
    }
  }

  LossGroups { layer, names }
}
