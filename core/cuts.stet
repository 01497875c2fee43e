// Where the pins and permitted values let a class end. Edge e is just after the first e keys. It's
// open if a class may end there, and pinned if one has to, so the last edge is both.

import ./meaning { is_rising }
import ./placing { Marks, Placement }

// `pinned_after[e]` and `open_after[e]` count the pinned and the open edges after edge e. With no
// size limits, those are the fewest and the most classes that the keys after it can make.
pub type Cuts { pub readonly pinned_after: List<Size>, pub readonly open_after: List<Size> }
  where pinned_after.size == open_after.size and open_after.size > 0
  claim @pinned_after[@key_count()] == 0 and @open_after[@key_count()] == 0
  claim @key_count() == 0 or @pinned_after[@key_count() - 1] == 1
  claim every e in 1..@open_after.size {
    0 <= @pinned_after[e - 1] - @pinned_after[e] <= @open_after[e - 1] - @open_after[e] <= 1
  }
  claim every j in 0..@open_after.size {
    every i in 0..j {
      @pinned_after[i] >= @pinned_after[j] and @open_after[i] >= @open_after[j]
    }
  }

pub fn Cuts.new(keys: [Int], marks: Marks) -> Cuts {
  proved require is_rising(keys)
  claim result.key_count() == keys.size and result.is_for(keys, marks.source)

  var pinned_after = List<Size>.filled(keys.size + 1, 0)
  var open_after = List<Size>.filled(keys.size + 1, 0)
  for edge in reverse 1..keys.size + 1 {
    invariant edge > keys.size or pinned_after[keys.size - 1] == 1

    // Each edge that's done was counted just if it's open, or pinned.
    invariant every e in edge..keys.size {
      (open_after[e - 1] > open_after[e]) == meaning.can_break(marks.source, keys[e - 1], keys[e])
        and (pinned_after[e - 1] > pinned_after[e])
          == meaning.has_pin(marks.source, keys[e - 1], keys[e])
    }

    is_last = edge == keys.size
    is_pinned = is_last or marks.pin_between(keys[edge - 1], keys[edge]) is not none
    is_open = is_last or marks.break_between(keys[edge - 1], keys[edge]) is not none
    pinned_after[edge - 1] = pinned_after[edge] + if is_pinned { 1 } else { 0 }
    open_after[edge - 1] = open_after[edge] + if is_open { 1 } else { 0 }
  }

  Cuts { pinned_after, open_after }
}

pub fn Cuts.key_count(self) -> Int { @open_after.size - 1 }

pub fn Cuts.is_open(self, edge: Int) -> Bool {
  require 0 < edge <= @key_count()

  @open_after[edge - 1] > @open_after[edge]
}

// Says that a pinned edge is inside the class `start..end`.
pub fn Cuts.crosses_pin(self, start: Int, end: Int) -> Bool {
  require 0 <= start < end <= @key_count()

  @pinned_after[start] > @pinned_after[end - 1]
}

// Says that the keys after the edge make at least `low` classes if they're cut at every open edge,
// and at most `high` if they're cut just at the pins.
pub spec fn Cuts.leaves_room(self, edge: Int, low: Int, high: Int) -> Bool {
  0 <= edge <= @key_count() and @open_after[edge] >= low and @pinned_after[edge] <= high
}

// Returns the first and the last edge that may be followed by from `low` to `high` more classes.
pub fn Cuts.edges_with_room(self, low: Int, high: Int) -> (Int, Int) {
  claim result.1 <= @key_count()
  claim every edge in 0..=@key_count() {
    @leaves_room(edge, low, high) == (result.0 <= edge <= result.1)
  }

  (
    @pinned_after.partition_point(count => count > high),
    @open_after.partition_point(count => count >= low) - 1,
  )
}

// Says that an edge between two of the keys is open or pinned just where the placement has it so.
pub spec fn Cuts.is_for(self, keys: [Int], placement: Placement) -> Bool {
  opaque

  @key_count() == keys.size and every e in 1..keys.size {
    @is_open(e) == meaning.can_break(placement, keys[e - 1], keys[e])
      and (@pinned_after[e - 1] > @pinned_after[e])
        == meaning.has_pin(placement, keys[e - 1], keys[e])
  }
}

pub proof fn Cuts.finds_pins(self, keys: [Int], placement: Placement, start: Int, end: Int) {
  require @is_for(keys, placement), is_rising(keys), 0 <= start < end <= keys.size
  decreases end
  claim @key_count() == keys.size
  claim @crosses_pin(start, end) == meaning.has_pin(placement, keys[start], keys[end - 1])

  if start + 1 < end { @finds_pins(keys, placement, start, end - 1) }
}
