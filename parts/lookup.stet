// The three rules by which `class_for` finds a class, and which one a division gets.

part of breaks

fn lookup_for(measure: Measure, placement: Placement) -> Lookup {
  match measure {
    :maximum => :smallest_fit
    :mean | :median if placement == Placement {} => :nearest
    :mean | :median => :legend
  }
}

// By the maximum, a class's representative is its highest key.
fn Division.smallest_fit(self, key: Int) -> Int? {
  at = @classes.partition_point(class => class.high < key)
  if at < @classes.size { at } else { none }
}

fn Division.class_in_legend(self, key: Int) -> Int {
  require not @classes.is_empty()

  breaks = @moved_breaks else return @class_by_lowest_keys(key)
  breaks.partition_point(value => value <= key)
}

// Returns the last class that starts at or below the key, or else the first.
fn Division.class_by_lowest_keys(self, key: Int) -> Int {
  require not @classes.is_empty()

  @classes[1..].partition_point(class => class.low <= key)
}

// A representative lies in its class's range, so outside the ranges the nearest is a neighbor's.
fn Division.nearest_class(self, key: Int) -> Int {
  require not @classes.is_empty()

  at = @class_by_lowest_keys(key)
  if key <= @classes[at].high { return at }
  if at + 1 < @classes.size and @is_halfway_to(at + 1, key) { at + 1 } else { at }
}

// Says that the key is at least halfway up to this class's representative from the one before.
fn Division.is_halfway_to(self, at: Int, key: Int) -> Bool {
  require 0 < at < @classes.size

  fraction.reaches_midpoint(key, @classes[at - 1].representative, @classes[at].representative)
}
