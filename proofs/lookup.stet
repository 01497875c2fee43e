// Shows that what `class_for` searches is in order, and that the nearest class is the one it finds.

part of breaks

proof fn Values.point_is_in_class(self, class: Class, measure: Measure, key: Int) {
  require class.low <= class.high

  spec parts = meaning.parts(@items())
  claim if key < class.low { parts * key < @point(class, measure) }
  claim if key > class.high { parts * key > @point(class, measure) }
  claim if key == class.high { parts * key >= @point(class, measure) }

  meaning.representative_is_in_range(@items(), class.low, class.high, measure)
}

proof fn Values.classes_rise(self, division: Division, measure: Measure, limits: Limits) {
  require @is_valid(division, measure, limits)

  spec classes = division.classes
  claim not classes.is_empty()
  claim every j in 0..classes.size {
    every i in 0..j { classes[i].high < classes[j].low }
  }

  claim every j in 0..classes.size {
    every i in 0..j { @point(classes[i], measure) < @point(classes[j], measure) }
  } by {
    @point_is_in_class(classes[i], measure, classes[i].high)
    @point_is_in_class(classes[j], measure, classes[i].high)
  }
}

proof fn Values.breaks_rise(
  self,
  division: Division,
  measure: Measure,
  limits: Limits,
  placement: Placement,
) {
  require @is_valid(division, measure, limits), is_placed(division, placement)
  claim meaning.is_rising(breaks_of(division))
}

proof fn count_of_prefix(breaks: [Int], at: Int, key: Int) {
  require 0 <= at <= breaks.size, every i, value in breaks { (value <= key) == (i < at) }
  claim breaks.count(value => value <= key) == at
}

proof fn Values.nearest_is_between_midpoints(
  self,
  division: Division,
  measure: Measure,
  limits: Limits,
  key: Int,
) {
  require @is_valid(division, measure, limits), not division.classes.is_empty()
  require Int.min_value() <= key <= Int.max_value()

  spec classes = division.classes
  spec parts = meaning.parts(@items())
  spec at = division.nearest_class(key)
  claim 0 <= at < classes.size
  claim at == 0 or classes[at - 1].high < key
  claim at + 1 == classes.size or key < classes[at + 1].low
  claim at == 0
    or key >= classes[at].low
    or @point(classes[at - 1], measure) + @point(classes[at], measure) <= 2 * (parts * key)
  claim at + 1 == classes.size
    or key <= classes[at].high
    or 2 * (parts * key) < @point(classes[at], measure) + @point(classes[at + 1], measure)

  if at > 0 { @halfway_is_exact(division, measure, limits, at, key) }
  if at + 1 < classes.size { @halfway_is_exact(division, measure, limits, at + 1, key) }
}

proof fn Values.halfway_is_exact(
  self,
  division: Division,
  measure: Measure,
  limits: Limits,
  at: Int,
  key: Int,
) {
  require @is_valid(division, measure, limits), 0 < at < division.classes.size

  spec lower = division.classes[at - 1]
  spec higher = division.classes[at]
  spec parts = meaning.parts(@items())
  spec is_halfway = fraction.is_midpoint_at_most(lower.representative, higher.representative, key)
  claim is_halfway == (@point(lower, measure) + @point(higher, measure) <= 2 * (parts * key))

  fraction.midpoint_of_ratios(
    lower.representative,
    higher.representative,
    @point(lower, measure),
    @point(higher, measure),
    parts,
    key,
  )
}
