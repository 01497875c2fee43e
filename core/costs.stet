// What a class costs, and what represents it, under each measure.

part proofs/costs

import big { Integer }
import ../fraction { Fraction }
import ./meaning
import ./scoring { Rounded, Score }
import ./squares { Squares }
import ./tally { Tally }

// How loose a class is. Each item adds its weight times:
// - mean: its squared distance from the class's weighted mean
// - median: its distance from the class's weighted median
// - maximum: its distance up to the class's highest key
pub type Measure = mean | median | maximum

// A class's exact cost. Unlike a Fraction it isn't reduced, which would take most of the time.
pub data Cost { numerator: Integer, denominator: Int } where denominator > 0

pub fn Cost.fraction(self) -> Fraction {
  claim result.is_ratio(@numerator.value(), @denominator)

  Fraction.from_big(@numerator, Integer.from_int(@denominator))
}

// A measure, with what it works out ahead of time.
type Prepared = mean(Squares) | median | maximum

pub type Costs { pub readonly tally: read Tally, measure: Prepared }
  claim if @measure is :mean(sums) { sums.is_for(@tally) }

pub spec fn Costs.chosen_measure(self) -> Measure {
  match @measure {
    :mean(_) => :mean
    :median => :median
    :maximum => :maximum
  }
}

// The true cost of the class `start..end`, multiplied by `unit()`.
pub spec fn Costs.of(self, start: Int, end: Int) -> Int {
  opaque

  if not 0 <= start < end <= @tally.keys.size { return 0 }
  meaning.cost(@tally.source, @tally.keys[start], @tally.keys[end - 1], @chosen_measure())
}

pub spec fn Costs.unit(self) -> Int {
  claim result > 0

  meaning.cost_unit(@tally.source, @chosen_measure())
}

// How many ticks a score is below the true one, multiplied by `unit()`, for any classes that cover
// `start..end` and have this cost. The true score is Q less the cost, as in squares.stet.
pub spec fn Costs.shortfall(self, score: Score, start: Int, end: Int, cost: Int) -> Int {
  base = squares.squares_below(@tally, end) - squares.squares_below(@tally, start)
  (base * @unit() - cost) * (1 << 64) - score.ticks() * @unit()
}

// Says that this is the score of `count` such classes, each rounded down by at most a tick.
pub spec fn Costs.is_score(
  self,
  score: Score,
  start: Int,
  end: Int,
  cost: Int,
  count: Int,
) -> Bool {
  opaque

  claim if result { score.has_room() }

  if not 0 <= start <= end <= @tally.keys.size { return false }
  0 <= @shortfall(score, start, end, cost) <= count * @unit()
    and 0 <= score.ticks() <= @tally.weight(start, end) * (1 << 190)
}

// Says that a whole number is this cost, which classes that cover `start..end` could have.
pub spec fn Costs.is_whole_cost(self, whole: Int, start: Int, end: Int, cost: Int) -> Bool {
  0 <= start <= end <= @tally.keys.size
    and whole * @unit() == cost
    and 0 <= whole <= most_distance(@tally, start, end)
}

// No two keys are further apart than 2^64 - 1.
spec fn most_distance(tally: Tally, start: Int, end: Int) -> Int {
  require 0 <= start <= end <= tally.keys.size

  tally.weight(start, end) * ((1 << 64) - 1)
}

pub fn Costs.new(tally: Tally, measure: Measure) -> Costs {
  claim identical(result.tally, tally) and result.chosen_measure() == measure

  prepared: Prepared = match measure {
    :mean => :mean(Squares(tally))
    :median => :median
    :maximum => :maximum
  }

  Costs { tally, measure: prepared }
}

pub fn Costs.representative(self, start: Int, end: Int) -> Fraction {
  proved require 0 <= start < end <= @tally.keys.size

  spec point = meaning.representative(
    @tally.source,
    @tally.keys[start],
    @tally.keys[end - 1],
    @chosen_measure(),
  )
  claim result.is_ratio(point, meaning.parts(@tally.source))

  proof {
    @tally.adds_up(start, end)
    meaning.mean_is_exact(@tally.source, @tally.keys[start], @tally.keys[end - 1])
  }

  weight = @tally.weight(start, end)
  match @measure {
    :mean(_) if weight == 0 => Fraction(@tally.keys[start])
    :mean(_) => {
      moment = @tally.moment(start, end, origin: 0)
      Fraction.from_big(Integer.from_i128(moment), Integer.from_int(weight))
    }
    :median => Fraction(@tally.keys[@tally.median(start, end)])
    :maximum => Fraction(@tally.keys[end - 1])
  }
}

pub fn Costs.exact(self, start: Int, end: Int) -> Cost {
  require 0 <= start < end <= @tally.keys.size
  claim result.numerator.value() * @unit() == @of(start, end) * result.denominator

  proof {
    @tally.adds_up(start, end)
    if @tally.weight(start, end) == 0 {
      meaning.weightless_is_free(
        @tally.source,
        @tally.keys[start],
        @tally.keys[end - 1],
        @chosen_measure(),
      )
    }
  }

  weight = @tally.weight(start, end)
  if weight == 0 { return whole_cost(0) }

  match @measure {
    :mean(sums) => Cost {
      numerator: sums.cost_times_weight(@tally, start, end),
      denominator: weight,
    }
    :median => whole_cost(distance_from_median(@tally, start, end))
    :maximum => whole_cost(distance_to_maximum(@tally, start, end))
  }
}

// Says that every cost is a whole number, as it is under the median or the maximum.
pub fn Costs.is_whole(self) -> Bool { @measure is not :mean(_) }

// Returns a class's score under the mean, which is quicker to work out than its cost. Of two
// divisions of the same keys, the one whose true scores have the higher sum is the cheaper.
pub inline fn Costs.score(self, start: Int, end: Int) -> Rounded {
  require 0 <= start < end <= @tally.keys.size
  proved require not @is_whole()
  claim @is_score(result.score, start, end, @of(start, end), 1)
  claim result.loss.is_ratio(@shortfall(result.score, start, end, @of(start, end)), @unit())

  squares.score(@tally, start, end)
}

// Returns a class's cost under the median or the maximum.
pub inline fn Costs.whole(self, start: Int, end: Int) -> i128 {
  require 0 <= start < end <= @tally.keys.size
  proved require @is_whole()
  claim @is_whole_cost(result, start, end, @of(start, end))

  if @measure is :median {
    distance_from_median(@tally, start, end)
  } else {
    distance_to_maximum(@tally, start, end)
  }
}

fn whole_cost(cost: i128) -> Cost { Cost { numerator: Integer.from_i128(cost), denominator: 1 } }

fn distance_from_median(tally: Tally, start: Int, end: Int) -> i128 {
  require 0 <= start < end <= tally.keys.size
  claim 0 <= result <= most_distance(tally, start, end)
  claim result * meaning.cost_unit(tally.source, :median)
    == meaning.cost(tally.source, tally.keys[start], tally.keys[end - 1], :median)

  middle = tally.median(start, end)
  median = tally.keys[middle]
  proof {
    tally.moment_fits(middle, end, median)
    if middle > start { tally.moment_fits(start, middle, median) }

    left = if middle > start { tally.keys[middle - 1] } else { median - 1 }
    meaning.cost_from_median(tally.source, tally.keys[start], left, tally.keys[end - 1])
  }

  tally.moment(middle, end, median) - tally.moment(start, middle, median)
}

fn distance_to_maximum(tally: Tally, start: Int, end: Int) -> i128 {
  require 0 <= start < end <= tally.keys.size
  claim 0 <= result <= most_distance(tally, start, end)
  claim result * meaning.cost_unit(tally.source, :maximum)
    == meaning.cost(tally.source, tally.keys[start], tally.keys[end - 1], :maximum)

  proof {
    meaning.cost_to_maximum(tally.source, tally.keys[start], tally.keys[end - 1])
    tally.moment_fits(start, end, tally.keys[end - 1])
  }

  -tally.moment(start, end, tally.keys[end - 1])
}
