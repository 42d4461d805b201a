// A surprise puts each number that the gauge learns in doubt, and widens its error. The anchors
// after it narrow that error again, as far as they bear the number out, until the doubt is over.

import bytes { Bytes }
import ./evidence { Evidence }
import ./numbers {
  bias_at, efficiency_at, first_errors, only_bias, only_efficiency, only_scale, scale_at, vector_of,
}
import ./settings { Settings }
import ./spread { Spread, Vector, dot }

// Surprises widen the bias's error to at most this many times its setting.
const max_bias_widening = 10.0

// They widen the efficiency's to at most this many points, which is the most that can be set.
const max_efficiency_error = 100.0

// The numbers that can be in doubt, in the order in which their doubts are saved.
table Learned | at: Int       | only: Vector {
  scale       | scale_at      | only_scale
  bias        | bias_at       | only_bias
  efficiency  | efficiency_at | only_efficiency
}

// There's one for each Learned, and it's none if that number isn't in doubt.
pub type Doubts = [Doubt?; 3]

pub const no_doubts: Doubts = [none, none, none]

// Earlier versions didn't save whether they were in doubt, so their gauges are taken to be.
pub const unknown_doubts: Doubts = [Doubt {}, Doubt {}, Doubt {}]

pub fn is_in_doubt(doubts: Doubts) -> Bool { doubts.any(doubt => doubt is not none) }

// One surprise may be a glitch, but a run of them means that the store or the sensor isn't what the
// filter thinks. So each one doubles the errors, until it's able to learn the truth.
pub fn raise_doubts(edit doubts: Doubts, edit spread: Spread, settings: Settings) {
  for number in Learned.all {
    edit doubt = doubts[Int(number)]
    doubt = Doubt { trusted_error: doubt?.trusted_error else number.error_in(spread) }
  }

  least = first_errors(settings)
  most = vector_of(
    scale: settings.max_capacity_factor,
    bias: least[bias_at] * max_bias_widening,
    efficiency: max_efficiency_error,
  )

  for number in Learned.all {
    doubled = 2.0 * number.error_in(spread)
    spread.raise_error(number.only, doubled.clamp(least[number.at], most[number.at]))
  }
}

// Takes back as much of each doubt as the pairs since the surprise, with this one, have shown to be
// needless. `values` are the numbers as they are now.
pub fn lower_doubts(
  edit doubts: Doubts,
  edit spread: Spread,
  values: Vector,
  pair: Evidence,
  settings: Settings,
) {
  first = first_errors(settings)
  for number in Learned.all {
    var doubt = doubts[Int(number)] else continue
    doubt.add_pair(values[number.at], dot(number.only, pair.weights), pair.surprise, pair.variance)
    trusted_error = min(doubt.trusted_error, first[number.at])
    error = min(number.error_in(spread), doubt.error_left(values[number.at]))
    spread.lower_error(number.only, max(error, trusted_error))
    doubts[Int(number)] = if error <= trusted_error { none } else { doubt }
  }
}

// How many times smaller than its learned capacity the anchors since a surprise have shown the
// store to be, or else 1. Going by what was learned, such a store would never seem to move far.
pub fn evident_shrinkage(doubts: Doubts, scale: F64) -> F64 {
  least_scale = doubts[Int(Learned.scale)]?.least_value() else return 1.0
  max(least_scale / scale, 1.0)
}

fn Learned.error_in(self, spread: Spread) -> F64 { spread.variance(@only).sqrt() }

type Weight = F64 where 0.0 <= it <= F64.max_value()
type Sum = F64 where it.is_finite()

// What the anchors since the latest surprise have said of one number.
pub type Doubt {
  // The number's error before the surprise. For an earlier version's gauge, that isn't known.
  trusted_error: Weight = F64.max_value(),
  // Each pair of anchors gives a value for the number. These are the sums for their mean, in which
  // each counts in inverse proportion to the square of its error.
  weight: Weight = 0.0,
  weighted_values: Sum = 0.0,
}

pub Doubt is Bytes

// Adds a pair that was `surprise` points from what the number's `value` predicts, with noise of
// this `variance`. It would move by `sensitivity` points for each unit of the number.
fn Doubt.add_pair(edit self, value: F64, sensitivity: F64, surprise: F64, variance: F64) {
  @weight += sensitivity * sensitivity / variance
  @weighted_values += sensitivity * (sensitivity * value + surprise) / variance
}

// How far off `value` may be, going by the pairs: their mean's error, plus its distance from it.
fn Doubt.error_left(self, value: F64) -> F64 {
  if @weight == 0.0 { return F64.infinity() }
  1.0 / @weight.sqrt() + (@weighted_values / @weight - value).abs()
}

// The least that the number is likely to be, which is two errors under the pairs' mean.
fn Doubt.least_value(self) -> F64 {
  if @weight == 0.0 { return -F64.infinity() }
  @weighted_values / @weight - 2.0 / @weight.sqrt()
}
