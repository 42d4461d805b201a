// A surprise widens the error of each number that the gauge learns. This keeps what the anchors
// since then have said of one of them, to tell when that doubt is over.

import bytes { Bytes }

type Weight = F64 where 0.0 <= it <= F64.max_value()
type Sum = F64 where it.is_finite()

pub type Doubt {
  // The number's error before the surprise. For an earlier version's gauge, that isn't known.
  pub readonly trusted_error: Weight = F64.max_value(),
  // Each pair of anchors gives a value for the number. These are the sums for their mean, in which
  // each counts in inverse proportion to the square of its error.
  weight: Weight = 0.0,
  weighted_values: Sum = 0.0,
}

pub Doubt is Bytes

pub fn Doubt.new(trusted_error: F64) -> Doubt { Doubt { trusted_error } }

// Earlier versions didn't save whether they were in doubt, so their gauges are taken to be.
pub const unknown_doubt = Doubt {}

// Adds a pair that was `surprise` points from what the number's `value` predicts, with noise of
// this `variance`. It would move by `sensitivity` points for each unit of the number.
pub fn Doubt.add_pair(edit self, value: F64, sensitivity: F64, surprise: F64, variance: F64) {
  @weight += sensitivity * sensitivity / variance
  @weighted_values += sensitivity * (sensitivity * value + surprise) / variance
}

// How far off `value` may be, going by the pairs: their mean's error, plus its distance from it.
pub fn Doubt.error_left(self, value: F64) -> F64 {
  if @weight == 0.0 { return F64.infinity() }
  1.0 / @weight.sqrt() + (@weighted_values / @weight - value).abs()
}

// The least that the number is likely to be, which is two errors under the pairs' mean.
pub fn Doubt.least_value(self) -> F64 {
  if @weight == 0.0 { return -F64.infinity() }
  @weighted_values / @weight - 2.0 / @weight.sqrt()
}
