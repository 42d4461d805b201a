// The moments when the level is known, and what comes of them.

import ./settings { Percent, Settings }

// A level that was seen or looked up, and one standard deviation of its error, in points.
pub data Level { percent: Percent, error: Percent }

pub type Anchor = full | empty | near(Level)

pub fn Anchor.percent(self) -> Percent {
  claim if self is :full { result == 100.0 }
  claim if self is :empty { result == 0.0 }
  claim if self is :near(level) { result == level.percent }

  match self {
    :full => 100.0
    :empty => 0.0
    :near(level) => level.percent
  }
}

// What came of an anchor. The level is corrected in every case but the last.
pub type Outcome =
  // Nothing was learned. The anchor was a follow-up, which is never learned from, or no earlier one
  // was clearly far enough from it in level, time or inflow.
  | corrected
  // The bias was relearned.
  | bias_learned
  // The efficiency and the bias were relearned.
  | efficiency_learned
  // The capacity and the bias were relearned, and the efficiency may have been.
  | capacity_learned
  // The flow can't explain the anchor, so nothing was learned from it.
  | surprising
  // It only repeats the last reading, so nothing changed.
  | repeated

// Evidence that's more standard deviations than this from what was expected isn't learned from.
pub const max_surprise = 4

// Anchors are weighed by their errors, and two that both had none couldn't be weighed at all.
const least_error = 0.001

pub fn level_of(anchor: Anchor, settings: Settings) -> Level {
  claim result.percent == anchor.percent()
  claim if anchor is :full | :empty { result.error == max(settings.end_error, 0.001) }
  claim if anchor is :near(level) { result.error == max(level.error, 0.001) }

  error = if anchor is :near(level) { level.error } else { settings.end_error }
  Level { percent: anchor.percent(), error: max(error, least_error) }
}

// Combines an estimate with a level that was seen. A table or a switch makes the same error each
// time, so repeated anchors don't average it out, and the result is only as sure as the surer one.
pub fn weigh(estimate: Level, seen: Level) -> Level {
  require seen.error >= least_error

  claim is_between(result.percent, estimate.percent, seen.percent)
  claim (result.percent - weighed_percent(estimate, seen)).abs() <= 1e-9
  claim result.error == min(estimate.error, seen.error)

  variance = estimate.error * estimate.error
  share = variance / (variance + seen.error * seen.error)
  percent = estimate.percent + share * (seen.percent - estimate.percent)

  // With a share of nearly 1, rounding alone can carry it just past the level that was seen.
  (low, high) = (min(estimate.percent, seen.percent), max(estimate.percent, seen.percent))
  Level { percent: percent.clamp(low, high), error: min(estimate.error, seen.error) }
}

// The mean of two levels, each counted in inverse proportion to the square of its error.
pub spec fn weighed_percent(a: Level, b: Level) -> F64 {
  (a_variance, b_variance) = (a.error * a.error, b.error * b.error)
  (a.percent * b_variance + b.percent * a_variance) / (a_variance + b_variance)
}

pub spec fn is_between(percent: Percent, a: Percent, b: Percent) -> Bool {
  a <= percent <= b or b <= percent <= a
}
