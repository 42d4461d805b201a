// An extended Kalman filter for the level, the capacity, the sensor's bias and the efficiency.
//
// numbers.stet says what each is measured in. The level isn't kept between 0 and 100, since an
// overshoot is part of the error that the next anchor has to explain. So it only serves to tell
// whether an anchor is surprising, and the gauge's estimate is never taken from it.
//
// A flow adds `scale * (flow - bias * hours)` to the level, times the efficiency if it's inflow.
// One anchor corrects only the level. The other three are learned from pairs of anchors, and the
// flow between them. This file counts flow and corrects the level, and its parts do the learning.

part filter/judging, filter/learning, filter/lessons

import bytes { Bytes }
import ./anchor { Level, Outcome }
import ./doubt {
  Doubts, evident_shrinkage, is_in_doubt, lower_doubts, no_doubts, raise_doubts, unknown_doubts,
}
import ./evidence { Evidence }
import ./history { Mark }
import ./numbers {
  bias_at, efficiency_at, first_bias_error, first_scale_error, level_at, only_bias, only_efficiency,
  only_level, only_scale, scale_at, vector_of, with_level,
}
import ./pair { is_clearly_far }
import ./settings { Efficiency, Settings, max_efficiency, min_efficiency }
import ./spread { Spread, Vector, dot, is_within, scaled }
import ./stretch { Stretch }

// Stores wear and sensors age. Each is expected to wander by as much as its setting's error in this
// long, which keeps the filter from ever getting too sure to learn.
const wear_hours = 4.0 * 365.0 * 24.0
const wear_capacities = 2000.0
const sensor_aging_hours = 365.0 * 24.0

// No sensor can report more: it's over 2^63 units each microsecond, for a capacity of 1.
const max_bias = 4e30

pub type Filter {
  pub readonly level: F64,
  pub readonly scale: F64,
  pub readonly bias: F64,
  pub readonly efficiency: Efficiency = 100.0,
  spread: Spread,
  doubts: Doubts = unknown_doubts,
}
  claim @level == @level  // It isn't NaN.
  claim 0.001 <= @scale <= 1000.0
  claim -max_bias <= @bias <= max_bias

pub Filter is Bytes

pub fn Filter.new(start: Level, settings: Settings) -> Filter {
  spread = Spread.of([
    vector_of(level: start.error),
    vector_of(scale: first_scale_error(settings)),
    vector_of(bias: first_bias_error(settings)),
    vector_of(efficiency: settings.efficiency_error),
  ])

  Filter {
    level: start.percent,
    scale: 1.0,
    bias: 0.0,
    efficiency: settings.efficiency,
    spread,
    doubts: no_doubts,
  }
}

pub fn Filter.level_error(self) -> F64 {
  claim result >= 0.0

  @spread.variance(only_level).sqrt()
}

// How many points a stretch of flow is thought to move the level.
pub fn Filter.change_over(self, stretch: Stretch) -> F64 {
  @scale * (stretch.net - @bias * stretch.hours - @lost_share() * real_inflow(stretch, @bias))
}

// One flow, with a record of what's taken off it for the bias and the efficiency as they are now.
pub fn Filter.as_counted(self, flow: Stretch) -> Stretch {
  proved require flow.is_one_flow()

  claim never panics

  flow.with_taken_off(@bias * flow.hours + @lost_share() * real_inflow(flow, @bias))
}

// The share of the inflow that isn't stored.
fn Filter.lost_share(self) -> F64 {
  claim 0.0 <= result <= 1.0

  1.0 - @efficiency / 100.0
}

// The inflow less the bias, whether or not it was stored.
fn real_inflow(stretch: Stretch, bias: F64) -> F64 { stretch.inflow - bias * stretch.inflow_hours }

// How far an error in each number would throw off a change in level over a stretch.
fn Filter.sensitivity(self, change: F64, stretch: Stretch) -> Vector {
  biased_hours = stretch.hours - @lost_share() * stretch.inflow_hours
  vector_of(
    scale: change / @scale,
    bias: -@scale * biased_hours,
    efficiency: @scale * real_inflow(stretch, @bias) / 100.0,
  )
}

// Adds a stretch of flow to the level. Variances grow in proportion to flow and to time, so the
// uncertainty hardly depends on how often the sensor is read.
pub fn Filter.advance(edit self, stretch: Stretch, settings: Settings) {
  proved require stretch.is_one_flow()

  claim never panics
  claim identical(@scale, old @scale) and identical(@bias, old @bias)
  claim identical(@efficiency, old @efficiency)

  @age(stretch, settings)

  prove -2e40 <= real_inflow(stretch, @bias) <= 2e40
  change = @change_over(stretch)
  prove -4e43 <= change <= 4e43
  weights = @sensitivity(change, stretch)
  prove is_within(weights, 5e46)
  @level += change
  @spread = @spread.after(error => with_level(error, error[level_at] + dot(weights, error)))
  prove 0.0 <= flow_variance(stretch, settings) <= 1e35
  @spread.add(scaled(only_level, flow_variance(stretch, settings).sqrt()))
}

// Wears the store and ages the sensor over a stretch, and leaves the level and its error alone.
pub fn Filter.age(edit self, stretch: Stretch, settings: Settings) {
  proved require stretch.is_one_flow()

  claim never panics
  claim identical(self, Filter { ..old self, spread: @spread })

  wear = stretch.hours / wear_hours + stretch.both_ways / 100.0 / wear_capacities
  aging = stretch.hours / sensor_aging_hours
  @spread.add(scaled(only_scale, first_scale_error(settings) * wear.sqrt()))
  @spread.add(scaled(only_bias, first_bias_error(settings) * aging.sqrt()))
  @spread.add(scaled(only_efficiency, settings.efficiency_error * wear.sqrt()))
}

fn flow_variance(stretch: Stretch, settings: Settings) -> F64 {
  settings.flow_error * settings.flow_error * stretch.both_ways / 100.0
}

// Replaces the level, and keeps what's known of the other numbers.
pub fn Filter.set_level(edit self, seen: Level) {
  @level = seen.percent
  @spread = @spread.after(error => with_level(error, 0.0))
  @spread.add(scaled(only_level, seen.error))
}

// `weighed` is the anchor combined with the gauge's estimate, which the level carries on from.
// Learning leaves the level alone, so that an anchor moves it only once.
pub fn Filter.correct_level(edit self, seen: Level, weighed: Level) {
  evidence = @evidence_of(seen)
  evidence.update(edit @spread, scaled(only_level, evidence.best_gain(@spread)[level_at]))
  @level = weighed.percent
  @spread.raise_error(only_level, weighed.error)
}

fn Filter.evidence_of(self, seen: Level) -> Evidence {
  Evidence { surprise: seen.percent - @level, weights: only_level, variance: seen.error.powi(2) }
}
