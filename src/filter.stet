// A Kalman filter for the level, the capacity and the sensor's bias.
//
// It estimates these three numbers, in this order:
// - level, in percent of the real capacity. It isn't kept between 0 and 100, since how far the
//   count overshoots is what shows that the capacity or the bias is wrong.
// - scale, which is the nominal capacity divided by the real one.
// - drift, which is the bias in percent of the real capacity per hour.
//
// A flow adds `scale * flow - drift * hours` to the level. That's linear in all three, which it
// wouldn't be in the capacity and the bias themselves, so the filter needs no approximation.

import ./anchor { Level }
import ./settings { Settings, percent_of_nominal }
import ./spread { Spread, Vector, dot, scaled, sum }

// Stores wear and sensors age. Each is expected to wander by as much as its setting's error in this
// long, which keeps the filter from ever getting too sure to learn.
const wear_hours = 4.0 * 365.0 * 24.0
const wear_capacities = 2000.0
const sensor_aging_hours = 365.0 * 24.0

const only_level: Vector = [1.0, 0.0, 0.0]

// What the sensor reported over some time. Amounts are in percent of the nominal capacity.
pub data Stretch { net: F64 = 0.0, both_ways: F64 = 0.0, hours: F64 = 0.0 }

pub fn Stretch.of(amount: F64, over: Duration, settings: Settings) -> Stretch {
  net = percent_of_nominal(settings, amount)
  Stretch { net, both_ways: net.abs(), hours: over.float_seconds() / 3600.0 }
}

// The change in level over this stretch is the three numbers' sum with these weights.
fn Stretch.weights(self) -> Vector { [0.0, @net, -@hours] }

pub type Filter {
  pub readonly level: F64,
  pub readonly scale: F64,
  pub readonly drift: F64,
  spread: Spread,
}

pub fn Filter.new(start: Level, settings: Settings) -> Filter {
  spread = Spread.of([
    [start.error, 0.0, 0.0],
    [0.0, first_scale_error(settings), 0.0],
    [0.0, 0.0, first_drift_error(settings)],
  ])

  Filter { level: start.percent, scale: 1.0, drift: 0.0, spread }
}

fn first_scale_error(settings: Settings) -> F64 { settings.capacity_error / 100.0 }

fn first_drift_error(settings: Settings) -> F64 {
  if settings.bias_error is some(error) { percent_of_nominal(settings, error) } else { 0.1 }
}

pub fn Filter.level_error(self) -> F64 { @spread.variance(only_level).sqrt() }

// How many points a stretch of flow is thought to move the level.
pub fn Filter.change_over(self, stretch: Stretch) -> F64 { @expected(stretch.weights()) }

fn Filter.expected(self, weights: Vector) -> F64 { dot(weights, [@level, @scale, @drift]) }

// Adds a stretch of flow to the level. Variances grow in proportion to flow and to time, so the
// uncertainty hardly depends on how often the sensor is read.
pub fn Filter.advance(edit self, stretch: Stretch, settings: Settings) {
  wear = stretch.hours / wear_hours + stretch.both_ways / 100.0 / wear_capacities
  aging = stretch.hours / sensor_aging_hours
  @spread.add([0.0, first_scale_error(settings) * wear.sqrt(), 0.0])
  @spread.add([0.0, 0.0, first_drift_error(settings) * aging.sqrt()])

  @level += @change_over(stretch)
  @spread = @spread.after(error => [error[0] + dot(stretch.weights(), error), error[1], error[2]])
  @spread.add([flow_variance(stretch, settings).sqrt(), 0.0, 0.0])
}

fn flow_variance(stretch: Stretch, settings: Settings) -> F64 {
  settings.flow_error.powi(2) * stretch.both_ways / 100.0
}

// Corrects the level and the drift by an anchor, and leaves the scale alone.
pub fn Filter.correct(edit self, seen: Level) {
  claim identical(@scale, old @scale)

  best_error = min(@level_error(), seen.error)
  evidence = Evidence { weights: only_level, value: seen.percent, variance: seen.error.powi(2) }
  gain = @best_gain(evidence)
  surprise = @surprise(evidence)
  @level += gain[0] * surprise
  @drift += gain[2] * surprise
  @narrow(evidence, [gain[0], 0.0, gain[2]])

  // A table or a switch makes the same error each time, so repeated anchors don't average it out.
  averaged_out = best_error.powi(2) - @spread.variance(only_level)
  if averaged_out > 0.0 { @spread.add([averaged_out.sqrt(), 0.0, 0.0]) }
}

// A measurement of a weighted sum of the three numbers. Its variance is never 0.
data Evidence { weights: Vector, value: F64, variance: F64 }

fn Filter.surprise(self, evidence: Evidence) -> F64 { evidence.value - @expected(evidence.weights) }

fn Filter.surprise_variance(self, evidence: Evidence) -> F64 {
  @spread.variance(evidence.weights) + evidence.variance
}

// How far each number should move for each point of surprise.
fn Filter.best_gain(self, evidence: Evidence) -> Vector {
  scaled(@spread.covariances(evidence.weights), 1.0 / @surprise_variance(evidence))
}

// Updates the uncertainty for a correction with this gain. This is Joseph's form, which is right
// for any gain, and so for one that leaves a number alone.
fn Filter.narrow(edit self, evidence: Evidence, gain: Vector) {
  @spread = @spread.after(error => sum(error, scaled(gain, -dot(evidence.weights, error))))
  @spread.add(scaled(gain, evidence.variance.sqrt()))
}
