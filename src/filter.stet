// A Kalman filter for the level, the capacity and the sensor's bias.
//
// It estimates these three numbers, in this order:
// - level, in percent of the real capacity. It isn't kept between 0 and 100, since how far the
//   count overshoots is what shows that the capacity or the bias is wrong.
// - scale, which is the nominal capacity divided by the real one.
// - drift, which is the bias in percent of the real capacity per hour.
//
// A flow adds `scale * flow - drift * hours` to the level. That's linear in all three, which it
// wouldn't be in the capacity and the bias themselves, so the filter needs no approximation.

import ./anchor { Level }
import ./history { Mark }
import ./settings { Settings, percent_of_nominal }
import ./spread { Spread, Vector, dot, scaled, sum }
import ./stretch { Stretch }

// Stores wear and sensors age. Each is expected to wander by as much as its setting's error in this
// long, which keeps the filter from ever getting too sure to learn.
const wear_hours = 4.0 * 365.0 * 24.0
const wear_capacities = 2000.0
const sensor_aging_hours = 365.0 * 24.0

const only_level: Vector = [1.0, 0.0, 0.0]
const only_drift: Vector = [0.0, 0.0, 1.0]

// The change in level over a stretch is the three numbers' sum with these weights.
fn weights_of(stretch: Stretch) -> Vector { [0.0, stretch.net, -stretch.hours] }

pub type Filter {
  pub readonly level: F64,
  pub readonly scale: F64,
  pub readonly drift: F64,
  spread: Spread,
}

pub fn Filter.new(start: Level, settings: Settings) -> Filter {
  spread = Spread.of([
    [start.error, 0.0, 0.0],
    [0.0, first_scale_error(settings), 0.0],
    [0.0, 0.0, first_drift_error(settings)],
  ])

  Filter { level: start.percent, scale: 1.0, drift: 0.0, spread }
}

fn first_scale_error(settings: Settings) -> F64 { settings.capacity_error / 100.0 }

fn first_drift_error(settings: Settings) -> F64 {
  if settings.bias_error is some(error) { percent_of_nominal(settings, error) } else { 0.1 }
}

pub fn Filter.level_error(self) -> F64 { @spread.variance(only_level).sqrt() }

// How many points a stretch of flow is thought to move the level.
pub fn Filter.change_over(self, stretch: Stretch) -> F64 { @expected(weights_of(stretch)) }

fn Filter.expected(self, weights: Vector) -> F64 { dot(weights, [@level, @scale, @drift]) }

// Adds a stretch of flow to the level. Variances grow in proportion to flow and to time, so the
// uncertainty hardly depends on how often the sensor is read.
pub fn Filter.advance(edit self, stretch: Stretch, settings: Settings) {
  wear = stretch.hours / wear_hours + stretch.both_ways / 100.0 / wear_capacities
  aging = stretch.hours / sensor_aging_hours
  @spread.add([0.0, first_scale_error(settings) * wear.sqrt(), 0.0])
  @spread.add([0.0, 0.0, first_drift_error(settings) * aging.sqrt()])

  @level += @change_over(stretch)
  @spread = @spread.after(error => [error[0] + dot(weights_of(stretch), error), error[1], error[2]])
  @spread.add([flow_variance(stretch, settings).sqrt(), 0.0, 0.0])
}

fn flow_variance(stretch: Stretch, settings: Settings) -> F64 {
  settings.flow_error.powi(2) * stretch.both_ways / 100.0
}

// What came of an anchor.
pub type Outcome =
  // The level and the bias were corrected. No earlier anchor was far enough away to say more.
  | corrected
  // The capacity was relearned too.
  | relearned
  // The flow can't explain the anchor. The level was taken from it, and nothing was learned.
  | surprising

// `far` is the earlier anchors that are far enough from this one to learn the scale from.
pub fn Filter.add_anchor(edit self, seen: Level, far: [Mark], settings: Settings) -> Outcome {
  claim if result is not :relearned { identical(@scale, old @scale) }
  claim if result is :relearned { not far.is_empty() }
  claim if result is :corrected { far.is_empty() }

  earlier = far.min_by(mark => @relative_noise(mark, seen, settings)) else {
    @correct(seen, learns_drift: true)
    return :corrected
  }

  if not @relearn(evidence_between(earlier, seen, settings), settings) {
    @set_level(seen)
    return :surprising
  }

  // The drift has already learned all that this anchor has to tell.
  @correct(seen, learns_drift: false)
  :relearned
}

// Replaces the level, and keeps what's known of the scale and the drift.
pub fn Filter.set_level(edit self, seen: Level) {
  claim identical(@scale, old @scale) and identical(@drift, old @drift)

  @level = seen.percent
  @spread = @spread.after(error => [0.0, error[1], error[2]])
  @spread.add([seen.error, 0.0, 0.0])
}

// How poor a measure of the scale a pair of anchors is. Old ones suffer from the unknown drift.
fn Filter.relative_noise(self, earlier: Mark, seen: Level, settings: Settings) -> F64 {
  evidence = evidence_between(earlier, seen, settings)
  drift_variance = @spread.variance(only_drift) * earlier.since.hours.powi(2)
  (evidence.variance + drift_variance).sqrt() / evidence.value.abs()
}

// Only the pair's own levels count, so the anchors between them can't skew the scale.
fn evidence_between(earlier: Mark, seen: Level, settings: Settings) -> Evidence {
  anchors_variance = earlier.level.error.powi(2) + seen.error.powi(2)
  Evidence {
    weights: weights_of(earlier.since),
    value: seen.percent - earlier.level.percent,
    variance: anchors_variance + flow_variance(earlier.since, settings),
  }
}

// Corrects all three numbers. Returns false, and changes nothing, if the scale would be absurd.
fn Filter.relearn(edit self, evidence: Evidence, settings: Settings) -> Bool {
  gain = @best_gain(evidence)
  surprise = @surprise(evidence)
  scale = @scale + gain[1] * surprise
  factor = settings.max_capacity_factor
  if not (1.0 / factor <= scale <= factor) { return false }

  @level += gain[0] * surprise
  @scale = scale
  @drift += gain[2] * surprise
  @narrow(evidence, gain)
  true
}

// Corrects the level by one anchor, and leaves the scale alone.
fn Filter.correct(edit self, seen: Level, learns_drift: Bool) {
  claim identical(@scale, old @scale)

  best_error = min(@level_error(), seen.error)
  evidence = evidence_of(seen)
  best_gain = @best_gain(evidence)
  gain = [best_gain[0], 0.0, if learns_drift { best_gain[2] } else { 0.0 }]
  surprise = @surprise(evidence)
  @level += gain[0] * surprise
  @drift += gain[2] * surprise
  @narrow(evidence, gain)

  // A table or a switch makes the same error each time, so repeated anchors don't average it out.
  averaged_out = best_error.powi(2) - @spread.variance(only_level)
  if averaged_out > 0.0 { @spread.add([averaged_out.sqrt(), 0.0, 0.0]) }
}

// A measurement of a weighted sum of the three numbers. Its variance is never 0.
data Evidence { weights: Vector, value: F64, variance: F64 }

fn evidence_of(seen: Level) -> Evidence {
  Evidence { weights: only_level, value: seen.percent, variance: seen.error.powi(2) }
}

fn Filter.surprise(self, evidence: Evidence) -> F64 { evidence.value - @expected(evidence.weights) }

fn Filter.surprise_variance(self, evidence: Evidence) -> F64 {
  @spread.variance(evidence.weights) + evidence.variance
}

// How far each number should move for each point of surprise.
fn Filter.best_gain(self, evidence: Evidence) -> Vector {
  scaled(@spread.covariances(evidence.weights), 1.0 / @surprise_variance(evidence))
}

// Updates the uncertainty for a correction with this gain. This is Joseph's form, which is right
// for any gain, and so for one that leaves a number alone.
fn Filter.narrow(edit self, evidence: Evidence, gain: Vector) {
  @spread = @spread.after(error => sum(error, scaled(gain, -dot(evidence.weights, error))))
  @spread.add(scaled(gain, evidence.variance.sqrt()))
}
