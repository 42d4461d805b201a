// An extended Kalman filter for the level, the capacity, the sensor's bias and the efficiency.
//
// numbers.stet says what each is measured in. The level isn't kept between 0 and 100, since an
// overshoot is part of the error that the next anchor has to explain. So it only serves to tell
// whether an anchor is surprising, and the gauge's estimate is never taken from it.
//
// A flow adds `scale * (flow - bias * hours)` to the level, times the efficiency if it's inflow.
// One anchor corrects only the level. The other three are learned from pairs of anchors, and the
// flow between them.

import bytes { Bytes }
import ./anchor { Level, Outcome }
import ./doubt {
  Doubts, evident_shrinkage, is_in_doubt, lower_doubts, no_doubts, raise_doubts, unknown_doubts,
}
import ./evidence { Evidence }
import ./history { Mark }
import ./numbers {
  bias_at, efficiency_at, first_errors, level_at, only_bias, only_efficiency, only_level,
  only_scale, scale_at, vector_of, with_level,
}
import ./pair { is_clearly_far }
import ./settings { Efficiency, Settings, max_efficiency, min_efficiency }
import ./spread { Spread, Vector, dot, is_within, scaled }
import ./stretch { Stretch }

// Stores wear and sensors age. Each is expected to wander by as much as its setting's error in this
// long, which keeps the filter from ever getting too sure to learn.
const wear_hours = 4.0 * 365.0 * 24.0
const wear_capacities = 2000.0
const sensor_aging_hours = 365.0 * 24.0

// No sensor can report more: it's over 2^63 units each microsecond, for a capacity of 1.
const max_bias = 4e30

pub type Filter {
  pub readonly level: F64,
  pub readonly scale: F64,
  pub readonly bias: F64,
  pub readonly efficiency: Efficiency = 100.0,
  spread: Spread,
  doubts: Doubts = unknown_doubts,
}
  claim @level == @level  // It isn't NaN.
  claim 0.001 <= @scale <= 1000.0
  claim -max_bias <= @bias <= max_bias

pub Filter is Bytes

pub fn Filter.new(start: Level, settings: Settings) -> Filter {
  first = first_errors(settings)
  spread = Spread.of([
    vector_of(level: start.error),
    vector_of(scale: first[scale_at]),
    vector_of(bias: first[bias_at]),
    vector_of(efficiency: first[efficiency_at]),
  ])

  Filter {
    level: start.percent,
    scale: 1.0,
    bias: 0.0,
    efficiency: settings.efficiency,
    spread,
    doubts: no_doubts,
  }
}

pub fn Filter.level_error(self) -> F64 {
  claim result >= 0.0

  @spread.variance(only_level).sqrt()
}

// How many points a stretch of flow is thought to move the level.
pub fn Filter.change_over(self, stretch: Stretch) -> F64 {
  @scale * (stretch.net - @bias * stretch.hours - @lost_share() * real_inflow(stretch, @bias))
}

// One flow, with a record of what's taken off it for the bias and the efficiency as they are now.
pub fn Filter.as_counted(self, flow: Stretch) -> Stretch {
  proved require flow.is_one_flow()

  claim never panics

  flow.with_taken_off(@bias * flow.hours + @lost_share() * real_inflow(flow, @bias))
}

// The share of the inflow that isn't stored.
fn Filter.lost_share(self) -> F64 {
  claim 0.0 <= result <= 1.0

  1.0 - @efficiency / 100.0
}

// The inflow less the bias, whether or not it was stored.
fn real_inflow(stretch: Stretch, bias: F64) -> F64 { stretch.inflow - bias * stretch.inflow_hours }

// How far an error in each number would throw off a change in level over a stretch.
fn Filter.sensitivity(self, change: F64, stretch: Stretch) -> Vector {
  biased_hours = stretch.hours - @lost_share() * stretch.inflow_hours
  vector_of(
    scale: change / @scale,
    bias: -@scale * biased_hours,
    efficiency: @scale * real_inflow(stretch, @bias) / 100.0,
  )
}

// Adds a stretch of flow to the level. Variances grow in proportion to flow and to time, so the
// uncertainty hardly depends on how often the sensor is read.
pub fn Filter.advance(edit self, stretch: Stretch, settings: Settings) {
  proved require stretch.is_one_flow()

  claim never panics
  claim identical(@scale, old @scale) and identical(@bias, old @bias)
  claim identical(@efficiency, old @efficiency)

  @age(stretch, settings)

  prove -2e40 <= real_inflow(stretch, @bias) <= 2e40
  change = @change_over(stretch)
  prove -4e43 <= change <= 4e43
  weights = @sensitivity(change, stretch)
  prove is_within(weights, 5e46)
  @level += change
  @spread = @spread.after(error => with_level(error, error[level_at] + dot(weights, error)))
  prove 0.0 <= flow_variance(stretch, settings) <= 1e35
  @spread.add(scaled(only_level, flow_variance(stretch, settings).sqrt()))
}

// Wears the store and ages the sensor over a stretch, and leaves the level and its error alone.
pub fn Filter.age(edit self, stretch: Stretch, settings: Settings) {
  proved require stretch.is_one_flow()

  claim never panics
  claim identical(self, Filter { ..old self, spread: @spread })

  wear = stretch.hours / wear_hours + stretch.both_ways / 100.0 / wear_capacities
  aging = stretch.hours / sensor_aging_hours
  first = first_errors(settings)
  @spread.add(scaled(only_scale, first[scale_at] * wear.sqrt()))
  @spread.add(scaled(only_bias, first[bias_at] * aging.sqrt()))
  @spread.add(scaled(only_efficiency, first[efficiency_at] * wear.sqrt()))
}

fn flow_variance(stretch: Stretch, settings: Settings) -> F64 {
  settings.flow_error * settings.flow_error * stretch.both_ways / 100.0
}

// Learns what it can from an anchor, and leaves the level to `set_level` or `correct_level`.
// `far` is the earlier anchors that are far enough from this one to learn the scale from. If there
// are none, the bias and the efficiency may still be learned from `baseline`.
pub fn Filter.learn(
  edit self,
  seen: Level,
  far: [Mark],
  baseline: Mark?,
  settings: Settings,
) -> Outcome {
  claim result is not :repeated
  claim if result is not :capacity_learned { identical(@scale, old @scale) }
  claim if result is :corrected | :surprising { identical(@bias, old @bias) }
  claim if result is not :efficiency_learned | :capacity_learned
      or settings.efficiency_error == 0.0 {
    identical(@efficiency, old @efficiency)
  }

  claim if result is :efficiency_learned { settings.efficiency_error > 0.0 }
  claim if result is :capacity_learned {
    1.0 / settings.max_capacity_factor <= @scale <= settings.max_capacity_factor
  }

  claim if result is :capacity_learned { not far.is_empty() }
  claim if result is :corrected | :bias_learned | :efficiency_learned { far.is_empty() }
  claim if result is :bias_learned | :efficiency_learned { baseline is not none }

  outcome: Outcome = if not @evidence_of(seen).is_plausible(@spread) {
    :surprising
  } else if far.min_by(mark => @scale_noise(mark, seen, settings)) is some(earlier) {
    @learn_scale(earlier, seen, settings)
  } else if baseline is some(earlier) {
    @learn_drift(earlier, seen, settings)
  } else {
    :corrected
  }

  if outcome is :surprising { raise_doubts(edit @doubts, edit @spread, settings) }
  outcome
}

// Replaces the level, and keeps what's known of the other numbers.
pub fn Filter.set_level(edit self, seen: Level) {
  @level = seen.percent
  @spread = @spread.after(error => with_level(error, 0.0))
  @spread.add(scaled(only_level, seen.error))
}

// `weighed` is the anchor combined with the gauge's estimate, which the level carries on from.
// Learning leaves the level alone, so that an anchor moves it only once.
pub fn Filter.correct_level(edit self, seen: Level, weighed: Level) {
  evidence = @evidence_of(seen)
  evidence.update(edit @spread, scaled(only_level, evidence.best_gain(@spread)[level_at]))
  @level = weighed.percent
  @spread.raise_error(only_level, weighed.error)
}

// How poor a measure of the scale a pair of anchors is. Old ones suffer from the unknown bias, and
// those with inflow from the unknown efficiency. It goes by the flow, since their levels would
// favor the pair that noise pushed furthest apart.
fn Filter.scale_noise(self, earlier: Mark, seen: Level, settings: Settings) -> F64 {
  variance = @evidence_between(earlier, seen, settings).variance + @drift_variance(earlier.since)
  variance.sqrt() / @change_over(earlier.since).abs()
}

// The variance that the unknown bias and efficiency add to the level over a stretch.
fn Filter.drift_variance(self, stretch: Stretch) -> F64 {
  @spread.variance(@sensitivity(0.0, stretch))
}

fn Filter.learn_scale(edit self, earlier: Mark, seen: Level, settings: Settings) -> Outcome {
  pair = @evidence_between(earlier, seen, settings)
  scope = Scope { moves_scale: true, moves_efficiency: settings.efficiency_error > 0.0 }
  @take_lesson(pair, scope, restates_for: earlier.since, settings)
}

// Learns the bias and the efficiency, which need no change in level to show.
fn Filter.learn_drift(edit self, earlier: Mark, seen: Level, settings: Settings) -> Outcome {
  pair = @evidence_between(earlier, seen, settings)

  // Until they could show above the noise, it's better to let the stretch grow.
  if @drift_variance(earlier.since) < pair.variance { return :corrected }

  // Weights that follow a pair's own noise push the same way whichever way that noise went, and
  // over years it adds up. So they go by the flow, unless that was plainly miscounted.
  fair = @with_fair_blame(pair, seen.percent - earlier.level.percent, earlier.since)
  if @is_miscounted(pair, fair) {
    // Fair weights were already worked out for the new values, so there's nothing to restate.
    @take_lesson(fair, @drift_scope(fair, settings), restates_for: none, settings)
  } else if is_clearly_far(earlier.level, seen, @change_over(earlier.since), settings) {
    // It's only noise that kept this pair from teaching the scale, and always noise of one sign.
    :corrected
  } else {
    @take_lesson(pair, @drift_scope(pair, settings), restates_for: earlier.since, settings)
  }
}

// Which numbers a pair may move, besides the bias.
data Scope { moves_scale: Bool, moves_efficiency: Bool }

// An idle store's noise would wear the efficiency down, so there has to be real inflow.
fn Filter.drift_scope(self, pair: Evidence, settings: Settings) -> Scope {
  moves_efficiency = settings.efficiency_error > 0.0
    and @spread.variance(scaled(only_efficiency, pair.weights[efficiency_at])) >= pair.variance

  Scope { moves_scale: false, moves_efficiency }
}

// Moves the numbers to where a pair would take them, unless that can't be believed. `restates_for`
// is the pair's flow, if the errors then have to be restated.
fn Filter.take_lesson(
  edit self,
  pair: Evidence,
  scope: Scope,
  restates_for: Stretch?,
  settings: Settings,
) -> Outcome {
  lesson = @lesson_of(pair, scope)
  factor = settings.max_capacity_factor
  is_in_range = -max_bias <= lesson.bias <= max_bias
    and (not scope.moves_scale or 1.0 / factor <= lesson.scale <= factor)

  if not (pair.is_plausible(@spread) and is_in_range) { return :surprising }

  before = copy self
  if scope.moves_scale { @scale = lesson.scale }
  @bias = lesson.bias
  if scope.moves_efficiency { @efficiency = lesson.efficiency }
  pair.update(edit @spread, lesson.gain)
  if restates_for is some(stretch) { @restate_spread(before, stretch, scope.moves_efficiency) }

  if scope.moves_scale {
    :capacity_learned
  } else if scope.moves_efficiency {
    :efficiency_learned
  } else {
    :bias_learned
  }
}

// The scale is only blamed in proportion to the change that was seen. From full to full there's
// none, and all that the sensor counted is bias or wasn't stored, whatever the capacity is.
//
// A bias that isn't known yet looks like inflow that wasn't stored. So the efficiency is only
// blamed for the inflow that's left once the bias has had its share. The first pass offers the bias
// all of the surprise, which settles an idle store, and the second takes back what a real inflow
// explains.
fn Filter.with_fair_blame(
  self,
  take pair: Evidence,
  seen_change: F64,
  stretch: Stretch,
) -> Evidence {
  pair.weights[scale_at] = seen_change / @scale
  pair.weights[efficiency_at] = 0.0
  for _ in 0..2 {
    bias = @bias + pair.best_gain(@spread)[bias_at] * pair.surprise
    pair.weights[efficiency_at] = @scale * real_inflow(stretch, bias) / 100.0
  }

  pair
}

// Whether the bias or the efficiency plainly threw a pair's flow off. The pair is then further out
// than its noise and the scale can explain, or the scale would take twice the noise in blame for a
// move that mostly wasn't seen, or most of what was taken for inflow was the bias.
fn Filter.is_miscounted(self, pair: Evidence, fair: Evidence) -> Bool {
  seen_move = fair.weights[scale_at]
  unseen_move = pair.weights[scale_at] - seen_move
  unseen_variance = @spread.variance(scaled(only_scale, unseen_move))
  not Evidence { ..pair, weights: scaled(only_scale, seen_move) }.is_plausible(@spread)
    or (unseen_move.abs() > seen_move.abs() and unseen_variance > 4.0 * pair.variance)
    or 2.0 * fair.weights[efficiency_at].abs() < pair.weights[efficiency_at].abs()
}

// Restates the errors for numbers that have just moved from `before`, so that what pairs measure is
// as well known as it was: the scale times the bias, and what's stored of the inflow in `stretch`.
// Otherwise the next pair of a routine would seem to tell the bias from the efficiency, which it
// can't, and the two would creep together on its noise.
fn Filter.restate_spread(edit self, before: Filter, stretch: Stretch, has_moved_efficiency: Bool) {
  (was, now) = (real_inflow(stretch, before.bias), real_inflow(stretch, @bias))

  // It's a charge only if over half of its inflow was real, by the old bias and by the new. If it
  // was mostly the bias, `now` could be near 0 or under it, and would blow the errors up.
  is_charge = has_moved_efficiency and 0.0 < stretch.inflow < 2.0 * min(was, now)

  // Anything but a charge says nothing of how long charges take, so they're taken to be too quick
  // for the bias to matter.
  (from, to, hours) = if is_charge { (was, now, stretch.inflow_hours) } else { (1.0, 1.0, 0.0) }
  @spread = @spread.after(error => {
    [level, scale, old_bias, old_efficiency] = error
    bias = (before.scale * old_bias + (before.bias - @bias) * scale) / @scale
    by_efficiency = before.scale * from * old_efficiency
    by_scale = (before.efficiency * from - @efficiency * to) * scale
    by_bias = hours * (@scale * @efficiency * bias - before.scale * before.efficiency * old_bias)

    // The division by `to` has to come last. A reader accepts an inflow so small that `hours / to`
    // is infinite, and that times an error of 0 isn't a number.
    vector_of(level, scale, bias, efficiency: (by_efficiency + by_scale + by_bias) / to / @scale)
  })
}

// Where a pair would take the numbers, and the gain that takes them there. With any other gain, the
// filter would be sure of values that it hadn't taken.
data Lesson { scale: F64, bias: F64, efficiency: F64, gain: Vector }

fn Filter.lesson_of(self, evidence: Evidence, scope: Scope) -> Lesson {
  best = evidence.best_gain(@spread)
  var gain = copy best
  if not scope.moves_scale { gain[scale_at] = 0.0 }
  if not scope.moves_efficiency { gain[efficiency_at] = 0.0 }

  free = @lesson_by(gain, evidence.surprise)
  end = free.efficiency.clamp(min_efficiency, max_efficiency)
  if end == free.efficiency or free.scale <= 0.0 { return free }

  // The efficiency stops at its end, and the others have to explain what it can't, or that miss
  // would come back with every cycle. Each moves as far as its error goes with the excess's.
  var taught = copy @spread
  evidence.update(edit taught, best)
  excess_weights =
    vector_of(scale: if scope.moves_scale { @efficiency - end } else { 0.0 }, efficiency: @scale)
  excess = (free.efficiency - end) * free.scale
  shares = taught.covariances(excess_weights)
  back = scaled(shares, excess / taught.variance(excess_weights) / evidence.surprise)
  if scope.moves_scale { gain[scale_at] -= back[scale_at] }
  gain[bias_at] -= back[bias_at]
  gain[efficiency_at] -= back[efficiency_at]
  Lesson { ..@lesson_by(gain, evidence.surprise), efficiency: end }
}

// A pair measures the bias and the efficiency times the scale, and their gains are right for those
// products only at the old scale. At the new one they would overshoot, or fall short.
fn Filter.lesson_by(self, gain: Vector, surprise: F64) -> Lesson {
  scale = @scale + gain[scale_at] * surprise
  step = scaled(gain, surprise * (@scale / scale))
  Lesson { scale, bias: @bias + step[bias_at], efficiency: @efficiency + step[efficiency_at], gain }
}

// Lets a pair of consecutive anchors count toward ending any doubt. Close pairs count too, though
// they can't teach the scale.
pub fn Filter.bear_out(edit self, previous: Mark, seen: Level, settings: Settings) {
  claim identical(self, Filter { ..old self, spread: @spread, doubts: @doubts })

  if not is_in_doubt(@doubts) { return }
  values = vector_of(@level, @scale, @bias, @efficiency)
  pair = @evidence_between(previous, seen, settings)
  lower_doubts(edit @doubts, edit @spread, values, pair, settings)
}

// Whether two anchors with this flow between them are further apart than their noise could put
// them.
pub fn Filter.is_clear_of_noise(
  self,
  a: Level,
  b: Level,
  flow: Stretch,
  settings: Settings,
) -> Bool {
  is_clearly_far(a, b, @change_over(flow) * evident_shrinkage(@doubts, @scale), settings)
}

fn Filter.evidence_of(self, seen: Level) -> Evidence {
  Evidence { surprise: seen.percent - @level, weights: only_level, variance: seen.error.powi(2) }
}

// Only the pair's own levels count, and not those of the anchors between them.
//
// If the bias or the efficiency has been relearned since the earlier one, the flow can be counted
// two ways. Today's values are right if they only took time to learn, and the old ones are if they
// have really drifted. So anything between the two is expected, and their gap is more noise.
fn Filter.evidence_between(self, earlier: Mark, seen: Level, settings: Settings) -> Evidence {
  seen_change = seen.percent - earlier.level.percent
  now = @change_over(earlier.since)
  at_the_time = @scale * (earlier.since.net - earlier.since.taken_off)
  expected = seen_change.clamp(min(now, at_the_time), max(now, at_the_time))
  anchors_variance = earlier.level.error.powi(2) + seen.error.powi(2)
  Evidence {
    surprise: seen_change - expected,
    weights: @sensitivity(expected, earlier.since),
    variance: anchors_variance
      + flow_variance(earlier.since, settings)
      + (now - at_the_time).powi(2),
  }
}
