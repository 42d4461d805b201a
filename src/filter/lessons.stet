// Moves the scale, the bias and the efficiency by what a pair has measured.

part of filter

// Which numbers a pair may move, besides the bias.
data Scope { moves_scale: Bool, moves_efficiency: Bool }

// Moves the numbers to where a pair would take them, unless that can't be believed. `restates_for`
// is the pair's flow, if the errors then have to be restated.
fn Filter.take_lesson(
  edit self,
  pair: Evidence,
  scope: Scope,
  restates_for: Stretch?,
  settings: Settings,
) -> Outcome {
  lesson = @lesson_of(pair, scope)
  factor = settings.max_capacity_factor
  is_in_range = -max_bias <= lesson.bias <= max_bias
    and (not scope.moves_scale or 1.0 / factor <= lesson.scale <= factor)

  if not (pair.is_plausible(@spread) and is_in_range) { return :surprising }

  before = copy self
  if scope.moves_scale { @scale = lesson.scale }
  @bias = lesson.bias
  if scope.moves_efficiency { @efficiency = lesson.efficiency }
  pair.update(edit @spread, lesson.gain)
  if restates_for is some(stretch) { @restate_spread(before, stretch, scope.moves_efficiency) }

  if scope.moves_scale {
    :capacity_learned
  } else if scope.moves_efficiency {
    :efficiency_learned
  } else {
    :bias_learned
  }
}

// Where a pair would take the numbers, and the gain that takes them there. With any other gain, the
// filter would be sure of values that it hadn't taken.
data Lesson { scale: F64, bias: F64, efficiency: F64, gain: Vector }

fn Filter.lesson_of(self, evidence: Evidence, scope: Scope) -> Lesson {
  best = evidence.best_gain(@spread)
  var gain = copy best
  if not scope.moves_scale { gain[scale_at] = 0.0 }
  if not scope.moves_efficiency { gain[efficiency_at] = 0.0 }

  free = @lesson_by(gain, evidence.surprise)
  end = free.efficiency.clamp(min_efficiency, max_efficiency)
  if end == free.efficiency or free.scale <= 0.0 { return free }

  // The efficiency stops at its end, and the others have to explain what it can't, or that miss
  // would come back with every cycle. Each moves as far as its error goes with the excess's.
  var taught = copy @spread
  evidence.update(edit taught, best)
  excess_weights =
    vector_of(scale: if scope.moves_scale { @efficiency - end } else { 0.0 }, efficiency: @scale)
  excess = (free.efficiency - end) * free.scale
  shares = taught.covariances(excess_weights)
  back = scaled(shares, excess / taught.variance(excess_weights) / evidence.surprise)
  if scope.moves_scale { gain[scale_at] -= back[scale_at] }
  gain[bias_at] -= back[bias_at]
  gain[efficiency_at] -= back[efficiency_at]
  Lesson { ..@lesson_by(gain, evidence.surprise), efficiency: end }
}

// A pair measures the bias and the efficiency times the scale, and their gains are right for those
// products only at the old scale. At the new one they would overshoot, or fall short.
fn Filter.lesson_by(self, gain: Vector, surprise: F64) -> Lesson {
  scale = @scale + gain[scale_at] * surprise
  step = scaled(gain, surprise * (@scale / scale))
  Lesson { scale, bias: @bias + step[bias_at], efficiency: @efficiency + step[efficiency_at], gain }
}

// Restates the errors for numbers that have just moved from `before`, so that what pairs measure is
// as well known as it was: the scale times the bias, and what's stored of the inflow in `stretch`.
// Otherwise the next pair of a routine would seem to tell the bias from the efficiency, which it
// can't, and the two would creep together on its noise.
fn Filter.restate_spread(edit self, before: Filter, stretch: Stretch, has_moved_efficiency: Bool) {
  (was, now) = (real_inflow(stretch, before.bias), real_inflow(stretch, @bias))

  // It's a charge only if over half of its inflow was real, by the old bias and by the new. If it
  // was mostly the bias, `now` could be near 0 or under it, and would blow the errors up.
  is_charge = has_moved_efficiency and 0.0 < stretch.inflow < 2.0 * min(was, now)

  // Anything but a charge says nothing of how long charges take, so they're taken to be too quick
  // for the bias to matter.
  (from, to, hours) = if is_charge { (was, now, stretch.inflow_hours) } else { (1.0, 1.0, 0.0) }
  @spread = @spread.after(error => {
    [level, scale, old_bias, old_efficiency] = error
    bias = (before.scale * old_bias + (before.bias - @bias) * scale) / @scale
    by_efficiency = before.scale * from * old_efficiency
    by_scale = (before.efficiency * from - @efficiency * to) * scale
    by_bias = hours * (@scale * @efficiency * bias - before.scale * before.efficiency * old_bias)

    // The division by `to` has to come last. A reader accepts an inflow so small that `hours / to`
    // is infinite, and that times an error of 0 isn't a number.
    vector_of(level, scale, bias, efficiency: (by_efficiency + by_scale + by_bias) / to / @scale)
  })
}
