// Decides whether an anchor is surprising, and which pair to learn what from.

part of filter

// Learns what it can from an anchor, and leaves the level to `set_level` or `correct_level`.
// `far` is the earlier anchors that are far enough from this one to learn the scale from. If there
// are none, the bias and the efficiency may still be learned from `baseline`.
pub fn Filter.learn(
  edit self,
  seen: Level,
  far: [Mark],
  baseline: Mark?,
  settings: Settings,
) -> Outcome {
  claim result is not :repeated
  claim if result is not :capacity_learned { identical(@scale, old @scale) }
  claim if result is :corrected | :surprising { identical(@bias, old @bias) }
  claim if result is not :efficiency_learned | :capacity_learned
      or settings.efficiency_error == 0.0 {
    identical(@efficiency, old @efficiency)
  }

  claim if result is :efficiency_learned { settings.efficiency_error > 0.0 }
  claim if result is :capacity_learned {
    1.0 / settings.max_capacity_factor <= @scale <= settings.max_capacity_factor
  }

  claim if result is :capacity_learned { not far.is_empty() }
  claim if result is :corrected | :bias_learned | :efficiency_learned { far.is_empty() }
  claim if result is :bias_learned | :efficiency_learned { baseline is not none }

  outcome: Outcome = if not @evidence_of(seen).is_plausible(@spread) {
    :surprising
  } else if far.min_by(mark => @scale_noise(mark, seen, settings)) is some(earlier) {
    @learn_scale(earlier, seen, settings)
  } else if baseline is some(earlier) {
    @learn_drift(earlier, seen, settings)
  } else {
    :corrected
  }

  if outcome is :surprising { raise_doubts(edit @doubts, edit @spread, settings) }
  outcome
}

fn Filter.learn_scale(edit self, earlier: Mark, seen: Level, settings: Settings) -> Outcome {
  pair = @evidence_between(earlier, seen, settings)
  scope = Scope { moves_scale: true, moves_efficiency: settings.efficiency_error > 0.0 }
  @take_lesson(pair, scope, restates_for: earlier.since, settings)
}

// Learns the bias and the efficiency, which need no change in level to show.
fn Filter.learn_drift(edit self, earlier: Mark, seen: Level, settings: Settings) -> Outcome {
  pair = @evidence_between(earlier, seen, settings)

  // Until they could show above the noise, it's better to let the stretch grow.
  if @drift_variance(earlier.since) < pair.variance { return :corrected }

  // Weights that follow a pair's own noise push the same way whichever way that noise went, and
  // over years it adds up. So they go by the flow, unless that was plainly miscounted.
  fair = @with_fair_blame(pair, seen.percent - earlier.level.percent, earlier.since)
  if @is_miscounted(pair, fair) {
    // Fair weights were already worked out for the new values, so there's nothing to restate.
    @take_lesson(fair, @drift_scope(fair, settings), restates_for: none, settings)
  } else if is_clearly_far(earlier.level, seen, @change_over(earlier.since), settings) {
    // It's only noise that kept this pair from teaching the scale, and always noise of one sign.
    :corrected
  } else {
    @take_lesson(pair, @drift_scope(pair, settings), restates_for: earlier.since, settings)
  }
}

// An idle store's noise would wear the efficiency down, so there has to be real inflow.
fn Filter.drift_scope(self, pair: Evidence, settings: Settings) -> Scope {
  moves_efficiency = settings.efficiency_error > 0.0
    and @spread.variance(scaled(only_efficiency, pair.weights[efficiency_at])) >= pair.variance

  Scope { moves_scale: false, moves_efficiency }
}

// Lets a pair of consecutive anchors count toward ending any doubt. Close pairs count too, though
// they can't teach the scale.
pub fn Filter.bear_out(edit self, previous: Mark, seen: Level, settings: Settings) {
  claim identical(self, Filter { ..old self, spread: @spread, doubts: @doubts })

  if not is_in_doubt(@doubts) { return }
  values = vector_of(@level, @scale, @bias, @efficiency)
  pair = @evidence_between(previous, seen, settings)
  lower_doubts(edit @doubts, edit @spread, values, pair, settings)
}
