// What a pair of anchors measures, and how well. Nothing here changes the filter.

part of filter

// Only the pair's own levels count, and not those of the anchors between them.
//
// If the bias or the efficiency has been relearned since the earlier one, the flow can be counted
// two ways. Today's values are right if they only took time to learn, and the old ones are if they
// have really drifted. So anything between the two is expected, and their gap is more noise.
fn Filter.evidence_between(self, earlier: Mark, seen: Level, settings: Settings) -> Evidence {
  seen_change = seen.percent - earlier.level.percent
  now = @change_over(earlier.since)
  at_the_time = @scale * (earlier.since.net - earlier.since.taken_off)
  expected = seen_change.clamp(min(now, at_the_time), max(now, at_the_time))
  anchors_variance = earlier.level.error.powi(2) + seen.error.powi(2)
  Evidence {
    surprise: seen_change - expected,
    weights: @sensitivity(expected, earlier.since),
    variance: anchors_variance
      + flow_variance(earlier.since, settings)
      + (now - at_the_time).powi(2),
  }
}

// Whether two anchors with this flow between them are further apart than their noise could put
// them.
pub fn Filter.is_clear_of_noise(
  self,
  a: Level,
  b: Level,
  flow: Stretch,
  settings: Settings,
) -> Bool {
  is_clearly_far(a, b, @change_over(flow) * evident_shrinkage(@doubts, @scale), settings)
}

// How poor a measure of the scale a pair of anchors is. Old ones suffer from the unknown bias, and
// those with inflow from the unknown efficiency. It goes by the flow, since their levels would
// favor the pair that noise pushed furthest apart.
fn Filter.scale_noise(self, earlier: Mark, seen: Level, settings: Settings) -> F64 {
  variance = @evidence_between(earlier, seen, settings).variance + @drift_variance(earlier.since)
  variance.sqrt() / @change_over(earlier.since).abs()
}

// The variance that the unknown bias and efficiency add to the level over a stretch.
fn Filter.drift_variance(self, stretch: Stretch) -> F64 {
  @spread.variance(@sensitivity(0.0, stretch))
}

// The scale is only blamed in proportion to the change that was seen. From full to full there's
// none, and all that the sensor counted is bias or wasn't stored, whatever the capacity is.
//
// A bias that isn't known yet looks like inflow that wasn't stored. So the efficiency is only
// blamed for the inflow that's left once the bias has had its share. The first pass offers the bias
// all of the surprise, which settles an idle store, and the second takes back what a real inflow
// explains.
fn Filter.with_fair_blame(
  self,
  take pair: Evidence,
  seen_change: F64,
  stretch: Stretch,
) -> Evidence {
  pair.weights[scale_at] = seen_change / @scale
  pair.weights[efficiency_at] = 0.0
  for _ in 0..2 {
    bias = @bias + pair.best_gain(@spread)[bias_at] * pair.surprise
    pair.weights[efficiency_at] = @scale * real_inflow(stretch, bias) / 100.0
  }

  pair
}

// Whether the bias or the efficiency plainly threw a pair's flow off. The pair is then further out
// than its noise and the scale can explain, or the scale would take twice the noise in blame for a
// move that mostly wasn't seen, or most of what was taken for inflow was the bias.
fn Filter.is_miscounted(self, pair: Evidence, fair: Evidence) -> Bool {
  seen_move = fair.weights[scale_at]
  unseen_move = pair.weights[scale_at] - seen_move
  unseen_variance = @spread.variance(scaled(only_scale, unseen_move))
  not Evidence { ..pair, weights: scaled(only_scale, seen_move) }.is_plausible(@spread)
    or (unseen_move.abs() > seen_move.abs() and unseen_variance > 4.0 * pair.variance)
    or 2.0 * fair.weights[efficiency_at].abs() < pair.weights[efficiency_at].abs()
}
