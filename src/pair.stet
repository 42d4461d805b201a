// Tells whether two anchors are really far apart, or may only have been put there by their noise.
// Pairs of that second kind all overstate the move, and would make the store seem small.

import ./anchor { Level, level_of }
import ./settings { Settings }

// A pair has to clear `min_span` by this many of its errors. Noise gets many tries at pushing the
// levels apart, so their margin is wide. It has no part in the flow, whose margin is there so that
// most pairs that noise has pulled together still reach `min_span`, and balance the others.
const level_margin = 4.0
const flow_margin = 1.0

// `moved` is how many points the flow between the two is thought to have moved the level.
pub fn is_clearly_far(a: Level, b: Level, moved: F64, settings: Settings) -> Bool {
  error = (a.error * a.error + b.error * b.error).sqrt()
  are_opposite_ends(a, b, settings)
    or (a.percent - b.percent).abs() >= settings.min_span + level_margin * error
    or moved.abs() >= settings.min_span + flow_margin * error
}

// Full and empty are what 100 and 0 mean, so it isn't noise that puts them apart.
fn are_opposite_ends(a: Level, b: Level, settings: Settings) -> Bool {
  (full, empty) = (level_of(:full, settings), level_of(:empty, settings))
  (a == full and b == empty) or (a == empty and b == full)
}

pub proof fn full_and_empty_need_no_margin(moved: F64, settings: Settings) {
  claim is_clearly_far(level_of(:full, settings), level_of(:empty, settings), moved, settings)
  claim is_clearly_far(level_of(:empty, settings), level_of(:full, settings), moved, settings)
}
