// The moments when the level is known.

import ./settings { Percent, Settings }

// A level that was seen or looked up, and one standard deviation of its error, in points.
pub data Level { percent: Percent, error: Percent }

pub type Anchor = full | empty | near(Level)

pub fn Anchor.percent(self) -> Percent {
  claim if self is :full { result == 100.0 }
  claim if self is :empty { result == 0.0 }
  claim if self is :near(level) { result == level.percent }

  match self {
    :full => 100.0
    :empty => 0.0
    :near(level) => level.percent
  }
}

// Anchors are weighed by their errors, and two that both had none couldn't be weighed at all.
const least_error = 0.001

pub fn level_of(anchor: Anchor, settings: Settings) -> Level {
  error = if anchor is :near(level) { level.error } else { settings.end_error }
  Level { percent: anchor.percent(), error: max(error, least_error) }
}
