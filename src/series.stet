// A series is a run of readings of a store that has barely changed. Such a store is read with the
// same error each time, so only the first reading is learned from. A later one is a repeat if it
// agrees with the last that counted, and otherwise a follow-up.

import bytes { Bytes }
import ./anchor { Level, max_surprise }
import ./total { Totals }

// A series ends this long after its first reading.
const max_age = 24h

type Age = Duration where it >= 0s

// The time and the flow are kept exactly, so that it doesn't matter how finely they're sampled.
pub data Series {
  // The last reading that counted, which is the first one or a follow-up.
  last_counted: Level,
  // The gauge's totals at the first reading.
  totals_at_start: Totals,
  // How long the flows since the first reading have lasted.
  age: Age = 0s,
}

// Saved gauges have these fields under their first names.
pub Series is Bytes {
  last_counted as "level"
  totals_at_start as "totals"
}

pub fn Series.new(first: Level, totals: Totals) -> Series {
  Series { last_counted: first, totals_at_start: totals }
}

// Whether too little has changed for a reading to begin a new series, whatever its level. `totals`
// and `capacity` are the gauge's as they are now.
pub fn Series.is_continued_by(self, seen: Level, totals: Totals, capacity: F64) -> Bool {
  @age < max_age
    and 100.0 * totals.both_ways_since(@totals_at_start) / capacity < seen.error
    and 2.0 * seen.error >= @last_counted.error
}

pub fn Series.agrees_with(self, seen: Level) -> Bool {
  (seen.percent - @last_counted.percent).abs() <= F64(max_surprise) * seen.error
}
