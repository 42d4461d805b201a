// Tells a reading that's news from one that only repeats the last. A store that has barely changed
// is read with the same error each time, so a repeat would count that error again.

import ./anchor { Level, max_surprise }
import ./total { Totals }

// A reading is out of date after this long.
const max_age = 24h

type Age = Duration where it >= 0s

// The time and the flow are kept exactly, so that it doesn't matter how finely they're sampled.
pub data LastReading {
  level: Level,
  // The gauge's totals at the first reading of its rest.
  totals: Totals,
  // How long the flows since then have lasted.
  age: Age = 0s,
}

// Whether too little has changed for a reading to begin a new rest, whatever its level. `totals`
// and `capacity` are the gauge's as they are now.
pub fn LastReading.is_same_rest(self, seen: Level, totals: Totals, capacity: F64) -> Bool {
  @age < max_age
    and 100.0 * totals.both_ways_since(@totals) / capacity < seen.error
    and 2.0 * seen.error >= @level.error
}

pub fn LastReading.agrees_with(self, seen: Level) -> Bool {
  (seen.percent - @level.percent).abs() <= F64(max_surprise) * seen.error
}
