// Turns a reading of a store that has settled, such as a battery's voltage, into an anchor.

import ./anchor { Anchor, Level, max_surprise }
import ./settings { Magnitude, Percent }

// The limit keeps differences between readings finite.
pub type Reading = F64 where -1e19 <= it <= 1e19

// The reading at a known level.
pub data Point { reading: Reading, percent: Percent }

pub type TableError =
  | too_few_points
  // Two points share a reading, or the level doesn't only rise or only fall as the reading rises.
  | not_monotonic
  // The reading is past the table's ends by more than its error, or isn't a number.
  | outside_table

TableError is Shown {
  fn text(self) -> Text {
    match self {
      :too_few_points => "a table needs at least two points"
      :not_monotonic => "a table's level must only rise or only fall, with no reading given twice"
      :outside_table => "the reading is outside the table"
    }
  }
}

// The points are in order of their readings.
pub type RestingTable { points: List<Point>, reading_error: Magnitude, table_error: Percent }
  where points.size >= 2

// The points can be in any order. `reading_error` is one standard deviation of a reading, in its
// own unit, and `table_error` is that of the table's levels, in points.
pub fn RestingTable.new(
  points: [Point],
  reading_error: Magnitude,
  table_error: Percent = 1.0,
) -> RestingTable fails TableError {
  if points.size < 2 { fail :too_few_points }

  sorted = points.sorted_by(point => point.reading)
  rises = every i in 1..sorted.size { sorted[i - 1].percent <= sorted[i].percent }
  falls = every i in 1..sorted.size { sorted[i - 1].percent >= sorted[i].percent }
  is_distinct = every i in 1..sorted.size { sorted[i - 1].reading < sorted[i].reading }

  // A table that does both is flat, and tells nothing.
  if rises == falls or not is_distinct { fail :not_monotonic }
  RestingTable { points: sorted, reading_error, table_error }
}

// Looks up a reading. Where the reading hardly changes with the level, as on or near a battery's
// plateau, the anchor has a large error, so the gauge gives it little weight.
pub fn RestingTable.anchor(self, reading: F64) -> Anchor fails TableError {
  // A disconnected sensor often reads 0, which mustn't be taken for empty.
  lowest = @points[0].reading - @reading_error
  highest = @points[@points.size - 1].reading + @reading_error
  if not (lowest <= reading <= highest) { fail :outside_table }

  percent = @percent_at(reading)
  :near(Level { percent, error: min(@noise_at(reading).hypot(@table_error), 100.0) })
}

// The most that the level moves for each error in a reading. Noise can carry a reading off a
// plateau, so this looks as far to each side as an anchor can be out without being surprising.
fn RestingTable.noise_at(self, reading: F64) -> F64 {
  percent = @percent_at(reading)
  var noise = 0.0
  for errors in 1..=max_surprise {
    reach = F64(errors) * @reading_error
    below = (@percent_at(reading - reach) - percent).abs()
    above = (@percent_at(reading + reach) - percent).abs()
    noise = max(noise, max(below, above) / F64(errors))
  }

  noise
}

// Interpolates along a straight line, and gives the nearer end's level outside the table.
fn RestingTable.percent_at(self, reading: F64) -> Percent {
  next = @points.partition_point(point => point.reading <= reading)
  if next == 0 { return @points[0].percent }
  before = @points[next - 1]
  after = @points.get(next) else return before.percent

  share = (reading - before.reading) / (after.reading - before.reading)
  percent = before.percent + share * (after.percent - before.percent)

  // Rounding could take it just past the next point.
  percent.clamp(min(before.percent, after.percent), max(before.percent, after.percent))
}
