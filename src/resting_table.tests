import random
import ../tests/helpers { near }

fn table_of(pairs: [(Reading, Percent)], reading_error: Magnitude = 0.0) -> RestingTable {
  points = pairs.map(((reading, percent)) => Point { reading, percent })
  RestingTable.new(points, reading_error, table_error: 0.0)
}

// In millivolts, with a plateau in the middle.
const cell: [(Reading, Percent); 4] = [
  (3000.0, 0.0),
  (3256.0, 16.0),
  (3320.0, 80.0),
  (3640.0, 100.0),
]

test "a reading is interpolated between its neighbors" {
  cell_table = table_of(cell)
  expect cell_table.anchor(3000.0) == near(0.0, 0.0)
  expect cell_table.anchor(3128.0) == near(8.0, 0.0)
  expect cell_table.anchor(3256.0) == near(16.0, 0.0)
  expect cell_table.anchor(3640.0) == near(100.0, 0.0)
}

test "a reading on the plateau is trusted less" {
  cell_table = table_of(cell, reading_error: 8.0)
  expect cell_table.anchor(3128.0) == near(8.0, 0.5)
  expect cell_table.anchor(3288.0) == near(48.0, 8.0)
  expect cell_table.anchor(3256.0) == near(16.0, 8.0)
  expect cell_table.anchor(3320.0) == near(80.0, 8.0)
}

test "a reading that noise has carried off the plateau isn't taken as precise" {
  // The cell is at 48%, which is 3288 mV, and it's read two standard deviations low.
  :near(level) = table_of(cell, reading_error: 32.0).anchor(3224.0) else panic("it's a reading")
  expect level.percent == 14.0 and 48.0 - level.percent <= 2.0 * level.error
}

test "the table's own error is added" {
  points = [Point { reading: 0.0, percent: 0.0 }, Point { reading: 128.0, percent: 64.0 }]
  expect RestingTable.new(points, 6.0, table_error: 4.0).anchor(32.0) == near(16.0, 5.0)
  expect RestingTable.new(points, 0.0).anchor(32.0) == near(16.0, 1.0)
}

test "the level may fall as the reading rises, as with the distance down to a surface" {
  expect table_of([(220.0, 0.0), (20.0, 100.0)]).anchor(70.0) == near(75.0, 0.0)
}

test "a reading outside the table is refused, unless its error explains that" {
  cell_table = table_of(cell, reading_error: 8.0)
  expect cell_table.anchor(3648.0) == near(100.0, 0.375)
  expect cell_table.anchor(2992.0) == near(0.0, 0.375)
  reading = each(0.0, 2991.0, 3649.0, F64.infinity(), 0.0 / 0.0)
  expect cell_table.anchor(reading) fails :outside_table
}

expect table_of([]) fails :too_few_points
expect table_of([(1.0, 50.0)]) fails :too_few_points
expect table_of([(1.0, 0.0), (1.0, 100.0)]) fails :not_monotonic
expect table_of([(1.0, 50.0), (2.0, 50.0)]) fails :not_monotonic
expect table_of([(1.0, 0.0), (2.0, 60.0), (3.0, 50.0)]) fails :not_monotonic

expect "{TableError.too_few_points}" == "a table needs at least two points"

expect "{TableError.not_monotonic}"
  == "a table's level must only rise or only fall, with no reading given twice"

expect "{TableError.outside_table}" == "the reading is outside the table"

test "a higher reading in a rising table never gives a lower level" (
  readings: [Reading; 4],
  percents: [Percent; 4],
  sought: List<Reading>,
  reading_error: Magnitude,
) {
  (xs, ys) = (readings.sorted_by(x => x), percents.sorted_by(y => y))
  points = List.filled_by(4, i => Point { reading: xs[i], percent: ys[i] })
  rising = RestingTable.new(points, reading_error) catch :not_monotonic {
    expect ys[0] == ys[3] or xs[0] == xs[1] or xs[1] == xs[2] or xs[2] == xs[3]
    return
  }

  var previous = ys[0]
  for reading in (sought + xs).sorted_by(x => x) {
    if not (xs[0] <= reading <= xs[3]) { continue }
    percent = rising.anchor(reading).percent()
    expect previous <= percent <= ys[3]
    previous = percent
  }
}

// The level at a reading, from the nearest point on each side of it.
fn plain_percent(points: [Point], reading: F64) -> F64 {
  below = points.filter(point => point.reading <= reading).max_by(point => point.reading)
  above = points.filter(point => point.reading > reading).min_by(point => point.reading)
  match (below, above) {
    (some(a), some(b)) => {
      (a.percent * (b.reading - reading) + b.percent * (reading - a.reading))
        / (b.reading - a.reading)
    }
    (some(end), none) | (none, some(end)) => end.percent
    (none, none) => panic("a table has points")
  }
}

type Rise = u8 where it <= 30

// Four points, from a reading of 101. Each step gives the gap to the next one, and its rise.
fn points_of(steps: [(u8, Rise); 3], falls: Bool) -> List<Point> {
  var points = List<Point>(), reading = 100.0, percent = 5.0
  for (gap, rise) in [(u8(0), u8(0))] + steps.map(((gap, rise)) => (gap, u8(rise))) {
    reading += F64(gap) + 1.0
    percent += F64(rise)
    points.push(Point { reading, percent: if falls { 100.0 - percent } else { percent } })
  }

  points
}

// The gauge takes an anchor outright if it's over four of its errors out, so noise mustn't do that.
test "a reading that's up to four errors out gives a level that's no more of its own errors out" (
  steps: [(u8, Rise); 3],
  falls: Bool,
  reading_error: u8,
) {
  points = points_of(steps, falls)
  noisy = RestingTable.new(points, F64(reading_error), table_error: 0.0) catch _ { return }
  for truth in points {
    for halves in -8..=8 {
      errors = F64(halves) / 2.0
      anchor = noisy.anchor(truth.reading + errors * F64(reading_error)) catch _ { continue }
      :near(found) = anchor else panic("it's a reading")
      expect (found.percent - truth.percent).abs() <= errors.abs().ceil() * found.error + 1e-9
    }
  }
}

test "a table agrees with a plain search, whichever way it runs and in any order" (
  steps: [(u8, Rise); 3],
  falls: Bool,
  seed: u8,
  sought: u16,
  reading_error: u8,
) {
  var points = points_of(steps, falls), rng = random.new(seed)
  (is_flat, highest) = (points[0].percent == points[3].percent, points[3].reading)
  rng.shuffle(edit points)
  (at, error) = (F64(sought % 900), F64(reading_error))
  if is_flat {
    expect RestingTable.new(points, error) fails :not_monotonic
  } else if not (101.0 - error <= at <= highest + error) {
    expect RestingTable.new(points, error).anchor(at) fails :outside_table
  } else {
    expected = plain_percent(points, at)
    shifts = [-4.0, -3.0, -2.0, -1.0, 1.0, 2.0, 3.0, 4.0].map(
      errors => ((plain_percent(points, at + errors * error) - expected) / errors).abs()
    )

    shift = shifts.max_by(x => x) else panic("there are eight")

    :near(found) = RestingTable.new(points, error).anchor(at) else panic("it's a reading")
    expect (found.percent - expected).abs() <= 1e-9
    expect (found.error - (shift * shift + 1.0).sqrt()).abs() <= 1e-9
  }
}

test "a table that's accepted can look up each of its own points" (
  points: List<Point>,
  reading_error: Magnitude,
  table_error: Percent,
) {
  accepted = RestingTable.new(points, reading_error, table_error) catch _ { return }
  for point in points {
    expect accepted.anchor(point.reading).percent() == point.percent
  }
}
