// Measures how noisy readings and `min_span` affect the capacity, to keep it near the truth and
// README.md true of that.

import gauge { Anchor, Gauge, Level, Percent, Settings, Span }
import random
import ./helpers { mean }

const nominal = 100_000
const default_span = Settings { capacity: nominal }.min_span
const advised_span = 20.0
const readme: Str = embed "../README.md"

// A store that's moved to a level from `low` to `high` every 12 hours, and read with a normal
// error.
data Trial {
  error: Percent = 8.0,
  span: Span = default_span,
  capacity: F64 = F64(nominal),
  bias: F64 = 0.0,
  low: F64 = 10.0,
  high: F64 = 90.0,
  readings_per_move: Int = 1,
  moves: Int = 300,
  // Whether the gauge is told that the store starts full.
  knows_start: Bool = true,
}

// How low the capacity comes out, in percent.
fn Trial.shortfall(self, seed: Int) -> F64 {
  var rng = random.new(seed), percent = 100.0
  start: Anchor? = if @knows_start { :full } else { none }
  var gauge = Gauge.new(Settings { capacity: nominal, min_span: @span }, start)
  for _ in 0..@moves {
    next = @low + (@high - @low) * rng.float()
    step = (next - percent) / F64(@readings_per_move)
    over = 12h / @readings_per_move
    counted = step / 100.0 * @capacity + @bias * over.float_seconds() / 3600.0
    for _ in 0..@readings_per_move {
      gauge.add_amount(counted.round().to_int() else panic("the amount is small"), over)
      percent += step

      reading = (percent + @error * rng.normal()).clamp(0.0, 100.0)
      _ = gauge.add_anchor(:near(Level { percent: reading, error: @error }))
    }
  }

  100.0 * (1.0 - gauge.capacity() / @capacity)
}

fn Trial.shortfalls(self, stores: Int) -> List<F64> {
  List.filled_by(stores, seed => @shortfall(seed))
}

// How far the mean capacity of 30 stores is from the truth, in percent.
fn Trial.miss(self) -> F64 { mean(@shortfalls(stores: 30)).abs() }

test "honest readings leave a store its size, however noisy or frequent, and however far it moves" {
  set_time_limit(120s)
  low = each(0.0, 10.0, 20.0, 25.0, 30.0, 35.0, 40.0, 45.0, 50.0)
  readings_per_move = each(1, 3, 10)
  trial = Trial { error: each(2.0, 4.0, 8.0, 16.0), low, high: 100.0 - low, readings_per_move }
  expect trial.miss() <= 10.0
}

expect Trial { error: 2.0 }.miss() <= 1.0
expect Trial { error: 8.0 }.miss() <= 4.0

test "a store that really is smaller or larger is learned from readings alone" {
  set_time_limit(120s)
  (capacity, bias) = each((80_000.0, 150.0), (120_000.0, -150.0), (40_000.0, 0.0), (200_000.0, 0.0))
  trial = Trial { error: each(4.0, 8.0), capacity, bias, readings_per_move: each(1, 10) }
  expect trial.miss() <= 10.0
}

// A cell of a table in the README. Adding 0 keeps a small negative mean from showing as -0.
fn Trial.cell(self, stores: Int, places: u8 = 0) -> Text {
  steps = F64(10.0).powi(places)
  rounded = (mean(@shortfalls(stores)) * steps).round() / steps + 0.0
  " {rounded.to_fixed(places)}% |"
}

fn expect_row(heading: Str, cells: [Text]) {
  expect readme.lines().first_where(line => line.starts_with(heading)) == heading + cells.join("")
}

// A row of the README's later tables, which have a column for each error.
fn expect_row_of_errors(heading: Str, trial: Trial) {
  expect_row(heading, [2.0, 4.0, 8.0].map(error => Trial { ..trial, error }.cell(stores: 30)))
}

test "the README gives the shortfall that's measured at each error and span" {
  set_time_limit(120s)
  error = each(2.0, 4.0, 8.0)
  cells = [20.0, 40.0, 55.0, 70.0].map(span => Trial { error, span }.cell(stores: 200, places: 1))
  expect_row("| {error} points |", cells)
}

test "the README gives the shortfall when the level moves less, or is read more often" {
  set_time_limit(120s)
  (low, readings_per_move) = each((10.0, 10), (20.0, 10), (30.0, 1), (40.0, 1), (45.0, 1))
  trial = Trial { low, high: 100.0 - low, readings_per_move }
  expect_row_of_errors("| {low} to {trial.high} | {readings_per_move} |", trial)
}

test "the README gives the limit for a level that ranges over no more than the span" {
  set_time_limit(120s)
  narrow = Trial { span: each(default_span, advised_span), low: 30.0, high: 70.0 }
  (store, trial) = each(
    (
      "Holds 80% of its nominal, and is never full",
      Trial { ..narrow, capacity: 80_000.0, knows_start: false },
    ),
    ("The right size, after 3,000 moves", Trial { ..narrow, moves: 3000 }),
    ("The same, with 10 readings per move", Trial { ..narrow, moves: 3000, readings_per_move: 10 }),
  )

  expect_row_of_errors("| {store} | {trial.span} |", trial)
}

expect readme.contains("| Reading's error | Span 20 | Span 40 | Span 55 | Span 70 |")
expect readme.contains("| Levels | Readings per move | 2 points | 4 points | 8 points |")
expect readme.contains("| Store, from 30 to 70 | Span | 2 points | 4 points | 8 points |")
