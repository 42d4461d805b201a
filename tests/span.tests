// Measures how noisy readings and `min_span` affect the capacity, to keep it near the truth and
// MEASUREMENTS.md true of that.

import ./wandering { Trial, default_span }

const advised_span = 20.0
const measurements: Str = embed "../MEASUREMENTS.md"

test "honest readings leave a store its size, however noisy or frequent, and however far it moves" {
  set_time_limit(120s)
  low = each(0.0, 10.0, 20.0, 25.0, 30.0, 35.0, 40.0, 45.0, 50.0)
  readings_on_the_way = each(0, 2, 9)
  trial = Trial { error: each(2.0, 4.0, 8.0, 16.0), low, high: 100.0 - low, readings_on_the_way }
  expect trial.miss(stores: 30) <= 10.0
}

expect Trial { error: 2.0 }.miss(stores: 30) <= 1.0
expect Trial { error: 8.0 }.miss(stores: 30) <= 4.0

test "a store that really is smaller or larger is learned from readings alone" {
  set_time_limit(120s)
  (capacity, bias) = each((80_000.0, 150.0), (120_000.0, -150.0), (40_000.0, 0.0), (200_000.0, 0.0))
  trial = Trial { error: each(4.0, 8.0), capacity, bias, readings_on_the_way: each(0, 9) }
  expect trial.miss(stores: 30) <= 10.0
}

// A cell of a table in MEASUREMENTS.md. Adding 0 keeps a small negative mean from showing as -0.
fn Trial.cell(self, stores: Int, places: u8 = 0) -> Text {
  steps = F64(10.0).powi(places)
  rounded = (@shortfall(stores) * steps).round() / steps + 0.0
  " {rounded.to_fixed(places)}% |"
}

fn expect_row(heading: Str, cells: [Text]) {
  expect measurements.lines().first_where(line => line.starts_with(heading))
    == heading + cells.join("")
}

// A row of the later tables, which have a column for each error.
fn expect_row_of_errors(heading: Str, trial: Trial) {
  expect_row(heading, [2.0, 4.0, 8.0].map(error => Trial { ..trial, error }.cell(stores: 30)))
}

test "MEASUREMENTS.md gives the shortfall that's measured at each error and span" {
  set_time_limit(120s)
  error = each(2.0, 4.0, 8.0)
  cells = [20.0, 40.0, 55.0, 70.0].map(span => Trial { error, span }.cell(stores: 200, places: 1))
  expect_row("| {error} points |", cells)
}

test "MEASUREMENTS.md gives the shortfall when the level moves less, or is read more often" {
  set_time_limit(120s)
  (low, readings_per_move) = each((10.0, 10), (20.0, 10), (30.0, 1), (40.0, 1), (45.0, 1))
  trial = Trial { low, high: 100.0 - low, readings_on_the_way: readings_per_move - 1 }
  expect_row_of_errors("| {low} to {trial.high} | {readings_per_move} |", trial)
}

test "MEASUREMENTS.md gives the limit for a level that ranges over no more than the span" {
  set_time_limit(120s)
  narrow = Trial { span: each(default_span, advised_span), low: 30.0, high: 70.0 }
  (store, trial) = each(
    (
      "Holds 80% of its nominal, and is never full",
      Trial { ..narrow, capacity: 80_000.0, knows_start: false },
    ),
    ("The right size, after 3,000 moves", Trial { ..narrow, moves: 3000 }),
    (
      "The same, with 10 readings per move",
      Trial { ..narrow, moves: 3000, readings_on_the_way: 9 },
    ),
  )

  expect_row_of_errors("| {store} | {trial.span} |", trial)
}

expect measurements.contains("| Reading's error | Span 20 | Span 40 | Span 55 | Span 70 |")
expect measurements.contains("| Levels | Readings per move | 2 points | 4 points | 8 points |")
expect measurements.contains("| Store, from 30 to 70 | Span | 2 points | 4 points | 8 points |")
