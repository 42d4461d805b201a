// Measures how noisy readings and `min_span` affect the capacity, to keep it near the truth and
// README.md true of that.

import gauge { Gauge, Level, Percent, Settings, Span }
import random

const nominal = 100_000
const default_span = Settings { capacity: nominal }.min_span
const advised_span = 20.0
const readme: Str = embed "../README.md"

// A store that's moved to a level from `low` to `high` every 12 hours, and read with a normal
// error.
data Trial {
  error: Percent,
  span: Span = default_span,
  capacity: F64 = F64(nominal),
  bias: F64 = 0.0,
  low: F64 = 10.0,
  high: F64 = 90.0,
  readings_per_move: Int = 1,
}

// How low the capacity comes out, in percent.
fn Trial.shortfall(self, seed: Int) -> F64 {
  var rng = random.new(seed), percent = 100.0
  var gauge = Gauge.new(Settings { capacity: nominal, min_span: @span }, :full)
  for _ in 0..300 {
    next = @low + (@high - @low) * rng.float()
    step = (next - percent) / F64(@readings_per_move)
    over = 12h / @readings_per_move
    counted = step / 100.0 * @capacity + @bias * over.float_seconds() / 3600.0
    for _ in 0..@readings_per_move {
      gauge.add_amount(counted.round().to_int() else panic("the amount is small"), over)
      percent += step

      reading = (percent + @error * rng.normal()).clamp(0.0, 100.0)
      _ = gauge.add_anchor(:near(Level { percent: reading, error: @error }))
    }
  }

  100.0 * (1.0 - gauge.capacity() / @capacity)
}

fn Trial.shortfalls(self, stores: Int) -> List<F64> {
  List.filled_by(stores, seed => @shortfall(seed))
}

fn mean(xs: [F64]) -> F64 { xs.sum() / F64(xs.size) }

// How far the mean capacity of 30 stores is from the truth, in percent.
fn Trial.miss(self) -> F64 { mean(@shortfalls(stores: 30)).abs() }

test "honest readings leave a store its size, however noisy or frequent, and however far it moves" {
  set_time_limit(120s)
  low = each(0.0, 10.0, 20.0, 25.0, 30.0, 35.0, 40.0, 45.0, 50.0)
  readings_per_move = each(1, 3, 10)
  trial = Trial { error: each(2.0, 4.0, 8.0, 16.0), low, high: 100.0 - low, readings_per_move }
  expect trial.miss() <= 10.0
}

expect Trial { error: 2.0 }.miss() <= 1.0
expect Trial { error: 8.0 }.miss() <= 4.0

test "a store that really is smaller or larger is learned from readings alone" {
  set_time_limit(120s)
  (capacity, bias) = each((80_000.0, 150.0), (120_000.0, -150.0), (40_000.0, 0.0), (200_000.0, 0.0))
  trial = Trial { error: each(4.0, 8.0), capacity, bias, readings_per_move: each(1, 10) }
  expect trial.miss() <= 10.0
}

test "the README gives the shortfall that's measured at each error and span" {
  set_time_limit(120s)
  error = each(2.0, 4.0, 8.0)
  var row = "| {error} points |"
  for span in [20.0, 40.0, 55.0, 70.0] {
    row.add(" {mean(Trial { error, span }.shortfalls(stores: 200)).to_fixed(1)}% |")
  }

  expect readme.lines().first_where(line => line.starts_with("| {error} points")) == row
}

test "the README gives the shortfall when the level moves less, or is read more often" {
  set_time_limit(120s)
  (low, high, readings_per_move) =
    each((10.0, 90.0, 10), (30.0, 70.0, 1), (40.0, 60.0, 1), (45.0, 55.0, 1))

  heading = "| {low} to {high} | {readings_per_move} |"
  var row = copy heading
  for (error, span) in [(4.0, 20.0), (4.0, 40.0), (8.0, 20.0), (8.0, 40.0)] {
    trial = Trial { error, span, low, high, readings_per_move }
    row.add(" {mean(trial.shortfalls(stores: 30)).to_fixed(0)}% |")
  }

  expect readme.lines().first_where(line => line.starts_with(heading)) == row
}

expect readme.contains(
  "| 4 points, span 20 | 4 points, span 40 | 8 points, span 20 | 8 points, span 40 |"
)

expect readme.contains("| Reading's error | Span 20 | Span 40 | Span 55 | Span 70 |")
expect readme.contains("set `min_span` to {advised_span}.")

// It's judged by each store's miss, since a span could mend the mean and scatter the stores.
test "the advised span brings the capacity closer than the default does" {
  set_time_limit(120s)
  (capacity, bias) = each((F64(nominal), 0.0), (80_000.0, 150.0), (120_000.0, -150.0))
  trial = Trial { error: each(4.0, 8.0), capacity, bias }
  advised = Trial { ..trial, span: advised_span }.shortfalls(stores: 50)
  default = trial.shortfalls(stores: 50)
  expect mean(advised.map(miss => miss * miss)) < mean(default.map(miss => miss * miss))
}
