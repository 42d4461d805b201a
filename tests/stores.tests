// Simulated stores, whose true level, capacity and bias the gauge's answers are compared with.

import gauge { Anchor, Gauge, Level, Settings }
import random
import ./helpers { root_mean_square }

const nominal = 100_000

type Store {
  rng: random.Rng,
  gauge: Gauge,
  capacity: F64,
  bias: F64,
  percent: F64 = 100.0,
  // How many times the estimate has been checked, and was over two of its own errors out.
  checks: Int = 0,
  misses: Int = 0,
  worst_display: F64 = 0.0,
}

// The capacity is 70% to 120% of the nominal, and the bias is up to twice its default error.
fn Store.new(seed: Int) -> Store {
  var rng = random.new(seed)
  capacity = F64(nominal) * (0.7 + 0.5 * rng.float())
  bias = 400.0 * rng.float() - 200.0
  Store { rng, gauge: Gauge.new(Settings { capacity: nominal }, :full), capacity, bias }
}

// Moves the true level at a steady rate, which a biased and noisy sensor reads every ten minutes.
fn Store.move_to(edit self, percent: F64, hours: Int) {
  per_hour = (percent - @percent) / F64(hours)
  for _ in 0..hours * 6 {
    @percent += per_hour / 6.0
    read =
      per_hour / 100.0 * @capacity * (1.0 + 0.02 * @rng.normal()) + @bias + 50.0 * @rng.normal()
    @gauge.add_rate(read.round().to_int() else panic("the rate is small"), over: 10m)

    @checks += 1
    if (@gauge.estimate.percent - @percent).abs() > 2.0 * @gauge.estimate.error { @misses += 1 }
    @worst_display = max(@worst_display, (@gauge.display - @percent).abs())
  }

  @percent = percent
}

fn Store.wander(edit self, low: F64, high: F64) {
  @move_to(low + (high - low) * @rng.float(), hours: @rng.between(1, 12))
}

fn Store.reach(edit self, end: Anchor) {
  @move_to(end.percent(), hours: @rng.between(2, 8))
  _ = @gauge.add_anchor(end)
}

fn Store.pause_and_read(edit self, error: F64) {
  @move_to(@percent, hours: @rng.between(1, 10))
  percent = (@percent + error * @rng.normal()).clamp(0.0, 100.0)
  _ = @gauge.add_anchor(:near(Level { percent, error }))
}

fn Store.capacity_miss(self) -> F64 { (@gauge.capacity() / @capacity - 1.0).abs() }

fn Store.bias_miss(self) -> F64 { (@gauge.bias() - @bias).abs() }

// A normal error is over two standard deviations about one time in twenty.
fn Store.has_honest_errors(self) -> Bool { @misses * 10 <= @checks }

test "a battery that's charged to full, and is read part way down" {
  var store = Store.new(each(0..20))
  for day in 0..100 {
    if day == 80 { store.worst_display = 0.0 }
    store.wander(10.0, 80.0)
    store.pause_and_read(error: 2.0)
    store.reach(:full)
  }

  expect store.capacity_miss() < 0.03 and store.bias_miss() < 20.0
  expect store.worst_display < 4.0 and store.has_honest_errors()
}

// With no precise anchor, any one store's answers are noisy, so they're judged over many.
test "a battery that's never full or empty" {
  var capacity_misses = List<F64>(), bias_misses = List<F64>()
  for seed in 0..20 {
    var store = Store.new(seed)
    for day in 0..200 {
      if day == 180 { store.worst_display = 0.0 }
      store.wander(10.0, 90.0)
      store.pause_and_read(error: 2.0)
    }

    expect store.worst_display < 6.0 and store.has_honest_errors()
    capacity_misses.push(store.capacity_miss())
    bias_misses.push(store.bias_miss())
  }

  expect root_mean_square(capacity_misses) < 0.025 and root_mean_square(bias_misses) < 16.0
}

test "a battery that's only ever anchored at full learns its bias, and not its capacity" {
  var store = Store.new(each(0..20))
  for _ in 0..100 {
    store.wander(30.0, 90.0)
    store.reach(:full)
  }

  expect store.gauge.capacity() == F64(nominal) and store.bias_miss() < 20.0
}

test "a store that wears, with a sensor that ages, is followed" {
  var store = Store.new(each(0..10))
  for _ in 0..400 {
    store.capacity *= 0.9993
    store.bias += 0.1
    store.reach(:empty)
    store.move_to(0.0, hours: 12)
    store.reach(:full)
  }

  expect store.capacity_miss() < 0.015 and store.bias_miss() < 20.0 and store.has_honest_errors()
}

test "a vague anchor on the way doesn't waste a run from full to empty" {
  var store = Store.new(each(0..20))
  store.move_to(45.0, hours: 1)
  store.pause_and_read(error: 12.0)
  store.reach(:empty)
  expect store.capacity_miss() < 0.04
}
