// A store whose level is read over and over, with fresh noise each time. Of enough readings some
// are far out, and those are the ones that don't pass for repeats.

import gauge { Anchor, Gauge, Level, Percent, Settings }
import random
import ./helpers { mean }

const nominal = 100_000

// It starts full, and makes 300 moves of 4 hours, each to a level from `low` to `100 - low`, and
// each followed by a rest of 8 hours. The sensor is perfect, and every reading is honest.
data Trial {
  low: F64,
  error: Percent = 8.0,
  capacity: F64 = F64(nominal),
  polls_at_rest: Int = 480,
  polls_on_the_move: Int = 0,
}

fn Trial.reading(self, percent: F64, edit rng: random.Rng) -> Anchor {
  :near(Level { percent: (percent + @error * rng.normal()).clamp(0.0, 100.0), error: @error })
}

fn Trial.learned_capacity(self, seed: Int) -> F64 {
  var rng = random.new(seed), percent = 100.0
  var gauge = Gauge.new(Settings { capacity: nominal }, :full)
  for _ in 0..300 {
    next = @low + (100.0 - 2.0 * @low) * rng.float()
    steps = @polls_on_the_move + 1
    step = (next - percent) / F64(steps)
    amount = (step / 100.0 * @capacity).round().to_int() else panic("the amount is small")
    for i in 0..steps {
      if i > 0 { _ = gauge.add_anchor(@reading(percent, edit rng)) }
      gauge.add_amount(amount, over: 4h / steps)
      percent += 100.0 * F64(amount) / @capacity
    }

    for _ in 0..@polls_at_rest {
      gauge.add_amount(0, over: 8h / @polls_at_rest)
      _ = gauge.add_anchor(@reading(percent, edit rng))
    }
  }

  gauge.capacity()
}

// How far the mean capacity of so many stores is from the truth, in percent.
fn Trial.miss(self, stores: Int) -> F64 {
  learned = mean(List.filled_by(stores, seed => @learned_capacity(seed)))
  100.0 * (learned / @capacity - 1.0).abs()
}

test "a reading each minute of every rest leaves a store its size" {
  set_time_limit(120s)
  trial = each(
    Trial { low: 30.0 },
    Trial { low: 30.0, error: 4.0 },
    Trial { low: 20.0 },
    Trial { low: 10.0, capacity: 80_000.0 },
  )

  expect trial.miss(stores: 30) <= 10.0
}

test "so does polling ten times as often, or while the store is in use" {
  set_time_limit(300s)
  (polls_at_rest, polls_on_the_move) = each((4800, 0), (1, 2400), (480, 240))
  expect Trial { low: each(20.0, 30.0), polls_at_rest, polls_on_the_move }.miss(stores: 8) <= 10.0
}

test "a store that's far smaller than its nominal is still learned, though it's polled" {
  trial = Trial { low: 10.0, capacity: each(25_000.0, 40_000.0), polls_on_the_move: each(0, 30) }
  expect Trial { ..trial, polls_at_rest: 60 }.miss(stores: 30) <= 10.0
}

// Each reading's noise is up to 2.56 errors either way, so that polls are often far apart.
data Rest { level: u8, first_noise: i8, later_noise: [i8; 4] }

fn noisy(percent: Int, noise: i8) -> Anchor {
  :near(Level { percent: F64(percent) + 2.0 * F64(noise) / 50.0, error: 2.0 })
}

test "whatever the polls of a rest say, the gauge learns what it would from the first" (
  rests: [Rest; 12],
) {
  var once = Gauge.new(Settings { capacity: 1000, efficiency_error: 10.0 }, :full), percent = 100
  var polled = copy once
  for rest in rests {
    next = 10 + Int(rest.level) % 80
    once.add_amount(10 * (next - percent), over: 24h)
    polled.add_amount(10 * (next - percent), over: 24h)
    percent = next

    first = noisy(percent, rest.first_noise)
    var outcomes = List.filled(1, once.add_anchor(first))
    outcomes.push(polled.add_anchor(first))
    for noise in rest.later_noise { outcomes.push(polled.add_anchor(noisy(percent, noise))) }

    // A surprise is news, even in the middle of a rest.
    if outcomes.has(:surprising) { return }
    expect (polled.capacity() - once.capacity()).abs() <= 1e-6
    expect (polled.bias() - once.bias()).abs() <= 1e-6
    expect (polled.efficiency() - once.efficiency()).abs() <= 1e-6
  }
}
