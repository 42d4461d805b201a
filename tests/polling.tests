// A store whose level is read over and over, with fresh noise each time. Of enough readings some
// are far out, and those are the ones that don't pass for repeats.

import gauge { Anchor, Gauge, Level, Percent, Settings }
import random

const nominal = 100_000

// It starts full, and makes 300 moves of 4 hours, each to a level from `low` to `100 - low`, and
// each followed by a rest of 8 hours. The sensor is perfect, and every reading is honest.
data Trial {
  low: F64,
  error: Percent = 8.0,
  capacity: F64 = F64(nominal),
  polls_at_rest: Int = 480,
}

fn Trial.reading(self, percent: F64, edit rng: random.Rng) -> Anchor {
  :near(Level { percent: (percent + @error * rng.normal()).clamp(0.0, 100.0), error: @error })
}

fn Trial.learned_capacity(self, seed: Int) -> F64 {
  var rng = random.new(seed), percent = 100.0
  var gauge = Gauge.new(Settings { capacity: nominal }, :full)
  for _ in 0..300 {
    next = @low + (100.0 - 2.0 * @low) * rng.float()
    amount = ((next - percent) / 100.0 * @capacity).round().to_int() else panic("it's small")
    gauge.add_amount(amount, over: 4h)
    percent = next

    for _ in 0..@polls_at_rest {
      gauge.add_amount(0, over: 8h / @polls_at_rest)
      _ = gauge.add_anchor(@reading(percent, edit rng))
    }
  }

  gauge.capacity()
}

// How far the mean capacity of so many stores is from the truth, in percent.
fn Trial.miss(self, stores: Int) -> F64 {
  mean = List.filled_by(stores, seed => @learned_capacity(seed)).sum() / F64(stores)
  100.0 * (mean / @capacity - 1.0).abs()
}

test "a reading each minute of every rest leaves a store its size" {
  set_time_limit(120s)
  trial = each(
    Trial { low: 30.0 },
    Trial { low: 30.0, error: 4.0 },
    Trial { low: 20.0 },
    Trial { low: 10.0, capacity: 80_000.0 },
  )

  expect trial.miss(stores: 30) <= 10.0
}
