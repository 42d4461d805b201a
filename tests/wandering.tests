// A simulated store whose level wanders at random, and is read with honest noise.

import gauge { Anchor, Gauge, Percent, Settings, Span }
import random
import ./helpers { mean, near }

const nominal = 100_000
pub const default_span = Settings { capacity: nominal }.min_span

// It starts full, and each move takes it to a level that's drawn evenly from `low` to `high`.
pub data Trial {
  capacity: F64 = F64(nominal),
  bias: F64 = 0.0,
  low: F64 = 10.0,
  high: F64 = 90.0,
  moves: Int = 300,
  move_time: Duration = 12h,
  // Whether the level moves by just the whole units that were counted. Otherwise their rounding is
  // an error of the sensor's, which adds up over many small steps.
  is_counted_exactly: Bool = false,
  // Each reading has a fresh normal error of this size.
  error: Percent = 8.0,
  readings_on_the_way: Int = 0,
  // The store stands still for this long after each move. The last reading comes as that ends.
  pause: Duration = 0s,
  readings_in_pause: Int = 1,
  // What the gauge is told.
  span: Span = default_span,
  knows_start: Bool = true,
}

// How low the mean capacity of so many stores comes out, in percent.
pub fn Trial.shortfall(self, stores: Int) -> F64 {
  100.0 * (1.0 - mean(List.filled_by(stores, seed => @learned_capacity(seed))) / @capacity)
}

// How far that mean is from the truth, in either direction.
pub fn Trial.miss(self, stores: Int) -> F64 { @shortfall(stores).abs() }

fn Trial.learned_capacity(self, seed: Int) -> F64 {
  var rng = random.new(seed), percent = 100.0
  start: Anchor? = if @knows_start { :full } else { none }
  var gauge = Gauge.new(Settings { capacity: nominal, min_span: @span }, start)
  steps = @readings_on_the_way + 1
  for _ in 0..@moves {
    next = @low + (@high - @low) * rng.float()
    step = (next - percent) / F64(steps)
    for i in 0..steps {
      if i > 0 { _ = gauge.add_anchor(@reading(percent, edit rng)) }
      percent += @count(edit gauge, step, over: @move_time / steps)
    }

    for _ in 0..@readings_in_pause {
      percent += @count(edit gauge, 0.0, over: @pause / @readings_in_pause)
      _ = gauge.add_anchor(@reading(percent, edit rng))
    }
  }

  gauge.capacity()
}

// Gives the gauge a move of about so many points, and returns the real move.
fn Trial.count(self, edit gauge: Gauge, points: F64, over: Duration) -> F64 {
  offset = @bias * over.float_seconds() / 3600.0
  amount = (points / 100.0 * @capacity + offset).round().to_int() else panic("the amount is small")
  gauge.add_amount(amount, over)
  if @is_counted_exactly { 100.0 * (F64(amount) - offset) / @capacity } else { points }
}

fn Trial.reading(self, percent: F64, edit rng: random.Rng) -> Anchor {
  near((percent + @error * rng.normal()).clamp(0.0, 100.0), @error)
}
