// A battery that's used the same way every day. Such cycles can't tell lost inflow from a bias, so
// nothing but the gauge's own steadiness keeps those two where they are.

import gauge { Efficiency, Gauge, Level, Percent, Settings }
import random
import ./helpers { mean, near }

const capacity = 100_000

// It's drawn from 80 for 6 hours, charged back for 6, and idle for 12. The sensor is perfect, the
// settings are right, and each draw and each charge ends with an honest reading.
data Routine { depth: F64, error: Percent = 1.0, efficiency: Efficiency = 80.0 }

fn Routine.run(self, days: Int, seed: Int) -> Gauge {
  settings = Settings { capacity, efficiency: @efficiency, efficiency_error: 10.0 }
  var rng = random.new(seed)
  var gauge = Gauge.new(settings, near(80.0, 1.0))
  for _ in 0..days {
    for (points, end) in [(-@depth, 80.0 - @depth), (@depth * 100.0 / @efficiency, 80.0)] {
      amount = (points / 100.0 * F64(capacity)).round().to_int() else panic("the amount is small")
      gauge.add_amount(amount, over: 6h)
      percent = (end + @error * rng.normal()).clamp(0.0, 100.0)
      _ = gauge.add_anchor(:near(Level { percent, error: @error }))
    }

    gauge.add_amount(0, over: 12h)
  }

  gauge
}

fn Routine.gauges(self, days: Int) -> List<Gauge> { List.filled_by(20, seed => @run(days, seed)) }

fn mean_efficiency(gauges: [Gauge]) -> F64 { mean(gauges.map(gauge => gauge.efficiency())) }

test "years of shallow cycles leave the efficiency right, and a parked store's display with it" {
  routine = Routine { depth: each(10.0, 20.0) }
  expect (mean_efficiency(routine.gauges(days: 365)) - 80.0).abs() <= 5.0

  var gauges = routine.gauges(days: 1825)
  expect (mean_efficiency(gauges) - 80.0).abs() <= 10.0
  for edit gauge in gauges { gauge.add_amount(0, over: 5 * 24h) }
  expect mean(gauges.map(gauge => (gauge.display - 80.0).abs())) <= 10.0
}

// The depths are under the span, at it, just past its margin, and well over it.
test "five years of any routine leave what was right, however noisy the readings" {
  set_time_limit(120s)
  routine = Routine {
    depth: each(5.0, 10.0, 30.0, 40.0, 42.0, 44.0, 48.0, 60.0),
    error: each(1.0, 2.0, 8.0),
    efficiency: each(50.0, 80.0, 100.0),
  }

  gauges = routine.gauges(days: 1825)
  expect (mean_efficiency(gauges) - routine.efficiency).abs() <= 5.0
  expect (mean(gauges.map(gauge => gauge.capacity())) / F64(capacity) - 1.0).abs() <= 0.1
  expect mean(gauges.map(gauge => gauge.bias())).abs() <= 100.0  // That's `bias_error`.
}
