// A store that spends a long time on shallow cycles while its sensor or its efficiency drifts, and
// is then charged to full. The only anchor that's far from that full is from before the drift.

import gauge { Anchor, Settings }
import ./helpers { Run, is_close, near }

const battery = Settings { capacity: 100_000 }

test "a full that agrees with the gauge leaves the capacity and the bias, after a year of drift" {
  var run = Run(Settings { ..battery, capacity_error: each(20.0, 0.0) }, near(55.0, 2.0))
  run.add_amount(15_000, over: 1h)
  for day in 0..=364 {
    bias = -100 * day / 364
    for (rate, percent) in [(2000, 90.0), (-2000, 70.0)] {
      run.add_rate(rate + bias, over: 10h)
      run.add_rate(bias, over: 2h)
      _ = run.add_anchor(near(percent, 2.0))
    }
  }

  run.add_rate(1900, over: 15h)
  _ = run.add_anchor(:full)
  expect is_close(run.gauge.capacity(), 100_000.0, 10_000.0)
  expect is_close(run.gauge.bias(), -100.0, 20.0)

  run.add_rate(-5100, over: 20h)
  expect run.gauge.display <= 10.0
}

// By the last day, the bias has gone from 0 to `bias`, and `lost` percent of the inflow is lost.
data Drift { settings: Settings, bias: Int = 0, lost: Int = 0 }

test "an anchor that agrees with the gauge changes little, however old the one that's far from it" {
  set_time_limit(120s)
  drift = each(
    Drift { settings: battery, bias: each(-300, -100, 100) },
    Drift { settings: Settings { ..battery, capacity_error: 100.0 }, bias: -100 },
    Drift { settings: Settings { ..battery, rest_threshold: 500 }, bias: -100 },
    Drift { settings: Settings { ..battery, bias_error: 0.0, efficiency_error: 10.0 }, lost: 10 },
    Drift { settings: Settings { ..battery, efficiency_error: 10.0 }, bias: 100, lost: 5 },
  )

  // The first anchor is full or a reading, and the last is the other.
  (start, first, last) = each((near(55.0, 2.0), 15_000, 30), (Anchor.full, -30_000, -15))
  days = each(100, 365, 1000)
  var run = Run(drift.settings, start)
  run.add_amount(first, over: 1h)
  for day in 1..=days {
    for (points, percent) in [(20, 90.0), (-20, 70.0)] {
      run.add_rate(drift.rate(points, day, days), over: 4h)
      run.add_rate(drift.bias * day / days, over: 8h)
      _ = run.add_anchor(near(percent, 2.0))
    }
  }

  run.add_rate(drift.rate(last, days, days), over: 4h)
  before = copy run.gauge
  expect run.add_anchor(if last > 0 { :full } else { near(55.0, 2.0) }) != :surprising
  expect is_close(run.gauge.capacity(), before.capacity(), 3000.0)
  expect is_close(run.gauge.bias(), before.bias(), 10.0)
  expect is_close(run.gauge.efficiency(), before.efficiency(), 1.0)
}

// What the sensor reports on a day while the level moves so many points in 4 hours.
fn Drift.rate(self, points: Int, day: Int, days: Int) -> Int {
  kept = if points > 0 { 100 * days - @lost * day } else { 100 * days }
  points * 250 * 100 * days / kept + @bias * day / days
}
