// A store that spends a long time on shallow cycles while its sensor or its efficiency drifts, and
// is then charged to full. The only anchor that's far from that full is from before the drift.

import gauge { Anchor, Level, Percent, Settings }
import ./helpers { Run }

const battery = Settings { capacity: 100_000 }

fn near(percent: Percent, error: Percent) -> Anchor { :near(Level { percent, error }) }

fn is_close(found: F64, expected: F64, tolerance: F64) -> Bool {
  (found - expected).abs() <= tolerance
}

test "a full that agrees with the gauge leaves the capacity and the bias, after a year of drift" {
  var run = Run(Settings { ..battery, capacity_error: each(20.0, 0.0) }, near(55.0, 2.0))
  run.add_amount(15_000, over: 1h)
  for day in 0..=364 {
    bias = -100 * day / 364
    for (rate, percent) in [(2000, 90.0), (-2000, 70.0)] {
      run.add_rate(rate + bias, over: 10h)
      run.add_rate(bias, over: 2h)
      _ = run.add_anchor(near(percent, 2.0))
    }
  }

  run.add_rate(1900, over: 15h)
  _ = run.add_anchor(:full)
  expect is_close(run.gauge.capacity(), 100_000.0, 10_000.0)
  expect is_close(run.gauge.bias(), -100.0, 20.0)

  run.add_rate(-5100, over: 20h)
  expect run.gauge.display <= 10.0
}
