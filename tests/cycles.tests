// A store that goes through the very same cycle over and over. Whatever the gauge then puts down to
// the capacity, the efficiency or the bias, together they have to add up to that cycle.

import gauge { Gauge, Settings }
import ./helpers { Run, is_close, near }

test "the estimate is right all through a cycle from full to empty, once it's been seen enough" {
  (efficiency, drawn, charged) = each((90.0, 125, 147), (100.0, 408, 392))
  var run = Run(Settings { capacity: 1000, efficiency, efficiency_error: 10.0 }, :full)
  for cycle in 1..=400 {
    for (amount, percent) in [(-drawn, 50.0), (-drawn, 0.0), (charged, 50.0), (charged, 100.0)] {
      run.add_amount(amount, over: 4h)
      if cycle >= 20 { expect is_close(run.gauge.estimate.percent, percent, 2.0) }
      if percent == 0.0 { _ = run.add_anchor(:empty) }
      if percent == 100.0 { _ = run.add_anchor(:full) }
    }
  }
}

// The deep cycles teach the capacity, and the shallow ones can't, so theirs is said to be known.
test "a cycle that's repeated comes out right for any store, sensor and efficiency" {
  set_time_limit(120s)
  (depth, capacity) = each((100, 2500), (100, 6000), (100, 10_000), (100, 30_000), (30, 10_000))
  (efficiency, guess) = each((100, 100.0), (100, 70.0), (95, 90.0), (70, 90.0), (10, 15.0))
  (bias, hours) = (each(-20, 0, 20), each(2, 8, 24))
  capacity_error = if depth == 100 { 20.0 } else { 0.0 }
  settings = Settings {
    capacity: 10_000,
    capacity_error,
    efficiency: guess,
    efficiency_error: 10.0,
  }

  var gauge = Gauge.new(settings, :full)

  // The estimate stops at an end, which would hide too large a count. So it's tried half way too.
  (half, low) = (capacity * depth / 200, F64(100 - depth))
  for cycle in 1..=100 {
    for (amount, from, to) in [(-half, 100.0, low), (half * 100 / efficiency, low, 100.0)] {
      for percent in [(from + to) / 2.0, to] {
        gauge.add_amount(amount + bias * hours / 2, over: hours * 30m)
        if cycle >= 30 { expect is_close(gauge.estimate.percent, percent, 2.0) }
      }

      _ = gauge.add_anchor(near(to, 0.5))
    }
  }
}
