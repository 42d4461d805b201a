// A store that goes through the very same cycle over and over. Whatever the gauge then puts down to
// the capacity, the efficiency or the bias, together they have to add up to that cycle.

import gauge { Settings }
import ./helpers { Run }

fn is_close(found: F64, expected: F64) -> Bool { (found - expected).abs() <= 2.0 }

test "the estimate is right all through a cycle from full to empty, once it's been seen enough" {
  (efficiency, drawn, charged) = each((90.0, 125, 147), (100.0, 408, 392))
  var run = Run(Settings { capacity: 1000, efficiency, efficiency_error: 10.0 }, :full)
  for cycle in 1..=400 {
    for (amount, percent) in [(-drawn, 50.0), (-drawn, 0.0), (charged, 50.0), (charged, 100.0)] {
      run.add_amount(amount, over: 4h)
      if cycle >= 20 { expect is_close(run.gauge.estimate.percent, percent) }
      if percent == 0.0 { _ = run.add_anchor(:empty) }
      if percent == 100.0 { _ = run.add_anchor(:full) }
    }
  }
}
