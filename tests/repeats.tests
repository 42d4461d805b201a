// A reading that's given again, before anything much has changed, counts only once.

import gauge { Anchor, Gauge, Level, Percent, Settings }

// A unit is a tenth of a point, and the flow is known exactly.
const known_tank = Settings {
  capacity: 1000,
  capacity_error: 0.0,
  bias_error: 0.0,
  flow_error: 0.0,
}

fn near(percent: Percent, error: Percent) -> Anchor { :near(Level { percent, error }) }

fn is_close(found: F64, expected: F64) -> Bool { (found - expected).abs() <= 0.0005 }

test "polling one reading all night leaves the estimate where the first put it" {
  var gauge = Gauge.new(known_tank, near(50.0, 1.0))
  for _ in 0..480 {
    gauge.add_amount(0, over: 1m)
    _ = gauge.add_anchor(near(58.0, 8.0))
  }

  expect is_close(gauge.estimate.percent, 50.123) and gauge.estimate.error == 1.0
  expect gauge.add_anchor(near(50.0, 1.0)) == :corrected
  expect is_close(gauge.estimate.percent, 50.062)
}
