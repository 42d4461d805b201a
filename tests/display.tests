// How the display follows the estimate.

import gauge { Gauge, Percent, Settings }
import ./helpers { is_close, near, tank }

// A gauge whose display shows one level, just after an anchor has put the estimate at another.
fn corrected_gauge(shown: Percent, estimate: Percent, settings: Settings = tank) -> Gauge {
  var gauge = Gauge.new(settings, near(shown, 0.0))
  _ = gauge.add_anchor(near(estimate, 0.0))
  expect gauge.display == shown and gauge.estimate.percent == estimate
  gauge
}

test "with nothing to correct, the display is the estimate" {
  var gauge = Gauge.new(tank, :full)
  for amount in [-300, -1, 0, 77, -2000, 5, 2000] {
    gauge.add_amount(amount, over: 1s)
    expect gauge.display == gauge.estimate.percent
  }
}

test "with no flow, the display absorbs a correction at its own speed" {
  var gauge = corrected_gauge(50.0, each(40.0, 60.0))
  gauge.add_amount(0, over: 3m)
  expect is_close((gauge.display - 50.0).abs(), 3.0, 1e-9)
  expect is_close((gauge.display - gauge.estimate.percent).abs(), 7.0, 1e-9)
  gauge.add_amount(0, over: 8m)
  expect gauge.display == gauge.estimate.percent
}

test "with a speed of 0, the display moves only as the estimate does" {
  var gauge = corrected_gauge(50.0, 40.0, Settings { ..tank, display_speed: 0.0 })
  gauge.add_amount(0, over: 10h)
  expect gauge.display == 50.0
}

test "a display that's behind catches up at twice the flow's speed" {
  sign = each(-1, 1)
  var gauge = corrected_gauge(50.0, 50.0 + F64(sign * 10))
  gauge.add_amount(sign * 40, over: 0s)
  expect is_close(gauge.display, 50.0 + F64(sign * 8), 1e-9)
  gauge.add_amount(sign * 70, over: 0s)
  expect gauge.display == gauge.estimate.percent
}

test "a display that's ahead keeps moving, and is caught before the end" {
  sign = each(-1, 1)
  var gauge = corrected_gauge(50.0 + F64(sign * 30), 50.0)
  for _ in 0..45 {
    before = gauge.display
    gauge.add_amount(sign * 10, over: 1h)
    expect (gauge.display - before) * F64(sign) > 0.1
  }

  expect gauge.display == gauge.estimate.percent
}

test "the display waits when the bias outweighs a trickle the other way" {
  var gauge = Gauge.new(tank, near(50.0))
  gauge.add_rate(2, over: 100h)
  expect gauge.add_anchor(near(50.0)) == :bias_learned
  gauge.add_amount(0, over: 1h)
  (shown, estimate) = (gauge.display, gauge.estimate.percent)
  gauge.add_rate(1, over: 10h)
  expect gauge.estimate.percent < estimate - 0.5 and gauge.display == shown
}
