// How the sensor's bias is learned.

import gauge { Gauge, Settings }
import ./helpers { is_close, near, stir, tank }

test "the bias is learned from one full to the next, and then taken out of the flow" {
  var gauge = Gauge.new(tank, :full)
  for _ in 0..20 {
    // The sensor reads 2 an hour too high.
    gauge.add_rate(-30 + 2, over: 12h)
    gauge.add_rate(30 + 2, over: 12h)
    _ = gauge.add_anchor(:full)
  }

  expect is_close(gauge.bias(), 2.0, 0.05) and gauge.capacity() == 1000.0
  gauge.add_rate(-30 + 2, over: 10h)
  expect is_close(gauge.estimate.percent, 70.0, 0.05)
}

test "the bias is learned from flow that was counted while the estimate stood at 100" {
  var gauge = Gauge.new(Settings { capacity: 3000 }, :full)
  gauge.add_rate(3, over: 168h)
  _ = gauge.add_anchor(:full)
  expect gauge.estimate.percent == 100.0
  expect 2.95 <= gauge.bias() <= 3.0 and gauge.capacity() == 3000.0
}

test "the bias is learned though anchors are frequent" {
  var gauge = Gauge.new(tank, near(60.0))
  for _ in 0..10 * 24 * 6 {
    gauge.add_rate(2, over: 10m)
    expect gauge.add_anchor(near(60.0)) != :surprising
  }

  expect is_close(gauge.bias(), 2.0, 0.05)
}

test "vague anchors between good ones don't keep the bias from being learned" {
  var gauge = Gauge.new(tank, near(90.0, 25.0))
  for _ in 0..10 {
    gauge.add_rate(10 + 2, over: 10h)
    _ = gauge.add_anchor(:full)
    gauge.add_rate(-10 + 2, over: 10h)
    _ = gauge.add_anchor(near(90.0, 25.0))
  }

  expect is_close(gauge.bias(), 2.0, 0.05)
}

test "a reading that settles slowly in an idle store isn't mistaken for a bias" {
  amount = each(0, 5)  // With 5, each reading counts.
  var gauge = Gauge.new(tank, near(60.0))
  for second in 0..7200 {
    gauge.add_amount(0, over: 1s)
    stir(edit gauge, amount)
    _ = gauge.add_anchor(near(60.0 + F64(second) / 3600.0))
  }

  // Taken at its word, the reading shows a bias of 10 an hour.
  expect gauge.bias().abs() < 0.1
}

test "a bias far past its setting is learned in the end" {
  var gauge = Gauge.new(tank, :full)
  for _ in 0..10 {
    gauge.add_rate(20, over: 10h)
    _ = gauge.add_anchor(:full)
  }

  expect is_close(gauge.bias(), 20.0, 0.2)
}
