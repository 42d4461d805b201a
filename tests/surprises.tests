// An anchor that the flow can't explain teaches nothing, and doesn't stop later ones from teaching.

import gauge { Gauge, Settings }
import ./helpers { cycle, is_close, near, tank }

test "an absurd capacity isn't believed" {
  var gauge = Gauge.new(Settings { ..tank, capacity_error: 100.0 }, :full)
  gauge.add_amount(900, over: 1h)  // The sensor is wired backward.
  expect gauge.add_anchor(:empty) == :surprising
  expect gauge.capacity() == 1000.0 and gauge.estimate.percent == 0.0
}

test "one false anchor spoils neither the capacity nor the bias" {
  var gauge = Gauge.new(tank, :full)
  _ = cycle(edit gauge, 900, times: 10)
  (capacity, bias) = (gauge.capacity(), gauge.bias())

  gauge.add_amount(-450, over: 2h)
  expect gauge.add_anchor(:empty) == :surprising
  expect gauge.estimate.percent == 0.0
  gauge.add_amount(450, over: 2h)
  expect gauge.add_anchor(:full) == :surprising
  expect gauge.capacity() == capacity and gauge.bias() == bias
}

test "a false anchor isn't learned from when the next one is believed" {
  var gauge = Gauge.new(tank, :full)
  _ = cycle(edit gauge, 900, times: 10)
  (capacity, bias) = (gauge.capacity(), gauge.bias())

  gauge.add_amount(-450, over: 2h)
  expect gauge.add_anchor(near(30.0)) == :surprising  // It's really at 50.
  gauge.add_amount(450, over: 2h)
  _ = gauge.add_anchor(:full)
  expect gauge.capacity() == capacity and gauge.bias() == bias
}

test "a store that's suddenly smaller is believed the second time that it's emptied" {
  var gauge = Gauge.new(tank, :full)
  _ = cycle(edit gauge, 1000, times: 10)
  expect cycle(edit gauge, 700, times: 1) == [:surprising, :corrected]
  gauge.add_amount(-700, over: 5h)
  expect gauge.add_anchor(:empty) == :capacity_learned
  expect is_close(gauge.capacity(), 700.0, 5.0)
}

test "endless surprises leave the gauge able to learn" {
  var gauge = Gauge.new(tank, :full)
  for _ in 0..2000 {
    expect gauge.add_anchor(:empty) == :surprising
    expect gauge.add_anchor(:full) == :surprising
  }

  _ = cycle(edit gauge, 800, times: 2)
  expect is_close(gauge.capacity(), 800.0, 5.0)
}
