// What flows alone do to the totals, the estimate and its error.

import gauge { FlowError, Gauge, Total }
import ./helpers { is_close, tank }

test "inflow and outflow are totaled apart" {
  var gauge = Gauge.new(tank, :empty)
  gauge.add_amount(70, over: 1m)
  gauge.add_amount(-30, over: 1m)
  gauge.add_rate(-5, over: 30m)
  expect gauge.totals.inflow == Total { units: 70 }
  expect gauge.totals.outflow == Total { units: 32, parts: 1_800_000_000 }
  expect gauge.totals.outflow.to_float() == 32.5
}

test "samples of far less than a unit add up with nothing lost" {
  var gauge = Gauge.new(tank, :empty)
  for _ in 0..3600 { gauge.add_rate(7, over: 1s) }
  expect gauge.totals.inflow == Total { units: 7 }
}

test "a refused flow changes nothing" {
  var gauge = Gauge.new(tank, :empty)
  gauge.add_amount(Int.max_value(), over: 1h)
  before = copy gauge
  expect gauge.add_amount(-1, over: -1us) fails :negative_duration
  expect gauge.add_rate(-1, over: -1us) fails :negative_duration
  expect gauge.add_amount(1, over: 1s) fails :total_too_large
  expect gauge.add_rate(1, over: 1h) fails :total_too_large
  expect gauge.add_amount(Int.min_value(), over: 1s) fails :total_too_large
  expect gauge == before
}

expect "{FlowError.negative_duration}" == "a flow can't last for a negative time"
expect "{FlowError.total_too_large}" == "a total would reach 2^63 units"

test "the estimate adds up the flow" {
  var gauge = Gauge.new(tank, :full)
  gauge.add_amount(-300, over: 1h)
  gauge.add_rate(100, over: 30m)
  expect is_close(gauge.estimate.percent, 75.0, 1e-9)
}

test "the estimate stops at each end, and leaves it when the flow turns around" {
  var gauge = Gauge.new(tank, :full)
  gauge.add_amount(-1200, over: 1h)
  expect gauge.estimate.percent == 0.0
  gauge.add_amount(100, over: 1h)
  expect is_close(gauge.estimate.percent, 10.0, 1e-9)
  gauge.add_amount(5000, over: 1h)
  gauge.add_amount(-100, over: 1h)
  expect is_close(gauge.estimate.percent, 90.0, 1e-9)
}

test "the uncertainty grows with flow, and with idle time" {
  var busy = Gauge.new(tank, :full), idle = Gauge.new(tank, :full)
  expect busy.estimate.error == 0.5

  // The capacity's error of 20%, over half of it.
  busy.add_amount(-500, over: 1m)
  expect is_close(busy.estimate.error, 10.0, 0.1)

  // The bias's error of 0.1% an hour.
  idle.add_amount(0, over: 100h)
  expect is_close(idle.estimate.error, 10.0, 0.1)
}

test "it hardly matters how often the sensor is read" {
  var often = Gauge.new(tank, :full), once = Gauge.new(tank, :full)
  for _ in 0..6000 { often.add_rate(-6, over: 1m) }
  once.add_amount(-600, over: 100h)
  expect often.totals == once.totals
  expect is_close(often.estimate.percent, once.estimate.percent, 1e-9)
  expect is_close(often.estimate.error, once.estimate.error, 0.1)
}
