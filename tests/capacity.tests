// Which pairs of anchors teach the capacity, and what they teach.

import gauge { Anchor, Gauge, Point, RestingTable, Settings }
import ./helpers { cycle, is_close, near, stir, tank }

test "the capacity is learned from one run from full to empty" {
  var gauge = Gauge.new(tank, :full)
  gauge.add_amount(-800, over: 1h)
  expect gauge.add_anchor(:empty) == :capacity_learned
  expect is_close(gauge.capacity(), 800.0, 5.0)
  gauge.add_amount(400, over: 1h)
  expect is_close(gauge.estimate.percent, 50.0, 0.5)
  expect is_close(gauge.contents(), 400.0 - gauge.bias(), 1e-9)
}

test "the capacity is learned from flow that was counted while the estimate stood at 0" {
  var gauge = Gauge.new(tank, :full)
  gauge.add_amount(-1200, over: 5h)
  _ = gauge.add_anchor(:empty)
  expect gauge.estimate.percent == 0.0 and 1195.0 <= gauge.capacity() <= 1205.0
}

test "full and empty teach at any span, however little flow was counted" {
  (settings, amount, capacity) = each(
    (tank, 800, 801.0),
    (Settings { ..tank, min_span: 100.0 }, 800, 801.0),
    (Settings { ..tank, capacity_error: 100.0 }, 300, 300.0),
    (Settings { ..tank, capacity_error: 100.0, min_span: 100.0 }, 300, 300.0),
  )

  (start, sign, end) = each((Anchor.full, -1, Anchor.empty), (Anchor.empty, 1, Anchor.full))
  var gauge = Gauge.new(settings, start)
  gauge.add_amount(sign * amount, over: 5h)
  expect gauge.add_anchor(end) == :capacity_learned and is_close(gauge.capacity(), capacity, 0.5)
}

test "vague readings of 100 and 0 aren't taken for full and empty" {
  var gauge = Gauge.new(tank, near(100.0, 20.0))
  gauge.add_amount(-500, over: 5h)
  expect gauge.add_anchor(near(0.0, 20.0)) == :corrected
}

test "anchors have to be min_span apart to change the capacity" {
  var short = Gauge.new(tank, :full), long = Gauge.new(tank, :full)
  short.add_amount(-480, over: 1h)
  long.add_amount(-480, over: 1h)
  expect short.add_anchor(near(60.001)) == :corrected and short.capacity() == 1000.0
  expect long.add_anchor(near(60.0)) == :capacity_learned
    and is_close(long.capacity(), 1200.0, 10.0)
}

test "readings that only their noise may have put far apart don't change the capacity" {
  var gauge = Gauge.new(tank, near(30.0, 8.0))
  gauge.add_amount(200, over: 1h)
  expect gauge.add_anchor(near(70.0, 8.0)) == :corrected
  expect is_close(gauge.estimate.percent, 61.124, 0.0005) and gauge.capacity() == 1000.0
}

test "close anchors never change the capacity, however much flows between them" {
  var gauge = Gauge.new(tank, near(60.0))
  for _ in 0..500 {
    gauge.add_amount(-150, over: 1h)
    expect gauge.add_anchor(near(40.0)) is :corrected | :bias_learned
    gauge.add_amount(150, over: 1h)
    expect gauge.add_anchor(near(60.0)) is :corrected | :bias_learned
  }

  expect gauge.capacity() == 1000.0
}

test "small steps add up to a wide enough span, even if it doesn't begin at the first anchor" {
  var gauge = Gauge.new(tank, near(50.0))
  for (amount, percent) in [(120, 60.0), (120, 70.0), (-180, 55.0), (-180, 40.0)] {
    gauge.add_amount(amount, over: 10m)
    expect gauge.add_anchor(near(percent)) == :corrected
  }

  gauge.add_amount(-120, over: 10m)
  expect gauge.add_anchor(near(30.0)) == :capacity_learned
  expect is_close(gauge.capacity(), 1200.0, 10.0)

  // That span has been used up.
  stir(edit gauge, 10)
  expect gauge.add_anchor(near(30.0)) == :corrected
}

test "the most telling of the far anchors is the one that's used" {
  var gauge = Gauge.new(tank, :full)
  gauge.add_amount(-200, over: 10m)
  expect gauge.add_anchor(near(65.0, 8.0)) == :corrected  // It's really at 75.
  gauge.add_amount(-600, over: 30m)
  expect gauge.add_anchor(:empty) == :capacity_learned
  expect is_close(gauge.capacity(), 800.0, 5.0)
}

test "after a vague anchor, a span is used again only by a much better one" {
  var gauge = Gauge.new(tank, :full)
  gauge.add_amount(-560, over: 10m)
  expect gauge.add_anchor(near(20.0, 12.0)) == :capacity_learned  // It's really at 30.
  stir(edit gauge, 60)
  expect gauge.add_anchor(near(20.0, 12.0)) == :corrected
  gauge.add_amount(-240, over: 10m)
  expect gauge.add_anchor(:empty) == :capacity_learned
  expect is_close(gauge.capacity(), 800.0, 2.0)
}

test "a capacity far from the nominal is learned in the end" {
  capacity = each(120, 300, 3000, 8000)
  var gauge = Gauge.new(tank, :full)
  _ = cycle(edit gauge, capacity, times: 10)
  expect is_close(gauge.capacity() / F64(capacity), 1.0, 0.01)
}

test "a capacity and a bias that are said to be known never change" {
  var gauge = Gauge.new(Settings { ..tank, capacity_error: 0.0, bias_error: 0.0 }, :full)
  _ = cycle(edit gauge, each(990, 500), times: 10)
  expect gauge.capacity() == 1000.0 and gauge.bias() == 0.0
}

test "a reading from a table teaches the capacity, and the display then catches up" {
  var battery = Gauge.new(Settings { capacity: 3000 }, :full)
  battery.add_rate(-600, over: 2h)
  expect battery.display.round() == 60.0

  points = [Point { reading: 3.4, percent: 0.0 }, Point { reading: 4.2, percent: 100.0 }]
  voltages = RestingTable.new(points, reading_error: 0.005)
  battery.add_rate(0, over: 30m)
  expect battery.add_anchor(voltages.anchor(3.8)) == :capacity_learned
  expect battery.estimate.percent.round() == 50.0 and battery.capacity().round() == 2415.0

  battery.add_rate(0, over: 4m)
  expect battery.display.round() == 56.0
}
