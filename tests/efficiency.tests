// A store that keeps only a share of what flows in.

import gauge { Efficiency, Gauge, Outcome, Settings, Total }
import ./helpers { is_close, near, tank }

const known_tank = Settings { ..tank, capacity_error: 0.0, bias_error: 0.0, flow_error: 0.0 }

expect Gauge.new(tank, none).efficiency() == 100.0
expect Efficiency.of(10.0) == 10.0 and Efficiency.of(100.0) == 100.0
expect Efficiency.of(each(9.999, 100.001, 0.0 / 0.0)) is none

test "only the efficiency's share of an inflow is stored, and the total has all of it" {
  var gauge = Gauge.new(Settings { ..known_tank, efficiency: 80.0 }, near(20.0, 1.0))
  if each(true, false) {
    gauge.add_amount(500, over: 1h)
  } else {
    for _ in 0..300 { gauge.add_rate(100, over: 1m) }
  }

  expect is_close(gauge.estimate.percent, 60.0, 0.005)
    and is_close(gauge.estimate.error, 1.0, 0.005)
  expect is_close(gauge.display, 60.0, 0.005) and is_close(gauge.contents(), 600.0, 0.005)
  expect gauge.totals.inflow == Total { units: 500 }
    and is_close(gauge.inflow_to_fill(), 500.0, 0.005)

  gauge.add_amount(-300, over: 1h)
  expect is_close(gauge.estimate.percent, 30.0, 0.005)
    and is_close(gauge.inflow_to_fill(), 875.0, 0.005)
}

test "the bias is what the sensor reports, and comes off before the efficiency" {
  var gauge =
    Gauge.new(Settings { ..known_tank, efficiency: 80.0, bias_error: 10.0 }, near(50.0, 0.1))
  gauge.add_rate(2, over: 100h)
  expect gauge.add_anchor(near(50.0, 0.1)) == :bias_learned and is_close(gauge.bias(), 2.0, 0.005)
  expect is_close(gauge.inflow_to_fill(), 625.0, 0.005)  // It leaves the bias out.
  gauge.add_amount(102, over: 1h)
  expect is_close(gauge.estimate.percent, 58.0, 0.005)
  gauge.add_amount(-98, over: 1h)
  expect is_close(gauge.estimate.percent, 48.0, 0.005)

  // It's the sign supplied that counts, and not that of the flow less the bias.
  gauge.add_rate(1, over: 10h)
  expect is_close(gauge.estimate.percent, 47.2, 0.005)
  gauge.add_rate(0, over: 10h)
  expect is_close(gauge.estimate.percent, 45.2, 0.005)
}

test "inflow that wasn't stored doesn't make full surprising" {
  (efficiency, outcome) = each((80.0, Outcome.corrected), (100.0, Outcome.surprising))
  var gauge = Gauge.new(Settings { ..tank, efficiency }, :full)
  gauge.add_amount(-500, over: 5h)
  gauge.add_amount(625, over: 5h)
  expect gauge.add_anchor(:full) == outcome
}

test "the capacity is what can be drawn out, and not what it takes to fill" {
  var gauge = Gauge.new(Settings { ..tank, efficiency: 80.0 }, :empty)
  gauge.add_amount(1000, over: 10h)
  expect gauge.add_anchor(:full) == :capacity_learned
  expect 795.0 <= gauge.capacity() <= 805.0 and gauge.efficiency() == 80.0

  expect gauge.inflow_to_fill() == 0.0
  gauge.set_level(:empty)
  expect is_close(gauge.inflow_to_fill(), gauge.capacity() / 0.8, 0.005)
}

test "a repeat goes by the raw flow" {
  (amount, outcome) = each((79, Outcome.repeated), (80, Outcome.corrected))
  var gauge = Gauge.new(Settings { ..known_tank, efficiency: 50.0 }, near(50.0, 1.0))
  _ = gauge.add_anchor(near(58.0, 8.0))
  gauge.add_amount(amount, over: 1h)
  expect gauge.add_anchor(near(58.0, 8.0)) == outcome
}

test "a pair clears its margin by the flow that was stored" {
  settings = Settings { ..tank, efficiency: 50.0 }
  var gauge = Gauge.new(settings, near(25.0, 8.0))
  gauge.add_amount(600, over: 1h)
  expect gauge.add_anchor(near(70.0, 8.0)) == :corrected
  expect is_close(gauge.estimate.percent, 64.17, 0.005) and gauge.capacity() == 1000.0

  // These two errors come to 5 points, so the edge is at 45.
  (amount, outcome) = each((900, Outcome.capacity_learned), (899, Outcome.corrected))
  gauge.set_level(near(20.0, 3.0))
  gauge.add_amount(amount, over: 1h)
  expect gauge.add_anchor(near(60.0, 4.0)) == outcome
}

test "the efficiency's error adds to the estimate's for an inflow, and not for an outflow" {
  settings = Settings { ..known_tank, efficiency: 80.0, efficiency_error: 10.0 }
  var filled = Gauge.new(settings, near(20.0, 1.0))
  filled.add_amount(500, over: 1h)
  expect is_close(filled.estimate.percent, 60.0, 0.005) and 5.0 <= filled.estimate.error <= 5.2

  filled.set_level(near(80.0, 1.0))
  var drawn = each(Gauge.new(settings, near(80.0, 1.0)), filled)
  drawn.add_amount(-500, over: 1h)
  expect is_close(drawn.estimate.percent, 30.0, 0.005) and drawn.estimate.error == 1.0
}

// It has gone from full to what should be full again, and hasn't been told so yet.
fn after_cycle(efficiency: Efficiency, drawn: Int, charged: Int) -> Gauge {
  var gauge =
    Gauge.new(Settings { ..tank, bias_error: 0.0, efficiency, efficiency_error: 10.0 }, :full)
  gauge.add_amount(-drawn, over: 1h)
  gauge.add_amount(charged, over: 1h)
  gauge
}

test "the efficiency is learned from one full to the next, and then goes into the count" {
  var gauge = after_cycle(90.0, drawn: 400, charged: 500)
  expect gauge.add_anchor(:full) == :efficiency_learned
  expect 79.0 <= gauge.efficiency() <= 82.0 and gauge.capacity() == 1000.0

  // That flow has been used up.
  expect gauge.add_anchor(:full) == :corrected

  gauge.set_level(:empty)
  gauge.add_amount(1000, over: 1h)
  expect is_close(gauge.estimate.percent, gauge.efficiency(), 0.005)
}

test "a charge that takes more than inflow_to_fill said lowers the efficiency" {
  settings = Settings { capacity: 100_000, efficiency: 90.0, efficiency_error: 10.0 }
  var battery = Gauge.new(settings, :full)
  battery.add_rate(-5000, over: 8h)
  expect battery.inflow_to_fill().round() == 44444.0
  battery.add_rate(10_000, over: 5h)
  expect battery.add_anchor(:full) == :efficiency_learned and battery.efficiency().round() == 81.0
}

test "the efficiency stops at 100 and at 10, and that isn't surprising" {
  (efficiency, drawn, charged, end) = each((95.0, 500, 450, 100.0), (15.0, 50, 1000, 10.0))
  var gauge = after_cycle(efficiency, drawn, charged)
  expect gauge.add_anchor(:full) == :efficiency_learned and gauge.efficiency() == end
}

test "stopping at 100 doesn't mislead the gauge about a store that's smaller than its label" {
  var gauge = Gauge.new(Settings { ..tank, efficiency_error: 10.0 }, :empty)
  for least in [100.0, 99.5] {
    gauge.add_amount(700, over: 5h)
    expect gauge.add_anchor(:full) == :capacity_learned and gauge.efficiency() >= least
    gauge.add_amount(-700, over: 5h)
    expect gauge.add_anchor(:empty) == :capacity_learned
  }

  expect gauge.efficiency() >= 99.5 and is_close(gauge.capacity(), 700.0, 5.0)
}

test "the efficiency isn't learned across a set level" {
  var gauge = after_cycle(90.0, drawn: 400, charged: 500)
  gauge.set_level(:full)
  expect gauge.add_anchor(:full) == :corrected and gauge.efficiency() == 90.0
}

test "drawing alone teaches the capacity, and not the efficiency" {
  var gauge = after_cycle(90.0, drawn: 800, charged: 0)
  expect gauge.add_anchor(:empty) == :capacity_learned and gauge.efficiency() == 90.0
}

test "a surprising anchor leaves the efficiency alone, and a lasting change is learned after it" {
  var gauge = after_cycle(90.0, drawn: 400, charged: 1000)
  expect gauge.add_anchor(:full) == :surprising and gauge.efficiency() == 90.0
  for outcome in [Outcome.corrected, :efficiency_learned] {
    gauge.add_amount(-400, over: 1h)
    gauge.add_amount(1000, over: 1h)
    expect gauge.add_anchor(:full) == outcome
  }

  expect is_close(gauge.efficiency(), 40.0, 0.5)
}

const roughly_known = Settings { ..tank, efficiency: 90.0, efficiency_error: 10.0 }

test "a charge and a discharge tell the efficiency from the capacity" {
  (capacity, efficiency) = (each(700, 1000, 1300), each(70, 80, 100))
  var gauge = Gauge.new(roughly_known, :empty)
  gauge.add_amount(capacity * 100 / efficiency, over: 1h)
  expect gauge.add_anchor(:full) == :capacity_learned
  gauge.add_amount(-capacity, over: 1h)
  expect gauge.add_anchor(:empty) == :capacity_learned
  expect is_close(gauge.efficiency(), F64(efficiency), 2.5)
  expect is_close(gauge.capacity(), F64(capacity), 10.0)
}

test "an idle store's bias isn't taken for inflow that wasn't stored" {
  (rate, efficiency_error) = (each(-2, 1, 2, 3), each(10.0, 20.0, 100.0))
  var gauge = Gauge.new(Settings { ..roughly_known, efficiency_error }, :full)
  gauge.add_rate(rate, over: 300h)
  expect gauge.add_anchor(:full) == :bias_learned
  expect gauge.efficiency() == 90.0 and is_close(gauge.bias(), F64(rate), 0.01)
}

test "a slow cycle's loss isn't taken for a bias" {
  var gauge = Gauge.new(Settings { ..tank, efficiency_error: 30.0 }, :full)
  gauge.add_amount(-400, over: 10h)
  gauge.add_amount(1000, over: 10h)
  expect gauge.add_anchor(:full) == :efficiency_learned
  expect is_close(gauge.efficiency(), 40.0, 1.0) and is_close(gauge.bias(), 0.0, 0.2)
}

test "endless surprises leave the gauge able to learn the efficiency" {
  var gauge = Gauge.new(roughly_known, :full)
  for i in 0..100 {
    expect gauge.add_anchor(if i % 2 == 0 { :empty } else { :full }) == :surprising
  }

  for _ in 0..10 {
    gauge.add_amount(-800, over: 5h)
    _ = gauge.add_anchor(:empty)
    gauge.add_amount(1000, over: 5h)
    _ = gauge.add_anchor(:full)

    // With no idle time, a bias would explain cycles that are all alike just as well.
    gauge.add_amount(0, over: 24h)
    _ = gauge.add_anchor(:full)
  }

  expect is_close(gauge.efficiency(), 80.0, 1.0) and is_close(gauge.capacity(), 800.0, 8.0)
}
