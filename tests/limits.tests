// Limits that README.md gives. Each test pins what the gauge does today, and most try the README's
// advice too. A change that lifts a limit should change its test, and the README with it.

import gauge { Gauge, Level, Outcome, Settings }
import ./helpers { cycle, is_close, is_relatively_close, near, tank }

const large = Settings { capacity: 100_000 }

test "idle time that's given as 0 counts against a learned bias, unless it's at rest" {
  (rest_threshold, display) = each((0, 28.4), (1, 100.0))
  var gauge = Gauge.new(Settings { ..tank, rest_threshold }, :full)
  gauge.add_rate(1, over: 100h)
  expect gauge.add_anchor(:full) == :bias_learned
  gauge.add_rate(0, over: 720h)
  expect is_close(gauge.display, display, 0.05)
}

test "an idle store's flicker can teach the efficiency, unless it's at rest" {
  (rest_threshold, outcome, efficiency, bias) =
    each((0, Outcome.efficiency_learned, 84.8, 41.6), (151, Outcome.corrected, 85.0, 0.0))
  settings = Settings { ..large, efficiency: 85.0, efficiency_error: 10.0, rest_threshold }
  var gauge = Gauge.new(settings, :full)
  for hour in 0..168 {
    gauge.add_rate(if hour % 2 == 0 { 150 } else { -50 }, over: 1h)
  }

  expect gauge.add_anchor(:full) == outcome
  expect is_close(gauge.efficiency(), efficiency, 0.05) and is_close(gauge.bias(), bias, 0.05)
}

test "a reading just after a full takes its place, and wastes a run to empty" {
  (has_reading, outcome, capacity) =
    each((true, Outcome.corrected, 1000.0), (false, Outcome.capacity_learned, 702.0))
  var gauge = Gauge.new(tank, :full)
  if has_reading { _ = gauge.add_anchor(near(100.0, 30.0)) }
  gauge.add_amount(-700, over: 5h)
  expect gauge.add_anchor(:empty) == outcome and gauge.capacity().round() == capacity
}

test "a vague reading between fulls slows the learning of the bias" {
  (has_readings, bias) = each((true, 28.7), (false, 99.4))
  var gauge = Gauge.new(large, :full)
  for _ in 0..30 {
    gauge.add_rate(-9900, over: 8h)
    gauge.add_rate(100, over: 8h)
    if has_readings { _ = gauge.add_anchor(near(20.0, 15.0)) }
    gauge.add_rate(10_100, over: 8h)
    _ = gauge.add_anchor(:full)
  }

  expect is_close(gauge.bias(), bias, 0.05)
}

// It has stood full for 180 days, with a sensor whose bias is 200.
fn after_storage() -> Gauge {
  var gauge = Gauge.new(large, :full)
  gauge.add_rate(200, over: 180 * 24h)
  gauge
}

test "long storage misleads the first run to empty, until the next full" {
  var gauge = after_storage()
  gauge.add_rate(-9800, over: 10h)
  expect gauge.add_anchor(:empty) == :capacity_learned
  expect gauge.capacity().round() == 110_820.0 and is_close(gauge.bias(), 202.5, 0.05)
  gauge.add_rate(10_200, over: 10h)
  expect is_close(gauge.display, 90.2, 0.05)

  _ = gauge.add_anchor(:full)
  expect is_relatively_close(gauge.capacity(), 100_000.0, 0.01)
}

test "an anchor at the end of long storage keeps it from misleading a run to empty" {
  var gauge = after_storage()
  _ = gauge.add_anchor(:full)
  gauge.add_rate(-9800, over: 10h)
  expect gauge.add_anchor(:empty) == :capacity_learned
  expect is_relatively_close(gauge.capacity(), 100_000.0, 0.01)
}

test "months of polling drag a parked store toward the reading" {
  (is_polled, estimate, outcome) =
    each((true, 57.7, Outcome.surprising), (false, 50.0, Outcome.corrected))
  var gauge = Gauge.new(Settings { ..tank, rest_threshold: 5 }, near(50.0, 1.0))
  for hour in 0..180 * 24 {
    gauge.add_rate(if hour % 2 == 0 { 4 } else { -4 }, over: 1h)
    if is_polled { _ = gauge.add_anchor(near(58.0, 8.0)) }
  }

  expect is_close(gauge.estimate.percent, estimate, 0.05) and gauge.estimate.error == 1.0
  expect gauge.add_anchor(near(50.0, 1.0)) == outcome
}

// The store holds 1200, and loses nothing.
const far_off = Settings { capacity: 10_000, efficiency: 70.0, efficiency_error: 10.0 }

test "a store that's far from all its settings may never be learned" {
  var gauge = Gauge.new(far_off, :full)
  outcomes = cycle(edit gauge, 1200, times: 100, over: 2h)
  expect outcomes.last_items(2) == [:corrected, :surprising] and gauge.capacity() == 10_000.0
}

test "a nearer guess at the capacity or the efficiency lets a far store be learned" {
  settings = each(Settings { ..far_off, capacity: 2000 }, Settings { ..far_off, efficiency: 100.0 })
  var gauge = Gauge.new(settings, :full)
  _ = cycle(edit gauge, 1200, times: 100, over: 2h)
  expect is_relatively_close(gauge.capacity(), 1200.0, 0.02)
}

test "a charger that floats at full is taken for a bias, unless the level is set" {
  (sets_level, bias, display) = each((false, 2.0, 52.0), (true, 0.0, 100.0))
  var gauge = Gauge.new(tank, :full)
  for _ in 0..30 * 24 {
    gauge.add_rate(2, over: 1h)
    if sets_level { gauge.set_level(:full) } else { _ = gauge.add_anchor(:full) }
  }

  gauge.add_rate(0, over: 10 * 24h)
  expect is_close(gauge.bias(), bias, 0.05) and gauge.display.round() == display
}

test "a store that's only ever anchored at full never learns its capacity" {
  var gauge = Gauge.new(tank, :full)
  for _ in 0..100 {
    gauge.add_amount(-400, over: 5h)  // That's all that it holds.
    gauge.add_amount(400, over: 5h)
    _ = gauge.add_anchor(:full)
  }

  expect gauge.capacity() == 1000.0
  expect cycle(edit gauge, 400, times: 2)[0] == :surprising
  expect is_relatively_close(gauge.capacity(), 400.0, 0.02)
}

test "with an offset, the threshold hides a drain of nearly twice its size" {
  (offset, drain) = (4, 8)
  var gauge = Gauge.new(Settings { ..tank, rest_threshold: 5 }, near(60.0, 1.0))
  gauge.add_rate(offset - drain, over: 70h)
  expect gauge.estimate == Level { percent: 60.0, error: 1.0 }
}
