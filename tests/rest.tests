// A flow that's under the rest threshold is only the sensor's flicker.

import gauge { Anchor, Gauge, Level, Outcome, Settings, Threshold, Total, Totals }
import ./helpers { Run, is_close, near, stir }

// A unit is a tenth of a point.
const tank = Settings { capacity: 1000, rest_threshold: 5 }
const biased_tank = Settings { ..tank, capacity_error: 0.0, flow_error: 0.0, bias_error: 10.0 }

expect Settings { capacity: 1000 }.rest_threshold == 0
expect Threshold.of(0) == 0 and Threshold.of(-1) is none

test "a month's offset under the threshold moves nothing but the totals" {
  (rest_threshold, rate, percent) = each((5, 4, 60.0), (5, -4, 60.0), (0, 4, 100.0), (0, -4, 0.0))
  var gauge = Gauge.new(Settings { ..tank, rest_threshold }, near(60.0, 1.0))
  gauge.add_rate(rate, over: 720h)
  expect gauge.estimate.percent == percent and gauge.display == percent
  expect (gauge.estimate.error == 1.0) == (rest_threshold == 5)

  all = Total { units: 2880 }
  expect gauge.totals == if rate > 0 { Totals { inflow: all } } else { Totals { outflow: all } }
}

test "a month's flicker loses nothing to the efficiency" {
  (rest_threshold, percent) = each((5, 60.0), (0, 38.4))
  var gauge = Gauge.new(Settings { ..tank, efficiency: 85.0, rest_threshold }, near(60.0, 1.0))
  for hour in 0..720 {
    gauge.add_rate(if hour % 2 == 0 { 4 } else { -4 }, over: 1h)
  }

  expect is_close(gauge.estimate.percent, percent, 0.005)
  if rest_threshold == 5 {
    expect gauge.estimate == Level { percent: 60.0, error: 1.0 } and gauge.display == 60.0
  }
}

test "a rate that's exactly at the threshold counts in full" {
  (rate, percent) = each((5, 65.0), (-5, 55.0))
  var gauge = Gauge.new(tank, near(60.0, 1.0))
  gauge.add_rate(rate, over: 10h)
  expect is_close(gauge.estimate.percent, percent, 0.005)
}

test "an amount goes by its rate, and is never at rest over no time" {
  (amount, over, percent) = each(
    (-49, 10h, 60.0),
    (-50, 10h, 55.0),
    (1, 13m, 60.0),
    (1, 12m + 1us, 60.0),
    (1, 12m, 60.1),
    (1, 0s, 60.1),
  )

  var gauge = Gauge.new(tank, near(60.0, 1.0))
  gauge.add_amount(amount, over)
  expect is_close(gauge.estimate.percent, percent, 0.005)
}

test "the edge is exact at the largest threshold" {
  most = Int.max_value()
  (flow, percent) = each((most, 100.0), (most - 1, 60.0), (1 - most, 60.0), (-most, 0.0))
  var gauge = Gauge.new(Settings { ..tank, rest_threshold: most }, near(60.0, 1.0))
  if each(true, false) { gauge.add_rate(flow, over: 1h) } else { gauge.add_amount(flow, over: 1h) }
  expect gauge.estimate.percent == percent

  gauge.set_level(:full)
  gauge.add_rate(Int.min_value(), over: 0s)
  expect gauge.add_amount(Int.min_value(), over: 2h) fails :total_too_large
  expect gauge.add_rate(0, over: -1us) fails :negative_duration
}

test "a learned bias doesn't move the estimate at rest" {
  (rest_threshold, percent) = each((5, 90.0), (0, 70.025))
  var run = Run(Settings { ..biased_tank, rest_threshold }, :full)
  run.add_amount(-480, over: 10h)
  run.add_amount(520, over: 10h)
  expect run.add_anchor(:full) == :bias_learned and is_close(run.gauge.bias(), 2.0, 0.005)
  run.add_amount(-98, over: 1h)
  expect is_close(run.gauge.estimate.percent, 90.0, 0.005)
  run.add_rate(0, over: 100h)
  expect is_close(run.gauge.estimate.percent, percent, 0.005)
}

test "a rest between two anchors has no part in the bias" {
  (rest_threshold, bias) = each((5, 2.0), (0, 3.67))
  var run = Run(Settings { ..biased_tank, rest_threshold }, :full)
  run.add_amount(-480, over: 10h)
  run.add_rate(4, over: 100h)
  run.add_amount(520, over: 10h)
  expect run.add_anchor(:full) == :bias_learned and is_close(run.gauge.bias(), bias, 0.005)
}

test "a rest alone teaches no bias" {
  (rest_threshold, outcome, bias) =
    each((5, Outcome.corrected, 0.0), (0, Outcome.bias_learned, 2.0))
  var run = Run(Settings { ..biased_tank, rest_threshold }, near(50.0, 0.1))
  run.add_rate(2, over: 100h)
  expect run.add_anchor(near(50.0, 0.1)) == outcome and is_close(run.gauge.bias(), bias, 0.005)
}

test "a rest between two anchors has no part in the capacity" {
  (rest_threshold, capacity, tolerance) = each((5, 800.0, 5.0), (0, 1079.0, 0.5))
  var run = Run(Settings { ..tank, rest_threshold }, :full)
  run.add_amount(-400, over: 4h)
  run.add_rate(-3, over: 100h)
  run.add_amount(-400, over: 4h)
  expect run.add_anchor(:empty) == :capacity_learned
  expect is_close(run.gauge.capacity(), capacity, tolerance)
}

test "an anchor after a rest is judged by the level and the error from before it" {
  (percent, outcome) = each(
    (70.0, Outcome.corrected),
    (70.001, Outcome.surprising),
    (30.0, Outcome.corrected),
    (29.999, Outcome.surprising),
  )

  var run = Run(tank, near(50.0, 3.0))
  run.add_rate(-4, over: 720h)
  expect run.add_anchor(near(percent, 4.0)) == outcome
}

// Its display is 60, and its estimate is 5 points to one side.
fn with_gap(sign: Int) -> Run {
  var run = Run(tank, near(60.0, 8.0))
  expect run.add_anchor(near(60.0 + F64(sign * 10), 8.0)) == :corrected
  expect run.gauge.display == 60.0 and run.gauge.estimate.percent == 60.0 + F64(sign * 5)
  run
}

test "at rest, the display closes a gap at its set speed" {
  (sign, size) = (each(-1, 1), each(2, 0))
  var run = with_gap(sign)
  for closed in [3, 5] {
    run.add_rate(sign * size, over: 3m)
    expect is_close(run.gauge.display, 60.0 + F64(sign * closed), 0.005)
    expect run.gauge.estimate.percent == 60.0 + F64(sign * 5)
  }
}

// This is rule 1 in NOTES.md, which covers a flow at rest too.
test "at rest, the display waits rather than move against the flow that was supplied" {
  sign = each(-1, 1)
  var run = with_gap(sign)
  run.add_rate(-sign * 2, over: 3m)
  run.add_amount(-sign * 2, over: 1h)
  expect run.gauge.display == 60.0
  run.add_rate(sign * 2, over: 3m)
  expect is_close(run.gauge.display, 60.0 + F64(sign * 3), 0.005)
}

test "a rest's time and its raw flow both count toward ending a repeat" {
  (rate, over, outcome) = each(
    (2, 23h, Outcome.repeated),
    (2, 24h, Outcome.corrected),
    (4, 19h, Outcome.repeated),
    (4, 20h, Outcome.corrected),
  )

  var run = Run(tank, near(60.0, 8.0))
  expect run.add_anchor(near(60.0, 8.0)) == :corrected
  run.add_rate(rate, over)
  expect run.add_anchor(near(60.0, 8.0)) == outcome
}

// The display is left out, since it goes by the sign of a flow at rest.
fn expect_same_answers(a: Gauge, b: Gauge) {
  expect is_close(a.estimate.percent, b.estimate.percent, 1e-6)
  expect is_close(a.estimate.error, b.estimate.error, 1e-6)
  expect is_close(a.capacity(), b.capacity(), 1e-6) and is_close(a.bias(), b.bias(), 1e-6)
  expect is_close(a.efficiency(), b.efficiency(), 1e-6)
}

type Flicker = Int where -4 <= it <= 4

// So many hours at a rate, then so many of flicker, and then perhaps an anchor.
data Day { rate: i8, hours: u8, flicker: Flicker, idle_hours: u8, anchor: Anchor? }

test "with no bias, flicker is as a flow of 0 is with no threshold" (days: List<Day>) {
  settings = Settings { ..tank, bias_error: 0.0, efficiency: 90.0, efficiency_error: 10.0 }
  var gauge = Gauge.new(settings, :full)
  var plain = Gauge.new(Settings { ..settings, rest_threshold: 0 }, :full)
  for day in days {
    for (rate, hours) in [(Int(day.rate), day.hours), (day.flicker, day.idle_hours)] {
      gauge.add_rate(rate, over: Int(hours) * 1h)
      plain.add_rate(if rate.abs() < 5 { 0 } else { rate }, over: Int(hours) * 1h)
    }

    // So that no reading is a repeat, which goes by the raw flow.
    stir(edit gauge, 5000)
    stir(edit plain, 5000)
    if day.anchor is some(anchor) { expect gauge.add_anchor(anchor) == plain.add_anchor(anchor) }
    expect_same_answers(gauge, plain)
  }
}

test "flows that reach the threshold count just as with none" (days: List<Day>) {
  settings = Settings { ..tank, efficiency: 90.0, efficiency_error: 10.0 }
  var gauge = Gauge.new(settings, :full)
  var plain = Gauge.new(Settings { ..settings, rest_threshold: 0 }, :full)
  for day in days {
    rate = Int(day.rate) + if day.rate < 0 { -4 } else { 5 }
    gauge.add_rate(rate, over: Int(day.hours) * 1h)
    plain.add_rate(rate, over: Int(day.hours) * 1h)
    if day.anchor is some(anchor) { expect gauge.add_anchor(anchor) == plain.add_anchor(anchor) }
    expect_same_answers(gauge, plain)
    expect gauge.display == plain.display
  }
}
