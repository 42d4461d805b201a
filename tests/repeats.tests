// A reading that's given again, before anything much has changed, counts only once.

import bytes
import gauge { Anchor, Gauge, Level, Settings, Total }
import ./helpers { Run, is_close, near, restored }

// A unit is a tenth of a point, and the flow is known exactly.
const known_tank = Settings {
  capacity: 1000,
  capacity_error: 0.0,
  bias_error: 0.0,
  flow_error: 0.0,
}

test "polling one reading all night leaves the estimate where the first put it" {
  var gauge = Gauge.new(known_tank, near(50.0, 1.0))
  for minute in 0..480 {
    gauge.add_amount(0, over: 1m)
    expect gauge.add_anchor(near(58.0, 8.0)) == if minute == 0 { :corrected } else { :repeated }
  }

  expect is_close(gauge.estimate.percent, 50.123, 0.0005) and gauge.estimate.error == 1.0
  expect gauge.add_anchor(near(50.0, 1.0)) == :corrected
  expect is_close(gauge.estimate.percent, 50.062, 0.0005)
}

fn after_one_reading() -> Gauge {
  var gauge = Gauge.new(known_tank, near(50.0, 1.0))
  expect gauge.add_anchor(near(58.0, 8.0)) == :corrected
  gauge
}

fn expect_repeat(gauge: Gauge, anchor: Anchor) {
  var tried = copy gauge
  expect tried.add_anchor(anchor) == :repeated and tried == gauge
}

fn expect_counted(gauge: Gauge, anchor: Anchor, estimate: F64) {
  var tried = copy gauge
  expect tried.add_anchor(anchor) == :corrected
    and is_close(tried.estimate.percent, estimate, 0.0005)
}

test "a reading counts again after 24 hours, however they were sampled" {
  var gauge = after_one_reading()
  step = each(23h + 59m, 1m, 1s)
  for _ in 0..(23h + 59m) / step { gauge.add_amount(0, over: step) }
  expect_repeat(gauge, near(58.0, 8.0))
  gauge.add_amount(0, over: 1m)
  expect_counted(gauge, near(58.0, 8.0), 50.244)
}

test "a reading counts again once the flow both ways comes to its error" {
  var gauge = after_one_reading()
  gauge.add_amount(40, over: 1h)
  var less = copy gauge
  less.add_amount(-39, over: 1h)
  expect_repeat(less, near(58.0, 8.0))
  gauge.add_amount(-40, over: 1h)
  expect_counted(gauge, near(58.0, 8.0), 50.244)
}

test "the flow that makes a reading count again is in points of the learned capacity" {
  var gauge = Gauge.new(Settings { ..known_tank, capacity_error: 100.0, end_error: 0.0 }, :full)
  gauge.add_amount(-500, over: 1h)
  expect gauge.add_anchor(:empty) == :capacity_learned and is_close(gauge.capacity(), 500.0, 0.0005)
  expect gauge.add_anchor(near(0.0, 8.0)) == :corrected
  gauge.add_amount(39, over: 1h)
  expect_repeat(gauge, near(8.0, 8.0))
  gauge.add_amount(2, over: 1h)
  expect gauge.add_anchor(near(8.0, 8.0)) == :corrected
}

test "a reading counts if it has under half the last one's error" {
  expect_repeat(after_one_reading(), near(58.0, 4.0))
  expect_counted(after_one_reading(), near(58.0, 3.9), 50.609)
}

test "a reading counts if it's over four of its errors from the last" {
  expect_repeat(after_one_reading(), near(26.0, 8.0))
  expect_counted(after_one_reading(), near(25.9, 8.0), 49.75)
}

test "a reading counts after full, empty, a set level or the start" {
  var ended = after_one_reading(), set = after_one_reading()
  _ = ended.add_anchor(each(Anchor.full, Anchor.empty))
  expect ended.add_anchor(near(58.0, 8.0)) == :surprising
  set.set_level(near(58.0, 8.0))
  expect_counted(set, near(58.0, 8.0), 58.0)
  expect_counted(Gauge.new(known_tank, near(58.0, 8.0)), near(58.0, 8.0), 58.0)
}

test "saving and restoring makes no difference to what's a repeat" {
  var gauge = Gauge.new(Settings { capacity: 1000 }, near(50.0, 1.0))
  for minute in 0..480 {
    gauge.add_rate(1, over: 1m)
    expect gauge.add_anchor(near(58.0, 8.0)) == if minute == 0 { :corrected } else { :repeated }
    gauge = restored(bytes.encode(gauge))
  }

  expect is_close(gauge.estimate.percent, 50.923, 0.0005)
    and gauge.totals.inflow == Total { units: 8 }
}

test "a surprising reading counts, and its repeat isn't surprising" {
  var run = Run(Settings { capacity: 1000 }, :full)
  run.add_amount(-100, over: 1h)
  expect run.add_anchor(near(5.0, 2.0)) == :surprising and run.gauge.estimate.percent == 5.0
  expect_repeat(run.gauge, near(5.0, 2.0))
  expect run.add_anchor(near(88.0, 2.0)) == :surprising and run.gauge.estimate.percent == 88.0
}

test "a follow-up corrects the estimate, and is paired with no anchor before it or after" {
  var gauge = Gauge.new(Settings { capacity: 1000 }, near(85.0, 8.0))
  gauge.add_amount(-550, over: 1h)
  expect gauge.add_anchor(near(55.0, 8.0)) == :corrected
  before = gauge.estimate.percent
  expect gauge.add_anchor(near(20.0, 8.0)) == :corrected and gauge.estimate.percent < before - 5.0

  gauge.add_amount(550, over: 1h)
  expect gauge.add_anchor(near(85.0, 8.0)) == :corrected and gauge.capacity() == 1000.0
}

test "follow-ups don't keep a series from ending after 24 hours" {
  var gauge = Gauge.new(Settings { ..known_tank, bias_error: 10.0 }, near(50.0, 2.0))
  for hour in 0..=24 {
    outcome = gauge.add_anchor(near(if hour % 2 == 0 { 54.1 } else { 45.9 }, 2.0))
    expect outcome == if hour == 24 { :bias_learned } else { :corrected }
    gauge.add_amount(0, over: 1h)
  }
}

// The numbers are few and whole, so that calls often land on the rule's edges.
type Few = Int where 0 <= it <= 4

type Call =
  | flow(Few, Few)     // From 2 points out to 2 in, over so many times 6 hours.
  | reading(Few, Few)  // At so many times 8 points, with an error of so many times 2.
  | full
  | set_level
  | restart

test "repeats are just those that the rule in NOTES.md gives" (calls: [Call; 40]) {
  var gauge = Gauge.new(known_tank, none), last: Level? = none, hours = 0, points = 0
  for call in calls {
    match call {
      :flow(size, time) => {
        gauge.add_amount((size - 2) * 10, over: time * 6h)
        hours += time * 6
        points += (size - 2).abs()
      }
      :reading(level, error) => {
        seen = Level { percent: F64(level * 8), error: max(F64(error * 2), 0.001) }
        is_same_series = last is some(earlier)
          and hours < 24
          and F64(points) < seen.error
          and seen.error >= earlier.error / 2.0

        is_repeat = is_same_series
          and last is some(earlier)
          and (seen.percent - earlier.percent).abs() <= 4.0 * seen.error

        expect (gauge.add_anchor(near(seen.percent, F64(error * 2))) == :repeated) == is_repeat
        if not is_repeat { last = seen }
        if not is_same_series {
          hours = 0
          points = 0
        }
      }
      :full => {
        expect gauge.add_anchor(:full) != :repeated
        last = none
      }
      :set_level => {
        gauge.set_level(near(16.0, 4.0))
        last = none
      }
      :restart => gauge = restored(bytes.encode(gauge))
    }
  }
}
