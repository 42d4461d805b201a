// How an anchor or a set level corrects the estimate and its error.

import bytes
import gauge { Gauge, Level, Settings, Total, Totals }
import ./helpers { is_close, near, restored, stir, tank }

expect Gauge.new(tank, none).estimate == Level { percent: 50.0, error: 29.0 }

test "an unknown start isn't an anchor" {
  var gauge = Gauge.new(tank, none)
  gauge.add_amount(100, over: 1h)
  expect gauge.add_anchor(:full) == :corrected and gauge.capacity() == 1000.0
}

test "an anchor is weighed against the count" {
  var gauge = Gauge.new(tank, near(50.0, 3.0))
  _ = gauge.add_anchor(near(55.0, 6.0))
  expect is_close(gauge.estimate.percent, 51.0, 1e-9)
  expect is_close(gauge.contents(), 510.0, 1e-9)
}

test "full and empty set the estimate outright, and narrow its uncertainty" {
  var gauge = Gauge.new(tank, :full)
  gauge.add_amount(-900, over: 1h)
  _ = gauge.add_anchor(:empty)
  expect gauge.estimate.percent == 0.0 and is_close(gauge.estimate.error, 0.5, 1e-9)
  expect gauge.totals.outflow == Total { units: 900 }
}

test "full is as vague as end_error says, and the next reading is judged from it" {
  var gauge = Gauge.new(Settings { ..tank, end_error: 3.0 }, near(90.0))
  expect gauge.add_anchor(:full) == :corrected
  after_full = gauge.estimate
  expect gauge.add_anchor(near(100.0)) == :corrected
  expect after_full == Level { percent: 100.0, error: 3.0 }
}

test "repeating an anchor makes the gauge no surer" {
  var gauge = Gauge.new(tank, none)
  for _ in 0..1000 {
    stir(edit gauge, 10)
    expect gauge.add_anchor(near(60.0, 2.0)) == :corrected
  }

  expect is_close(gauge.estimate.percent, 60.0, 1e-9) and is_close(gauge.estimate.error, 2.0, 1e-9)
}

test "a repeated anchor makes the gauge no surer, though it teaches the bias" {
  var gauge = Gauge.new(tank, near(60.0, 2.0))
  gauge.add_amount(0, over: 28h)
  expect gauge.add_anchor(near(60.0, 2.0)) == :corrected
  gauge.add_amount(0, over: 20m)
  stir(edit gauge, 10)
  expect gauge.add_anchor(near(60.0, 2.0)) == :bias_learned
  expect is_close(gauge.estimate.error, 2.0, 1e-9)
}

test "anchors that have no error can be repeated" {
  var gauge = Gauge.new(tank, near(60.0, 0.0))
  _ = gauge.add_anchor(near(60.0, 0.0))
  expect gauge.estimate.percent == 60.0
}

test "a reading that agrees leaves the estimate alone, though it teaches the capacity" {
  var gauge = Gauge.new(tank, :full)
  gauge.add_amount(-200, over: 1h)
  expect gauge.add_anchor(near(70.0)) == :corrected
  gauge.add_amount(-300, over: 1h)
  before = gauge.estimate.percent
  expect gauge.add_anchor(near(before, 5.0)) == :capacity_learned
  expect gauge.estimate.percent == before
}

test "a reading that agrees leaves the estimate alone, though the count ran past full" {
  var gauge = Gauge.new(Settings { capacity: 3000 }, :full)
  gauge.add_rate(3, over: 168h)
  gauge.add_amount(-900, over: 1h)
  expect is_close(gauge.estimate.percent, 70.0, 1e-9)

  expect gauge.add_anchor(near(70.0, 15.0)) == :bias_learned
  expect is_close(gauge.estimate.percent, 70.0, 1e-9) and 1.0 <= gauge.bias() <= 3.0

  gauge.add_amount(0, over: 1h)
  expect 69.8 <= gauge.estimate.percent <= 70.0 and 69.8 <= gauge.display <= 70.0
}

test "a lower reading lowers the estimate, though the count ran past full" {
  var gauge = Gauge.new(tank, none)
  gauge.add_amount(850, over: 5h)
  gauge.add_amount(-300, over: 1h)
  expect is_close(gauge.estimate.percent, 70.0, 1e-9) and is_close(gauge.estimate.error, 33.6, 0.1)
  _ = gauge.add_anchor(near(60.0, 25.0))
  expect 62.0 <= gauge.estimate.percent <= 65.0
}

test "a reading isn't overshot after the count ran past empty, and that flow is learned from" {
  var gauge = Gauge.new(tank, :full)
  gauge.add_amount(-1200, over: 5h)
  gauge.add_amount(120, over: 1h)
  expect is_close(gauge.estimate.percent, 12.0, 1e-9)
  expect gauge.add_anchor(near(10.0, 15.0)) == :capacity_learned
  expect 10.0 <= gauge.estimate.percent <= 11.0 and 1100.0 <= gauge.capacity() <= 1250.0
}

test "a restored gauge weighs a reading against its estimate, and again if it counts" {
  var saved = Gauge.new(tank, near(50.0))
  saved.add_amount(700, over: 1h)
  saved.add_amount(-200, over: 1h)
  var gauge = restored(bytes.encode(saved))
  expect is_close(gauge.estimate.percent, 80.0, 1e-9)
  for _ in 0..2 {
    expect gauge.add_anchor(near(80.0, 10.0)) != :repeated
    expect is_close(gauge.estimate.percent, 80.0, 1e-9)
    stir(edit gauge, 60)
  }
}

test "a vague reading doesn't make the gauge sure, after a round trip that touched an end" {
  var gauge = Gauge.new(tank, near(50.0))
  gauge.add_amount(700, over: 1h)
  gauge.add_amount(-700, over: 1h)
  expect is_close(gauge.estimate.percent, 30.0, 1e-9) and is_close(gauge.estimate.error, 14.0, 0.1)

  // The flow cancels out, but the estimate still lacks the 20 points that were counted past full.
  _ = gauge.add_anchor(near(30.0, 25.0))
  expect is_close(gauge.estimate.percent, 30.0, 1e-9) and is_close(gauge.estimate.error, 14.0, 0.1)
  expect gauge.add_anchor(near(50.0)) == :corrected and is_close(gauge.estimate.percent, 50.0, 0.2)
}

test "after a reading, the next is judged from the new estimate, and not from an old overshoot" {
  var gauge = Gauge.new(tank, near(50.0))
  gauge.add_amount(700, over: 1h)
  gauge.add_amount(-500, over: 1h)
  expect gauge.add_anchor(near(50.0, 4.0)) == :corrected
  expect gauge.add_anchor(near(42.0)) == :corrected
}

test "a refill that the sensor can't see is shown at once, and isn't learned from" {
  var softener = Gauge.new(tank, :full)
  for _ in 0..5 {
    softener.add_amount(-600, over: 24h)
    softener.set_level(:full)
    expect softener.display == 100.0 and softener.estimate == Level { percent: 100.0, error: 0.5 }
  }

  expect softener.capacity() == 1000.0 and softener.bias() == 0.0
  expect softener.totals == Totals { outflow: Total { units: 3000 } }

  // It still starts a span.
  softener.add_amount(-800, over: 24h)
  expect softener.add_anchor(:empty) == :capacity_learned
  expect is_close(softener.capacity(), 800.0, 10.0)
}
