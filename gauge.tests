import ./tests/helpers { is_close, near, restored, stir }

const tank = Settings { capacity: 1000 }

test "inflow and outflow are totaled apart" {
  var gauge = Gauge.new(tank, :empty)
  gauge.add_amount(70, over: 1m)
  gauge.add_amount(-30, over: 1m)
  gauge.add_rate(-5, over: 30m)
  expect gauge.totals.inflow == Total { units: 70 }
  expect gauge.totals.outflow == Total { units: 32, parts: 1_800_000_000 }
  expect gauge.totals.outflow.to_float() == 32.5
}

test "samples of far less than a unit add up with nothing lost" {
  var gauge = Gauge.new(tank, :empty)
  for _ in 0..3600 { gauge.add_rate(7, over: 1s) }
  expect gauge.totals.inflow == Total { units: 7 }
}

test "a refused flow changes nothing" {
  var gauge = Gauge.new(tank, :empty)
  gauge.add_amount(Int.max_value(), over: 1h)
  before = copy gauge
  expect gauge.add_amount(-1, over: -1us) fails :negative_duration
  expect gauge.add_rate(-1, over: -1us) fails :negative_duration
  expect gauge.add_amount(1, over: 1s) fails :total_too_large
  expect gauge.add_rate(1, over: 1h) fails :total_too_large
  expect gauge.add_amount(Int.min_value(), over: 1s) fails :total_too_large
  expect gauge == before
}

test "the estimate adds up the flow" {
  var gauge = Gauge.new(tank, :full)
  gauge.add_amount(-300, over: 1h)
  gauge.add_rate(100, over: 30m)
  expect is_close(gauge.estimate.percent, 75.0, 1e-9)
}

test "the estimate stops at each end, and leaves it when the flow turns around" {
  var gauge = Gauge.new(tank, :full)
  gauge.add_amount(-1200, over: 1h)
  expect gauge.estimate.percent == 0.0
  gauge.add_amount(100, over: 1h)
  expect is_close(gauge.estimate.percent, 10.0, 1e-9)
  gauge.add_amount(5000, over: 1h)
  gauge.add_amount(-100, over: 1h)
  expect is_close(gauge.estimate.percent, 90.0, 1e-9)
}

test "the uncertainty grows with flow, and with idle time" {
  var busy = Gauge.new(tank, :full), idle = Gauge.new(tank, :full)
  expect busy.estimate.error == 0.5

  // The capacity's error of 20%, over half of it.
  busy.add_amount(-500, over: 1m)
  expect is_close(busy.estimate.error, 10.0, 0.1)

  // The bias's error of 0.1% an hour.
  idle.add_amount(0, over: 100h)
  expect is_close(idle.estimate.error, 10.0, 0.1)
}

test "it hardly matters how often the sensor is read" {
  var often = Gauge.new(tank, :full), once = Gauge.new(tank, :full)
  for _ in 0..6000 { often.add_rate(-6, over: 1m) }
  once.add_amount(-600, over: 100h)
  expect often.totals == once.totals
  expect is_close(often.estimate.percent, once.estimate.percent, 1e-9)
  expect is_close(often.estimate.error, once.estimate.error, 0.1)
}

expect Gauge.new(tank, none).estimate == Level { percent: 50.0, error: 29.0 }

test "an anchor is weighed against the count" {
  var gauge = Gauge.new(tank, near(50.0, 3.0))
  _ = gauge.add_anchor(near(55.0, 6.0))
  expect is_close(gauge.estimate.percent, 51.0, 1e-9)
  expect is_close(gauge.contents(), 510.0, 1e-9)
}

test "full and empty set the estimate outright, and narrow its uncertainty" {
  var gauge = Gauge.new(tank, :full)
  gauge.add_amount(-900, over: 1h)
  _ = gauge.add_anchor(:empty)
  expect gauge.estimate.percent == 0.0 and is_close(gauge.estimate.error, 0.5, 1e-9)
  expect gauge.totals.outflow == Total { units: 900 }
}

test "full is as vague as end_error says, and the next reading is judged from it" {
  var gauge = Gauge.new(Settings { ..tank, end_error: 3.0 }, near(90.0))
  expect gauge.add_anchor(:full) == :corrected
  after_full = gauge.estimate
  expect gauge.add_anchor(near(100.0)) == :corrected
  expect after_full == Level { percent: 100.0, error: 3.0 }
}

test "repeating an anchor makes the gauge no surer" {
  var gauge = Gauge.new(tank, none)
  for _ in 0..1000 {
    stir(edit gauge, 10)
    expect gauge.add_anchor(near(60.0, 2.0)) == :corrected
  }

  expect is_close(gauge.estimate.percent, 60.0, 1e-9) and is_close(gauge.estimate.error, 2.0, 1e-9)
}

test "a repeated anchor makes the gauge no surer, though it teaches the bias" {
  var gauge = Gauge.new(tank, near(60.0, 2.0))
  gauge.add_amount(0, over: 28h)
  expect gauge.add_anchor(near(60.0, 2.0)) == :corrected
  gauge.add_amount(0, over: 20m)
  stir(edit gauge, 10)
  expect gauge.add_anchor(near(60.0, 2.0)) == :bias_learned
  expect is_close(gauge.estimate.error, 2.0, 1e-9)
}

test "anchors that have no error can be repeated" {
  var gauge = Gauge.new(tank, near(60.0, 0.0))
  _ = gauge.add_anchor(near(60.0, 0.0))
  expect gauge.estimate.percent == 60.0
}

test "the bias is learned from one full to the next, and then taken out of the flow" {
  var gauge = Gauge.new(tank, :full)
  for _ in 0..20 {
    // The sensor reads 2 an hour too high.
    gauge.add_rate(-30 + 2, over: 12h)
    gauge.add_rate(30 + 2, over: 12h)
    _ = gauge.add_anchor(:full)
  }

  expect is_close(gauge.bias(), 2.0, 0.05) and gauge.capacity() == 1000.0
  gauge.add_rate(-30 + 2, over: 10h)
  expect is_close(gauge.estimate.percent, 70.0, 0.05)
}

test "a reading that settles slowly at rest isn't mistaken for a bias" {
  amount = each(0, 5)  // With 5, each reading counts.
  var gauge = Gauge.new(tank, near(60.0))
  for second in 0..7200 {
    gauge.add_amount(0, over: 1s)
    stir(edit gauge, amount)
    _ = gauge.add_anchor(near(60.0 + F64(second) / 3600.0))
  }

  // Taken at its word, the reading shows a bias of 10 an hour.
  expect gauge.bias().abs() < 0.1
}

test "the capacity is learned from one run from full to empty" {
  var gauge = Gauge.new(tank, :full)
  gauge.add_amount(-800, over: 1h)
  expect gauge.add_anchor(:empty) == :capacity_learned
  expect is_close(gauge.capacity(), 800.0, 5.0)
  gauge.add_amount(400, over: 1h)
  expect is_close(gauge.estimate.percent, 50.0, 0.5)
  expect is_close(gauge.contents(), 400.0 - gauge.bias(), 1e-9)
}

test "full and empty teach at any span, however little flow was counted" {
  (settings, amount, capacity) = each(
    (tank, 800, 801.0),
    (Settings { ..tank, min_span: 100.0 }, 800, 801.0),
    (Settings { ..tank, capacity_error: 100.0 }, 300, 300.0),
    (Settings { ..tank, capacity_error: 100.0, min_span: 100.0 }, 300, 300.0),
  )

  (start, sign, end) = each((Anchor.full, -1, Anchor.empty), (Anchor.empty, 1, Anchor.full))
  var gauge = Gauge.new(settings, start)
  gauge.add_amount(sign * amount, over: 5h)
  expect gauge.add_anchor(end) == :capacity_learned and is_close(gauge.capacity(), capacity, 0.5)
}

test "vague readings of 100 and 0 aren't taken for full and empty" {
  var gauge = Gauge.new(tank, near(100.0, 20.0))
  gauge.add_amount(-500, over: 5h)
  expect gauge.add_anchor(near(0.0, 20.0)) == :corrected
}

test "the README's example gives what it says" {
  var battery = Gauge.new(Settings { capacity: 3000 }, :full)
  battery.add_rate(-600, over: 2h)
  expect battery.display.round() == 60.0

  points = [Point { reading: 3.4, percent: 0.0 }, Point { reading: 4.2, percent: 100.0 }]
  voltages = RestingTable.new(points, reading_error: 0.005)
  battery.add_rate(0, over: 30m)
  expect battery.add_anchor(voltages.anchor(3.8)) == :capacity_learned
  expect battery.estimate.percent.round() == 50.0 and battery.capacity().round() == 2415.0

  battery.add_rate(0, over: 4m)
  expect battery.display.round() == 56.0
}

test "anchors have to be min_span apart to change the capacity" {
  var short = Gauge.new(tank, :full), long = Gauge.new(tank, :full)
  short.add_amount(-480, over: 1h)
  long.add_amount(-480, over: 1h)
  expect short.add_anchor(near(60.001)) == :corrected and short.capacity() == 1000.0
  expect long.add_anchor(near(60.0)) == :capacity_learned
    and is_close(long.capacity(), 1200.0, 10.0)
}

test "readings that only their noise may have put far apart don't change the capacity" {
  var gauge = Gauge.new(tank, near(30.0, 8.0))
  gauge.add_amount(200, over: 1h)
  expect gauge.add_anchor(near(70.0, 8.0)) == :corrected
  expect is_close(gauge.estimate.percent, 61.124, 0.0005) and gauge.capacity() == 1000.0
}

test "close anchors never change the capacity, however much flows between them" {
  var gauge = Gauge.new(tank, near(60.0))
  for _ in 0..500 {
    gauge.add_amount(-150, over: 1h)
    expect gauge.add_anchor(near(40.0)) is :corrected | :bias_learned
    gauge.add_amount(150, over: 1h)
    expect gauge.add_anchor(near(60.0)) is :corrected | :bias_learned
  }

  expect gauge.capacity() == 1000.0
}

test "small steps add up to a wide enough span, even if it doesn't begin at the first anchor" {
  var gauge = Gauge.new(tank, near(50.0))
  for (amount, percent) in [(120, 60.0), (120, 70.0), (-180, 55.0), (-180, 40.0)] {
    gauge.add_amount(amount, over: 10m)
    expect gauge.add_anchor(near(percent)) == :corrected
  }

  gauge.add_amount(-120, over: 10m)
  expect gauge.add_anchor(near(30.0)) == :capacity_learned
  expect is_close(gauge.capacity(), 1200.0, 10.0)

  // That span has been used up.
  stir(edit gauge, 10)
  expect gauge.add_anchor(near(30.0)) == :corrected
}

test "the most telling of the far anchors is the one that's used" {
  var gauge = Gauge.new(tank, :full)
  gauge.add_amount(-200, over: 10m)
  expect gauge.add_anchor(near(65.0, 8.0)) == :corrected  // It's really at 75.
  gauge.add_amount(-600, over: 30m)
  expect gauge.add_anchor(:empty) == :capacity_learned
  expect is_close(gauge.capacity(), 800.0, 5.0)
}

test "an unknown start isn't an anchor" {
  var gauge = Gauge.new(tank, none)
  gauge.add_amount(100, over: 1h)
  expect gauge.add_anchor(:full) == :corrected and gauge.capacity() == 1000.0
}

test "an absurd capacity isn't believed" {
  var gauge = Gauge.new(Settings { ..tank, capacity_error: 100.0 }, :full)
  gauge.add_amount(900, over: 1h)  // The sensor is wired backward.
  expect gauge.add_anchor(:empty) == :surprising
  expect gauge.capacity() == 1000.0 and gauge.estimate.percent == 0.0
}

test "the history of anchors doesn't grow without end" {
  var gauge = Gauge.new(Settings { ..tank, min_span: 100.0 }, :empty)
  for step in 1..10_000 {
    gauge.add_amount(0, over: 1h)
    _ = gauge.add_anchor(near(F64(step) / 100.0))
  }

  expect gauge.history.marks.size == 100
}

// Empties and refills a store of this capacity, and returns what came of each anchor.
fn cycle(edit gauge: Gauge, capacity: Int, times: Int) -> List<Outcome> {
  var outcomes = List<Outcome>()
  for _ in 0..times {
    gauge.add_amount(-capacity, over: 5h)
    outcomes.push(gauge.add_anchor(:empty))
    gauge.add_amount(capacity, over: 5h)
    outcomes.push(gauge.add_anchor(:full))
  }

  outcomes
}

test "one false anchor spoils neither the capacity nor the bias" {
  var gauge = Gauge.new(tank, :full)
  _ = cycle(edit gauge, 900, times: 10)
  (capacity, bias) = (gauge.capacity(), gauge.bias())

  gauge.add_amount(-450, over: 2h)
  expect gauge.add_anchor(:empty) == :surprising
  expect gauge.estimate.percent == 0.0
  gauge.add_amount(450, over: 2h)
  expect gauge.add_anchor(:full) == :surprising
  expect gauge.capacity() == capacity and gauge.bias() == bias
}

test "a false anchor isn't learned from when the next one is believed" {
  var gauge = Gauge.new(tank, :full)
  _ = cycle(edit gauge, 900, times: 10)
  (capacity, bias) = (gauge.capacity(), gauge.bias())

  gauge.add_amount(-450, over: 2h)
  expect gauge.add_anchor(near(30.0)) == :surprising  // It's really at 50.
  gauge.add_amount(450, over: 2h)
  _ = gauge.add_anchor(:full)
  expect gauge.capacity() == capacity and gauge.bias() == bias
}

test "a store that's suddenly smaller is believed the second time that it's emptied" {
  var gauge = Gauge.new(tank, :full)
  _ = cycle(edit gauge, 1000, times: 10)
  expect cycle(edit gauge, 700, times: 1) == [:surprising, :corrected]
  gauge.add_amount(-700, over: 5h)
  expect gauge.add_anchor(:empty) == :capacity_learned
  expect is_close(gauge.capacity(), 700.0, 5.0)
}

test "a capacity far from the nominal is learned in the end" {
  capacity = each(120, 300, 3000, 8000)
  var gauge = Gauge.new(tank, :full)
  _ = cycle(edit gauge, capacity, times: 10)
  expect is_close(gauge.capacity() / F64(capacity), 1.0, 0.01)
}

test "a bias far past its setting is learned in the end" {
  var gauge = Gauge.new(tank, :full)
  for _ in 0..10 {
    gauge.add_rate(20, over: 10h)
    _ = gauge.add_anchor(:full)
  }

  expect is_close(gauge.bias(), 20.0, 0.2)
}

test "a capacity and a bias that are said to be known never change" {
  var gauge = Gauge.new(Settings { ..tank, capacity_error: 0.0, bias_error: 0.0 }, :full)
  _ = cycle(edit gauge, each(990, 500), times: 10)
  expect gauge.capacity() == 1000.0 and gauge.bias() == 0.0
}

test "endless surprises leave the gauge able to learn" {
  var gauge = Gauge.new(tank, :full)
  for _ in 0..2000 {
    expect gauge.add_anchor(:empty) == :surprising
    expect gauge.add_anchor(:full) == :surprising
  }

  _ = cycle(edit gauge, 800, times: 2)
  expect is_close(gauge.capacity(), 800.0, 5.0)
}

test "the bias is learned though anchors are frequent" {
  var gauge = Gauge.new(tank, near(60.0))
  for _ in 0..10 * 24 * 6 {
    gauge.add_rate(2, over: 10m)
    expect gauge.add_anchor(near(60.0)) != :surprising
  }

  expect is_close(gauge.bias(), 2.0, 0.05)
}

test "vague anchors between good ones don't keep the bias from being learned" {
  var gauge = Gauge.new(tank, near(90.0, 25.0))
  for _ in 0..10 {
    gauge.add_rate(10 + 2, over: 10h)
    _ = gauge.add_anchor(:full)
    gauge.add_rate(-10 + 2, over: 10h)
    _ = gauge.add_anchor(near(90.0, 25.0))
  }

  expect is_close(gauge.bias(), 2.0, 0.05)
}

// A gauge whose display shows one level, just after an anchor has put the estimate at another.
fn corrected_gauge(shown: Percent, estimate: Percent, settings: Settings = tank) -> Gauge {
  var gauge = Gauge.new(settings, near(shown, 0.0))
  _ = gauge.add_anchor(near(estimate, 0.0))
  expect gauge.display == shown and gauge.estimate.percent == estimate
  gauge
}

test "with nothing to correct, the display is the estimate" {
  var gauge = Gauge.new(tank, :full)
  for amount in [-300, -1, 0, 77, -2000, 5, 2000] {
    gauge.add_amount(amount, over: 1s)
    expect gauge.display == gauge.estimate.percent
  }
}

test "at rest, the display absorbs a correction at its own speed" {
  var gauge = corrected_gauge(50.0, each(40.0, 60.0))
  gauge.add_amount(0, over: 3m)
  expect is_close((gauge.display - 50.0).abs(), 3.0, 1e-9)
  expect is_close((gauge.display - gauge.estimate.percent).abs(), 7.0, 1e-9)
  gauge.add_amount(0, over: 8m)
  expect gauge.display == gauge.estimate.percent
}

test "with a speed of 0, the display moves only as the estimate does" {
  var gauge = corrected_gauge(50.0, 40.0, Settings { ..tank, display_speed: 0.0 })
  gauge.add_amount(0, over: 10h)
  expect gauge.display == 50.0
}

test "a display that's behind catches up at twice the flow's speed" {
  sign = each(-1, 1)
  var gauge = corrected_gauge(50.0, 50.0 + F64(sign * 10))
  gauge.add_amount(sign * 40, over: 0s)
  expect is_close(gauge.display, 50.0 + F64(sign * 8), 1e-9)
  gauge.add_amount(sign * 70, over: 0s)
  expect gauge.display == gauge.estimate.percent
}

test "a display that's ahead keeps moving, and is caught before the end" {
  sign = each(-1, 1)
  var gauge = corrected_gauge(50.0 + F64(sign * 30), 50.0)
  for _ in 0..45 {
    before = gauge.display
    gauge.add_amount(sign * 10, over: 1h)
    expect (gauge.display - before) * F64(sign) > 0.1
  }

  expect gauge.display == gauge.estimate.percent
}

test "the display waits when the bias outweighs a trickle the other way" {
  var gauge = Gauge.new(tank, near(50.0))
  gauge.add_rate(2, over: 100h)
  expect gauge.add_anchor(near(50.0)) == :bias_learned
  gauge.add_amount(0, over: 1h)
  (shown, estimate) = (gauge.display, gauge.estimate.percent)
  gauge.add_rate(1, over: 10h)
  expect gauge.estimate.percent < estimate - 0.5 and gauge.display == shown
}

test "a refill that the sensor can't see is shown at once, and isn't learned from" {
  var softener = Gauge.new(tank, :full)
  for _ in 0..5 {
    softener.add_amount(-600, over: 24h)
    softener.set_level(:full)
    expect softener.display == 100.0 and softener.estimate == Level { percent: 100.0, error: 0.5 }
  }

  expect softener.capacity() == 1000.0 and softener.bias() == 0.0
  expect softener.totals == Totals { outflow: Total { units: 3000 } }

  // It still starts a span.
  softener.add_amount(-800, over: 24h)
  expect softener.add_anchor(:empty) == :capacity_learned
  expect is_close(softener.capacity(), 800.0, 10.0)
}

test "after a vague anchor, a span is used again only by a much better one" {
  var gauge = Gauge.new(tank, :full)
  gauge.add_amount(-560, over: 10m)
  expect gauge.add_anchor(near(20.0, 12.0)) == :capacity_learned  // It's really at 30.
  stir(edit gauge, 60)
  expect gauge.add_anchor(near(20.0, 12.0)) == :corrected
  gauge.add_amount(-240, over: 10m)
  expect gauge.add_anchor(:empty) == :capacity_learned
  expect is_close(gauge.capacity(), 800.0, 2.0)
}

test "a reading that agrees leaves the estimate alone, though the count ran past full" {
  var gauge = Gauge.new(Settings { capacity: 3000 }, :full)
  gauge.add_rate(3, over: 168h)
  gauge.add_amount(-900, over: 1h)
  expect is_close(gauge.estimate.percent, 70.0, 1e-9)

  expect gauge.add_anchor(near(70.0, 15.0)) == :bias_learned
  expect is_close(gauge.estimate.percent, 70.0, 1e-9) and 1.0 <= gauge.bias() <= 3.0

  gauge.add_amount(0, over: 1h)
  expect 69.8 <= gauge.estimate.percent <= 70.0 and 69.8 <= gauge.display <= 70.0
}

test "a lower reading lowers the estimate, though the count ran past full" {
  var gauge = Gauge.new(tank, none)
  gauge.add_amount(850, over: 5h)
  gauge.add_amount(-300, over: 1h)
  expect is_close(gauge.estimate.percent, 70.0, 1e-9) and is_close(gauge.estimate.error, 33.6, 0.1)
  _ = gauge.add_anchor(near(60.0, 25.0))
  expect 62.0 <= gauge.estimate.percent <= 65.0
}

test "a reading isn't overshot after the count ran past empty, and that flow is learned from" {
  var gauge = Gauge.new(tank, :full)
  gauge.add_amount(-1200, over: 5h)
  gauge.add_amount(120, over: 1h)
  expect is_close(gauge.estimate.percent, 12.0, 1e-9)
  expect gauge.add_anchor(near(10.0, 15.0)) == :capacity_learned
  expect 10.0 <= gauge.estimate.percent <= 11.0 and 1100.0 <= gauge.capacity() <= 1250.0
}

test "a restored gauge weighs a reading against its estimate, and again if it counts" {
  var saved = Gauge.new(tank, near(50.0))
  saved.add_amount(700, over: 1h)
  saved.add_amount(-200, over: 1h)
  var gauge = restored(bytes.encode(saved))
  expect is_close(gauge.estimate.percent, 80.0, 1e-9)
  for _ in 0..2 {
    expect gauge.add_anchor(near(80.0, 10.0)) != :repeated
    expect is_close(gauge.estimate.percent, 80.0, 1e-9)
    stir(edit gauge, 60)
  }
}

test "a reading that agrees leaves the estimate alone, though it teaches the capacity" {
  var gauge = Gauge.new(tank, :full)
  gauge.add_amount(-200, over: 1h)
  expect gauge.add_anchor(near(70.0)) == :corrected
  gauge.add_amount(-300, over: 1h)
  before = gauge.estimate.percent
  expect gauge.add_anchor(near(before, 5.0)) == :capacity_learned
  expect gauge.estimate.percent == before
}

test "the capacity is learned from flow that was counted while the estimate stood at 0" {
  var gauge = Gauge.new(tank, :full)
  gauge.add_amount(-1200, over: 5h)
  _ = gauge.add_anchor(:empty)
  expect gauge.estimate.percent == 0.0 and 1195.0 <= gauge.capacity() <= 1205.0
}

test "the bias is learned from flow that was counted while the estimate stood at 100" {
  var gauge = Gauge.new(Settings { capacity: 3000 }, :full)
  gauge.add_rate(3, over: 168h)
  _ = gauge.add_anchor(:full)
  expect gauge.estimate.percent == 100.0
  expect 2.95 <= gauge.bias() <= 3.0 and gauge.capacity() == 3000.0
}

test "a vague reading doesn't make the gauge sure, after a round trip that touched an end" {
  var gauge = Gauge.new(tank, near(50.0))
  gauge.add_amount(700, over: 1h)
  gauge.add_amount(-700, over: 1h)
  expect is_close(gauge.estimate.percent, 30.0, 1e-9) and is_close(gauge.estimate.error, 14.0, 0.1)

  // The flow cancels out, but the estimate still lacks the 20 points that were counted past full.
  _ = gauge.add_anchor(near(30.0, 25.0))
  expect is_close(gauge.estimate.percent, 30.0, 1e-9) and is_close(gauge.estimate.error, 14.0, 0.1)
  expect gauge.add_anchor(near(50.0)) == :corrected and is_close(gauge.estimate.percent, 50.0, 0.2)
}

test "after a reading, the next is judged from the new estimate, and not from an old overshoot" {
  var gauge = Gauge.new(tank, near(50.0))
  gauge.add_amount(700, over: 1h)
  gauge.add_amount(-500, over: 1h)
  expect gauge.add_anchor(near(50.0, 4.0)) == :corrected
  expect gauge.add_anchor(near(42.0)) == :corrected
}
