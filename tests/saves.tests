// Gauges that earlier versions saved, oldest first. Each has to open, and carry on.

import gauge { Gauge, Level, Settings, Total }
import ./helpers { is_close, near, restored, tank }

// It started at 50, give or take 1, and then counted 700 in and 200 out.
const saved_by_first_version: [u8] = embed "saves/by_first_version.bin"

test "a gauge that the first version saved carries on from its estimate" {
  var gauge = restored(saved_by_first_version)
  expect is_close(gauge.estimate.percent, 80.0, 1e-9)
  _ = gauge.add_anchor(near(80.0, 10.0))
  expect is_close(gauge.estimate.percent, 80.0, 1e-9)
}

// Saved before errors had a limit. It learned from 800 out between full and empty, and then counted
// 2^62 in.
const saved_with_huge_error: [u8] = embed "saves/with_huge_error.bin"

test "a gauge that was saved with an error past the limit carries on" {
  var gauge = restored(saved_with_huge_error)
  expect gauge.totals.inflow.units == 1 << 62 and is_close(gauge.capacity(), 800.0, 5.0)
  expect gauge.estimate == Level { percent: 100.0, error: 100.0 }

  _ = gauge.add_anchor(:full)
  gauge.add_amount(-80, over: 1m)
  expect is_close(gauge.estimate.percent, 90.0, 0.1)
}

// Saved by the last version that knew nothing of repeats. It started at 50±1, and then read 58±8.
const saved_after_reading: [u8] = embed "saves/after_reading.bin"

test "the next reading counts in a gauge that was saved before there were repeats" {
  var gauge = restored(saved_after_reading)
  expect gauge.add_anchor(near(58.0, 8.0)) == :corrected
  expect is_close(gauge.estimate.percent, 50.244, 0.0005)
  before = copy gauge
  expect gauge.add_anchor(near(58.0, 8.0)) == :repeated and gauge == before
}

// Saved by the last version that stored all of the inflow, with inflow since two of its anchors.
const saved_before_efficiency: [u8] = embed "saves/before_efficiency.bin"

// Until it learns, the figures are that version's answers to the same calls. After that they're
// within 2% of those.
test "a gauge that was saved with no efficiency stores all of its inflow, and goes on learning" {
  var gauge = restored(saved_before_efficiency)
  expect gauge.settings == tank and gauge.efficiency() == 100.0

  gauge.add_amount(500, over: 5h)
  expect is_close(gauge.estimate.error, 3.2220347564, 1e-9)
  expect gauge.add_anchor(:full) == :capacity_learned
  gauge.add_amount(-400, over: 10h)
  gauge.add_amount(450, over: 10h)
  expect gauge.add_anchor(:full) == :bias_learned and gauge.efficiency() == 100.0

  gauge.add_amount(-300, over: 1h)
  expect is_close(gauge.estimate.percent, 66.7547100511, 1e-9)
  expect is_close(gauge.estimate.error, 1.0130419748, 1e-9)
  expect is_close(gauge.capacity(), 908.5592448330, 1e-9)
  expect is_close(gauge.bias(), 2.0531553024, 1e-9)
}

// Saved by the last version with no threshold. It has learned a capacity, a bias and an efficiency,
// and is absorbing a reading of 68 that it was given an hour before.
const saved_before_threshold: [u8] = embed "saves/before_threshold.bin"

// Until it learns, the figures are that version's answers to the same calls. After that they're
// within 2% of those.
test "a gauge that was saved with no threshold counts every flow, and goes on learning" {
  var gauge = restored(saved_before_threshold)
  expect gauge.settings == Settings { capacity: 1000, efficiency: 90.0, efficiency_error: 10.0 }
  expect gauge.settings.rest_threshold == 0
  expect gauge.add_anchor(near(68.0, 2.0)) == :repeated

  gauge.add_rate(0, over: 20h)
  gauge.add_rate(1, over: 20h)
  expect is_close(gauge.estimate.percent, 62.9185059968, 1e-9)
  expect is_close(gauge.estimate.error, 1.2071499817, 1e-9)
  expect is_close(gauge.display, 64.6950175693, 1e-9)

  gauge.add_amount(-570, over: 6h)
  expect gauge.add_anchor(:empty) == :capacity_learned
  expect is_close(gauge.capacity(), 891.8345432373, 1e-9)
  expect is_close(gauge.bias(), 1.9024078649, 1e-9)
  expect is_close(gauge.efficiency(), 83.5330371557, 1e-9)
}

// Saved by the last version whose doubt never ended. It has learned all three numbers, and has just
// been surprised by a false reading and by the full after it.
const saved_in_doubt: [u8] = embed "saves/in_doubt.bin"

test "a gauge that was saved after a surprise opens with all that it had" {
  gauge = restored(saved_in_doubt)
  expect gauge.display == 78.20211960606812
  expect gauge.estimate == Level { percent: 99.85181604102728, error: 0.5053522766653362 }
  expect gauge.totals.inflow == Total { units: 3627 }
  expect gauge.totals.outflow == Total { units: 2888, parts: 600_000_000 }
  expect gauge.capacity() == 898.5363877289379 and gauge.bias() == 0.9889207528834761
  expect gauge.efficiency() == 84.67306619023721
}

test "true readings end the doubt of a gauge that an earlier version saved" {
  var gauge = restored(saved_in_doubt)
  for percent in [75.0, 75.0, 75.0, 5.0] {
    gauge.add_amount(-217, over: 8h)
    expect (gauge.add_anchor(near(percent, 2.0)) == :surprising) == (percent == 5.0)
    gauge.add_amount(273, over: 8h)
    _ = gauge.add_anchor(:full)
  }
}

// Saved by the last version that a very old anchor could mislead. It started at 55±2, and has
// cycled from 70 to 90 for a year, while its bias drifted to -100. Its capacity is 100,000.
const saved_with_old_anchor: [u8] = embed "saves/with_old_anchor.bin"

test "a full that agrees doesn't spoil a gauge that was saved with a very old anchor" {
  var gauge = restored(saved_with_old_anchor)
  gauge.add_rate(1900, over: 15h)
  _ = gauge.add_anchor(:full)
  expect is_close(gauge.capacity(), 100_000.0, 3000.0) and is_close(gauge.bias(), -100.0, 20.0)
}

// Saved in doubt, and just after a follow-up. It started full, and was given 250 out over 8 hours,
// 5±2, 250 in over 8 hours, full, 100 out over 4 hours, 90±2, an idle hour and 81±2.
const saved_after_follow_up: [u8] = embed "saves/after_follow_up.bin"

test "a gauge that was saved in doubt, just after a follow-up, carries on" {
  var gauge = restored(saved_after_follow_up)
  expect is_close(gauge.display, 90.0, 0.05) and is_close(gauge.estimate.percent, 85.4, 0.05)
  expect gauge.add_anchor(near(88.0, 2.0)) == :repeated
  expect gauge.add_anchor(near(90.0, 2.0)) == :corrected
  expect is_close(gauge.estimate.percent, 87.7, 0.05)
}

test "the calls that led to that save still give the same gauge" {
  var gauge = Gauge.new(tank, :full)
  gauge.add_amount(-250, over: 8h)
  expect gauge.add_anchor(near(5.0, 2.0)) == :surprising
  gauge.add_amount(250, over: 8h)
  expect gauge.add_anchor(:full) == :surprising
  gauge.add_amount(-100, over: 4h)
  expect gauge.add_anchor(near(90.0, 2.0)) == :corrected
  gauge.add_rate(0, over: 1h)
  expect gauge.add_anchor(near(81.0, 2.0)) == :corrected
  expect gauge == restored(saved_after_follow_up)
}
