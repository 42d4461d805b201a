// The thresholds and rates in NOTES.md, each tried just to either side of its edge.

import gauge { Anchor, Gauge, Outcome, Percent, Settings }
import ./helpers { is_relatively_close, near, stir }

// A unit is a tenth of a point. Each test turns on only the errors that it's about.
const exact = Settings { capacity: 1000, capacity_error: 0.0, bias_error: 0.0, flow_error: 0.0 }
const uncertain = Settings { ..exact, capacity_error: 20.0, bias_error: 1.0 }
const lossy = Settings { ..exact, efficiency: 80.0, efficiency_error: 10.0 }
const year = 365 * 24h

// Which anchors are surprising.

fn outcome_of(gauge: Gauge, anchor: Anchor) -> Outcome {
  var tried = copy gauge
  tried.add_anchor(anchor)
}

test "an anchor is surprising past four standard deviations of its own error and the gauge's" {
  sign = each(-1.0, 1.0)
  gauge = Gauge.new(exact, near(50.0, 3.0))
  expect outcome_of(gauge, near(50.0 + sign * 20.0, 4.0)) == :corrected
  expect outcome_of(gauge, near(50.0 + sign * 20.001, 4.0)) == :surprising
}

test "the error that flow has added counts when an anchor is judged" {
  var gauge = Gauge.new(Settings { ..exact, flow_error: 2.0 }, near(50.0, 1.0))
  gauge.add_amount(500, over: 1h)
  gauge.add_amount(-500, over: 1h)

  // The variances are 1 for the start, 4 for the flow and 4 for this anchor.
  expect outcome_of(gauge, near(61.999, 2.0)) == :corrected
  expect outcome_of(gauge, near(62.001, 2.0)) == :surprising
}

test "an anchor is judged by the error that the one before it left" {
  var gauge = Gauge.new(exact, near(50.0, 12.0))
  _ = gauge.add_anchor(near(50.0, 3.0))
  expect is_relatively_close(gauge.estimate.error, 3.0, 1e-5)
  expect outcome_of(gauge, near(69.999, 4.0)) == :corrected
  expect outcome_of(gauge, near(70.001, 4.0)) == :surprising
}

test "flow that was counted past full counts toward a surprise" {
  (amount, outcome) = each((699, Outcome.corrected), (701, Outcome.surprising))
  var gauge = Gauge.new(exact, near(50.0, 3.0))
  gauge.add_amount(amount, over: 1h)
  gauge.add_amount(-400, over: 1h)

  // The reading agrees with the estimate, but the flow predicts about 20 points more.
  expect is_relatively_close(gauge.estimate.percent, 60.0, 1e-5)
  expect gauge.add_anchor(near(60.0, 4.0)) == outcome
}

test "a pair for the capacity is surprising past four standard deviations, though no step was" {
  var gauge = Gauge.new(Settings { ..exact, min_span: 30.0 }, near(90.0, 6.0))
  expect gauge.add_anchor(near(70.0, 8.0)) == :corrected
  gauge.add_amount(-400, over: 1h)
  expect outcome_of(gauge, near(10.001, 8.0)) == :capacity_learned
  expect outcome_of(gauge, near(9.999, 8.0)) == :surprising
}

// The bias's error after so long with no anchor, in points an hour, when it starts at 0.1.
fn aged_error(hours: F64) -> F64 { 0.1 * (1.0 + hours / 8760.0).sqrt() }

test "a pair for the bias is surprising past four standard deviations" {
  var gauge = Gauge.new(Settings { ..exact, bias_error: 1.0 }, near(50.0, 1.0))
  expect gauge.add_anchor(near(55.0, 1.0)) == :corrected
  gauge.add_amount(0, over: 20h)
  stir(edit gauge, 10)

  edge = 50.0 + 4.0 * (2.0 + (20.0 * aged_error(20.0)).powi(2)).sqrt()
  expect outcome_of(gauge, near(edge - 0.001, 1.0)) == :bias_learned
  expect outcome_of(gauge, near(edge + 0.001, 1.0)) == :surprising
}

test "a capacity just inside its factor is learned, and one just outside is surprising" {
  (amount, outcome) = each(
    (1999, Outcome.capacity_learned),
    (2001, Outcome.surprising),
    (501, Outcome.capacity_learned),
    (499, Outcome.surprising),
  )

  settings = Settings { ..exact, capacity_error: 100.0, end_error: 0.0, max_capacity_factor: 2.0 }
  var gauge = Gauge.new(settings, :full)
  gauge.add_amount(-amount, over: 1h)
  expect gauge.add_anchor(:empty) == outcome
  expect is_relatively_close(
    gauge.capacity(),
    if outcome is :surprising { 1000.0 } else { F64(amount) },
    1e-5,
  )
}

// Which pairs teach the capacity.

// The two errors come to 5 points.
fn outcome_of_pair(amount: Int, apart: F64) -> Outcome {
  sign = each(-1, 1)
  var gauge = Gauge.new(uncertain, near(50.0 - F64(sign * 30), 3.0))
  gauge.add_amount(sign * amount, over: 1m)
  gauge.add_anchor(near(50.0 + F64(sign) * (apart - 30.0), 4.0))
}

test "a pair teaches if its levels clear min_span by four of its errors" {
  expect outcome_of_pair(400, apart: 60.0) == :capacity_learned
  expect outcome_of_pair(400, apart: 59.999) == :corrected
}

test "a pair teaches if its flow clears min_span by one of its errors, and its levels reach it" {
  expect outcome_of_pair(450, apart: 40.0) == :capacity_learned
  expect outcome_of_pair(449, apart: 40.0) == :corrected
  expect outcome_of_pair(450, apart: 39.999) == :corrected
}

test "a pair's flow clears min_span in points of the learned capacity" {
  (amount, outcome) = each((226, Outcome.capacity_learned), (224, Outcome.corrected))
  var gauge = Gauge.new(Settings { ..exact, capacity_error: 100.0, end_error: 0.0 }, :full)
  gauge.add_amount(-500, over: 1h)
  expect gauge.add_anchor(:empty) == :capacity_learned
  gauge.set_level(near(20.0, 3.0))
  gauge.add_amount(amount, over: 1h)
  expect gauge.add_anchor(near(65.0, 4.0)) == outcome
}

// Its errors come to 5 points over a flow of 10, so a move of 30 shows a scale of at least 2.
test "while the capacity is in doubt, a pair's flow goes by how small the store has proved" {
  (amount, outcome) = each((226, Outcome.capacity_learned), (224, Outcome.corrected))
  var gauge = Gauge.new(Settings { ..exact, capacity_error: 50.0 }, :full)
  expect gauge.add_anchor(:empty) == :surprising and gauge.add_anchor(:full) == :surprising
  gauge.set_level(near(20.0, 3.0))
  gauge.add_amount(100, over: 0s)
  expect gauge.add_anchor(near(50.0, 4.0)) == :corrected

  gauge.set_level(near(20.0, 3.0))
  gauge.add_amount(amount, over: 0s)
  expect gauge.add_anchor(near(65.0, 4.0)) == outcome
}

test "of two far anchors, one with no inflow since it measures the capacity better" {
  var gauge = Gauge.new(Settings { ..lossy, capacity_error: 20.0 }, :full)
  gauge.add_amount(-80, over: 0s)
  gauge.add_amount(150, over: 0s)
  expect gauge.add_anchor(near(99.0, 1.5)) == :corrected
  gauge.add_amount(-990, over: 0s)
  expect gauge.add_anchor(:empty) == :capacity_learned
  expect is_relatively_close(gauge.capacity(), 1000.0, 1e-5) and gauge.efficiency() == 80.0
}

// Which anchors are remembered.

// It has learned its capacity from 90 down to 45, where the anchor's error was 4.
fn after_vague_pair(first_error: Percent) -> Gauge {
  var gauge = Gauge.new(uncertain, near(90.0, first_error))
  gauge.add_amount(-450, over: 1m)
  expect gauge.add_anchor(near(45.0, 4.0)) == :capacity_learned
  stir(edit gauge, 20)
  gauge
}

test "an earlier anchor is kept only if it has under half the error of the one that used it" {
  expect outcome_of(after_vague_pair(1.999), near(45.0, 1.0)) == :capacity_learned
  expect outcome_of(after_vague_pair(2.0), near(45.0, 1.0)) == :corrected
}

test "a kept anchor is used again only by one with under half the error of the one that used it" {
  expect outcome_of(after_vague_pair(0.5), near(45.0, 1.999)) == :capacity_learned
  expect outcome_of(after_vague_pair(0.5), near(45.0, 2.0)) == :corrected
}

test "only the latest anchor at each whole percent is remembered" {
  (latest, outcome) = each((90.0, Outcome.corrected), (89.999, Outcome.capacity_learned))
  var gauge = Gauge.new(uncertain, near(90.999, 1.0))
  _ = gauge.add_anchor(near(latest, 1.0))
  gauge.add_amount(-420, over: 1m)
  expect gauge.add_anchor(near(50.5, 1.0)) == outcome
}

// When close anchors teach.

test "the bias is learned once it could show above the two anchors' errors" {
  // Their errors come to 5 points, which the bias's reaches after 49.86 hours.
  (minutes, outcome) = each((2991, Outcome.corrected), (2992, Outcome.bias_learned))
  var gauge = Gauge.new(Settings { ..exact, bias_error: 1.0 }, near(50.0, 3.0))
  gauge.add_amount(0, over: minutes * 1m)
  expect gauge.add_anchor(near(50.0, 4.0)) == outcome
}

test "the wait for the bias starts again only at an anchor with under half the error" {
  (error, outcome) = each((1.5, Outcome.bias_learned), (1.499, Outcome.corrected))
  var gauge = Gauge.new(Settings { ..exact, bias_error: 1.0 }, near(50.0, 3.0))
  gauge.add_amount(0, over: 30h)
  expect gauge.add_anchor(near(50.0, error)) == :corrected
  gauge.add_amount(0, over: 30h)
  expect gauge.add_anchor(near(50.0, 4.0)) == outcome
}

test "the efficiency is learned once it could show above the two anchors' errors" {
  // Their errors come to 5 points, which the efficiency's reaches with about 500 in. A bias that
  // shows first doesn't bring that forward.
  (bias_error, too_soon) = each((0.0, Outcome.corrected), (100.0, Outcome.bias_learned))
  (amount, outcome) = each((499, too_soon), (500, Outcome.efficiency_learned))
  var gauge = Gauge.new(Settings { ..lossy, bias_error }, near(50.0, 3.0))
  gauge.add_amount(-400, over: 1h)
  gauge.add_amount(amount, over: 0s)
  expect gauge.add_anchor(near(50.0, 4.0)) == outcome
}

// How fast errors grow.

// How unsure a gauge is of its capacity, in percent, going by the error that a quick flow adds.
fn capacity_error_of(gauge: Gauge) -> F64 {
  var tried = copy gauge
  tried.set_level(near(50.0, 0.0))
  tried.add_amount(10, over: 0s)
  100.0 * (tried.estimate.error.powi(2) - 1e-6).sqrt()
}

// How unsure it is of its bias, in units per hour, going by the error that idle time adds.
fn bias_error_of(gauge: Gauge) -> F64 {
  var tried = copy gauge
  tried.set_level(near(50.0, 0.0))
  tried.add_amount(0, over: 6m)
  100.0 * (tried.estimate.error.powi(2) - 1e-6).sqrt()
}

// With a known capacity, the error that a quick inflow adds is all the efficiency's.
fn efficiency_error_of(gauge: Gauge) -> F64 { capacity_error_of(gauge) }

test "a new gauge is as unsure as its settings say" {
  gauge = Gauge.new(Settings { ..exact, capacity_error: 7.0, bias_error: 3.0 }, :full)
  expect is_relatively_close(capacity_error_of(gauge), 7.0, 1e-5)
    and is_relatively_close(bias_error_of(gauge), 3.0, 1e-5)
}

// Independent errors add as their squares, so one more of the same size makes it sqrt(2) times.
test "the capacity is expected to wander by its error in four years" {
  var gauge = Gauge.new(uncertain, :full)
  for _ in 0..48 { gauge.add_amount(0, over: year / 12) }
  expect is_relatively_close(capacity_error_of(gauge), 20.0 * F64(2.0).sqrt(), 1e-5)
}

test "the capacity is expected to wander by its error in 1,000 full cycles" {
  var gauge = Gauge.new(uncertain, :full)
  for _ in 0..1000 {
    gauge.add_amount(-1000, over: 0s)
    gauge.add_amount(1000, over: 0s)
  }

  expect is_relatively_close(capacity_error_of(gauge), 20.0 * F64(2.0).sqrt(), 1e-5)
  expect is_relatively_close(bias_error_of(gauge), 1.0, 1e-5)
}

test "the bias is expected to wander by its error in a year" {
  var gauge = Gauge.new(uncertain, :full)
  for _ in 0..12 { gauge.add_amount(0, over: year / 12) }
  expect is_relatively_close(bias_error_of(gauge), F64(2.0).sqrt(), 1e-5)
}

test "the efficiency is expected to wander by its error in four years, or 1,000 full cycles" {
  var gauge = Gauge.new(lossy, :full)
  expect is_relatively_close(efficiency_error_of(gauge), 10.0, 1e-5)
  (amount, over) = each((0, year / 500), (1000, 0s))
  for _ in 0..1000 {
    gauge.add_amount(-amount, over)
    gauge.add_amount(amount, over)
  }

  expect is_relatively_close(efficiency_error_of(gauge), 10.0 * F64(2.0).sqrt(), 1e-5)
}

test "a rest ages the store by its time, and not by its flicker" {
  (settings, error) = each((uncertain, 20.0), (lossy, 10.0))
  var gauge = Gauge.new(Settings { ..settings, rest_threshold: 100 }, :full)
  for _ in 0..48 { gauge.add_rate(99, over: year / 12) }
  expect is_relatively_close(capacity_error_of(gauge), error * F64(2.0).sqrt(), 1e-5)
}

test "a rest ages the sensor" {
  var gauge = Gauge.new(Settings { ..exact, bias_error: 1.0, rest_threshold: 5 }, near(50.0, 0.0))
  for _ in 0..12 { gauge.add_rate(4, over: year / 12) }

  // As in `bias_error_of`, but with a flow that counts.
  gauge.add_rate(5, over: 6m)
  expect is_relatively_close(
    100.0 * (gauge.estimate.error.powi(2) - 1e-6).sqrt(),
    F64(2.0).sqrt(),
    1e-5,
  )
}

// How far a doubt raises errors, and how it ends.

test "each surprise doubles the error of the capacity and of the bias, up to a limit" {
  var gauge = Gauge.new(uncertain, :full)
  errors = [(40.0, 2.0), (80.0, 4.0), (160.0, 8.0), (320.0, 10.0), (640.0, 10.0), (1000.0, 10.0)]
  for i, (capacity, bias) in errors {
    expect gauge.add_anchor(if i % 2 == 0 { :empty } else { :full }) == :surprising
    expect is_relatively_close(capacity_error_of(gauge), capacity, 1e-5)
      and is_relatively_close(bias_error_of(gauge), bias, 1e-5)
  }
}

test "each surprise doubles the error of the efficiency, up to a limit, and leaves it as it is" {
  var gauge = Gauge.new(lossy, :full)
  for i, error in [20.0, 40.0, 80.0, 100.0, 100.0] {
    expect gauge.add_anchor(if i % 2 == 0 { :empty } else { :full }) == :surprising
    expect is_relatively_close(efficiency_error_of(gauge), error, 1e-5)
      and gauge.efficiency() == 80.0
  }
}

test "one surprise makes a gauge that had learned as unsure as a new one" {
  var gauge = Gauge.new(uncertain, :full)
  gauge.add_amount(0, over: 100h)
  expect gauge.add_anchor(:full) == :bias_learned
  gauge.add_amount(-1000, over: 1h)
  expect gauge.add_anchor(:empty) == :capacity_learned
  expect capacity_error_of(gauge) < 1.0 and bias_error_of(gauge) < 0.1

  expect gauge.add_anchor(:full) == :surprising
  expect is_relatively_close(capacity_error_of(gauge), 20.0, 1e-5)
    and is_relatively_close(bias_error_of(gauge), 1.0, 1e-5)
}

test "one surprise makes a gauge that had learned its efficiency as unsure of it as a new one" {
  var gauge = Gauge.new(lossy, :full)
  gauge.add_amount(-800, over: 1h)
  gauge.add_amount(1000, over: 1h)
  expect gauge.add_anchor(:full) == :efficiency_learned and efficiency_error_of(gauge) < 1.0
  expect gauge.add_anchor(:empty) == :surprising
    and is_relatively_close(efficiency_error_of(gauge), 10.0, 1e-5)
}

// The pair's errors come to 5 points, which is half of a move of 10, and a sixth of a move of 30.
test "a pair takes a doubted error down to its own plus its miss, and no lower than it began" {
  (amount, percent, error) = each((100, 30.0, 50.0), (100, 31.0, 60.0), (300, 50.0, 20.0))
  var gauge = Gauge.new(Settings { ..exact, capacity_error: 20.0 }, :full)
  expect gauge.add_anchor(:empty) == :surprising and gauge.add_anchor(:full) == :surprising
  gauge.set_level(near(20.0, 3.0))
  expect is_relatively_close(capacity_error_of(gauge), 80.0, 1e-5)

  gauge.add_amount(amount, over: 0s)
  expect gauge.add_anchor(near(percent, 4.0)) == :corrected
  expect is_relatively_close(capacity_error_of(gauge), error, 1e-5)
}
