// What the tests share. None of it is used by the gauge.

import bytes
import gauge { Anchor, Gauge, Level, Outcome, Percent, Settings }

// A unit is a tenth of a point.
pub const tank = Settings { capacity: 1000 }

pub fn near(percent: Percent, error: Percent = 1.0) -> Anchor { :near(Level { percent, error }) }

// The tolerance is in the numbers' own unit.
pub fn is_close(found: F64, expected: F64, tolerance: F64) -> Bool {
  (found - expected).abs() <= tolerance
}

// The tolerance is a share of what's expected.
pub fn is_relatively_close(found: F64, expected: F64, share: F64) -> Bool {
  (found / expected - 1.0).abs() <= share
}

pub fn mean(xs: [F64]) -> F64 { xs.sum() / F64(xs.size) }

pub fn root_mean_square(xs: [F64]) -> F64 { mean(xs.map(x => x * x)).sqrt() }

// A flow out and back in, which takes no time. It keeps the next reading from being a repeat, if
// its error is no more than twice the amount.
pub fn stir(edit gauge: Gauge, amount: Int) {
  gauge.add_amount(-amount, over: 0s)
  gauge.add_amount(amount, over: 0s)
}

// Empties and refills a store of this capacity, and returns what came of each anchor.
pub fn cycle(edit gauge: Gauge, capacity: Int, times: Int, over: Duration = 5h) -> List<Outcome> {
  var outcomes = List<Outcome>()
  for _ in 0..times {
    gauge.add_amount(-capacity, over)
    outcomes.push(gauge.add_anchor(:empty))
    gauge.add_amount(capacity, over)
    outcomes.push(gauge.add_anchor(:full))
  }

  outcomes
}

pub fn restored(saved: [u8]) -> Gauge {
  bytes.try_decode<Gauge>(saved) else panic("it didn't read back")
}

// A gauge that may be saved and restored after every call.
pub data Run { gauge: Gauge, restarts: Bool }

// A test that calls this is run both ways.
pub fn Run.new(settings: Settings, start: Anchor) -> Run {
  var run = Run { gauge: Gauge.new(settings, start), restarts: each(false, true) }
  run.restart_if_asked()
  run
}

pub fn Run.add_amount(edit self, amount: Int, over: Duration) {
  @gauge.add_amount(amount, over)
  @restart_if_asked()
}

pub fn Run.add_rate(edit self, per_hour: Int, over: Duration) {
  @gauge.add_rate(per_hour, over)
  @restart_if_asked()
}

pub fn Run.add_anchor(edit self, anchor: Anchor) -> Outcome {
  outcome = @gauge.add_anchor(anchor)
  @restart_if_asked()
  outcome
}

fn Run.restart_if_asked(edit self) {
  if @restarts { @gauge = restored(bytes.encode(@gauge)) }
}
