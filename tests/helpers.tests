import bytes
import gauge { Anchor, Gauge, Outcome, Settings }

// A flow out and back in, which takes no time. It keeps the next reading from being a repeat, if
// its error is no more than twice the amount.
pub fn stir(edit gauge: Gauge, amount: Int) {
  gauge.add_amount(-amount, over: 0s)
  gauge.add_amount(amount, over: 0s)
}

pub fn restored(saved: [u8]) -> Gauge {
  bytes.try_decode<Gauge>(saved) else panic("it didn't read back")
}

// A gauge that may be saved and restored after every call.
pub type Run { pub gauge: Gauge, restarts: Bool }

// A test that calls this is run both ways.
pub fn Run.new(settings: Settings, start: Anchor) -> Run {
  var run = Run { gauge: Gauge.new(settings, start), restarts: each(false, true) }
  run.restart_if_asked()
  run
}

pub fn Run.add_amount(edit self, amount: Int, over: Duration) {
  @gauge.add_amount(amount, over)
  @restart_if_asked()
}

pub fn Run.add_rate(edit self, per_hour: Int, over: Duration) {
  @gauge.add_rate(per_hour, over)
  @restart_if_asked()
}

pub fn Run.add_anchor(edit self, anchor: Anchor) -> Outcome {
  outcome = @gauge.add_anchor(anchor)
  @restart_if_asked()
  outcome
}

fn Run.restart_if_asked(edit self) {
  if @restarts { @gauge = restored(bytes.encode(@gauge)) }
}
