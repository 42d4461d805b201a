import bytes { Bytes }
import ./settings { Settings, percent_of_nominal }

// Flows can't add up to this, since rounding loses each one long before. Damaged bytes can hold
// more, and are refused, because the filter's arithmetic could overflow on it.
const max_sum = 1e50

// What the sensor reported over some time. Amounts are in percent of the nominal capacity.
pub type Stretch {
  pub readonly net: F64 = 0.0,
  pub readonly both_ways: F64 = 0.0,
  pub readonly hours: F64 = 0.0,
  // The part of the net flow and of the hours that was supplied as positive. Versions that stored
  // all of the inflow didn't save these, and at an efficiency of 100 they make no difference.
  pub readonly inflow: F64 = 0.0,
  pub readonly inflow_hours: F64 = 0.0,
  // How much of the net flow was put down to the bias, or wasn't stored, when it was counted.
  // Earlier versions didn't save this, so a pair that spans an upgrade is trusted less than it
  // might be.
  pub readonly taken_off: F64 = 0.0,
}
  claim -max_sum <= @net <= max_sum and 0.0 <= @both_ways <= max_sum and 0.0 <= @hours <= max_sum
  claim 0.0 <= @inflow <= max_sum and 0.0 <= @inflow_hours <= max_sum
  claim -max_sum <= @taken_off <= max_sum

pub Stretch is Bytes

pub const empty_stretch = Stretch {}

// Whether it's no larger than an Int's worth of rate, over the longest Duration, could make it.
pub spec fn Stretch.is_one_flow(self) -> Bool {
  -1e32 <= @net <= 1e32
    and 0.0 <= @both_ways <= 1e32
    and 0.0 <= @hours <= 3e9
    and @inflow <= 1e32
    and @inflow_hours <= 3e9
}

pub fn Stretch.of(amount: F64, over: Duration, settings: Settings) -> Stretch {
  proved require -1e29 <= amount <= 1e29 and over >= 0s

  claim result.is_one_flow()

  net = percent_of_nominal(settings, amount)
  hours = over.float_seconds() / 3600.0
  (inflow, inflow_hours) = if amount > 0.0 { (net, hours) } else { (0.0, 0.0) }
  Stretch { net, both_ways: net.abs(), hours, inflow, inflow_hours }
}

pub fn Stretch.with_taken_off(self, taken_off: F64) -> Stretch {
  proved require -max_sum <= taken_off <= max_sum

  Stretch { ..self, taken_off }
}

pub fn Stretch.then(self, next: Stretch) -> Stretch {
  Stretch {
    net: (@net + next.net).clamp(-max_sum, max_sum),
    both_ways: min(@both_ways + next.both_ways, max_sum),
    hours: min(@hours + next.hours, max_sum),
    inflow: min(@inflow + next.inflow, max_sum),
    inflow_hours: min(@inflow_hours + next.inflow_hours, max_sum),
    taken_off: (@taken_off + next.taken_off).clamp(-max_sum, max_sum),
  }
}
