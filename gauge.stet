// Tracks how full a store is, such as a battery, a hopper or a water softener, from what flows in
// and out of it.
//
// Amounts are whole numbers of a unit that the caller chooses, and rates are in that unit per hour.
// Inflow is positive and outflow is negative.

pub module

import ./src/total { parts_per_unit }

pub type Total = total.Total
pub type Totals = total.Totals

// Why a flow was refused.
pub type FlowError = negative_duration | total_too_large

FlowError is Shown {
  fn text(self) -> Text {
    match self {
      :negative_duration => "a flow can't last for a negative time"
      :total_too_large => "a total would reach 2^63 units"
    }
  }
}

pub type Gauge {
  // What the sensor reported, with no correction of any kind.
  pub readonly totals: Totals,
}

pub fn Gauge.new() -> Gauge {
  claim result.totals.inflow.in_parts() == 0 and result.totals.outflow.in_parts() == 0

  Gauge { totals: Totals {} }
}

// Records the amount that a meter counted over the time since the previous flow. Record idle time
// too, as an amount of 0.
pub fn Gauge.add_amount(edit self, amount: Int, over: Duration) fails FlowError {
  claim succeeds == (over >= 0s and (old @totals).has_room_for(amount * parts_per_unit))
  claim if succeeds { @totals.follows(old @totals, amount * parts_per_unit) }
  claim if fails { identical(self, old self) }

  @add_flow(i128(amount) * parts_per_unit, over)
}

// Records the average rate, in units per hour, over the time since the previous flow.
pub fn Gauge.add_rate(edit self, per_hour: Int, over: Duration) fails FlowError {
  claim succeeds == (over >= 0s and (old @totals).has_room_for(per_hour * over.micros()))
  claim if succeeds { @totals.follows(old @totals, per_hour * over.micros()) }
  claim if fails { identical(self, old self) }

  @add_flow(i128(per_hour) * over.micros(), over)
}

fn Gauge.add_flow(edit self, parts: i128, over: Duration) fails FlowError {
  require -(1 << 124) <= parts <= 1 << 124

  if over < 0s { fail :negative_duration }
  @totals = total.with_flow(@totals, parts) else fail :total_too_large
}
