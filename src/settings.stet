// What the caller knows about a store and its sensor. Each error is one standard deviation.

pub type Percent = F64 where 0.0 <= it <= 100.0

// In the caller's units. The upper end is past any amount or rate that an Int can hold.
pub type Magnitude = F64 where 0.0 <= it <= 1e19

pub type Capacity = Int where it >= 1
pub type Span = F64 where 0.0 < it <= 100.0
pub type Threshold = Int where it >= 0

pub const min_efficiency = 10.0
pub const max_efficiency = 100.0
pub type Efficiency = F64 where min_efficiency <= it <= max_efficiency

// Flows are multiplied by up to this much, so it's limited to keep the filter's numbers finite.
pub type Factor = F64 where 1.0 < it <= 1000.0

pub data Settings {
  // The nominal capacity, which is what can be drawn out, in the same unit as the flows.
  capacity: Capacity,
  // How far the real capacity may be from that. With 0, it's never relearned.
  capacity_error: Percent = 20.0,
  // How much the sensor may report, in units per hour, when nothing flows. The default is 0.1% of
  // the capacity. With 0, no bias is learned.
  bias_error: Magnitude? = none,
  // The random error that builds up in measuring one capacity's worth of flow.
  flow_error: Percent = 1.0,
  // How much the level varies among the moments that are reported as full, or as empty.
  end_error: Percent = 0.5,
  // How many points apart two anchors have to be before the capacity is relearned from them.
  min_span: Span = 40.0,
  // No capacity is believed that's more than this many times larger or smaller than the nominal.
  max_capacity_factor: Factor = 10.0,
  // How many points a minute the display may move to absorb a correction, on top of the flow.
  display_speed: Percent = 1.0,
  // The percentage of the inflow that's stored.
  efficiency: Efficiency = 100.0,
  // How many points the real efficiency may be from that. With 0, it's never relearned.
  efficiency_error: Percent = 0.0,
  // A flow of under this many units per hour, either way, means that the store stood still.
  rest_threshold: Threshold = 0,
}

// Converts an amount to a percentage of the nominal capacity.
pub fn percent_of_nominal(settings: Settings, amount: F64) -> F64 {
  amount / F64(settings.capacity) * 100.0
}
