// Exact running totals of flow.

// There are this many microseconds in an hour, so a whole rate per hour that lasts for any Duration
// moves a whole number of parts.
pub const parts_per_unit = 3_600_000_000

type Units = Int where it >= 0
type Parts = Int where 0 <= it < parts_per_unit

// An exact amount: whole units, and the 3,600,000,000ths of a unit that rates have left over.
pub data Total { units: Units = 0, parts: Parts = 0 }

// The nearest float, for showing.
pub fn Total.to_float(self) -> F64 { F64(@units) + F64(@parts) / F64(parts_per_unit) }

pub fn Total.in_parts(self) -> i128 {
  claim result == @units * 3_600_000_000 + @parts

  i128(@units) * parts_per_unit + @parts
}

// Returns none if the whole units would no longer fit in an Int.
fn Total.plus(self, parts: i128) -> Total? {
  require 0 <= parts <= 1 << 124

  claim (result is none) == (@in_parts() + parts >= (1 << 63) * parts_per_unit)
  claim if result is some(sum) { sum.in_parts() == @in_parts() + parts }

  sum = @in_parts() + parts
  Total { units: try Int.of(sum / parts_per_unit), parts: Int(sum % parts_per_unit) }
}

// All that the sensor has reported in each direction.
pub data Totals { inflow: Total = Total {}, outflow: Total = Total {} }

// The inflow plus the outflow since some earlier totals, in units.
pub fn Totals.both_ways_since(self, earlier: Totals) -> F64 {
  inflow = @inflow.in_parts() - earlier.inflow.in_parts()
  outflow = @outflow.in_parts() - earlier.outflow.in_parts()
  parts = inflow + outflow
  F64(parts / parts_per_unit) + F64(parts % parts_per_unit) / F64(parts_per_unit)
}

// Whether these totals are the earlier ones and one more flow, which is positive if it's inward.
pub spec fn Totals.follows(self, earlier: Totals, parts: Int) -> Bool {
  @inflow.in_parts() == earlier.inflow.in_parts() + max(parts, 0)
    and @outflow.in_parts() == earlier.outflow.in_parts() + max(-parts, 0)
}

// Whether a flow leaves its total under 2^63 units.
pub spec fn Totals.has_room_for(self, parts: Int) -> Bool {
  total = if parts >= 0 { @inflow } else { @outflow }
  total.in_parts() + max(parts, -parts) < (1 << 63) * parts_per_unit
}

pub fn with_flow(totals: Totals, parts: i128) -> Totals? {
  require -(1 << 124) <= parts <= 1 << 124

  claim (result is not none) == totals.has_room_for(parts)
  claim if result is some(after) { after.follows(totals, parts) }

  if parts >= 0 {
    Totals { ..totals, inflow: try totals.inflow.plus(parts) }
  } else {
    Totals { ..totals, outflow: try totals.outflow.plus(-parts) }
  }
}
