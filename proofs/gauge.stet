// Lemmas about floats, for the claims in gauge.stet.

part of gauge

proof fn int_as_float(n: Int) {
  require -(1 << 63) <= n < 1 << 63

  claim -1e19 <= F64(n) <= 1e19
  claim if n >= 1 { F64(n) >= 1.0 }
}

// The filter counts in percent of the nominal capacity, and a caller in units and the capacity that
// was learned. The two differ only by rounding.
proof fn count_in_units(from: F64, amount: F64, hours: F64, nominal: F64, scale: F64, bias: F64) {
  require 0.0 <= from <= 100.0, -1e29 <= amount <= 1e29, 0.0 <= hours <= 3e9
  require 1.0 <= nominal <= 1e19, 0.001 <= scale <= 1000.0, -4e30 <= bias <= 4e30

  spec net = amount / nominal * 100.0
  spec drift = bias * hours
  spec change = scale * (net - drift)
  spec flow = 100.0 * amount / (nominal / scale)
  spec offset = 100.0 * (nominal * bias / 100.0) * hours / (nominal / scale)
  spec miss = (from + change).clamp(0.0, 100.0) - (from + (flow - offset)).clamp(0.0, 100.0)
  claim miss.abs() <= 1e-12 * (1.0 + flow.abs() + offset.abs())

  prove (scale * net - flow).abs() <= 1e-14 * (1.0 + flow.abs()) by { cases amount >= 0.0 }
  prove (scale * drift - offset).abs() <= 1e-14 * (1.0 + offset.abs()) by { cases bias >= 0.0 }
  prove (change - (flow - offset)).abs() <= 1e-13 * (1.0 + flow.abs() + offset.abs()) by {
    cases amount >= 0.0
    cases bias >= 0.0
  }
}
