// Lemmas about floats, for the claims in gauge.stet.

part of gauge

proof fn int_as_float(n: Int) {
  require -(1 << 63) <= n < 1 << 63

  claim -1e19 <= F64(n) <= 1e19
  claim if n >= 1 { F64(n) >= 1.0 }
}

// The filter's change for one flow is the one that a caller would work out.
proof fn count_flow(gauge: Gauge, amount: F64, over: Duration) {
  require -1e29 <= amount <= 1e29, over >= 0s

  spec from = gauge.estimate.percent
  spec change = gauge.filter.change_over(Stretch.of(amount, over, gauge.settings))
  claim is_counted((from + change).clamp(0.0, 100.0), gauge, amount, over)

  int_as_float(gauge.settings.capacity)
  spec nominal = F64(gauge.settings.capacity)
  spec hours = in_hours(over)
  spec scale = gauge.filter.scale
  spec bias = gauge.filter.bias
  count_in_units(amount, hours, nominal, scale, bias)

  spec real = amount / nominal * 100.0 - bias * hours
  spec flow = 100.0 * amount / gauge.capacity()
  spec offset = 100.0 * gauge.bias() * hours / gauge.capacity()
  spec size = 1.0 + flow.abs() + offset.abs()
  spec share = gauge.efficiency() / 100.0
  if amount > 0.0 {
    prove change == scale * (real - (1.0 - share) * real)
    keep_share(real, scale, share, flow - offset, size)
    stop_at_ends(from, change, (flow - offset) * share, size)
  } else {
    lose_nothing(real, scale, 1.0 - share, bias)
    prove change == scale * real
    prove (change - (flow - offset)).abs() <= 1e-13 * size
    stop_at_ends(from, change, flow - offset, size)
  }
}

// The filter counts in percent of the nominal capacity, and a caller in units and the capacity that
// was learned. The two differ only by rounding.
proof fn count_in_units(amount: F64, hours: F64, nominal: F64, scale: F64, bias: F64) {
  require -1e29 <= amount <= 1e29, 0.0 <= hours <= 3e9
  require 1.0 <= nominal <= 1e19, 0.001 <= scale <= 1000.0, -4e30 <= bias <= 4e30

  spec net = amount / nominal * 100.0
  spec drift = bias * hours
  spec change = scale * (net - drift)
  spec flow = 100.0 * amount / (nominal / scale)
  spec offset = 100.0 * (nominal * bias / 100.0) * hours / (nominal / scale)
  claim (change - (flow - offset)).abs() <= 1e-13 * (1.0 + flow.abs() + offset.abs()) by {
    cases amount >= 0.0
    cases bias >= 0.0
  }

  prove (scale * net - flow).abs() <= 1e-14 * (1.0 + flow.abs()) by { cases amount >= 0.0 }
  prove (scale * drift - offset).abs() <= 1e-14 * (1.0 + offset.abs()) by { cases bias >= 0.0 }
}

// The filter takes off the share that's lost, and a caller multiplies by the share that's kept.
proof fn keep_share(real: F64, scale: F64, share: F64, whole: F64, size: F64) {
  require -1e41 <= real <= 1e41, 0.001 <= scale <= 1000.0, 0.09 <= share <= 1.0
  require 1.0 <= size <= 1e45, -1e45 <= whole <= 1e45, whole.abs() <= 2.0 * size
  require (scale * real - whole).abs() <= 1e-13 * size

  spec change = scale * (real - (1.0 - share) * real)
  claim (change - whole * share).abs() <= 3e-13 * size

  spec all = scale * real
  prove (change - all * share).abs() <= 1e-14 * (1.0 + all.abs()) by { cases real >= 0.0 }
  prove (all * share - whole * share).abs() <= 2e-13 * size
}

// With no inflow, what's taken off is exactly 0.
proof fn lose_nothing(real: F64, scale: F64, lost: F64, bias: F64) {
  require -1e41 <= real <= 1e41, 0.001 <= scale <= 1000.0, 0.0 <= lost <= 1.0, -4e30 <= bias <= 4e30

  spec taken = lost * (0.0 - bias * 0.0)
  claim scale * (real - taken) == scale * real
}

// A small difference in a change stays small when the level stops at 0 or 100.
proof fn stop_at_ends(from: F64, change: F64, stored: F64, size: F64) {
  require 0.0 <= from <= 100.0,
    1.0 <= size <= 1e45,
    -1e46 <= change <= 1e46,
    -1e46 <= stored <= 1e46
  require (change - stored).abs() <= 3e-13 * size

  claim has_moved_by(stored, from, (from + change).clamp(0.0, 100.0), size)
}
