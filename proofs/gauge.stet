// Lemmas about floats, for the claims in gauge.stet.

part of gauge

proof fn int_as_float(n: Int) {
  require -(1 << 63) <= n < 1 << 63

  claim -1e19 <= F64(n) <= 1e19
  claim if n >= 1 { F64(n) >= 1.0 }
}
