// A lemma about square roots, for `weigh`.

part of anchor

proof fn weighed_errors_agree(a: Percent, b: Percent) {
  require b >= least_error

  spec share = a * a / (a * a + b * b)
  spec length = (a * a + b * b).sqrt()
  claim (b * share.sqrt() - a * b / length).abs() <= 1e-10
  claim 0.7 * min(a, b) - 1e-10 <= a * b / length by { cases a < b }
  claim share.sqrt() <= 1.0

  spec root = a / length
  prove 0.0 <= root <= 1.1
  prove (root * root - share).abs() <= 1e-14 * share + 1e-30
  prove (root - share.sqrt()).abs() <= 1e-13
}
