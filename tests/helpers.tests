import gauge { Gauge }

// A flow out and back in, which takes no time. It keeps the next reading from being a repeat, if
// its error is no more than twice the amount.
pub fn stir(edit gauge: Gauge, amount: Int) {
  gauge.add_amount(-amount, over: 0s)
  gauge.add_amount(amount, over: 0s)
}
