// Tests that need a gauge's private fields. The others are in tests/, in a file for each subject.

import ./tests/helpers { near, tank }

test "the history of anchors doesn't grow without end" {
  var gauge = Gauge.new(Settings { ..tank, min_span: 100.0 }, :empty)
  for step in 1..10_000 {
    gauge.add_amount(0, over: 1h)
    _ = gauge.add_anchor(near(F64(step) / 100.0))
  }

  expect gauge.history.marks.size == 100
}
