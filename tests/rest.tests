// A flow that's under the rest threshold is only the sensor's flicker.

import bytes
import gauge { Anchor, Gauge, Level, Percent, Settings }

fn near(percent: Percent, error: Percent) -> Anchor { :near(Level { percent, error }) }

fn is_close(found: F64, expected: F64, tolerance: F64 = 0.005) -> Bool {
  (found - expected).abs() <= tolerance
}

fn restored(saved: [u8]) -> Gauge {
  bytes.try_decode<Gauge>(saved) else panic("it didn't read back")
}

// Saved by the last version with no threshold. It has learned a capacity, a bias and an efficiency,
// and is absorbing a reading of 68 that it was given an hour before.
const saved_before_threshold: [u8] = embed "saved_before_threshold.bin"

// The figures are that version's answers to the same calls.
test "a gauge that was saved with no threshold carries on as it would have" {
  var gauge = restored(saved_before_threshold)
  expect gauge.settings == Settings { capacity: 1000, efficiency: 90.0, efficiency_error: 10.0 }
  expect gauge.add_anchor(near(68.0, 2.0)) == :repeated

  gauge.add_rate(0, over: 20h)
  gauge.add_rate(1, over: 20h)
  expect is_close(gauge.estimate.percent, 62.9185059968, 1e-9)
  expect is_close(gauge.estimate.error, 1.2071499817, 1e-9)
  expect is_close(gauge.display, 64.6950175693, 1e-9)

  gauge.add_amount(-570, over: 6h)
  expect gauge.add_anchor(:empty) == :capacity_learned
  expect is_close(gauge.capacity(), 897.8325891081, 1e-9)
  expect is_close(gauge.bias(), 1.8740328829, 1e-9)
  expect is_close(gauge.efficiency(), 84.0750368654, 1e-9)
}
