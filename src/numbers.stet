// The four numbers that the filter estimates, and where each is in a Vector. That may hold their
// values, an error in them, a gain, or the weights of a sum of them. The order is saved.

import ./settings { Settings, percent_of_nominal }
import ./spread { Vector }

// In percent of the real capacity.
pub const level_at = 0

// The nominal capacity divided by the real one.
pub const scale_at = 1

// In percent of the nominal capacity per hour.
pub const bias_at = 2

// In percent.
pub const efficiency_at = 3

pub fn vector_of(
  level: F64 = 0.0,
  scale: F64 = 0.0,
  bias: F64 = 0.0,
  efficiency: F64 = 0.0,
) -> Vector {
  [level, scale, bias, efficiency]
}

pub fn with_level(numbers: Vector, level: F64) -> Vector {
  [level, numbers[scale_at], numbers[bias_at], numbers[efficiency_at]]
}

pub const only_level = vector_of(level: 1.0)
pub const only_scale = vector_of(scale: 1.0)
pub const only_bias = vector_of(bias: 1.0)
pub const only_efficiency = vector_of(efficiency: 1.0)

// The errors that the settings give for the three numbers that are learned.
pub fn first_errors(settings: Settings) -> Vector {
  vector_of(
    scale: first_scale_error(settings),
    bias: first_bias_error(settings),
    efficiency: settings.efficiency_error,
  )
}

pub fn first_scale_error(settings: Settings) -> F64 { settings.capacity_error / 100.0 }

pub fn first_bias_error(settings: Settings) -> F64 {
  if settings.bias_error is some(error) { percent_of_nominal(settings, error) } else { 0.1 }
}
