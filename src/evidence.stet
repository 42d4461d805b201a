// A measurement of the filter's numbers, and the Kalman arithmetic that weighs it against their
// uncertainty.

import ./anchor { max_surprise }
import ./spread { Spread, Vector, dot, scaled, sum }

// In points of level.
pub data Evidence {
  // What was seen, less what was expected.
  surprise: F64,
  // How much of that an error in each number would cause.
  weights: Vector,
  // The measurement's own noise, which is never 0.
  variance: F64,
}

fn Evidence.surprise_variance(self, spread: Spread) -> F64 { spread.variance(@weights) + @variance }

pub fn Evidence.is_plausible(self, spread: Spread) -> Bool {
  @surprise.abs() <= F64(max_surprise) * @surprise_variance(spread).sqrt()
}

// How far each number should move for each point of surprise.
pub fn Evidence.best_gain(self, spread: Spread) -> Vector {
  scaled(spread.covariances(@weights), 1.0 / @surprise_variance(spread))
}

// Updates the uncertainty of all four numbers for a gain. That's done in Joseph's form, which is
// right for any gain, and so for one that leaves a number alone. The caller moves the numbers.
pub fn Evidence.update(self, edit spread: Spread, gain: Vector) {
  spread = spread.after(error => sum(error, scaled(gain, -dot(@weights, error))))
  spread.add(scaled(gain, @variance.sqrt()))
}
