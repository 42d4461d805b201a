// The joint uncertainty of three numbers.
//
// It's kept as a square root of their covariance matrix. Every variance is then a sum of squares,
// which rounding can't make negative, however different the sizes of the errors are.

import bytes { Bytes }

pub type Vector = [F64; 3]

pub fn dot(a: Vector, b: Vector) -> F64 { a[0] * b[0] + a[1] * b[1] + a[2] * b[2] }

pub fn scaled(a: Vector, factor: F64) -> Vector { [a[0] * factor, a[1] * factor, a[2] * factor] }

pub fn sum(a: Vector, b: Vector) -> Vector { [a[0] + b[0], a[1] + b[1], a[2] + b[2]] }

// Each source is an independent error, given as how far one standard deviation of it moves each
// number. Source i leaves the numbers before i alone, which `add` relies on.
pub type Spread { sources: [Vector; 3] }

pub Spread is Bytes

pub fn Spread.of(sources: [Vector]) -> Spread {
  var spread = Spread { sources: [[0.0; 3]; 3] }
  for source in sources { spread.add(source) }
  spread
}

// Adds an independent error, by Givens rotations that fold it into the three that are kept.
pub fn Spread.add(edit self, source: Vector) {
  var rest = source
  for i in 0..3 {
    if rest[i] == 0.0 { continue }
    kept = @sources[i]
    length = kept[i].hypot(rest[i])
    (cosine, sine) = (kept[i] / length, rest[i] / length)
    @sources[i] = sum(scaled(kept, cosine), scaled(rest, sine))
    rest = sum(scaled(rest, cosine), scaled(kept, -sine))
    rest[i] = 0.0
  }
}

// The uncertainty that's left after a linear change to the three numbers.
pub fn Spread.after(self, change: fn(Vector) -> Vector) -> Spread {
  Spread.of([change(@sources[0]), change(@sources[1]), change(@sources[2])])
}

// The variance of a weighted sum of the three numbers.
pub fn Spread.variance(self, weights: Vector) -> F64 {
  var variance = 0.0
  for source in @sources { variance += dot(source, weights).powi(2) }
  variance
}

// The covariance of each number with a weighted sum of the three.
pub fn Spread.covariances(self, weights: Vector) -> Vector {
  var covariances = [0.0; 3]
  for source in @sources {
    covariances = sum(covariances, scaled(source, dot(source, weights)))
  }

  covariances
}
