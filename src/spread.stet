// The joint uncertainty of four numbers.
//
// It's kept as a square root of their covariance matrix. Every variance is then a sum of squares,
// which rounding can't make negative, however different the sizes of the errors are.

import bytes { Bytes }

pub type Vector = [F64; 4]

pub fn dot(a: Vector, b: Vector) -> F64 {
  claim if is_within(a, 5e46) and is_within(b, max_error) { -1e60 <= result <= 1e60 }

  a[0] * b[0] + a[1] * b[1] + a[2] * b[2] + a[3] * b[3]
}

pub fn scaled(a: Vector, factor: F64) -> Vector {
  [a[0] * factor, a[1] * factor, a[2] * factor, a[3] * factor]
}

pub fn sum(a: Vector, b: Vector) -> Vector { [a[0] + b[0], a[1] + b[1], a[2] + b[2], a[3] + b[3]] }

// An error this large says that nothing is known, so a larger one is held here. That keeps the
// arithmetic from overflowing, however long a gauge goes without an anchor.
const max_error = 1e12

fn limited(a: Vector) -> Vector {
  claim if is_number(a) { is_within(result, max_error) }
  claim if is_within(a, max_error) { identical(result, a) }

  (low, high) = (-max_error, max_error)
  [a[0].clamp(low, high), a[1].clamp(low, high), a[2].clamp(low, high), a[3].clamp(low, high)]
}

// Whether none of the four is NaN.
fn is_number(a: Vector) -> Bool {
  a[0] == a[0] and a[1] == a[1] and a[2] == a[2] and a[3] == a[3]
}

pub fn is_within(a: Vector, limit: F64) -> Bool {
  -limit <= a[0] <= limit
    and -limit <= a[1] <= limit
    and -limit <= a[2] <= limit
    and -limit <= a[3] <= limit
}

// Each source is an independent error, given as how far one standard deviation of it moves each
// number. Source i leaves the numbers before i alone, which `add` relies on.
pub type Spread { sources: [Vector; 4] }
  claim every source in @sources { is_within(source, max_error) }

// Earlier versions saved errors of any size, so a reader limits them, and only refuses a NaN.
type SavedSpread { sources: [Vector; 4] }
  claim every source in @sources { is_number(source) }

pub SavedSpread is Bytes {
  version = 2

  fn upgrade(take old: SavedSpreadV1) -> SavedSpread {
    [a, b, c] = old.sources
    SavedSpread { sources: [padded(a), padded(b), padded(c), [0.0; 4]] }
  }
}

// The first version had no efficiency, so it's read as having no error in that last number.
type SavedSpreadV1 { sources: [[F64; 3]; 3] }
  claim every source in @sources { is_number(padded(source)) }

pub SavedSpreadV1 is Bytes

fn padded(a: [F64; 3]) -> Vector { [a[0], a[1], a[2], 0.0] }

pub Spread is StandIn {
  fn stand_in(self) -> SavedSpread { SavedSpread { sources: @sources } }

  fn from_stand_in(take saved: SavedSpread) -> Spread? {
    [a, b, c, d] = saved.sources
    Spread { sources: [limited(a), limited(b), limited(c), limited(d)] }
  }
}

pub Spread is Bytes

pub fn Spread.of(sources: [Vector]) -> Spread {
  require every source in sources { is_number(source) }

  var spread = Spread { sources: [[0.0; 4]; 4] }
  for source in sources { spread.add(source) }
  spread
}

// Adds an independent error, by Givens rotations that fold it into the four that are kept.
// Flows spend most of their time here, and are a third slower if it isn't inline.
pub inline fn Spread.add(edit self, source: Vector) {
  require is_number(source)

  claim never panics

  var left = limited(source)
  for i in 0..4 {
    invariant is_within(left, max_error)

    if left[i] == 0.0 { continue }
    kept = @sources[i]

    // This rotation would only swap the two. It's common, since `of` starts from no error.
    if kept[i] == 0.0 {
      @sources[i] = left
      left = kept
      continue
    }

    (cosine, sine) = unit_vector(kept[i], left[i])
    @sources[i] = combined(kept, cosine, left, sine)
    left = combined(left, cosine, kept, -sine)
    left[i] = 0.0
  }
}

fn combined(a: Vector, a_share: F64, b: Vector, b_share: F64) -> Vector {
  require is_within(a, max_error), is_within(b, max_error)
  require -2.0 <= a_share <= 2.0, -2.0 <= b_share <= 2.0

  claim is_within(result, max_error)

  limited(sum(scaled(a, a_share), scaled(b, b_share)))
}

// The two are divided by the larger first, so that their squares can't both round to 0.
fn unit_vector(a: F64, b: F64) -> (F64, F64) {
  require -max_error <= a <= max_error, -max_error <= b <= max_error, b != 0.0

  claim -2.0 <= result.0 <= 2.0 and -2.0 <= result.1 <= 2.0

  (x, y) = if a.abs() > b.abs() { (1.0, b / a) } else { (a / b, 1.0) }
  prove x.abs() <= 1.0 and y.abs() <= 1.0
  length = (x * x + y * y).sqrt()
  (x / length, y / length)
}

// The uncertainty that's left after a linear change to the four numbers.
pub fn Spread.after(self, change: fn(Vector) -> Vector) -> Spread {
  Spread.of([change(@sources[0]), change(@sources[1]), change(@sources[2]), change(@sources[3])])
}

// The variance of a weighted sum of the four numbers.
pub fn Spread.variance(self, weights: Vector) -> F64 {
  claim if is_within(weights, 1.0) { 0.0 <= result <= 1e26 }

  squared_dot(@sources[0], weights)
    + squared_dot(@sources[1], weights)
    + squared_dot(@sources[2], weights)
    + squared_dot(@sources[3], weights)
}

fn squared_dot(source: Vector, weights: Vector) -> F64 {
  claim if is_within(source, max_error) and is_within(weights, 1.0) { 0.0 <= result <= 2e25 }

  moved = dot(source, weights)
  moved * moved
}

// The covariance of each number with a weighted sum of the four.
pub fn Spread.covariances(self, weights: Vector) -> Vector {
  var covariances = [0.0; 4]
  for source in @sources {
    covariances = sum(covariances, scaled(source, dot(source, weights)))
  }

  covariances
}

// Makes the error of one number at least this large. `number` has a 1 for it, and 0 for the others.
pub fn Spread.raise_error(edit self, number: Vector, error: F64) {
  missing = error.powi(2) - @variance(number)
  if missing > 0.0 { @add(scaled(number, missing.sqrt())) }
}

// Makes the error of one number at most this large. The others lose the part of theirs that went
// with it.
pub fn Spread.lower_error(edit self, number: Vector, error: F64) {
  variance = @variance(number)
  if error >= variance.sqrt() { return }
  gain = scaled(@covariances(number), (1.0 - error / variance.sqrt()) / variance)
  self = @after(source => sum(source, scaled(gain, -dot(number, source))))
}
