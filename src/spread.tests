type Small = [i8; 3]

fn floats(small: Small) -> Vector { [F64(small[0]), F64(small[1]), F64(small[2])] }

test "the variances of independent errors add up" (sources: List<Small>, weights: Small) {
  var expected = 0
  for source in sources {
    var moved = 0
    for i in 0..3 { moved += Int(source[i]) * weights[i] }
    expected += moved * moved
  }

  found = Spread.of(sources.map(source => floats(source))).variance(floats(weights))
  expect (found - F64(expected)).abs() <= 1e-9 * (1.0 + F64(expected))
}

test "a change carries one number's error into another" {
  spread = Spread.of([[3.0, 0.0, 0.0], [0.0, 2.0, 0.0]])
  changed = spread.after(error => [error[0] + 2.0 * error[1], error[1], error[2]])
  expect changed.variance([1.0, 0.0, 0.0]) == 25.0
}
