type Small = [i8; 4]

fn floats(small: Small) -> Vector { [F64(small[0]), F64(small[1]), F64(small[2]), F64(small[3])] }

test "the variances of independent errors add up" (sources: List<Small>, weights: Small) {
  var expected = 0
  for source in sources {
    var moved = 0
    for i in 0..4 { moved += Int(source[i]) * weights[i] }
    expected += moved * moved
  }

  found = Spread.of(sources.map(source => floats(source))).variance(floats(weights))
  expect (found - F64(expected)).abs() <= 1e-9 * (1.0 + F64(expected))
}

test "a change carries one number's error into another" {
  spread = Spread.of([[3.0, 0.0, 0.0, 0.0], [0.0, 2.0, 0.0, 0.0]])
  changed = spread.after(error => [error[0] + 2.0 * error[1], error[1], error[2], error[3]])
  expect changed.variance([1.0, 0.0, 0.0, 0.0]) == 25.0
}

test "an error that would overflow is held at the limit" {
  var spread = Spread.of([[1.0, 2.0, 3.0, 4.0]])
  for _ in 0..100 {
    spread = spread.after(error => scaled(error, 1e100))
    spread.add([F64.infinity(), 0.0, -F64.infinity(), F64.infinity()])
  }

  expect spread.variance([1.0, 0.0, 0.0, 0.0]) == 1e24
}

test "errors too small to square don't disturb the others" {
  spread = Spread.of([[5e-324, 3.0, 0.0, 0.0], [5e-324, 4.0, 0.0, 0.0]])
  expect (spread.variance([0.0, 1.0, 0.0, 0.0]) - 25.0).abs() <= 1e-12
}
