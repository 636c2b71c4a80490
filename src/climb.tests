// Rosenbrock's function, upside down: a narrow, curved ridge with its peak at (1, 1).
fn ridge(at: [F64]) -> Point {
  (x, y) = (at[0], at[1])
  Point {
    at,
    height: -(1.0 - x).powi(2) - 100.0 * (y - x * x).powi(2),
    slope: [2.0 * (1.0 - x) + 400.0 * x * (y - x * x), -200.0 * (y - x * x)],
  }
}

test "a climb follows a curved ridge to its peak" (x: i8, y: i8) {
  peak = to_peak([F64(x) / 32.0, F64(y) / 32.0], 1e-12, ridge)
  expect peak.at.all(coordinate => coordinate.is_near(1.0, 1e-4))
}

test "a climb that starts at the peak stays there" {
  expect to_peak([1.0, 1.0], 1e-12, ridge).at == [1.0, 1.0]
}

test "a climb gets close to a peak that's infinitely far away" {
  peak = to_peak([0.0], 1e-6, at => {
    Point { at, height: -(-at[0]).exp(), slope: [(-at[0]).exp()] }
  })

  expect peak.height > -1e-5
}
