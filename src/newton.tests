test "a matrix solves a small system" {
  matrix = Matrix { rows: [[4.0, 2.0, 0.0], [0.0, 3.0, 1.0], [0.0, 0.0, 2.0]] }
  for i, x in matrix.solve([8.0, 11.0, 8.0]) { expect x.is_near(F64(i + 1), 1e-12) }
}

test "a matrix solves a system with two blocks and an outer product" {
  var matrix = Matrix { rows: [[4.0, 2.0, 0.0], [0.0, 3.0, 0.0], [0.0, 0.0, 2.0]] }
  matrix.set_outer([1.0, 0.0, 1.0], 0.5)
  for i, x in matrix.solve([10.0, 8.0, 8.0]) { expect x.is_near(F64(i + 1), 1e-12) }
}

test "Newton's method finds the minimum of 100 (x - 5 ln x), from either side" {
  var point: List<F64> = [each(1e-9, 1e9)]
  minimize(
    edit point,
    at => [100.0 - 500.0 / at[0]],
    at => Matrix { rows: [[500.0 / (at[0] * at[0])]] },
  )

  expect point[0].is_near(5.0, 0.05)
}
