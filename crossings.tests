import math { pi }

type Terms = List<i8> where 1 <= it.size <= 30

test "T_n turns at each Chebyshev point" {
  n = each(1, 2, 3, 10, 101)
  turns = turning_points(Series { coefficients: List.filled(n, 0.0) + [1.0] })
  expect turns.size == n - 1
  for j, t in turns { expect t.is_near(-(pi * F64(j + 1) / F64(n)).cos(), 1e-15) }
}

test "a series only rises or only falls between its turning points" (terms: Terms) {
  series = Series { coefficients: terms.map(n => F64(n) / 128.0) }
  knots = [-1.0] + turning_points(series) + [1.0]
  expect knots.is_sorted()
  for i in 1..knots.size {
    values =
      List.filled_by(21, j => series.at(knots[i - 1] + F64(j) / 20.0 * (knots[i] - knots[i - 1])))
    direction = (values[20] - values[0]).sign()
    for j in 1..21 { expect (values[j] - values[j - 1]) * direction >= -1e-12 }
  }
}

test "a crossing is found even where the series is very flat" {
  line = Series { coefficients: [-0.3, 1.0] }
  expect solve(line, 0.2, -1.0, 1.0).is_near(0.5, 3e-16)
  expect solve(line.times(line).times(line), 0.0, -1.0, 1.0).is_near(0.3, 2e-5)
}
