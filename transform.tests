type Level = Int where 0 <= it <= 8

// The definition of a Chebyshev series, with no care for speed.
fn plain_value(coefficients: [F64], t: F64) -> F64 {
  var total = 0.0
  for k, coefficient in coefficients { total += coefficient * (F64(k) * t.acos()).cos() }
  total
}

test degree_for {
  1  => 1
  2  => 1
  3  => 2
  17 => 16
  18 => 32
}

expect points(2) == [-1.0, 0.0, 1.0]
expect to_coefficients([1.0, 0.0, 1.0]) == [0.5, 0.0, 0.5]

test "doubling a grid keeps its points" {
  degree = each(1, 2, 16, 128)
  finer = points(2 * degree)
  for j, t in points(degree) { expect finer[2 * j] == t }
}

test "both directions agree with the definition" (level: Level, terms: List<i8>) {
  degree = 1 << level
  coefficients = List.filled_by(degree + 1, k => F64(terms.get(k) else 1) / 128.0)
  values = to_values(coefficients, degree)
  for j, t in points(degree) { expect values[j].is_near(plain_value(coefficients, t), 1e-9) }
  for k, back in to_coefficients(values) { expect back.is_near(coefficients[k], 1e-14) }
}
