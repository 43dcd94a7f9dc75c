import smooth { capture, constant, identity }
import ./helpers { breaks_of, expect_close, expect_unresolved_between, spoiled_in_the_middle }

test "sums and products have the breaks of both operands" {
  f = capture(0.0, 3.0, x => (x - 1.0).abs() * x.exp(), breaks: [1.0])
  g = capture(0.0, 3.0, x => (9.0 * x).sin(), breaks: [0.5, 1.0, 2.5])
  expect breaks_of(f.plus(g)) == [0.5, 1.0, 2.5]
  expect_close(f.plus(g), x => (x - 1.0).abs() * x.exp() + (9.0 * x).sin(), 2e-12)
  expect_close(g.minus(f), x => (9.0 * x).sin() - (x - 1.0).abs() * x.exp(), 2e-12)
  expect_close(f.times(g), x => (x - 1.0).abs() * x.exp() * (9.0 * x).sin(), 1e-11)
}

test "a formula can be built from x and numbers" {
  x = identity(-2.0, 5.0)
  parabola = x.times(x).scaled(3.0).shifted(-1.0).plus(constant(-2.0, 5.0, 0.5))
  expect parabola.pieces[0].coefficients().size == 3
  expect_close(parabola, t => 3.0 * t * t - 0.5, 1e-12)
}

test "what cancels is dropped, and its error is kept" {
  sine = capture(0.0, 9.0, x => x.sin())
  expect sine.minus(sine).pieces[0].coefficients() == [0.0]
  expect sine.minus(sine).error().value() >= 2.0 * sine.error().value()
}

test "a long run of products keeps a short series and a useful error" {
  wave = capture(-1.0, 1.0, x => (10.0 * x).cos())
  var power = wave
  for _ in 1..40 { power = power.times(wave) }
  expect power.pieces[0].coefficients().size < 450  // Untrimmed, it would be over 1,200.
  expect_close(power, x => (10.0 * x).cos().powi(40), 1e-11)
}

test "a result is unresolved just where an operand is" {
  (bad, good) = (spoiled_in_the_middle(), capture(0.0, 3.0, x => x.cos(), breaks: [0.5, 1.5]))
  made = each(
    bad.plus(good),
    good.minus(bad),
    good.times(bad),
    bad.minus(bad),
    bad.scaled(0.0),
    bad.shifted(1.0),
  )
  expect_unresolved_between(made, 1.0, 2.0)
}

test "mismatched intervals, bad numbers and overflow are refused" {
  x = identity(0.0, 1.0)
  expect x.plus(identity(0.0, 2.0)) fails :different_intervals
  expect x.scaled(each(F64.nan(), F64.infinity())) fails :bad_constant(_)
  expect x.scaled(1e200).scaled(1e200) fails :overflow
}

test "x and a constant have their values, on an interval of any size" (a: F64, b: F64, value: F64) {
  (low, high) = (min(a, b), max(a, b))
  if not (low < high and max(low.abs(), high.abs()) < 1e307 and value.is_finite()) { return }
  (line, level) = (identity(low, high), constant(low, high, value))
  for i in 0..=20 {
    x = min(low + F64(i) / 20.0 * (high - low), high)
    expect line.at(x).value().is_near(x, line.error().value())
    expect level.at(x) == :resolved(value)
  }
}
