import smooth { capture }
import ./helpers { Watched, breaks_of, expect_close, static, watch }

test "a long wave is split into pieces of a modest degree" {
  f = capture(0.0, 10.0, x => (100.0 * x).sin())
  expect f.pieces.size == 4
  expect_close(f, x => (100.0 * x).sin(), 5e-12)
}

test "a steep front gets narrow pieces" {
  expect_close(
    capture(-1.0, 1.0, x => (2000.0 * (x - 0.3)).tanh()),
    x => (2000.0 * (x - 0.3)).tanh(),
    1e-11,
  )
}

test "breaks may repeat, be out of order or be at the ends" {
  f = capture(0.0, 3.0, x => x.floor(), budget: 57, breaks: [2.0, 0.0, 1.0, 2.0, 3.0])
  expect breaks_of(f) == [1.0, 2.0]
  expect f.pieces.map(piece => piece.coefficients()[0]) == [0.0, 1.0, 2.0]
  expect f.at(1.0) == :resolved(1.0) and f.at(3.0) == :resolved(2.0)
}

test "the function isn't called at a break" {
  sinc = capture(-5.0, 5.0, x => x.sin() / x, breaks: [0.0])
  expect_close(sinc, x => x.sin() / x, 1e-13)
}

test "breaks may be neighboring floats" {
  next = (0.5).nextafter(1.0)
  expect_close(capture(0.0, 1.0, x => x.exp(), breaks: [0.5, next]), x => x.exp(), 2e-14)
}

test "a break outside the interval is refused, and so is a budget too small for the breaks" {
  expect capture(0.0, 1.0, x => x, breaks: [each(1.5, F64.nan())]) fails :outside_interval(_)
  expect capture(0.0, 1.0, x => x, budget: 11, breaks: [0.2, 0.4]) fails :budget_too_small(12)
}

test "only the hopeless part is unresolved" {
  f = capture(0.0, 2.0, x => if x < 1.0 { static(x) } else { (300.0 * x).sin() }, budget: 10_000)
  for piece in f.pieces { expect piece.is_resolved == (piece.interval.low >= 1.0) }
  expect f.at(1.5).value().is_near((450.0).sin(), 1e-12)
  expect not f.at(0.5).is_resolved()
}

test "a pole is unresolved, and doesn't spoil the rest or use up the budget" {
  Watched { f, calls } = watch(0.0, 1.0, x => 1.0 / (x * x))
  expect calls.size < 90_000
  for i, piece in f.pieces { expect piece.is_resolved == (i > 0) }
  for x in [1e-30, 0.001, 0.5] { expect (f.at(x).value() * x * x).is_near(1.0, 1e-12) }
}

test "a narrow feature that was seen before a split isn't lost after it" {
  // The cosine is on top for less than 0.01 near 7.927.
  f = capture(0.0, 10.0, x => max(x.sin(), (x * x).cos()))
  expect f.at(7.927).value().is_near((7.927 * 7.927).cos(), 1e-12)
}

test "splitting stops near a pole, where the floats are too far apart to follow it" {
  Watched { f, calls } = watch(0.0, 2.0, x => x.tan())
  expect calls.size < 20_000 and not f.is_resolved()
  for piece in f.pieces {
    expect piece.is_resolved or piece.interval.low.is_near(1.570796, 1e-5)
  }

  expect f.at(1.5).value().is_near((1.5).tan(), 1e-11)
}

test "corners that fall between the points of a fine grid are still found" {
  // Two of the corners are 0.004 apart, and the function is smooth if both are missed.
  (first, second) = (
    capture(-1.5, 2.0, x => (17.0 * x + 1.0).sin()),
    capture(-1.5, 2.0, x => (10.0 * x + 1.0).sin()),
  )
  f = first.times(second).map(y => y.abs())
  expect_close(f, x => ((17.0 * x + 1.0).sin() * (10.0 * x + 1.0).sin()).abs(), 1e-11)
}

test "no piece is longer or narrower than NOTES.md says" {
  at_zero = capture(0.0, 1.0, x => 1.0 / x).pieces[0]
  expect 1e-62 < at_zero.interval.width() <= 1e-60
  wild = capture(0.0, 1.0, x => (1.0 / (x + 1e-4)).sin(), budget: 20_000)
  expect wild.pieces.map(piece => piece.coefficients().size).max() == 257
}
