import math { pi }
import smooth { capture }
import ./helpers {
  breaks_of, expect_close, expect_unresolved_between, scattered, spoiled_in_the_middle,
}

test "integrals match their closed forms" {
  expect capture(0.0, pi, x => x.sin()).integral().value().is_near(2.0, 2e-15)
  expect capture(-9.0, 9.0, x => (-x * x).exp()).integral().value().is_near(pi.sqrt(), 2e-15)
  expect capture(-1.0, 2.0, x => x.abs()).integral().value().is_near(2.5, 2e-15)
  expect capture(0.0, 4.0, x => x.floor()).integral().value().is_near(6.0, 2e-15)
  expect capture(-1.0, 1.0, x => (1.0 - x * x).sqrt()).integral().value().is_near(pi / 2.0, 2e-15)
}

test "each derivative is as near as it says" {
  f = capture(1.0, 4.0, x => (3.0 * x).sin())
  expect_close(f.derivative(), x => 3.0 * (3.0 * x).cos(), 1e-10)
  expect_close(f.derivative().derivative(), x => -9.0 * (3.0 * x).sin(), 1e-7)
  expect_close(capture(0.0, 1.0, _ => 5.0).derivative(), _ => 0.0, 1e-12)
}

test "a corner's derivative jumps" {
  expect_close(capture(-1.0, 2.0, x => x.abs()).derivative(), x => x.sign(), 1e-12)
}

test "an antiderivative is continuous across jumps" {
  expect_close(capture(-1.0, 2.0, x => x.sign()).antiderivative(), x => x.abs() - 1.0, 1e-13)
  expect_close(
    capture(0.0, 9.0, x => (99.0 * x).cos()).antiderivative(),
    x => (99.0 * x).sin() / 99.0,
    1e-10,
  )
}

test "a restricted function keeps the breaks that are inside it" {
  middle = capture(0.0, 4.0, x => x.exp(), breaks: [1.0, 2.0, 3.0]).restricted(1.0, 2.5)
  expect breaks_of(middle) == [2.0]
  expect_close(middle, x => x.exp(), 1e-12)
  expect middle.integral().value().is_near((2.5).exp() - (1.0).exp(), 1e-14)
  expect middle.restricted(0.5, 2.0) fails :outside_interval(_)
  expect middle.restricted(2.0, 3.0) fails :outside_interval(_)
  expect middle.restricted(2.0, 2.0) fails :bad_interval(_, _)
}

test "any restriction has the values that it had" (first: u16, second: u16) {
  f = capture(0.0, 1.0, x => (40.0 * x).sin() + (4.0 * x).floor(), breaks: [0.25, 0.5, 0.75])
  (a, b) = (scattered(first), scattered(u32(second) + 70_000))
  part = f.restricted(min(a, b), max(a, b))
  expect_close(part, x => (40.0 * x).sin() + (4.0 * x).floor(), 1e-12)
  expect breaks_of(part) == breaks_of(f).filter(x => min(a, b) < x < max(a, b))
}

test "an unresolved piece marks just what depends on it" {
  bad = spoiled_in_the_middle()
  expect_unresolved_between(bad.derivative(), 1.0, 2.0)
  expect_unresolved_between(bad.antiderivative(), 1.0, 3.0)
  expect_unresolved_between(bad.restricted(0.5, 1.5), 1.0, 1.5)
  expect bad.integral().value() fails :unresolved
  expect bad.integral().guess().is_near(10.5, 1e-3)
  expect bad.restricted(0.0, 1.0).integral().value().is_near(2.5, 1e-15)
}

test "a result that's too large is refused" {
  expect capture(0.0, 1e300, _ => 1e300).integral() fails :overflow
  expect capture(0.0, 1e300, _ => 1e300).antiderivative() fails :overflow
  expect capture(0.0, 1e-300, x => x * 1e300 * 1e300).derivative() fails :overflow
}
