// Carrying on first checks that the function is still the same.

import smooth { Function, Tolerance, capture }
import ./helpers { noted, scattered, static }

type Digits = Int where 2 <= it <= 14
type Calls = Int where 19 <= it <= 300

fn expect_changed(f: Function, other: fn(F64) -> F64, tolerance: Tolerance? = none) {
  var called = List<F64>()
  _ = f.carried_on(
    x => other(noted(x, edit called)),
    tolerance: tolerance,
  ) catch :function_changed(x) {
    expect called.size <= 3 and called.last() == x
    return
  }

  panic("the change went unseen")
}

test "a changed function is refused, at a place where it has changed" {
  f = capture(0.0, 10.0, x => x.sin().abs(), 800)
  expect_changed(f, x => 1.001 * x.sin().abs())
  expect_changed(f, x => x.sin().abs() + if x < 5.0 { 1e-9 } else { 0.0 })
  expect_changed(f, x => x.sin().abs() + if x > 5.0 { 1e-9 } else { 0.0 })
  expect_changed(f, _ => F64.nan())
  expect_changed(f, _ => F64.infinity())
}

test "a change within the looser tolerance is allowed" {
  (loose, tight) =
    (capture(0.0, 1.0, x => x.exp(), tolerance: 1e-6), capture(0.0, 1.0, x => x.exp()))
  expect loose.carried_on(x => x.exp() + 1e-7).is_resolved()
  expect loose.carried_on(x => x.exp() + 1e-7, 100, 1e-14) succeeds
  expect tight.carried_on(x => x.exp() + 1e-7, tolerance: 1e-6).is_resolved()
  expect_changed(tight, x => x.exp() + 1e-7)
}

test "the limit is relative to the function's size" (
  from: Digits,
  to: Digits,
  budget: Calls,
  seed: u16,
) {
  size = (1e200).pow(2.0 * scattered(seed) - 1.0)
  f = capture(-3.0, 3.0, x => size * x.sin(), budget, (0.1).powi(from))
  limit = size * max(4.0 * (0.1).powi(min(from, to)), 1e-12)
  expect f.carried_on(x => size * x.sin() + 0.8 * limit, 4, (0.1).powi(to)) succeeds
  expect_changed(f, x => size * x.sin() + 1.1 * limit, (0.1).powi(to))
}

test "other rounding isn't a change" {
  far = capture(1e8, 1e8 + 5.0, x => x.sin())
  expect far.carried_on(x => x.nextafter(0.0).sin()).pieces == far.pieces
  teeth = capture(0.0, 1.0, x => x.floor_mod(0.3))
  expect teeth.carried_on(x => (x + 2e-16).floor_mod(0.3)).pieces == teeth.pieces
}

test "noise that the tolerance allowed isn't a change, even where the function is small" {
  f = capture(0.0, 1.0, x => (-500.0 * x).exp() + 1e-7 * static(x), tolerance: 1e-6)
  expect f.is_resolved()
  expect f.carried_on(x => (-500.0 * x).exp() - 1e-7 * static(x)).pieces == f.pieces
}

test "a pole doesn't hide a change, and nor does a wide stretch of zeros" {
  expect_changed(capture(0.0, 1.0, x => 1.0 / x, each(4, 100, 100_000)), x => 1.0 / x + 1e-6)
  tent = capture(0.0, 1.0, x => max(0.1 - (x - 0.3).abs(), 0.0))
  expect_changed(tent, x => 1.001 * max(0.1 - (x - 0.3).abs(), 0.0))
  expect_changed(capture(0.0, 1.0, _ => 0.0), _ => 1e-300)
}

test "a place where the function wasn't finite isn't checked" {
  f = capture(-1.0, 1.0, x => x.sin() / x)
  again = f.carried_on(x => {
    expect x != 0.0
    x.sin() / x
  })

  expect again.save() == f.save()
}
