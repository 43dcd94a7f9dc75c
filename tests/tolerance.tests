// What a loose tolerance may cost, and what it may not.

import smooth { capture }
import ./helpers { expect_close, piece_at, scattered, watch }

type Digits = Int where 1 <= it <= 9
type Faintness = Int where 0 <= it <= 3
type Backdrop = level | growth | wave | hump | another_corner
type Bend = vee | ramp | cusp

fn Backdrop.at(self, x: F64) -> F64 {
  match self {
    :level => 1.0
    :growth => (2.0 * x).exp()
    :wave => (9.0 * x).sin()
    :hump => 1.0 / (1.0 + 30.0 * (x - 0.4) * (x - 0.4))
    :another_corner => (x - 0.61).abs()
  }
}

// Each is zero at a distance of zero.
fn Bend.at(self, distance: F64) -> F64 {
  match self {
    :vee => distance.abs()
    :ramp => max(distance, 0.0)
    :cusp => distance.abs().sqrt()
  }
}

test "a corner is within the estimate at a loose tolerance" {
  tolerance = each(1e-2, 1e-3, 1e-4)
  for hundredths in 1..=99 {
    corner = F64(hundredths) / 100.0
    f = capture(0.0, 1.0, x => 1.0 + (x - corner).abs(), tolerance: tolerance)
    expect f.at(corner).value().is_near(1.0, f.error().value())
  }
}

test "a root at a corner is found at a loose tolerance" {
  roots = capture(0.0, 1.0, x => (x - 0.02).abs(), tolerance: 1e-3).roots().value()
  expect roots.size == 1 and roots[0].low <= 0.02 <= roots[0].high
}

test "any corner is within the estimate, and a root there is found, at any tolerance" (
  backdrop: Backdrop,
  bend: Bend,
  digits: Digits,
  faintness: Faintness,
  seed: u16,
) {
  set_time_limit(120s)
  tolerance = (0.1).powi(digits)

  // A corner does the most harm if it's about as strong as the tolerance lets pass.
  strength = min(1000.0 * tolerance, 1.0) * (0.25).powi(faintness)
  for i in 0..8 {
    corner = scattered(8 * u32(seed) + u32(i))
    f = capture(
      0.0,
      1.0,
      x => backdrop.at(x) + strength * bend.at(x - corner),
      tolerance: tolerance,
    )
    piece = piece_at(f, corner)
    expect f.at(corner).value().is_near(backdrop.at(corner), piece.error)
    expect f.shifted(-backdrop.at(corner))
      .roots()
      .value()
      .any(root => root.low <= corner <= root.high)
  }
}

test "a root at a lopsided cusp is found between an end and the next sample" {
  (steepness, distance) = each((1.5, 8.86e-4), (2.0, 4.15e-4), (4.0, 7.03e-5), (20.0, 6.7e-7))
  (end, inward) = each((0.0, 1.0), (1.0, -1.0))
  zero = end + inward * distance
  f = capture(0.0, 1.0, x => {
    past = inward * (x - zero)
    1.0 + 0.01 * past.abs().cbrt() * if past < 0.0 { steepness } else { 1.0 }
  }, tolerance: 1e-3)

  expect f.at(zero).value().is_near(1.0, f.error().value())
  expect f.shifted(-1.0).roots().value().any(root => root.low <= zero <= root.high)
}

test "a smooth function's estimate stays near the tolerance" {
  (backdrop, tolerance) = (each(Backdrop.growth, :wave, :hump), (0.1).powi(each(2..=13)))
  f = capture(0.0, 1.0, x => backdrop.at(x), tolerance: tolerance)
  expect_close(f, x => backdrop.at(x), 25.0 * tolerance * f.maximum().value().y)
}

test "the default tolerance spends no calls on corners that a smooth function doesn't have" {
  (backdrop, expected) = each((Backdrop.level, 19), (:growth, 35), (:wave, 35), (:hump, 131))
  expect watch(0.0, 1.0, x => backdrop.at(x)).calls.size == expected
}
