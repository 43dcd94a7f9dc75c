// How a coarse inner function's error carries over to a composition.

import smooth { Function, capture, identity }
import ./helpers { blurred_zero, expect_covered, scattered }

type Digits = Int where 1 <= it <= 5
type Sharpness = Int where 0 <= it <= 4
type Formula = arch | arcsine
type Feature = wall | hump | ramp | wave

// Returns the distance from `corner`. Its tip is rounded off, and stays well above zero.
fn blunt_vee(corner: F64, tolerance: F64) -> Function {
  capture(0.0, 1.0, x => (x - corner).abs(), tolerance: tolerance)
}

test "the estimate covers what the outer function does at the edge of its interval" {
  f = capture(0.0, 1.0, y => (-2000.0 * y).exp()).after(blunt_vee(0.3, 1e-2))
  expect f.at(0.3).value().is_near(1.0, f.error().value())
}

test "an error that's wider than the outer function's interval isn't lost" {
  blurred = identity(0.0, 1.0).shifted(1e17).shifted(-1e17)
  f = identity(0.0, 1.0).after(blurred)
  expect f.at(0.9).value().is_near(0.9, f.error().value())
}

test "an error that's wider than a formula's domain isn't lost" {
  f = blunt_vee(0.3, 5e-2).map(y => (y * (0.7 - y)).sqrt())
  expect not f.at(1.0).is_resolved()
}

test "a formula that's infinite at every value isn't resolved" {
  zero = identity(0.0, 1.0).minus(identity(0.0, 1.0))
  expect not each(zero.map(y => 1.0 / y), zero.map(y => y.ln())).is_resolved()
}

// Each is continuous from 0 to 1, and changes over about `width`, near `center` or near 0.
fn Feature.at(self, y: F64, center: F64, width: F64) -> F64 {
  d = (y - center) / width
  match self {
    :wall => (-y / width).exp()
    :hump => 1.0 / (1.0 + d * d)
    :ramp => max(-d, 0.0)
    :wave => (y / width.sqrt()).sin()
  }
}

test "the estimate covers every value that the outer function has within the inner one's error" (
  feature: Feature,
  sharpness: Sharpness,
  digits: Digits,
  seed: u16,
) {
  set_time_limit(120s)
  inner = blurred_zero(30.0 * scattered(seed) * (0.1).powi(digits)).shifted(0.5)
  (error, width) = (inner.error().value(), (0.1).powi(sharpness))
  (low, high) = (max(0.5 - error, 0.0), min(0.5 + error, 1.0))
  center = low + scattered(u32(seed) + 70_000) * (high - low)
  f = capture(0.0, 1.0, y => feature.at(y, center, width), breaks: [center]).after(inner)
  for y in List.filled_by(51, i => low + F64(i) / 50.0 * (high - low)) + [center] {
    expect f.at(0.5).value().is_near(feature.at(y, center, width), f.error().value())
  }
}

// Each is only defined from 0 to 1.
fn Formula.at(self, y: F64) -> F64 {
  match self {
    :arch => (y * (1.0 - y)).sqrt()
    :arcsine => (2.0 * y - 1.0).asin()
  }
}

test "a formula of a coarse function is covered up to the edges of its domain" (
  formula: Formula,
  digits: Digits,
  seed: u16,
) {
  set_time_limit(120s)
  corner = 0.1 + 0.4 * scattered(seed)
  (top, vee) = (1.0 - corner, blunt_vee(corner, 0.5 * (0.1).powi(digits)))

  // README.md says that a formula isn't followed round a turn within a few times the error.
  if formula is :arch and 4.0 * vee.error().value() > top / 2.0 { return }

  f = vee.map(y => formula.at(y / top), 100_000)
  for x in List.filled_by(101, i => F64(i) / 100.0) + [corner] {
    expect_covered(f, x, formula.at((x - corner).abs() / top))
  }
}
