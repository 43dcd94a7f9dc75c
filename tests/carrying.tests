// How a coarse inner function's error carries over to a composition.

import smooth { Function, capture, identity }

// Returns the distance from `corner`. Its tip is rounded off, and stays well above zero.
fn blunt_vee(corner: F64, tolerance: F64) -> Function {
  capture(0.0, 1.0, x => (x - corner).abs(), tolerance: tolerance)
}

// Expects the value at x to be unresolved, or else as near to `truth` as its piece says.
fn expect_covered(f: Function, x: F64, truth: F64) {
  piece = f.pieces.last_where(piece => piece.interval.low <= x) else panic("a gap")
  if piece.is_resolved { expect f.at(x).value().is_near(truth, piece.error) }
}

test "the estimate covers what the outer function does at the edge of its interval" {
  f = capture(0.0, 1.0, y => (-2000.0 * y).exp()).after(blunt_vee(0.3, 1e-2))
  expect f.at(0.3).value().is_near(1.0, f.error().value())
}

test "an error that's wider than the outer function's interval isn't lost" {
  blurred = identity(0.0, 1.0).shifted(1e17).shifted(-1e17)
  f = identity(0.0, 1.0).after(blurred)
  expect f.at(0.9).value().is_near(0.9, f.error().value())
}

test "an error that's wider than a formula's domain isn't lost" {
  f = blunt_vee(0.3, 5e-2).map(y => (y * (0.7 - y)).sqrt())
  expect_covered(f, 1.0, 0.0)
}

test "a formula that's infinite at every value isn't resolved" {
  zero = identity(0.0, 1.0).minus(identity(0.0, 1.0))
  expect not each(zero.map(y => 1.0 / y), zero.map(y => y.ln())).is_resolved()
}
