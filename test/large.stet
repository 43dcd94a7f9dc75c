// Takes a function that needs over a million calls through every operation.

import math { pi }
import smooth

const waves = 20_000

fn check(what: Str, found: F64, expected: F64, tolerance: F64) {
  if not found.is_near(expected, tolerance) { panic("{what} is {found}, and should be {expected}") }
}

fn main() {
  speed = 2.0 * pi * F64(waves)
  f = smooth.capture(0.0, 1.0, x => (speed * x).cos(), budget: 2_000_000)
  check("the error", f.error().value(), 0.0, 1e-8)
  check("the number of roots", F64(f.roots().value().size), F64(2 * waves), 0.0)
  check("the maximum", f.maximum().value().y, 1.0, 1e-9)
  check("the mean square", f.times(f).integral().value(), 0.5, 1e-10)
  check("the round trip", f.antiderivative().derivative().minus(f).at(0.3).value(), 0.0, 1e-9)
  check("the mapped square", f.map(y => y * y, budget: 20_000_000).integral().value(), 0.5, 1e-10)

  moved = f.moved_to(0.1, 0.7)
  check("the number of moved pieces", F64(moved.pieces.size), F64(f.pieces.size), 0.0)
  check("the number of moved roots", F64(moved.roots().value().size), F64(2 * waves), 0.0)
  check("the minimum on eight floats", f.moved_to(1e15, 1e15 + 1.0).minimum().value().y, -1.0, 1e-8)

  ramp = smooth.identity(0.0, 1.0).shifted(1.0)
  check("the quotient", f.divided_by(ramp).at(1.0).value(), 0.5, 1e-9)
  check("the composition", f.after(ramp.scaled(0.5), budget: 5_000_000).at(0.0).value(), 1.0, 1e-9)

  // Rounding leaves this an error of 1e-3, so each of its crossings is in doubt.
  blurred = f.plus(smooth.constant(0.0, 1.0, 1e12).shifted(-1e12))
  step = smooth.capture(-2.0, 2.0, y => y.sign())
  for signs in [blurred.map(y => y.sign(), budget: 100_000_000), step.after(blurred)] {
    check("the number of jumps", F64(signs.roots().value().size), F64(2 * waves), 0.0)
    in_doubt = signs.pieces.filter(piece => piece.error >= 2.0).sum(piece => piece.interval.width())
    check("the share in doubt", in_doubt, 2.0 / pi * blurred.error().value(), 1e-9)
  }
}
