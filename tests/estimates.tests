// Each of these holds one part of an error estimate to account, where no other part would cover it.

import smooth { capture, constant }
import ./helpers { blurred_zero, watch }

test "the estimate covers a bump that only one sample saw" {
  seen = watch(0.0, 1.0, _ => 1.0).calls
  bump = seen[each(0..seen.size)]
  f = capture(0.0, 1.0, x => if x == bump { 1.0 + 1e-6 } else { 1.0 }, tolerance: 1e-6)
  expect f.at(bump).value().is_near(1.0 + 1e-6, f.error().value())
}

test "a faint cusp is within the estimate at a tolerance that's just above the default" {
  cusp = F64(each(1..50)) / 50.3
  f = capture(0.0, 1.0, x => 1.0 + 1e-10 * (x - cusp).abs().cbrt(), tolerance: 1e-12)
  expect f.at(cusp).value().is_near(1.0, f.error().value())
}

test "the estimate reaches back to the edge of a formula's domain, from either side" {
  side = each(-1.0, 1.0)

  // This can't be told from zero, and its series is just outside the domain.
  outside = blurred_zero(1e-7).shifted(-1e-12 * side)
  f = outside.map(y => (side * y).pow(1.0 / 3.0))
  expect f.at(0.5).value().is_near(0.0, f.error().value())
}

test "a sum's estimate covers the rounding of its larger operand" {
  (large, small) = (constant(0.0, 1.0, 1.0), constant(0.0, 1.0, 1e-17))
  expect each(large.plus(small), small.plus(large)).error().value() >= 1e-17
}

test "a sum's estimate covers the many small terms that it drops" {
  // Each term of this is below the rounding of 1, and at the high end they all add up.
  faint = capture(-1.0, 1.0, x => 1.2e-15 / (1.0 + 250.0 * (1.0 - x)), tolerance: 1e-2)
  sum = faint.shifted(1.0)
  expect sum.pieces.size == 1 and sum.pieces[0].coefficients().size == 1
  expect sum.at(1.0).value().is_near(1.0 + 1.2e-15, sum.error().value())
}

test "an estimate that's too large for an F64 is refused, even if the values aren't" {
  expect blurred_zero(1e-7).scaled(1e300).scaled(1e300) fails :overflow
}
