// A composition can't tell where a jump is, while its inner function is within its error of it.

import math { pi }
import smooth { Function, capture }
import ./helpers { expect_covered, piece_at }

// Returns |x - 0.3| - depth, with an error of about 0.06.
fn coarse_vee(depth: F64) -> Function {
  capture(0.0, 1.0, x => (x - 0.3).abs() - depth, tolerance: 1e-2)
}

fn expect_sharp(f: Function, x: F64, truth: F64) {
  expect f.at(x).value().is_near(truth, 1e-12) and piece_at(f, x).error < 1e-12
}

test "the estimate covers a formula's jump that's out of place" {
  f = coarse_vee(0.2).map(y => y.sign())
  expect f.is_resolved()
  expect_covered(f, 0.0998, 1.0)
  expect_sharp(f, 0.3, -1.0)
  expect_sharp(f, 0.9, 1.0)
  expect_covered(f.antiderivative(), 1.0, 0.2)
}

test "the estimate covers an outer function's jump that's out of place" {
  f = capture(-1.0, 1.0, y => y.sign()).after(coarse_vee(0.2))
  expect f.is_resolved()
  expect_covered(f, 0.10005, -1.0)
  expect_sharp(f, 0.9, 1.0)
}

test "the estimate covers a jump that the inner series doesn't cross" {
  shallow = coarse_vee(0.001)
  expect shallow.minimum().value().y > 0.0
  f = each(shallow.map(y => y.sign()), capture(-1.0, 1.0, y => y.sign()).after(shallow))
  expect f.is_resolved()
  expect_covered(f, 0.3, -1.0)
}

test "the estimate covers a jump that only the inner function's rounding crosses" {
  expect_covered(capture(0.0, 40.0, x => x.exp()).map(y => y.sign()), 0.0, 1.0)
}

test "an ordinary jump stays sharp" {
  f = capture(0.0, 10.0, x => x.sin()).map(y => y.sign())
  expect f.error().value() < 1e-12 and f.roots().value().is_empty()
  expect f.integral().value().is_near(4.0 * pi - 10.0, 5e-13)
}
