// Zeros that a function meets with an infinite slope.

import math { pi }
import smooth { Function, capture, constant }

fn semicircle(x: F64) -> F64 { (1.0 - x * x).sqrt() }

// Expects just these roots, each with a narrow range that holds it.
fn expect_steep_roots(f: Function, places: [F64], changes_sign: Bool) {
  roots = f.roots().value()
  expect roots.size == places.size
  for i, root in roots {
    expect root.low <= places[i] <= root.high and root.high - root.low < 1e-9
    expect root.changes_sign == changes_sign
  }
}

test "a semicircle has a root at each end, and can't be divided by" {
  arc = capture(-1.0, 1.0, semicircle)
  expect_steep_roots(arc, [-1.0, 1.0], false)
  expect arc.integral().value().is_near(pi / 2.0, 1e-13)
  expect constant(-1.0, 1.0, 1.0).divided_by(arc) fails :division_by_zero(_)
}

test "a steep zero is found at an end that isn't zero too" {
  expect_steep_roots(capture(0.0, 1.0, x => (x * (1.0 - x)).sqrt()), [0.0, 1.0], false)
}

test "the flow through an orifice changes sign, with or without a break" {
  breaks = each(List<F64>(), [4.0])
  flow = capture(0.0, 10.0, x => (x - 4.0).sign() * (x - 4.0).abs().sqrt(), breaks: breaks)
  expect_steep_roots(flow, [4.0], true)
}

test "a cube root changes sign, and a cusp doesn't" {
  expect_steep_roots(capture(0.0, 1.0, x => (x - 0.3).cbrt()), [0.3], true)
  expect_steep_roots(capture(0.0, 10.0, x => (x - 4.0).abs().sqrt()), [4.0], false)
}

test "a steep near miss isn't a root, and nor is a steep jump" {
  expect capture(-1.0, 1.0, x => semicircle(x) + 0.0001).roots().value().is_empty()
  jump = capture(0.0, 1.0, x => (x - 0.3).sign() * (0.001 + (x - 0.3).abs().sqrt()))
  expect jump.roots().value().is_empty()
}
