// A composition's peaks can be far narrower than those of either function.

import smooth { capture }

test "a peak of the outer function is kept, however fast the inner one passes it" {
  outer = capture(-1.0, 1.0, y => (-250.0 * (y - 0.5) * (y - 0.5)).exp())
  inner = capture(-1.0, 1.0, x => 1.8 * (-250.0 * (x - 0.09) * (x - 0.09)).exp() - 0.9)
  expect outer.after(inner).maximum().value().y.is_near(1.0, 1e-10)
}

test "a peak of the inner function is kept, however much the outer one sharpens it" {
  outer = capture(-1.0, 1.0, y => (30.0 * (y - 1.0)).exp())
  inner = capture(-1.0, 1.0, x => 2.0 * (-250.0 * (x - 0.13) * (x - 0.13)).exp() - 1.0)
  expect outer.after(inner).maximum().value().y.is_near(1.0, 1e-10)
}

test "a formula is unresolved if the budget can't pay for a look at each turn" {
  wave = capture(0.0, 1.0, x => (150.0 * x).sin())
  expect not wave.map(y => max(y - 0.9999, 0.0), budget: 200).is_resolved()
}
