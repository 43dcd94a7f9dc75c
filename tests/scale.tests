// A function's size makes no difference to what's found in it.

import smooth { capture, constant, identity }

test "a constant's extremes are exactly its value, so it can rest on an outer function's end" {
  level = constant(0.0, 1.0, 49.0)
  expect level.maximum().value().y == 49.0
  expect identity(49.0, 50.0).after(level).at(0.5).value().is_near(49.0, 1e-13)
}

test "a root isn't swallowed by a stretch where large values cancel" {
  f = capture(
    0.0,
    3.0,
    x => 1e20 * if x < 1.0 { 1.0 } else { 1.0 + (x - 2.0) * (x - 2.5) },
    breaks: [1.0],
  )
  roots = f.shifted(-1e20).roots().value()
  expect roots.size == 3 and roots[1].x.is_near(2.0, 1e-12)
}
