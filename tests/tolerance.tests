// What a loose tolerance may cost, and what it may not.

import smooth { capture }

test "a corner is within the estimate at a loose tolerance" {
  tolerance = each(1e-2, 1e-3, 1e-4)
  for hundredths in 1..=99 {
    corner = F64(hundredths) / 100.0
    f = capture(0.0, 1.0, x => 1.0 + (x - corner).abs(), tolerance: tolerance)
    expect f.at(corner).value().is_near(1.0, f.error().value())
  }
}

test "a root at a corner is found at a loose tolerance" {
  roots = capture(0.0, 1.0, x => (x - 0.02).abs(), tolerance: 1e-3).roots().value()
  expect roots.size == 1 and roots[0].low <= 0.02 <= roots[0].high
}
