// Roots of functions whose pieces have very different errors, as a derivative's do.

import smooth { Function, capture }

// Expects a sharp crossing at each of `places`. Any other root has to be right at one of `cusps`.
fn expect_turns(f: Function, places: [F64], cusps: [F64]) {
  roots = f.derivative()
    .roots()
    .value()
    .filter(root => not cusps.any(x => x - 1e-6 <= root.low and root.high <= x + 1e-6))
  expect roots.size == places.size
  for i, root in roots {
    expect root.x.is_near(places[i], 5e-7) and root.high - root.low < 1e-8 and root.changes_sign
  }
}

test "the turning points on each side of a cusp are separate" {
  expect_turns(capture(-1.0, 1.0, x => x.abs().sqrt() - x * x), [-0.396850, 0.396850], [0.0])
}

test "a steep end doesn't take a turning point's place" {
  expect_turns(capture(0.0, 1.0, x => -x * x.ln(), tolerance: 1e-10), [0.367879], [0.0, 1.0])
}

test "a semicircle turns at its top, and has a root at each end" {
  arc = capture(-1.0, 1.0, x => (1.0 - x * x).sqrt())
  expect_turns(arc, [0.0], [-1.0, 1.0])
  expect arc.roots().value().map(root => root.x.to_fixed(9)) == ["-1.000000000", "1.000000000"]
}

test "the slivers between two runs' corners don't hide their peaks" {
  first = capture(0.0, 10.0, x => x.sin().abs()).moved_to(0.0, 1.0)
  second = capture(0.0, 1.0, x => 0.5 * (10.0 * x).sin().abs())
  expect_turns(
    first.minus(second),
    [0.157080, 0.471239, 0.785398],
    [0.31415927, 0.62831853, 0.94247780],
  )
}
