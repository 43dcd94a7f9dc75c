// A single place where the function isn't defined never makes a capture fail.

import smooth { capture }

fn entropy(distance: F64) -> F64 { distance * distance.abs().ln() }

test "a hole is passed over when a corner was found a few floats from it" {
  hole = each(0.41583956438501435, 0.9311112241273732)
  f = capture(0.0, 1.0, x => entropy(x - hole))
  expect f.at(0.1).value().is_near(entropy(0.1 - hole), 1e-13)
}
