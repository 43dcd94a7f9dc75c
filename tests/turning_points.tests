// Roots of functions whose pieces have very different errors, as a derivative's do.

import math { pi }
import smooth { Function, capture }
import ./helpers { blurred_zero, expect_tight_ranges, piece_at, several_scattered }

type Wave = crossing | touching | sawtooth

// Expects a sharp crossing at each of `places`. Any other root has to be right at one of `cusps`.
fn expect_turns(f: Function, places: [F64], cusps: [F64]) {
  roots = f.derivative()
    .roots()
    .value()
    .filter(root => not cusps.any(x => x - 1e-6 <= root.low and root.high <= x + 1e-6))
  expect roots.size == places.size
  for i, root in roots {
    expect root.x.is_near(places[i], 5e-7) and root.high - root.low < 1e-8 and root.changes_sign
  }
}

test "the turning points on each side of a cusp are separate" {
  expect_turns(capture(-1.0, 1.0, x => x.abs().sqrt() - x * x), [-0.396850, 0.396850], [0.0])
}

test "a steep end doesn't take a turning point's place" {
  expect_turns(capture(0.0, 1.0, x => -x * x.ln(), tolerance: 1e-10), [0.367879], [0.0, 1.0])
}

test "a semicircle turns at its top, and has a root at each end" {
  arc = capture(-1.0, 1.0, x => (1.0 - x * x).sqrt())
  expect_turns(arc, [0.0], [-1.0, 1.0])
  expect arc.roots().value().map(root => root.x.to_fixed(9)) == ["-1.000000000", "1.000000000"]
}

test "the slivers between two runs' corners don't hide their peaks" {
  first = capture(0.0, 10.0, x => x.sin().abs()).moved_to(0.0, 1.0)
  second = capture(0.0, 1.0, x => 0.5 * (10.0 * x).sin().abs())
  expect_turns(
    first.minus(second),
    [0.157080, 0.471239, 0.785398],
    [0.31415927, 0.62831853, 0.94247780],
  )
}

// Each is zero at every whole number. The sawtooth also jumps across zero midway between them.
fn Wave.at(self, t: F64) -> F64 {
  match self {
    :crossing => (pi * t).sin()
    :touching => (pi * t).sin().powi(2)
    :sawtooth => t - t.round()
  }
}

test "an error of any size, on any stretch, hides no root and widens none elsewhere" (
  wave: Wave,
  seed: u16,
) {
  draws = several_scattered(5, seed)
  (phase, low) = (draws[0], 0.7 * draws[1])
  blur = blurred_zero(1e-3 * (1e6).pow(draws[3]), low, low + 0.3 * (1e-12).pow(draws[2].powi(3)))
  f = capture(0.0, 1.0, x => wave.at(4.0 * x - phase)).plus(blur)
  expect_tight_ranges(f)
  for k in 0..4 {
    zero = (F64(k) + phase) / 4.0
    [root] = f.roots().value().filter(found => found.low <= zero <= found.high)
      else panic("the root at {zero} should be reported once")
    if [zero - 1e-6, zero + 1e-6].all(x => piece_at(f, x).error < 1e-12) {
      expect root.high - root.low < 1e-6 and root.changes_sign == (wave is not :touching)
    }
  }
}
