// A function's size makes no difference to what's found in it.

import smooth { Function, capture, constant, identity }
import ./helpers { scattered }

type Exponent = Int where -800 <= it <= 1000

test "a constant's extremes are exactly its value, so it can rest on an outer function's end" {
  level = constant(0.0, 1.0, 49.0)
  expect level.maximum().value().y == 49.0
  expect identity(49.0, 50.0).after(level).at(0.5).value().is_near(49.0, 1e-13)
}

test "a root isn't swallowed by a stretch where large values cancel" {
  f = capture(
    0.0,
    3.0,
    x => 1e20 * if x < 1.0 { 1.0 } else { 1.0 + (x - 2.0) * (x - 2.5) },
    breaks: [1.0],
  )
  roots = f.shifted(-1e20).roots().value()
  expect roots.size == 3 and roots[1].x.is_near(2.0, 1e-12)
}

test "an exact function's extremes are its values" (exponent: Exponent, seed: u16) {
  for i in 0..20 {
    value = (scattered(20 * u32(seed) + u32(i)) - 0.5).ldexp(exponent)
    level = constant(0.0, 1.0, value)
    expect level.minimum().value().y == value and level.maximum().value().y == value
  }
}

// Returns a difference that's exactly zero from 1 to 2, and has a root on each side of that.
fn difference(size: F64, left: F64, right: F64) -> Function {
  capture(
    0.0,
    3.0,
    x => size * if 1.0 < x < 2.0 { 1.0 } else { 1.0 + (x - left) * (x - right) },
    breaks: [1.0, 2.0],
  ).shifted(-size)
}

test "a difference has the same roots at any size" (exponent: Exponent, seed: u16) {
  (left, right) = (0.1 + 0.8 * scattered(seed), 2.1 + 0.8 * scattered(u32(seed) + 70_000))
  roots = difference((1.0).ldexp(exponent), left, right).roots().value()
  expect roots.size == 3 and roots[0].x.is_near(left, 1e-12) and roots[2].x.is_near(right, 1e-12)
  expect roots[1].low == 1.0 and roots[1].high == 2.0
}

test "a wave that's nearly too large for an F64 has its values, and can be composed" {
  wave = capture(-1.0, 1.0, x => (100.0 * x.acos()).cos()).scaled(5e306)
  expect (wave.at(1.0).value() / 5e306).is_near(1.0, 1e-10)
  squashed = capture(-8e307, 8e307, y => (y / 1e307).atan()).after(wave)
  expect squashed.at(1.0).value().is_near((0.5).atan(), 1e-9)
}

test "a function of any size has values, and composing it gives a function or a refusal" (
  headroom: u8,
  seed: u16,
) {
  set_time_limit(120s)
  degree = F64(1 + Int(seed) % 180)
  size = (1.0).ldexp(1022 - Int(headroom) % 24)
  unit = capture(-1.0, 1.0, x => (degree * x.acos()).cos())
  wave = unit.scaled(size) catch :overflow { return }
  for x in [-1.0, -0.999, 0.3, 1.0] {
    expect (wave.at(x).value() / size).is_near(unit.at(x).value(), 1e-9)
  }

  again = capture(-8e307, 8e307, y => y / size).after(wave) catch :overflow { return }
  expect again.at(1.0).value().is_near(1.0, 1e-9)
}
