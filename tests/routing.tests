// Where g.after(f) is unresolved because of g, and where it isn't.

import smooth { Function, capture, constant }
import ./helpers { scattered, static }

type Digits = Int where 1 <= it <= 14
type Origin = near_zero | far_from_zero
type Path = line | wave | peak | valley | rest | leap

// Returns x - low, exactly. Far from zero, each float takes it a long way past its error.
fn distance_from(low: F64) -> Function { constant(low, low + 1.0, 1.0).antiderivative() }

// Returns 2 from -1 to 1, but unresolved from `low` to `high`.
fn spoiled_between(low: F64, high: F64) -> Function {
  capture(-1.0, 1.0, y => 2.0 + if low < y < high { static(y) } else { 0.0 }, budget: 60, breaks: [
    low,
    high,
  ])
}

test "an unresolved piece isn't skipped for being crossed between two floats" {
  (place, inner) = (each(0.0, 0.1), distance_from(1e8).shifted(-0.5))
  f = spoiled_between(place, place + 1e-12).after(inner)
  expect not f.at(1e8 + 0.5 + place).is_resolved() and not f.integral().is_resolved()
  for side in [-1e-6, 1e-6] {
    expect f.at(1e8 + 0.5 + place + side).value().is_near(2.0, 1e-14)
  }
}

// Returns a function of `t` that gets to `level` where `t` is `when`.
fn Path.through(self, t: Function, when: F64, level: F64) -> Function {
  since = t.shifted(-when)
  made = match self {
    :line => since.scaled(0.5)
    :wave => since.map(d => 0.4 * (9.0 * d).sin(), tolerance: 1e-6)
    :peak => since.times(since).scaled(-0.5)
    :valley => since.times(since).scaled(0.5)
    :rest => since.map(d => max(d, 0.0) / 2.0)
    :leap => since.map(d => if d < 0.0 { d / 2.0 } else { 0.3 })
  }

  made.shifted(level)
}

test "a composition is unresolved where the outer function is, and resolved well away from there" (
  path: Path,
  origin: Origin,
  digits: Digits,
  enters_from_above: Bool,
  seed: u16,
) {
  set_time_limit(120s)
  (start, when) = (if origin is :near_zero { 0.0 } else { 1e6 }, 0.1 + 0.8 * scattered(seed))
  low = 0.6 * scattered(u32(seed) + 99) - 0.3
  high = low + (0.1).powi(digits)
  outer = spoiled_between(low, high)
  inner = path.through(distance_from(start), when, if enters_from_above { high } else { low })
  f = outer.after(inner)

  // The places crowd in on the one where the path gets to the spoiled piece.
  for k in 0..=120 {
    x = start + when + 0.09 * (-0.72).powi(k)
    y = inner.at(x).guess()
    if f.at(x).is_resolved() { expect outer.at(y).is_resolved() }
    if y < low - 1e-4 or y > high + 1e-4 { expect f.at(x).value().is_near(2.0, 1e-12) }
  }

  expect not f.is_resolved()
}

test "a piece that the inner function comes within its error of may have been used" {
  side = each(-1.0, 1.0)
  coarse = capture(
    0.0,
    1.0,
    x => side * (0.4 * (x - 0.3) * (x - 0.3) + 1e-5 + 1e-5 * static(x)),
    tolerance: 1e-3,
  )

  f = spoiled_between(min(0.0, -0.5 * side), max(0.0, -0.5 * side)).after(coarse)
  expect coarse.roots().value().size == 1 and side * coarse.at(0.3).value() > 0.0
  expect not f.at(0.3).is_resolved()
  expect f.at(0.2).is_resolved() and f.at(0.4).is_resolved()
}
