// Zeros that a function meets with an infinite slope.

import math { pi }
import smooth { Function, capture, constant }
import ./helpers { expect_tight_ranges, scattered }

type Power = square_root | cube_root
type Shape = crossing | touching | lopsided | straight_on_the_left
type Place = inside | at_a_break | at_the_low_end | at_the_high_end
type Digits = Int where 3 <= it <= 14
type Magnitude = Int where -3 <= it <= 3

fn Power.of(self, x: F64) -> F64 {
  match self {
    :square_root => x.abs().sqrt()
    :cube_root => x.abs().cbrt()
  }
}

fn Shape.at(self, power: Power, distance: F64) -> F64 {
  if distance >= 0.0 { return power.of(distance) }
  match self {
    :crossing => -power.of(distance)
    :touching => power.of(distance)
    :lopsided => -2.0 * power.of(distance) * distance.exp()
    :straight_on_the_left => distance
  }
}

fn semicircle(x: F64) -> F64 { (1.0 - x * x).sqrt() }

// Expects just these roots, each with a narrow range that holds it.
fn expect_steep_roots(f: Function, places: [F64], changes_sign: Bool) {
  roots = f.roots().value()
  expect roots.size == places.size
  for i, root in roots {
    expect root.low <= places[i] <= root.high and root.high - root.low < 1e-9
    expect root.changes_sign == changes_sign
  }
}

test "a semicircle has a root at each end, and can't be divided by" {
  arc = capture(-1.0, 1.0, semicircle)
  expect_steep_roots(arc, [-1.0, 1.0], false)
  expect arc.integral().value().is_near(pi / 2.0, 1e-13)
  expect constant(-1.0, 1.0, 1.0).divided_by(arc) fails :division_by_zero(_)
}

test "a steep zero is found at an end that isn't zero too" {
  expect_steep_roots(capture(0.0, 1.0, x => (x * (1.0 - x)).sqrt()), [0.0, 1.0], false)
}

test "the flow through an orifice changes sign, with or without a break" {
  breaks = each(List<F64>(), [4.0])
  flow = capture(0.0, 10.0, x => (x - 4.0).sign() * (x - 4.0).abs().sqrt(), breaks: breaks)
  expect_steep_roots(flow, [4.0], true)
}

test "a cube root changes sign, and a cusp doesn't" {
  expect_steep_roots(capture(0.0, 1.0, x => (x - 0.3).cbrt()), [0.3], true)
  expect_steep_roots(capture(0.0, 10.0, x => (x - 4.0).abs().sqrt()), [4.0], false)
}

test "a steep near miss isn't a root, and nor is a steep jump" {
  expect capture(-1.0, 1.0, x => semicircle(x) + 0.0001).roots().value().is_empty()
  jump = capture(0.0, 1.0, x => (x - 0.3).sign() * (0.001 + (x - 0.3).abs().sqrt()))
  expect jump.roots().value().is_empty()
}

test "any steep zero is reported once, or else is unresolved" (
  power: Power,
  shape: Shape,
  place: Place,
  digits: Digits,
  magnitude: Magnitude,
  seed: u16,
) {
  set_time_limit(120s)
  width = (10.0).powi(magnitude)
  zero = (0.3 + 0.4 * scattered(seed)) * width
  f = capture(
    if place is :at_the_low_end { zero } else { 0.0 },
    if place is :at_the_high_end { zero } else { width },
    x => shape.at(power, (x - zero) / width),
    tolerance: (0.1).powi(digits),
    breaks: if place is :at_a_break { [zero] } else { List<F64>() },
  )

  // The floats run out before a few cube roots are resolved.
  if power is :cube_root and not f.is_resolved() { return }

  roots = f.roots().value()
  expect roots.size == 1 and roots[0].low <= zero <= roots[0].high
  expect_tight_ranges(f)
  expect roots[0].changes_sign == (shape is not :touching and place is :inside | :at_a_break)
  expect f.at(zero).value().abs() <= f.error().value()
  expect f.divided_by(f) fails :division_by_zero(_)

  // A function that's computed from it has the root too.
  expect f.scaled(-3.0).roots().value().any(root => root.low <= zero <= root.high)
}

test "a square root's zero is found just beside a break" (shape: Shape, seed: u16) {
  set_time_limit(120s)
  zero = 0.3 + 0.4 * scattered(seed)
  cut = zero + (-0.1).powi(11 + Int(seed) % 6)
  f = capture(0.0, 1.0, x => shape.at(:square_root, x - zero), breaks: [cut])
  expect_steep_roots(f, [zero], shape is not :touching)
}

test "a square root's cusp is found a few dozen floats from an end" {
  low = 0.7547999999999999
  zero = F64.from_ordered_bits(low.ordered_bits() + u64(each(50..60)))
  expect_steep_roots(capture(low, 1.0, x => (x - zero).abs().sqrt()), [zero], false)
}

test "a cube root's cusp is found a few dozen floats from an end" {
  (low, floats) = each((0.7928639747401841, 61), (0.6804138308121248, 60), (0.1817432905843157, 20))
  zero = F64.from_ordered_bits(low.ordered_bits() + u64(floats))
  expect_steep_roots(capture(low, 1.0, x => (x - zero).abs().cbrt()), [zero], false)
}

test "any cusp near an end is a root and is within the estimate, or else is unresolved" (
  power: Power,
  is_lopsided: Bool,
  seed: u16,
) {
  set_time_limit(120s)
  low = 0.1 + 0.8 * scattered(seed)
  for step in 0..10 {
    zero = F64.from_ordered_bits(low.ordered_bits() + u64(10 * step + Int(seed) % 10))
    f = capture(
      low,
      1.0,
      x => power.of(x - zero) * if is_lopsided and x < zero { 2.0 } else { 1.0 },
    )
    if not f.is_resolved() { continue }
    expect f.at(zero).value().abs() <= f.error().value()
    expect f.roots().value().any(root => root.low <= zero <= root.high)
  }
}

test "any near miss or jump that's above README.md's limit isn't a root" (
  power: Power,
  jumps: Bool,
  seed: u16,
) {
  set_time_limit(120s)
  place = scattered(seed)
  gap = if power is :square_root { 1e-5 } else { 1e-3 }
  f = capture(
    0.0,
    1.0,
    x => (gap + power.of(x - place)) * if jumps and x < place { -1.0 } else { 1.0 },
  )

  // The floats also run out beside a few jumps with steep sides.
  if (jumps or power is :cube_root) and not f.is_resolved() { return }
  expect f.roots().value().is_empty()
}

test "a near miss or jump that's below README.md's limit is a root" {
  (power, gap) = each((Power.square_root, 1e-8), (:cube_root, 1e-6))
  (place, left) = (each(0.7, 0.9, 1.1), each(-1.0, 1.0))
  f = capture(0.0, 2.0, x => (gap + power.of(x - place)) * if x < place { left } else { 1.0 })
  expect_steep_roots(f, [place], left < 0.0)
}

test "square and cube roots are resolved" {
  (power, zero) = (each(Power.all), F64(each(1..20)) / 20.0)
  expect capture(0.0, 1.0, x => Shape.crossing.at(power, x - zero)).is_resolved()
}
