// Poles that a formula makes from a steep zero, which the series never quite reaches.

import math { pi }
import smooth { Function, capture }
import ./helpers { expect_covered, noted, scattered, static }

type Pole =
  | inverse_square
  | inverse
  | logarithm
  | even_logarithm
  | guarded
  | tangent
  | faint
  | rounded

type Bounded = square_root | cube_root | corner | step | entropy | flat | near_miss
type Site = low_end | high_end | inside
type Digits = Int where 6 <= it <= 14

data Zero {
  site: Site,
  digits: Digits,
  is_at_zero: Bool,
  is_raised: Bool,
  is_upside_down: Bool,
  seed: u16,
}

fn Pole.at(self, y: F64) -> F64 {
  match self {
    :inverse_square => 1.0 / (y * y)
    :inverse => 1.0 / y
    :logarithm => y.ln()
    :even_logarithm => y.abs().ln()
    :guarded => if y > 0.0 { -1.0 / y.sqrt() } else { 0.0 }
    :tangent => (pi / 2.0 - y).tan()
    :faint => 1.0 + y + 1e-5 * max(y, 0.0).ln()
    :rounded => (1.0 - (-y).exp()).ln()
  }
}

test "a pole of a square root is unresolved beside it, and resolved elsewhere" {
  (pole, value) = each(
    (Pole.inverse_square, "4.000000000"),
    (:inverse, "2.000000000"),
    (:logarithm, "-0.693147181"),
  )

  f = capture(0.0, 1.0, x => x.sqrt()).map(y => pole.at(y))
  expect not f.at(1e-40).is_resolved() and not f.integral().is_resolved()
  expect f.at(0.25).value().to_fixed(9) == value
}

test "a near miss and a cusp of a square root are resolved" {
  root = capture(0.0, 1.0, x => x.sqrt())
  expect root.map(y => 1.0 / (y + 1e-6)).integral().value().to_fixed(9) == "1.999972369"
  expect root.map(y => y * y.ln()).integral().value().to_fixed(9) == "-0.222222222"
  expect root.map(y => y.sqrt()).integral().value().to_fixed(9) == "0.800000000"
}

fn Bounded.at(self, y: F64) -> F64 {
  match self {
    :square_root => y.sqrt()
    :cube_root => y.abs().cbrt()
    :corner => y.abs()
    :step => y + if y < 0.0 { 100.0 } else { 0.0 }
    :entropy => y * y.ln()
    :flat => y + (-1.0 / y).exp()
    :near_miss => 1.0 / (y + 1e-3)
  }
}

fn Zero.place(self) -> F64 {
  if @is_at_zero { 0.0 } else { scattered(@seed) }
}

fn Zero.distance_at(self, x: F64) -> F64 {
  (x - @place()).abs().pow(0.4 + 0.4 * scattered(u32(@seed) + 70_000))
}

// Returns `formula` of the distance, by way of a function that meets some level steeply.
fn Zero.mapped(self, formula: fn(F64) -> F64, budget: Size = 1_000_000) -> Function {
  (level, sign) = (if @is_raised { 3.0 } else { 0.0 }, if @is_upside_down { -1.0 } else { 1.0 })
  inner = capture(
    @place() - if @site is :low_end { 0.0 } else { 1.0 },
    @place() + if @site is :high_end { 0.0 } else { 1.0 },
    x => level + sign * @distance_at(x),
    tolerance: (0.1).powi(@digits),
    breaks: [@place()],
  )

  inner.map(y => formula(sign * (y - level)), budget)
}

test "any pole at any steep zero is unresolved, at any budget, and the rest is right" (
  pole: Pole,
  zero: Zero,
) {
  set_time_limit(120s)
  var calls = List<F64>()
  f = zero.mapped(y => pole.at(noted(y, edit calls)))
  for made in [f, zero.mapped(y => pole.at(y), calls.size)] {
    expect made.pieces.all(piece => not (piece.is_resolved and piece.interval.has(zero.place())))
  }

  for k in 0..12 {
    x = zero.place() + 0.9 * (-0.6).powi(k)
    if not f.interval.has(x) { continue }
    expect f.at(x).is_resolved()
    expect_covered(f, x, pole.at(zero.distance_at(x)))
  }
}

test "a formula that stays finite at a steep zero isn't taken for a pole" (
  bounded: Bounded,
  drawn: Zero,
) {
  set_time_limit(120s)

  // Anywhere else, the floats can run out before the result's steeper cusp is resolved.
  zero = Zero { ..drawn, is_at_zero: true, is_raised: false }
  expect zero.mapped(y => bounded.at(y)).is_resolved()
}

test "a pole that's missed by less than README.md's limit is hit, and one beyond it isn't" {
  root = capture(0.0, 1.0, x => x.sqrt())
  expect not root.map(y => 1.0 / (y + 1e-13)).is_resolved()
  expect root.map(y => 1.0 / (y + 1e-12)).is_resolved()
}

test "an error that dwarfs the function doesn't turn a formula's hump into a pole" {
  slopes = capture(-1.0, 1.0, x => (1.0 - x * x).sqrt()).derivative()
  expect slopes.map(y => 1.0 / (1.0 + y * y).sqrt()).is_resolved()
}

test "a hopeless guess doesn't spend what it takes to tell a cusp from a pole" {
  root = capture(0.0, 2.0, x => x.sqrt(), breaks: [1.0])
  noise = capture(0.0, 2.0, x => if x < 1.0 { 0.0 } else { static(x) }, 20_000, breaks: [1.0])
  f = root.plus(noise).map(y => y.sqrt(), each(40_000, 60_000, 80_000))
  expect f.pieces.all(piece => piece.is_resolved == (piece.interval.high <= 1.0))
}
