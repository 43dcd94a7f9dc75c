// A composition can't tell where a jump is, while its inner function is within its error of it.

import math { pi }
import smooth { Function, capture }
import ./helpers { blurred_zero, expect_covered, piece_at, scattered, several_scattered }

type Digits = Int where 2 <= it <= 7
type Way = mapped | composed
type Path = line | valley | rest | spike
type Shape = sign | undefined_at_it | sloped | sawtooth | small_then_large | band | near_an_edge

// Returns |x - 0.3| - depth, with an error of about 0.06.
fn coarse_vee(depth: F64) -> Function {
  capture(0.0, 1.0, x => (x - 0.3).abs() - depth, tolerance: 1e-2)
}

fn expect_sharp(f: Function, x: F64, truth: F64) {
  expect f.at(x).value().is_near(truth, 1e-12) and piece_at(f, x).error < 1e-12
}

test "the estimate covers a formula's jump that's out of place" {
  f = coarse_vee(0.2).map(y => y.sign())
  expect f.is_resolved()
  expect_covered(f, 0.0998, 1.0)
  expect_sharp(f, 0.3, -1.0)
  expect_sharp(f, 0.9, 1.0)
  expect_covered(f.antiderivative(), 1.0, 0.2)
}

test "the estimate covers an outer function's jump that's out of place" {
  f = capture(-1.0, 1.0, y => y.sign()).after(coarse_vee(0.2))
  expect f.is_resolved()
  expect_covered(f, 0.10005, -1.0)
  expect_sharp(f, 0.9, 1.0)
}

test "the estimate covers a jump that the inner series doesn't cross" {
  shallow = coarse_vee(0.001)
  expect shallow.minimum().value().y > 0.0
  f = each(shallow.map(y => y.sign()), capture(-1.0, 1.0, y => y.sign()).after(shallow))
  expect f.is_resolved()
  expect_covered(f, 0.3, -1.0)
}

test "the estimate covers a jump that only the inner function's rounding crosses" {
  expect_covered(capture(0.0, 40.0, x => x.exp()).map(y => y.sign()), 0.0, 1.0)
}

test "an ordinary jump stays sharp" {
  f = capture(0.0, 10.0, x => x.sin()).map(y => y.sign())
  expect f.error().value() < 1e-12 and f.roots().value().is_empty()
  expect f.integral().value().is_near(4.0 * pi - 10.0, 5e-13)
}

// Each jumps at 0, and some do again at `gap`.
fn Shape.at(self, y: F64, gap: F64) -> F64 {
  (first, second) = (if y < 0.0 { 0.0 } else { 1.0 }, if y < gap { 0.0 } else { 1.0 })
  match self {
    :sign => y.sign()
    :undefined_at_it => y / y.abs()
    :sloped => first + y
    :sawtooth => first - y
    :small_then_large => 0.01 * first + second
    :band => first - second
    :near_an_edge => if y < -gap { F64.nan() } else { first }
  }
}

// Returns a function that's `level` at `place`, and has about this error.
fn Path.through(self, place: F64, level: F64, error: F64) -> Function {
  since = capture(0.0, 1.0, x => x - place, breaks: [place + error / 2.0])
  made = match self {
    :line => since
    :valley => since.times(since)
    :rest => since.map(d => max(d, 0.0))
    :spike => since.map(d => 4.0 * error * (-3000.0 * d * d).exp())
  }

  made.shifted(level).plus(blurred_zero(error))
}

test "the estimate covers each jump within the inner function's error, and no other" (
  shape: Shape,
  path: Path,
  way: Way,
  digits: Digits,
  seed: u16,
) {
  set_time_limit(120s)
  draws = several_scattered(3, seed)
  (error, place) = ((0.1).powi(digits), 0.2 + 0.6 * draws[0])
  (gap, level) = ((0.2 + 3.0 * draws[1]) * error, (4.0 * draws[2] - 2.0) * error)

  // The inner function has to stay in the formula's domain. And README.md says that `map` can miss
  // a narrow peak that no sample lands in.
  inner = if shape is :near_an_edge | :band {
    (if path is :line { Path.valley } else { path }).through(place, draws[2] * gap, error)
  } else {
    path.through(place, level, error)
  }

  low = if shape is :near_an_edge { -gap } else { -1.0 }
  f = match way {
    :mapped => inner.map(y => shape.at(y, gap), 100_000)
    :composed => capture(low, 1.0, y => shape.at(y, gap), breaks: [0.0, gap]).after(inner)
  }

  // NOTES.md says that one of `map`'s samples can take two jumps for a slope, if they're this
  // close.
  last_jump = if shape is :small_then_large | :band { gap } else { 0.0 }
  may_look_sloped = way is :mapped and 0.0 < last_jump < 1.001 * error

  // The places crowd in on the one where the path is near the jumps.
  for k in 0..=400 {
    x = place + 0.2 * (-0.955).powi(k)
    y = inner.at(x).value()
    for share in [-0.99, -0.5, -0.1, 0.1, 0.5, 0.99] {
      truth = shape.at(y + share * error, gap)
      if truth.is_finite() { expect f.at(x).value().is_near(truth, piece_at(f, x).error) }
    }

    if (y < -1.01 * error or y > last_jump + 1.01 * error) and not may_look_sloped {
      expect piece_at(f, x).error < if shape is :sloped | :sawtooth { 20.0 * error } else { 1e-12 }
    }
  }
}

test "a jump is covered if its stretch is a billionth of the interval, even across a break" {
  (width, is_covered) = each((0.9e-9, false), (1.1e-9, true))
  inner = capture(0.0, 1.0, x => x - 0.3, breaks: [each(0.0, 0.3)]).plus(blurred_zero(width / 2.0))
  f = each(inner.map(y => y.sign()), capture(-1.0, 1.0, y => y.sign()).after(inner))
  expect if is_covered { f.error().value() >= 2.0 } else { f.error().value() < 1e-12 }
}

test "a jump's error doesn't swallow the stretch where a threshold is clearly passed" {
  roots = coarse_vee(0.2).map(y => if y < 0.0 { 1.0 } else { 0.0 }).roots().value()
  expect roots.size == 2 and roots[0].high < 0.2 and roots[1].low > 0.4
}

test "a sharp root beside a jump is kept, in whatever is computed from it" (way: Way, seed: u16) {
  (inner, level) = (coarse_vee(0.2), 0.3 + 0.1 * scattered(seed))
  step = match way {
    :mapped => inner.map(y => y.sign())
    :composed => capture(-1.0, 1.0, y => y.sign()).after(inner)
  }

  f = step.shifted(-1.0).plus(capture(0.0, 1.0, x => x - 0.5 - level))
  line = capture(-9.0, 9.0, y => y)
  for made in [f, f.scaled(-3.0), f.restricted(0.52, 1.0), f.map(y => y), line.after(f)] {
    expect made.roots().value().any(root => {
      root.low.is_near(0.5 + level, 1e-9) and root.high.is_near(0.5 + level, 1e-9)
    })
  }
}
