// A composition's peaks can be far narrower than those of either function.

import smooth { Function, capture }
import ./helpers { scattered }

type Digits = Int where 6 <= it <= 14
type Shape = hump | front | wave | wall

test "a peak of the outer function is kept, however fast the inner one passes it" {
  outer = capture(-1.0, 1.0, y => (-250.0 * (y - 0.5) * (y - 0.5)).exp())
  inner = capture(-1.0, 1.0, x => 1.8 * (-250.0 * (x - 0.09) * (x - 0.09)).exp() - 0.9)
  expect outer.after(inner).maximum().value().y.is_near(1.0, 1e-10)
}

test "a peak of the inner function is kept, however much the outer one sharpens it" {
  outer = capture(-1.0, 1.0, y => (30.0 * (y - 1.0)).exp())
  inner = capture(-1.0, 1.0, x => 2.0 * (-250.0 * (x - 0.13) * (x - 0.13)).exp() - 1.0)
  expect outer.after(inner).maximum().value().y.is_near(1.0, 1e-10)
}

test "a formula is unresolved if the budget can't pay for a look at each turn" {
  wave = capture(0.0, 1.0, x => (150.0 * x).sin())
  expect not wave.map(y => max(y - 0.9999, 0.0), budget: 200).is_resolved()
}

// Each stays within -1 to 1, and does all that it does near its center.
fn Shape.at(self, x: F64, center: F64) -> F64 {
  d = x - center
  match self {
    :hump => 1.8 * (-230.0 * d * d).exp() - 0.9
    :front => 0.95 * (18.0 * d).tanh()
    :wave => (45.0 * d).sin()
    :wall => (40.0 * (x - 1.0)).exp()
  }
}

fn captured(shape: Shape, center: F64, digits: Digits) -> Function {
  capture(-1.0, 1.0, x => shape.at(x, center), tolerance: (0.1).powi(digits))
}

// Expects each resolved piece to be as near to `truth` as it says, on a grid that's fine enough for
// the narrowest peak.
fn expect_no_peak_lost(f: Function, truth: fn(F64) -> F64) {
  for piece in f.pieces {
    if not piece.is_resolved { continue }
    steps = (1500.0 * piece.interval.width()).to_int_clamped(1, 3000)
    for i in 0..steps {
      x = piece.interval.low + (F64(i) + 0.37) / F64(steps) * piece.interval.width()
      expect f.at(x).value().is_near(truth(x), piece.error + 1e-15)
    }
  }
}

test "a composition is right wherever it's resolved, at any budget" (
  outer: Shape,
  inner: Shape,
  digits: Digits,
  seed: u16,
) {
  set_time_limit(120s)
  (level, place) = (1.6 * scattered(seed) - 0.8, 1.6 * scattered(u32(seed) + 70_000) - 0.8)
  (g, f) = (captured(outer, level, digits), captured(inner, place, digits))
  for budget in [19, 40, 100, 300, 1000, 1_000_000] {
    made = g.after(f, budget, (0.1).powi(digits)) catch :budget_too_small(_) { continue }
    expect_no_peak_lost(made, x => outer.at(inner.at(x, place), level))
    expect made.is_resolved() or budget <= 1000
  }
}

test "a formula of a function's highest values is right wherever it's resolved, at any budget" (
  inner: Shape,
  digits: Digits,
  seed: u16,
) {
  set_time_limit(120s)
  place = 1.6 * scattered(seed) - 0.8
  f = captured(inner, place, digits)
  level = f.maximum().value().y - 1e-3
  for budget in [76, 100, 160, 250, 400, 1000] {
    made = f.map(y => max(y - level, 0.0), budget)
    expect_no_peak_lost(made, x => max(inner.at(x, place) - level, 0.0))
  }
}
