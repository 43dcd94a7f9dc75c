// A pole mustn't lower the standard that the rest of the function is held to.

import smooth { Function, capture, identity }
import ./helpers { expect_covered, scattered, static }

type Power = Int where 1 <= it <= 8
type Way = captured | mapped | composed

// Returns `left` up to 1, and from there to 2 a pole that the budget leaves unresolved.
fn beside_a_pole(left: fn(F64) -> F64, budget: Size) -> Function {
  capture(0.0, 2.0, x => if x < 1.0 { left(x) } else { (2.0 - x).powi(-2) }, budget, breaks: [1.0])
}

test "noise beside a pole is unresolved when the budget ends" {
  expect not beside_a_pole(static, 54).at(0.5).is_resolved()
}

test "a formula's noise is unresolved beside an unresolved piece with huge values" {
  expect not beside_a_pole(x => x, 100).map(y => y + static(y), 10_000).at(0.5).is_resolved()
}

test "a steep end doesn't spoil the values that are far from it" {
  expect capture(1e-5, 1.0, x => x.powi(-6)).at(0.9).value().is_near((0.9).powi(-6), 0.01)
}

test "a resolved piece is accurate for the size that a hundredth of the function reaches" (
  power: Power,
  way: Way,
  is_at_the_end: Bool,
  seed: u16,
) {
  set_time_limit(120s)
  pole = if is_at_the_end { 2.0 + 1e-7 } else { 1.1 + 0.8 * scattered(seed) }
  size = (if is_at_the_end { 0.02 } else { 0.01 }).powi(-power)
  for doublings in 0..8 {
    budget = (40 + Int(seed) % 40) << doublings
    f = capture(
      0.0,
      2.0,
      x => if x < 1.0 { 1e-7 * size * (60.0 * x).sin() } else { (x - pole).powi(-power) },
      budget,
      breaks: [1.0],
    )

    made = match way {
      :captured => f
      :mapped => f.map(y => y, 4 * budget)
      :composed => f.after(identity(0.0, 2.0), budget)
    }

    expect made.pieces.all(piece => {
      piece.interval.high > 1.0 or not piece.is_resolved or piece.error <= 1e-11 * size
    })
  }
}

test "a pole whose values overflow is unresolved, and the rest is usable" {
  (low, power) = each((0.0, 5), (-1.0, 6), (0.0, 12))
  f = capture(low, 1.0, x => 1.0 / x.powi(power))
  expect f.at(0.5).is_resolved() and not f.at(0.0).is_resolved()
  expect_covered(f, 0.5, (2.0).powi(power))
  expect not f.integral().is_resolved() and not f.derivative().is_resolved()
}

test "a function that's infinite or undefined over a wide stretch is refused" {
  expect capture(0.0, 1000.0, x => x.exp()) fails :not_finite(_)
  expect capture(-1.0, 1.0, x => x.sqrt()) fails :not_finite(_)
  expect capture(0.0, 1.0, x => (1.0 / x).exp()) fails :not_finite(_)
  expect capture(-1.0, 1.0, x => x.pow(-5.5)) fails :not_finite(_)
}
