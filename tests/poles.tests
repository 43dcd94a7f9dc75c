// A pole mustn't lower the standard that the rest of the function is held to.

import smooth { Function, capture }
import ./helpers { static }

// Returns `left` up to 1, and from there to 2 a pole that the budget leaves unresolved.
fn beside_a_pole(left: fn(F64) -> F64, budget: Size) -> Function {
  capture(0.0, 2.0, x => if x < 1.0 { left(x) } else { (2.0 - x).powi(-2) }, budget, breaks: [1.0])
}

test "noise beside a pole is unresolved when the budget ends" {
  expect not beside_a_pole(static, 54).at(0.5).is_resolved()
}

test "a formula's noise is unresolved beside an unresolved piece with huge values" {
  expect not beside_a_pole(x => x, 100).map(y => y + static(y), 10_000).at(0.5).is_resolved()
}

test "a steep end doesn't spoil the values that are far from it" {
  expect capture(1e-5, 1.0, x => x.powi(-6)).at(0.9).value().is_near((0.9).powi(-6), 0.01)
}
