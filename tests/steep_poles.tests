// Poles that a formula makes from a steep zero, which the series never quite reaches.

import smooth { capture }

type Pole = inverse_square | inverse | logarithm

fn Pole.at(self, y: F64) -> F64 {
  match self {
    :inverse_square => 1.0 / (y * y)
    :inverse => 1.0 / y
    :logarithm => y.ln()
  }
}

test "a pole of a square root is unresolved beside it, and resolved elsewhere" {
  (pole, value) = each(
    (Pole.inverse_square, "4.000000000"),
    (:inverse, "2.000000000"),
    (:logarithm, "-0.693147181"),
  )

  f = capture(0.0, 1.0, x => x.sqrt()).map(y => pole.at(y))
  expect not f.at(1e-40).is_resolved() and not f.integral().is_resolved()
  expect f.at(0.25).value().to_fixed(9) == value
}

test "a near miss and a cusp of a square root are resolved" {
  root = capture(0.0, 1.0, x => x.sqrt())
  expect root.map(y => 1.0 / (y + 1e-6)).integral().value().to_fixed(9) == "1.999972369"
  expect root.map(y => y * y.ln()).integral().value().to_fixed(9) == "-0.222222222"
  expect root.map(y => y.sqrt()).integral().value().to_fixed(9) == "0.800000000"
}
