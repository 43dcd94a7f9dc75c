// A peak that a move makes narrower than a float can keep its height or its area, but not both.

import smooth { Function, capture }

const epoch = 1.7e9

fn moved_with_a_loss(f: Function, low: F64) -> Function {
  moved = f.moved_to(low, low + 1.0)
  expect f.is_resolved() and not moved.is_resolved()
  moved
}

test "a tall peak or dip is unresolved, and its guess keeps its area" {
  sign = each(1.0, -1.0)
  f = moved_with_a_loss(capture(0.0, 1.0, x => sign / (x + 1e-40).sqrt()), 32.0)
  expect (sign * f.integral().guess()).to_fixed(6) == "2.000000"
  expect (sign * f.at(32.25).value()).to_fixed(9) == "2.000000000"
}

test "a cube root's derivative keeps its area" {
  f = moved_with_a_loss(capture(0.0, 1.0, x => x.cbrt()).derivative(), 1.0)
  expect f.integral().guess().to_fixed(6) == "1.000000"
  expect f.antiderivative().at(1.5) is :unresolved(y) and y.to_fixed(6) == "0.793701"
}

test "a square root's arc length is kept" {
  speed = capture(0.0, 1.0, x => x.sqrt()).derivative().map(y => (1.0 + y * y).sqrt())
  expect moved_with_a_loss(speed, 1.0).integral().guess().to_fixed(6) == "1.478943"
}

test "a steep zero and a jump stay resolved" {
  root = capture(0.0, 1.0, x => x.sqrt())
  expect root.moved_to(32.0, 212.0).roots().value().map(found => found.x.to_fixed(9))
    == ["32.000000000"]
  expect root.moved_to(32.0, 212.0).integral().value().to_fixed(9) == "120.000000000"
  expect root.moved_to(epoch, epoch + 1.0).integral().value().to_fixed(6) == "0.666667"
  step = capture(0.0, 1.0, x => (x - 0.3).sign())
  expect step.moved_to(epoch, epoch + 1.0).integral().value().to_fixed(5) == "0.40000"
}

fn needle(height: F64) -> Function {
  capture(0.0, 1.0, x => if x < 1e-30 { height } else { 1.0 }, breaks: [1e-30])
}

test "a modest peak stays resolved, and keeps its height" {
  f = needle(2.0).moved_to(32.0, 33.0)
  expect f.maximum().value().y == 2.0 and f.integral().value().to_fixed(9) == "1.000000000"
}
