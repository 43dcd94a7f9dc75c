// What any sample has seen is kept, whichever step took it.

import smooth { Function, capture, constant, identity }

fn dipped(x: F64) -> F64 {
  1.0 / (1.0 + 100.0 * (x - 0.5).powi(2)) - 2.0 * (-((x - 0.491) / 0.0005).powi(2)).exp()
}

fn expect_the_dip(f: Function) {
  expect f.roots().value().map(root => root.x.to_fixed(9)) == ["0.490581079", "0.491418475"]
  expect f.minimum().value().y.to_fixed(9) == "-1.008035015"
  expect constant(0.0, 1.0, 1.0).divided_by(f) fails :division_by_zero(_)
}

test "a capture keeps a dip that only its search for a corner landed on" {
  expect_the_dip(capture(0.0, 1.0, dipped))
}

test "a formula keeps such a dip too" { expect_the_dip(identity(0.0, 1.0).map(dipped)) }

test "a dip that the budget can't pay for is unresolved" {
  f = capture(0.0, 1.0, dipped, budget: 400)
  expect not f.at(0.491).is_resolved() and f.ran_out_of_budget()
  expect f.carried_on(dipped).pieces == capture(0.0, 1.0, dipped).pieces
}

test "a peak that was seen on the way to a corner is kept" {
  f = capture(0.0, 1.0, x => (x - 0.3).abs() + (-((x - 0.282) / 0.0002).powi(2)).exp())
  top = f.maximum().value()
  expect (top.x.to_fixed(6), top.y.to_fixed(8)) == ("0.282000", "1.01800001")
}

fn calls_for(low: F64, high: F64, original: fn(F64) -> F64) -> Int {
  var calls = 0
  _ = capture(low, high, x => {
    calls += 1
    original(x)
  })

  calls
}

test "keeping every sample costs an ordinary capture no calls" {
  expect calls_for(-1.0, 1.0, x => x.exp()) <= 35
  expect calls_for(0.0, 10.0, x => x.sin().abs()) <= 1092
  expect calls_for(0.0, 1.0, x => x.sqrt()) <= 3483
}
