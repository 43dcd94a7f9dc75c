import smooth { capture, identity }
import ./helpers { expect_close, expect_unresolved_between, spoiled_in_the_middle, static }

type Calls = Int where 0 <= it <= 2000

test "a function can be passed through any formula" {
  wave = capture(0.0, 6.0, x => (3.0 * x).sin())
  expect_close(wave.map(y => y.exp()), x => (3.0 * x).sin().exp(), 1e-12)
}

test "corners and jumps that a formula makes are split around" {
  wave = capture(0.5, 7.0, x => x.sin())
  expect wave.map(y => y.abs()).pieces.size == 3
  expect_close(wave.map(y => y.abs()), x => x.sin().abs(), 1e-12)
  expect_close(wave.map(y => y.sign()), x => x.sin().sign(), 1e-12)
}

test "the inner function's error is carried through" {
  rough = capture(0.0, 1.0, x => x + 1e-7 * static(x), tolerance: 1e-6)
  expect_close(rough.map(y => (50.0 * y).sin()), x => (50.0 * (x + 1e-7 * static(x))).sin(), 1e-4)
}

test "rounding doesn't push a square out of the square root's domain" {
  square = capture(0.0, 2.0, x => x * x)

  // The root of an error of 1e-14 is 1e-7, and the estimate is a multiple of that.
  expect_close(square.map(y => y.sqrt()), x => x, 5e-6)
  expect square.shifted(-1.0).map(y => y.sqrt()) fails :not_finite(_)
}

test "a formula is called no more often than its budget allows" (budget: Calls) {
  var calls = 0
  _ = capture(0.0, 1.0, x => x, breaks: [0.5]).map(y => {
    calls += 1
    (40.0 * y).sin().abs()
  }, budget) catch e {
    expect e == :budget_too_small(24) and budget < 24 and calls == 0
    return
  }

  expect calls <= budget
}

test "a quotient is as near as it says" {
  x = identity(-1.0, 1.0)
  quotient = x.map(y => y.cos()).divided_by(x.times(x).scaled(25.0).shifted(1.0))
  expect_close(quotient, t => t.cos() / (1.0 + 25.0 * t * t), 1e-12)
}

test "a divisor may jump across zero, but not reach it" {
  x = identity(-1.0, 1.0)
  expect_close(x.divided_by(x.map(y => y.sign())), t => t.abs(), 1e-13)
  expect x.divided_by(each(x, x.times(x), x.shifted(1.0), x.minus(x))) fails :division_by_zero(_)
  expect x.divided_by(identity(1.0, 2.0)) fails :different_intervals
}

test "an unresolved piece stays so, however smooth the formula makes it" {
  (bad, good) = (spoiled_in_the_middle(), identity(0.0, 3.0).shifted(1.0))
  made = each(bad.map(y => y.ln()), bad.map(_ => 1.0), bad.divided_by(good), good.divided_by(bad))
  expect_unresolved_between(made, 1.0, 2.0)
}
