import math { pi }
import smooth { capture, constant, identity }
import ./helpers {
  breaks_of, expect_close, expect_unresolved_between, noted, piece_at, spoiled_in_the_middle,
  static,
}

type Calls = Int where 0 <= it <= 2000
type Broken {}

test "a function can be passed through any formula" {
  wave = capture(0.0, 6.0, x => (3.0 * x).sin())
  expect_close(wave.map(y => y.exp()), x => (3.0 * x).sin().exp(), 1e-12)
}

test "corners and jumps that a formula makes are split around" {
  wave = capture(0.5, 7.0, x => x.sin())
  expect wave.map(y => y.abs()).pieces.size == 3
  expect_close(wave.map(y => y.abs()), x => x.sin().abs(), 1e-12)
  expect_close(wave.map(y => y.sign()), x => x.sin().sign(), 1e-12)
}

test "the inner function's error is carried through" {
  rough = capture(0.0, 1.0, x => x + 1e-7 * static(x), tolerance: 1e-6)
  expect_close(rough.map(y => (50.0 * y).sin()), x => (50.0 * (x + 1e-7 * static(x))).sin(), 1e-4)
}

test "rounding doesn't push a square out of the square root's domain" {
  square = capture(0.0, 2.0, x => x * x)

  // The root of an error of 1e-14 is 1e-7, and the estimate is a multiple of that.
  expect_close(square.map(y => y.sqrt()), x => x, 5e-6)
  expect square.shifted(-1.0).map(y => y.sqrt()) fails :not_finite(_)
}

test "a formula is called no more often than its budget allows" (budget: Calls) {
  line = capture(0.0, 1.0, x => x, breaks: [0.5])
  var calls = List<F64>()
  _ = line.map(y => (40.0 * noted(y, edit calls)).sin().abs(), budget) catch e {
    expect e == :budget_too_small(32) and budget < 32 and calls.is_empty()
    return
  }

  expect calls.size <= budget
}

test "a quotient is as near as it says" {
  x = identity(-1.0, 1.0)
  quotient = x.map(y => y.cos()).divided_by(x.times(x).scaled(25.0).shifted(1.0))
  expect_close(quotient, t => t.cos() / (1.0 + 25.0 * t * t), 1e-12)
}

test "a divisor may jump across zero, but not reach it" {
  x = identity(-1.0, 1.0)
  expect_close(x.divided_by(x.map(y => y.sign())), t => t.abs(), 1e-13)
  expect x.divided_by(each(x, x.times(x), x.shifted(1.0), x.minus(x))) fails :division_by_zero(_)
  expect x.divided_by(identity(1.0, 2.0)) fails :different_intervals
}

test "an unresolved piece stays so, however smooth the formula makes it" {
  (bad, good) = (spoiled_in_the_middle(), identity(0.0, 3.0).shifted(1.0))
  made = each(bad.map(y => y.ln()), bad.map(_ => 1.0), bad.divided_by(good), good.divided_by(bad))
  expect_unresolved_between(made, 1.0, 2.0)
}

test "two captured functions compose" {
  (outer, inner) = (capture(-1.0, 1.0, x => x.exp()), capture(0.0, 9.0, x => x.sin()))
  expect_close(outer.after(inner), x => x.sin().exp(), 1e-12)
}

test "a composition breaks where the inner function crosses a break of the outer one" {
  f = capture(0.0, 4.0, x => x.floor()).after(capture(-1.9, 1.9, x => x * x))
  (root_of_2, root_of_3) = ((2.0).sqrt(), (3.0).sqrt())
  places = [-root_of_3, -root_of_2, -1.0, 0.0, 1.0, root_of_2, root_of_3]
  expect breaks_of(f).map(x => x.round_to(12)) == places.map(x => x.round_to(12))
  expect_close(f, x => (x * x).floor(), 1e-13)
}

test "the inner function may rest on a break, or fade into one" {
  outer = capture(-1.0, 1.0, x => x.abs())
  expect_close(outer.after(constant(0.0, 1.0, 0.0)), _ => 0.0, 1e-13)
  expect_close(outer.after(capture(-30.0, 9.0, x => -(-x * x).exp())), x => (-x * x).exp(), 1e-12)
}

test "an outer function with very narrow pieces composes" {
  f = capture(0.0, 1.0, x => x.sqrt()).after(capture(-1.0, 0.9, x => x * x))
  expect_close(f, x => x.abs(), 5e-6)
}

test "the inner function has to stay in the outer one's interval" {
  expect identity(0.0, 1.0).after(capture(0.0, 3.0, x => 1.001 * x.sin())) fails :outside_interval(
    _
  )
}

test "a composition is unresolved where it uses an unresolved piece of either function" {
  bad = spoiled_in_the_middle()
  expect_unresolved_between(identity(0.0, 9.0).after(bad), 1.0, 2.0)
  halved = bad.after(identity(0.0, 1.5).scaled(2.0))
  for x in [0.0, 0.499, 1.001, 1.5] { expect halved.at(x).is_resolved() }
  for x in [0.5, 0.75, 1.0] { expect not halved.at(x).is_resolved() }
  expect bad.after(identity(2.1, 3.0)).is_resolved()
}

test "an unresolved piece isn't skipped for being narrower than the inner function's error" {
  logarithm = capture(0.0, 1.0, x => x.ln()).after(identity(0.0, 1.0))
  expect not logarithm.at(0.0).is_resolved()
  expect logarithm.at(0.5).value().is_near((0.5).ln(), 1e-12)
}

test "a formula that blows up leaves a few unresolved pieces there" {
  x = identity(0.0, 1.0)
  f = each(x.map(y => y.ln()), x.map(y => 1.0 / y), x.shifted(-1.0).map(y => (y + 1.0).ln()))
  expect f.pieces.size < 30
  expect not f.at(0.0).is_resolved() and f.at(1e-6).is_resolved()
}

test "a coarse inner function doesn't keep a corner from being resolved" {
  coarse = capture(-1.0, 2.0, x => x + 1e-3 * static(x), tolerance: 1e-2)
  expect coarse.map(y => y.abs()).is_resolved()
}

test "the error doesn't snowball through a chain of compositions" {
  outer = capture(-2.0, 2.0, y => y.atan())
  f = outer.after(outer.after(capture(-1.5, 2.0, x => (15.0 * x + 1.0).sin())).map(y => y.sin()))
  expect_close(f, x => (15.0 * x + 1.0).sin().atan().sin().atan(), 1e-10)
}

test "a corner that a formula makes of a coarse function is within the estimate" {
  (corner, strength) = (F64(each(1..40)) / 40.5, each(1.0, 1e-3, 1e-5))
  coarse = capture(0.0, 1.0, x => x + 1e-7 * static(x), tolerance: 1e-6)
  f = coarse.map(y => 1.0 + y + strength * (y - corner).abs())
  expect f.at(corner).value().is_near(1.0 + corner, f.error().value())
}

// This stays just below zero, apart from a ripple that a coarse capture takes for noise.
fn grazing(x: F64) -> F64 {
  -1e-4 - 9.0 * (x - 0.45) * (x - 0.45) + 2e-4 * (703.0 * x).sin()
}

type Hinge = ramp | ceiling | root_of_ramp

fn Hinge.at(self, y: F64) -> F64 {
  match self {
    :ramp => max(y, 0.0)
    :ceiling => min(-y, 0.0)
    :root_of_ramp => max(y, 0.0).sqrt()
  }
}

test "the flat side of a corner doesn't hide the error on its other side" {
  (hinge, slope) = (each(Hinge.all), each(0.0, 1.0))
  coarse = capture(0.0, 1.0, x => grazing(x) + slope * (x - 0.45), tolerance: 1e-2)
  f = each(coarse.map(y => hinge.at(y)), capture(-4.0, 1.0, y => hinge.at(y)).after(coarse))
  for i in 0..400 {
    x = 0.44 + F64(i) * 5e-5
    piece = piece_at(f, x)
    expect f.at(x).value().is_near(hinge.at(grazing(x) + slope * (x - 0.45)), piece.error)
  }
}

test "each way of composing takes its own budget and tolerance" {
  (x, hump) = (identity(-1.0, 1.0), capture(-1.0, 1.0, t => 1.0 / (1.0 + 25.0 * t * t)))
  (one, divisor) = (constant(-1.0, 1.0, 1.0), x.times(x).scaled(25.0).shifted(1.0))
  (tolerance, is_enough) = each((1e-14, false), (1e-6, true))
  expect hump.after(x, 150, tolerance).is_resolved() == is_enough
  expect divisor.map(y => 1.0 / y, 600, tolerance).is_resolved() == is_enough
  expect one.divided_by(divisor, 600, tolerance).is_resolved() == is_enough
  expect hump.after(x, budget: 3) fails :budget_too_small(4)
  expect one.divided_by(divisor, budget: 15) fails :budget_too_small(16)
}

test "a formula's own failure is passed on" {
  expect identity(0.0, 1.0).map(y => if y > 0.5 { fail Broken {} } else { y }) fails Broken {}
}

test "a formula of what's only rounding is unresolved, even if its samples agree" {
  large = each(1e12, 1e17)
  expect not identity(0.0, 1.0).shifted(large).map(y => y - large).is_resolved()
}

test "a rounded wave is resolved if the budget can pay for its steps" {
  set_time_limit(120s)
  wave = capture(0.0, 1.0, x => 127.0 * (2.0 * pi * 50.0 * x).sin())
  f = capture(-128.0, 128.0, y => y.round()).after(wave)
  expect f.is_resolved() and f.at(0.001).value() == 39.0
}

test "a composition is only refused a budget that can't start its parts, and names no more than that" {
  // The wave passes 16 steps, and has a break of its own.
  wave = capture(0.0, 1.0, x => 2.2 * (4.0 * pi * x).sin(), breaks: [0.5])
  (needed, budget) = (4 * 18, each(0..80))
  _ = capture(-3.0, 3.0, y => y.round()).after(wave, budget) catch :budget_too_small(least) {
    expect budget < least <= needed
    return
  }

  expect budget >= needed
}
