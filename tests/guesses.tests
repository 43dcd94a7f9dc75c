// What an unresolved piece guesses never makes a call fail, or spoils the rest of its result.

import math { pi }
import smooth { Function, capture, constant, identity }
import ./helpers { expect_unresolved_between, piece_at, scattered, static }

type Wildness = zero | tiny | modest | huge | nearly_too_large
type Operation = quotient | root | growth | composed | square | scaled | slope | part

fn reciprocal(f: Function) -> Function {
  constant(f.interval.low, f.interval.high, 1.0).divided_by(f)
}

test "a pole isn't taken for a zero of the divisor" {
  cotangent = reciprocal(capture(1.0, 2.0, x => x.tan()))
  expect cotangent.at(1.2).value().is_near(0.38877957, 5e-9)
  expect not cotangent.integral().is_resolved()
}

test "a refused division names the zero, and not the pole before it" {
  _ = reciprocal(capture(1.0, 4.0, x => x.tan())) catch :division_by_zero(x) {
    expect x.is_near(pi, 1e-6)
    return
  }

  panic("it wasn't refused")
}

test "a budget that's too small gives unresolved results, and not refusals" {
  wave = capture(0.0, 100.0, x => 0.9 * x.sin(), budget: 30)
  made = each(
    reciprocal(capture(0.0, 100.0, x => 1.1 + x.sin(), budget: 30)),
    wave.map(y => (1.0 - y * y).sqrt()),
    identity(-1.0, 1.0).after(wave),
  )

  expect made.pieces.all(piece => not piece.is_resolved)
}

table size_of(wildness: Wildness) -> F64 {
  :zero             => 0.0
  :tiny             => 1e-310
  :modest           => 30.0
  :huge             => 1e200
  :nearly_too_large => 1e306
}

// Returns `sound` up to 1, and from there to 2 an unresolved piece that guesses noise of this size.
fn beside_a_guess(sound: fn(F64) -> F64, size: F64, seed: u16) -> Function {
  noise = capture(
    0.0,
    2.0,
    x => if x < 1.0 { 0.0 } else { static(x + scattered(seed)) },
    38,
    breaks: [1.0],
  )
  noise.scaled(size)
    .plus(capture(0.0, 2.0, x => if x < 1.0 { sound(x) } else { 0.0 }, breaks: [1.0]))
}

// The budgets are a little more than the resolved part needs.
fn Operation.on(self, f: Function) -> Function {
  match self {
    :quotient => f.divided_by(f, 2400)
    :root => f.map(y => y.sqrt(), 2400)
    :growth => f.map(y => y.exp(), 400)
    :composed => capture(0.0, 9.0, y => y.ceil() + y.sin()).after(f, 100)
    :square => f.times(f)
    :scaled => f.scaled(1e200)
    :slope => f.derivative().derivative().antiderivative()
    :part => f.restricted(0.0, 0.99 * f.interval.high)
  }
}

test "a result is unresolved over a guess, and as good elsewhere as it is without one" (
  operation: Operation,
  wildness: Wildness,
  seed: u16,
) {
  set_time_limit(120s)
  f = beside_a_guess(x => 0.01 + x, size_of(wildness), seed)
  (made, alone) = (operation.on(f), operation.on(f.restricted(0.0, 1.0)))
  expect_unresolved_between(made, 1.0, 2.0)
  for x in [0.0, 0.3, 0.98] {
    error = piece_at(alone, x).error
    expect made.at(x).value().is_near(alone.at(x).value(), error)
    expect piece_at(made, x).error <= 2.0 * error
  }

  for answer in [made.at(1.0), made.at(1.7), made.integral(), made.error()] {
    expect answer is :unresolved(guess) and guess.is_finite()
  }
}

test "trouble in a resolved piece is refused, and named, whatever is guessed beside it" (
  wildness: Wildness,
  is_at_the_break: Bool,
  seed: u16,
) {
  zero = if is_at_the_break { 1.0 } else { 0.1 + 0.8 * scattered(seed) }
  f = beside_a_guess(x => x - zero, size_of(wildness), seed)
  expect f.map(y => y.sqrt()) fails :not_finite(_)
  expect identity(0.0, 9.0).after(f) fails :outside_interval(_)
  expect f.scaled(1e200).scaled(1e200) fails :overflow
  _ = reciprocal(f) catch :division_by_zero(x) {
    expect x.is_near(zero, 1e-12) and f.at(x).is_resolved()
    return
  }

  panic("it wasn't refused")
}

test "an integral is only refused if its resolved pieces overflow" {
  expect not capture(0.0, 1e300, _ => 1e20, budget: 10).integral().is_resolved()
  expect capture(0.0, 1e300, _ => 1e20).integral() fails :overflow
}
