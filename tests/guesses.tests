// What an unresolved piece guesses never makes a call fail, or spoils the rest of its result.

import math { pi }
import smooth { Function, capture, constant, identity }

fn reciprocal(f: Function) -> Function {
  constant(f.interval.low, f.interval.high, 1.0).divided_by(f)
}

test "a pole isn't taken for a zero of the divisor" {
  cotangent = reciprocal(capture(1.0, 2.0, x => x.tan()))
  expect cotangent.at(1.2).value().is_near(0.38877957, 5e-9)
  expect not cotangent.integral().is_resolved()
}

test "a refused division names the zero, and not the pole before it" {
  _ = reciprocal(capture(1.0, 4.0, x => x.tan())) catch :division_by_zero(x) {
    expect x.is_near(pi, 1e-6)
    return
  }

  panic("it wasn't refused")
}

test "a budget that's too small gives unresolved results, and not refusals" {
  wave = capture(0.0, 100.0, x => 0.9 * x.sin(), budget: 30)
  made = each(
    reciprocal(capture(0.0, 100.0, x => 1.1 + x.sin(), budget: 30)),
    wave.map(y => (1.0 - y * y).sqrt()),
    identity(-1.0, 1.0).after(wave),
  )

  expect made.pieces.all(piece => not piece.is_resolved)
}
