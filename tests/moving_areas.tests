// A peak that a move makes narrower than a float can keep its height or its area, but not both.

import smooth { Function, capture }
import ./helpers { epoch, several_scattered }

type Peak = pulse | tent | ramp_down | ramp_up | wiggle

fn moved_with_a_loss(f: Function, low: F64) -> Function {
  moved = f.moved_to(low, low + 1.0)
  expect f.is_resolved() and not moved.is_resolved()
  moved
}

test "a tall peak or dip is unresolved, and its guess keeps its area" {
  sign = each(1.0, -1.0)
  f = moved_with_a_loss(capture(0.0, 1.0, x => sign / (x + 1e-40).sqrt()), 32.0)
  expect (sign * f.integral().guess()).to_fixed(6) == "2.000000"
  expect (sign * f.at(32.25).value()).to_fixed(9) == "2.000000000"
}

test "a cube root's derivative keeps its area" {
  f = moved_with_a_loss(capture(0.0, 1.0, x => x.cbrt()).derivative(), 1.0)
  expect f.integral().guess().to_fixed(6) == "1.000000"
  expect f.antiderivative().at(1.5) is :unresolved(y) and y.to_fixed(6) == "0.793701"
}

test "a square root's arc length is kept" {
  speed = capture(0.0, 1.0, x => x.sqrt()).derivative().map(y => (1.0 + y * y).sqrt())
  expect moved_with_a_loss(speed, 1.0).integral().guess().to_fixed(6) == "1.478943"
}

test "a steep zero and a jump stay resolved" {
  root = capture(0.0, 1.0, x => x.sqrt())
  expect root.moved_to(32.0, 212.0).roots().value().map(found => found.x.to_fixed(9))
    == ["32.000000000"]
  expect root.moved_to(32.0, 212.0).integral().value().to_fixed(9) == "120.000000000"
  expect root.moved_to(epoch, epoch + 1.0).integral().value().to_fixed(6) == "0.666667"
  step = capture(0.0, 1.0, x => (x - 0.3).sign())
  expect step.moved_to(epoch, epoch + 1.0).integral().value().to_fixed(5) == "0.40000"
}

fn needle(height: F64) -> Function {
  capture(0.0, 1.0, x => if x < 1e-30 { height } else { 1.0 }, breaks: [1e-30])
}

test "a modest peak stays resolved, and keeps its height" {
  f = needle(2.0).moved_to(32.0, 33.0)
  expect f.maximum().value().y == 2.0 and f.integral().value().to_fixed(9) == "1.000000000"
}

// Each is for t from -1 to 1. A ramp has a jump on one side only.
fn Peak.at(self, t: F64) -> F64 {
  match self {
    :pulse => 1.0
    :tent => 1.0 - t.abs()
    :ramp_down => 1.0 - t
    :ramp_up => 1.0 + t
    :wiggle => 0.5 + 2.0 * t
  }
}

test "a move keeps the area of a peak that's a few floats wide or less, wherever it lands" (
  peak: Peak,
  is_a_dip: Bool,
  is_on_a_float: Bool,
  seed: u16,
) {
  draws = several_scattered(4, seed)
  start = (1.0).ldexp((45.0 * draws[0]).to_int_clamped())
  gap = start * F64.epsilon()
  reach = 3.0 * gap * (1e-30).pow(draws[1].powi(4))
  height = (1e-12).pow(draws[2]) / reach * if is_a_dip { -1.0 } else { 1.0 }
  low = if is_on_a_float { -0.5 } else { -0.1 - 0.8 * draws[3] }
  f = capture(
    low,
    low + 1.0,
    x => 1.0 + if x.abs() < reach { height * peak.at(x / reach) } else { 0.0 },
    breaks: [-reach, 0.0, reach],
  )

  // README.md lets each break be off by a billionth of the area, or by ten floats of the function's
  // size. A peak that covers a hundredth of the interval counts toward that.
  size = 1.0 + if 2.0 * reach < 0.01 { 0.0 } else { height.abs() }
  moved = f.moved_to(start, start + 1.0)
  expect moved.integral().guess().is_near(f.integral().value(), 3.0 * max(3e-9, 10.0 * size * gap))
  expect moved.pieces.all(piece => piece.is_resolved or piece.interval.width() == gap)
  expect moved.is_resolved() or height.abs() > 2.0
}

test "an area matters just when it's over both of README.md's limits" {
  // A float is 7.1e-15 of the first interval, and 2.4e-7 of the second.
  (low, modest, tall) = each((32.0, 1.3e5, 1.5e5), (epoch, 10.9, 11.1), (epoch, -8.9, -9.1))
  expect needle(modest).moved_to(low, low + 1.0).is_resolved()
  expect moved_with_a_loss(needle(tall), low).integral().guess().is_near(1.0, 1e-14)
}

test "the jumps of a pulse that's thousands of floats wide stay resolved" {
  pulse = capture(0.0, 1.0, x => if 0.3 < x < 0.301 { 1e9 } else { 0.0 }, breaks: [0.3, 0.301])
  expect pulse.moved_to(epoch, epoch + 1.0).is_resolved()
}

test "the noise that's left when two functions cancel isn't a tall peak" {
  root = capture(0.0, 1.0, x => x.sqrt())
  noise = root.minus(capture(0.0, 1.0, x => x.sqrt(), breaks: [0.3]))
  expect noise.moved_to(epoch, epoch + 1.0).is_resolved()
}

test "a pulse keeps its area, however narrow it is next to the float that it lands in" {
  pulse = capture(-0.3, 0.7, x => if 0.0 < x < 1e-40 { 1e40 } else { 0.0 }, breaks: [0.0, 1e-40])
  expect moved_with_a_loss(pulse, 1.0).integral().guess().is_near(1.0, 1e-14)
}

test "a tall peak that's many floats wide keeps both its height and its area" {
  width = each(1e-8, 1e-9, 1e-10)
  f = capture(0.0, 1.0, x => width / (x * x + width * width), breaks: [width])
  moved = f.moved_to(32.0, 33.0)
  expect moved.integral().value().is_near(f.integral().value(), 1e-8)
  expect (moved.maximum().value().y * width).is_near(1.0, 1e-12)
}
