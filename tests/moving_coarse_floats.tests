// Moves to intervals where a break lands between two floats, or whole pieces do.

import math { pi }
import smooth { Function, capture }
import ./helpers {
  blurred_zero, breaks_of, epoch, expect_close, expect_covered, expect_unresolved_between,
  spoiled_in_the_middle,
}

// Returns x, and the three floats on each side of it.
fn floats_around(x: F64) -> List<F64> {
  List.filled_by(7, i => F64.from_ordered_bits(x.ordered_bits() + u64(i) - 3))
}

test "an ordinary move keeps every series, with each break at the nearest float" {
  f = capture(0.0, 100.0, x => (x - 37.0).abs())
  moved = f.moved_to(32.0, 212.0)
  expect breaks_of(moved) == [98.6]
  for i, piece in moved.pieces { expect piece.coefficients() == f.pieces[i].coefficients() }
  expect moved.derivative().roots().value().is_empty()
}

test "the error covers a corner that's pinned, on both of its sides" {
  (corner, slope) = (each(0.3, 0.7), each(-1.0, -0.2, 0.0))
  f = capture(0.0, 1.0, x => max(x - corner, slope * (x - corner))).moved_to(epoch, epoch + 1.0)
  expect f.pieces.size == 2 and f.roots().value().size == 1
  for x in floats_around(epoch + corner) {
    expect_covered(f, x, max(x - epoch - corner, slope * (x - epoch - corner)))
  }

  expect_close(f.moved_to(0.0, 1.0), x => max(x - corner, slope * (x - corner)), 2e-6)
}

test "a moved function is within its error of zero at a root that's rounded" {
  f = capture(0.0, 1.0, x => (10.0 * x).cos()).moved_to(epoch, epoch + 1.0)
  expect f.roots().value().size == 3
  for i, root in f.roots().value() {
    expect root.low - epoch <= (F64(i) + 0.5) * pi / 10.0 <= root.high - epoch
    expect f.at(root.x).value().abs() <= f.error().value() < 1e-5
  }
}

test "a near miss at a corner doesn't become a wide root" {
  f = capture(0.0, 1.0, x => 1e-9 + max(x - 0.3, 0.0)).moved_to(epoch, epoch + 1.0)
  expect f.roots().value().all(root => root.high - root.low < 3e-7)
}

test "a steep piece's error doesn't spill onto a gentle one" {
  corner = each(0.3, 0.7)
  f = capture(0.0, 1.0, x => x - 0.1 + 1e9 * max(x - corner, 0.0), breaks: [corner])
  expect f.moved_to(epoch, epoch + 1.0).pieces[0].error < 1e-6
}

test "a mark is rounded outward" {
  width = each(1.0, 2.0, 5.0)
  f = spoiled_in_the_middle().moved_to(epoch, epoch + width)
  [low, high] = breaks_of(f) else panic("there were three pieces")
  expect width / 3.0 - 3e-7 < low - epoch <= width / 3.0
  expect width / 1.5 <= high - epoch < width / 1.5 + 3e-7
  expect_unresolved_between(f, low, high)
}

test "an ordinary move keeps a jump sharp, even between steep sides" {
  (place, steepness) = (each(0.0, 0.3), each(0.0, 1.0))
  (low, high) = each((0.1, 0.7), (32.0, 212.0), (1000.1, 1000.7))
  f = capture(-1.0, 2.0, x => (x - place).sign() * (0.001 + steepness * (x - place).abs().sqrt()))
  moved = f.moved_to(low, high)
  expect moved.roots().value().is_empty() and moved.error().value() < 1e-5
}

test "a jump that could be far out of place is covered, and stays so when it's moved back" {
  place = each(0.3, 0.7)
  f = capture(0.0, 1.0, x => (x - place).sign()).moved_to(1e15, 1e15 + 1.0)
  for x in floats_around(1e15 + 0.5) { expect_covered(f, x, (x - 1e15 - place).sign()) }
  expect f.pieces.map(piece => piece.error > 1e-14) == [false, true, false]
  expect_close(f.moved_to(0.0, 1.0), x => (x - place).sign(), 2.1)
}

test "the stretch that covers a composition's jump is rounded outward" {
  f = capture(0.0, 1.0, x => (10.0 * x).cos()).plus(blurred_zero(1e-3)).map(y => y.sign())
  moved = f.moved_to(epoch, epoch + 1.0)
  doubts = f.pieces.filter(piece => piece.error >= 2.0)
  expect not doubts.is_empty() and moved.pieces[0].error < 1e-6
  for doubt in doubts {
    for piece in moved.pieces {
      if doubt.interval.low < piece.interval.high - epoch
          and piece.interval.low - epoch < doubt.interval.high {
        expect piece.error >= 2.0
      }
    }
  }
}

test "a steep zero is still a root and the minimum, when its pieces are lost between floats" {
  (start, end) = each((0.0, 1.0), (-1.0, 0.0), (-1.0, 1.0), (-1.0, 6.0))
  f = capture(start, end, x => x.abs().sqrt())
  moved = f.moved_to(32.0, 212.0)
  zero = 32.0 - 180.0 * start / (end - start)
  [root] = moved.roots().value() else panic("it has one root")
  expect root.low <= zero <= root.high and root.high - root.low < 1e-12 and not root.changes_sign
  expect moved.minimum().value().y == f.minimum().value().y
  expect moved.minimum().value().x.is_near(zero, 1e-13)
  expect moved.integral().value().is_near(f.integral().value() * 180.0 / (end - start), 1e-12)
  expect moved.error().value() < 1e-7
  expect moved.pieces.all(piece => piece.interval.width() < 1.0 or piece.error < 1e-11)
}

// Returns 2, with a bump that's 1e-30 wide at 0.
fn with_a_sliver(bump: fn(F64) -> F64) -> Function {
  capture(-1.0, 2.0, x => 2.0 + if 0.0 < x < 1e-30 { bump(x * 1e30) } else { 0.0 }, breaks: [
    0.0, 1e-30,
  ])
}

test "a peak between two floats is still the maximum, and makes no root" {
  is_flat = each(true, false)
  f = with_a_sliver(t => 9.0 * if is_flat { 1.0 } else { (pi * t).sin() })
    .moved_to(1.0, each(2.0, 4.0))
  expect f.maximum().value().y.is_near(11.0, 1e-13)
  expect f.maximum().value().x.is_near(1.0 + f.interval.width() / 3.0, 1e-15)
  expect f.roots().value().is_empty()
  expect f.pieces[0].error < 1e-14
}

test "a peak and a dip between the same two floats are both kept, and so is their root" {
  f = with_a_sliver(t => 9.0 * (2.0 * pi * t).sin()).moved_to(1.0, each(2.0, 4.0))
  expect f.maximum().value().y.is_near(11.0, 1e-13) and f.minimum().value().y.is_near(-7.0, 1e-13)
  expect f.roots().value().size == 1
}

test "a covered jump that stays clear of zero makes no root" {
  (before, after) = each((1.0, 5.0), (5.0, 1.0), (-1.0, -5.0))
  f = capture(0.0, 1.0, x => if x < 0.3 { before } else { after }).moved_to(epoch, epoch + 1.0)
  expect f.error().value() >= 4.0 and f.roots().value().is_empty()
}

test "a staircase with more steps than floats keeps its ends, and no series gets longer" {
  f = capture(0.0, 50.0, x => x.floor(), breaks: List.filled_by(50, i => F64(i)))
    .moved_to(1e15, 1e15 + 1.0)
  expect f.minimum().value().y == 0.0 and f.maximum().value().y == 49.0
  expect f.pieces.all(piece => piece.coefficients().size == 1)
}

test "a pole that's lost between floats keeps its guessed area, and makes no root" {
  f = capture(0.0, 1.0, x => 1.0 / x.sqrt()).moved_to(1.0, 2.0)
  expect not f.is_resolved() and f.integral().guess().is_near(2.0, 1e-7)
  power = each(1, 2, 4)
  expect capture(0.0, 1.0, x => 1.0 / x.powi(power)).moved_to(32.0, 212.0).roots()
    == :unresolved([])
}

test "a pulse keeps its area when its sides are nearest to different floats" {
  pulse = capture(-1.0, 1.0, x => if x.abs() < 1e-20 { 5e19 } else { 0.0 }, breaks: [-1e-20, 1e-20])
  areas = pulse.moved_to(1.0, 1.7).antiderivative()
  expect areas.at(1.7) is :unresolved(area) and area.is_near(0.35, 1e-9)
}
