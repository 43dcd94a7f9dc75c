// Moves drawn functions ever further from zero, until the interval is one float wide, and compares
// them with their formulas. Both intervals are 1 wide, so a new place's old one is exact.

import smooth { Function, capture }
import ./helpers { breaks_of, expect_covered, piece_at, scattered }

type Shape = wave | corners | hinge | jump | saw | cusp | steep_crossing | pole | front | spike
type Digits = Int where 4 <= it <= 14
data Curve { shape: Shape, digits: Digits, seed: u16, is_at_zero: Bool }

// Each has its feature at 0.
fn Shape.at(self, d: F64) -> F64 {
  match self {
    :wave => (400.0 * d).sin()
    :corners => (7.0 * d).sin().abs() - 0.2
    :hinge => max(d, 0.0)
    :jump => d.exp() - if d < 0.0 { 0.0 } else { 1.2 }
    :saw => (4.0 * d).floor_mod(1.0)
    :cusp => d.abs().sqrt()
    :steep_crossing => d.cbrt()
    :pole => 1.0 / d
    :front => (3000.0 * d).tanh()
    :spike => 1.0 / (d.abs() + 1e-6)
  }
}

// Floats are closest at zero, so a feature there has the narrowest pieces.
fn Curve.low(self) -> F64 {
  if @is_at_zero { -scattered(@seed) } else { 0.0 }
}

fn Curve.feature(self) -> F64 {
  if @is_at_zero { 0.0 } else { 0.1 + 0.8 * scattered(@seed) }
}

fn Curve.at(self, x: F64) -> F64 { @shape.at(x - @feature()) }

fn Curve.captured(self) -> Function {
  capture(@low(), @low() + 1.0, x => @at(x), tolerance: (0.1).powi(@digits), breaks: [@feature()])
}

// A jump stays sharp if floats are under a billionth apart, and may be half of that `gap` out.
fn Curve.is_at_a_sharp_jump(self, f: Function, x: F64, gap: F64) -> Bool {
  @shape is :jump | :saw and gap < 1e-9 and breaks_of(f).any(place => {
    x.is_near(place, gap / 2.0) and (@at(place + 1e-12) - @at(place - 1e-12)).abs() > 0.9
  })
}

// Returns the values that a moved piece's error has to cover, given the capture `f`.
fn Curve.expected_at(self, f: Function, x: F64, gap: F64) -> List<F64> {
  if @is_at_a_sharp_jump(f, x, gap) { return [] }
  (truth, captured) = (@at(x), f.at(x).guess())

  // The capture itself may have put a break a few floats out.
  if not captured.is_near(truth, piece_at(f, x).error) { return [captured] }

  // At a pinned break, the piece that takes over may be nearer to the truth than the old one.
  if breaks_of(f).any(place => 0.0 < (x - place).abs() < gap) { [truth] } else { [truth, captured] }
}

// A tall peak may be given up to keep its area, once it's few floats wide. The spike is one, and so
// is a hinge that only rises in the last hundredth of the interval.
fn Curve.may_be_given_up(self, gap: F64) -> Bool {
  rise = @low() + 1.0 - @feature()
  (@shape is :spike and gap > 1e-8) or (@shape is :hinge and rise < 1.2 * min(0.01, 1024.0 * gap))
}

fn start_for(distance: u16) -> F64 {
  (1.0).ldexp((53.0 * scattered(distance)).to_int_clamped(0, 52))
}

fn longest_series(f: Function) -> Size? { f.pieces.map(piece => piece.coefficients().size).max() }

test "a moved function has the old one's values, marks and area" (curve: Curve, distance: u16) {
  set_time_limit(120s)
  (f, start) = (curve.captured(), start_for(distance))
  (moved, gap) = (f.moved_to(start, start + 1.0), start * F64.epsilon())
  expect moved.is_resolved() == f.is_resolved() or (f.is_resolved() and curve.may_be_given_up(gap))
  expect (longest_series(moved) else 0) <= (longest_series(f) else 0)

  beside_breaks = breaks_of(moved).flat_map(x => [x - gap, x, x + gap])
  for x in beside_breaks + List.filled_by(101, i => start + F64(i) / 100.0) {
    old_x = curve.low() + (x - start)
    if not f.at(old_x).is_resolved() { expect not moved.at(x).is_resolved() }
    for y in curve.expected_at(f, old_x, gap) { expect_covered(moved, x, y) }
  }

  if not f.is_resolved() { return }
  height = f.maximum().value().y - f.minimum().value().y
  expect moved.integral()
    .guess()
    .is_near(f.integral().value(), 1e-14 + 2.0 * F64(f.pieces.size) * height * gap)
}

test "no root or extreme is lost in a move, or made up" (curve: Curve, distance: u16) {
  set_time_limit(120s)
  (f, start) = (curve.captured(), start_for(distance))
  if not f.is_resolved() { return }
  (moved, gap) = (f.moved_to(start, start + 1.0), start * F64.epsilon())
  if curve.may_be_given_up(gap) and not moved.is_resolved() { return }
  (roots, error) = (moved.roots().value(), moved.error().value())
  for root in f.roots().value() {
    x = start + (root.x - curve.low())
    expect roots.any(found => found.low - gap <= x <= found.high + gap)
  }

  for root in roots {
    // At a saw's tooth, the root is the limit from the right.
    old_x = curve.low()
      + (root.x - start)
      + if curve.shape is :saw { min(gap, 1e-9) + 1e-15 } else { 0.0 }
    expect curve.at(old_x).abs() <= 2.0 * error
  }

  if gap < 1e-9 {
    expect roots.map(root => root.changes_sign) == f.roots().value().map(root => root.changes_sign)
  }

  expect moved.maximum().value().y.is_near(f.maximum().value().y, 2.0 * f.error().value())
  expect moved.minimum().value().y.is_near(f.minimum().value().y, 2.0 * f.error().value())
}

test "moving back shows that the error holds between the floats too" (curve: Curve, distance: u16) {
  set_time_limit(120s)
  (f, start) = (curve.captured(), start_for(distance))
  back = f.moved_to(start, start + 1.0).moved_to(f.interval.low, f.interval.high)
  for piece in f.pieces + back.pieces {
    for share in [1e-7, 0.01, 0.3, 0.5, 0.99, 1.0 - 1e-7] {
      x = piece.interval.low + share * piece.interval.width()
      if not f.at(x).is_resolved() { expect not back.at(x).is_resolved() }
      for y in curve.expected_at(f, x, start * F64.epsilon()) { expect_covered(back, x, y) }
    }
  }
}
