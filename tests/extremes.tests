import math { pi }
import smooth { capture }
import ./helpers { spoiled_in_the_middle }

test "a smooth peak is placed to full precision" {
  peak = capture(0.0, 9.0, x => x * (-x).exp()).maximum().value()
  expect peak.x.is_near(1.0, 1e-13) and peak.y.is_near((-1.0).exp(), 1e-15)
}

test "an extreme may be at an end, a corner or a jump" {
  vee = capture(-1.0, 2.0, x => (x - 0.5).abs() + x / 10.0)
  expect vee.minimum().value().x == 0.5 and vee.maximum().value().x == 2.0
  tooth = capture(0.0, 1.5, x => x - x.floor()).maximum().value()
  expect tooth.x == 1.0 and tooth.y.is_near(1.0, 1e-14)
}

test "the highest of many nearly equal peaks is picked" {
  f = capture(0.0, 20.0, x => (20.0 * pi * x).cos() - 1e-8 * (x - 7.3) * (x - 7.3))
  expect f.maximum().value().x.is_near(7.3, 1e-12)
}

test "size makes no difference" {
  size = each(1e-290, 1e305)
  dip = capture(0.0, 6.0, x => size * x.cos()).minimum().value()
  expect dip.x.is_near(pi, 1e-13) and (dip.y / size).is_near(-1.0, 1e-14)
}

expect capture(0.0, 1.0, _ => 0.0).maximum().value().y == 0.0

test "extremes are unresolved if any piece is" {
  bad = spoiled_in_the_middle()
  expect not bad.maximum().is_resolved() and not bad.minimum().is_resolved()
  expect bad.maximum().guess().x == 3.0
}

test "the error covers the rounding in an extreme at an end" {
  f = capture(-1.5, 2.0, x => (0.35 * x).exp())
  expect f.maximum().value().y.is_near((0.7).exp(), f.error().value())
}
