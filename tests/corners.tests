import smooth { capture }
import ./helpers { breaks_of, expect_close }

type Place = Int where -999 <= it <= 999
type Order = Int where 0 <= it <= 3

// A smooth function, with a jump in one derivative at `corner`.
fn bent(x: F64, corner: F64, order: Order) -> F64 {
  x.sin() + if x < corner { 0.0 } else { (x - corner).powi(order) }
}

test "a corner is found to within a few floats, in a few hundred calls" {
  corner = each(0.0, 0.3, -0.123456, 0.999)
  f = capture(-1.0, 1.0, x => (x - corner).abs(), budget: 400)
  expect f.pieces.size == 2 and breaks_of(f)[0].is_near(corner, 1e-15)
  expect_close(f, x => (x - corner).abs(), 2e-14)
}

test "a jump in any of the first derivatives is split around" (place: Place, order: Order) {
  corner = (F64(place) / 640.0).sin() * 0.99
  f = capture(-1.0, 1.0, x => bent(x, corner, order), budget: 2000)
  expect f.pieces.size <= 4
  expect_close(f, x => bent(x, corner, order), 1e-12)
}

test "each step of a staircase gets a piece" {
  f = capture(0.0, 5.0, x => x.floor())
  expect breaks_of(f) == [1.0, 2.0, 3.0, 4.0]
  expect f.pieces.all(piece => piece.is_resolved and piece.coefficients().size == 1)
}

test "a third value right at a jump is passed over" {
  corner = each(0.0, 0.3)
  f = capture(-1.0, 1.0, x => (x - corner).sign())
  expect breaks_of(f) == [corner] and f.is_resolved()
}

test "many corners are all found" {
  f = capture(0.1, 10.0, x => (5.0 * x).sin().abs())
  expect f.pieces.size == 16
  expect_close(f, x => (5.0 * x).sin().abs(), 1e-12)
}

test "an infinite slope is fenced off by ever narrower pieces" {
  expect_close(capture(0.0, 1.0, x => x.sqrt(), budget: 6000), x => x.sqrt(), 1e-12)
  expect_close(capture(-1.0, 2.0, x => x.cbrt()), x => x.cbrt(), 1e-12)
}

test "a semicircle is followed as closely as the floats near its ends allow" {
  arc = capture(-1.0, 1.0, x => (1.0 - x * x).sqrt())
  expect_close(arc, x => (1.0 - x * x).sqrt(), 2.7e-7)

  // It rises by 4e-8 over the last four floats, which aren't sampled.
  expect arc.at(each(-1.0, 1.0)).value().is_near(0.0, 5e-8)
}

test "a corner that the budget can't reach is unresolved" {
  expect not capture(-1.0, 1.0, x => (x - 0.3).abs(), budget: each(100, 135, 200)).is_resolved()
}

test "a single place where the function isn't defined becomes a break" {
  sinc = capture(-5.0, 5.0, x => x.sin() / x)
  expect breaks_of(sinc) == [0.0]
  expect_close(sinc, x => x.sin() / x, 1e-13)
  expect breaks_of(capture(0.0, 1.0, x => (x - 0.25) / (x - 0.25).abs())) == [0.25]
}

test "a pole is unresolved, whether or not a sample lands on it" {
  pole = each(0.0, 0.3)
  f = capture(-1.0, 1.0, x => 1.0 / (x - pole))
  expect not f.at(pole).is_resolved()
  expect f.at(0.9).value().is_near(1.0 / (0.9 - pole), 1e-12)
}

test "a stretch where the function isn't defined is refused" {
  expect capture(-1.0, 1.0, x => (x * x - 0.01).sqrt()) fails :not_finite(_)
  expect capture(-1.0, 1.0, _ => F64.nan()) fails :not_finite(_)
}
