import math { pi }
import smooth { Function, capture, identity }
import ./helpers { expect_tight_ranges, scattered, spoiled_in_the_middle }

type Eighths = Int where 0 <= it <= 8
type Factors = List<Eighths> where it.size <= 6
type Digits = Int where 3 <= it <= 14
type Side = straight | bowed | fast

// Each rises from zero, and they're captured with very different errors.
fn Side.at(self, distance: F64) -> F64 {
  match self {
    :straight => distance
    :bowed => (9.0 * distance).atan()
    :fast => 2.0 * distance.expm1()
  }
}

// Expects one root for each of `places`, with a range that holds it.
fn expect_roots(f: Function, places: [F64], tolerance: F64) {
  roots = f.roots().value()
  expect roots.size == places.size
  expect_tight_ranges(f)
  for i, root in roots {
    expect root.x.is_near(places[i], tolerance)
    expect root.low <= places[i] <= root.high and root.low <= root.x <= root.high
  }
}

test "roots at the ends and at breaks are each found once" {
  expect_roots(
    capture(0.0, 4.0, x => (pi * x).sin(), breaks: [2.0]),
    [0.0, 1.0, 2.0, 3.0, 4.0],
    1e-14,
  )
}

test "hundreds of roots are all found" {
  expect_roots(
    capture(0.0, 300.0, x => (pi * x).cos()),
    List.filled_by(300, i => F64(i) + 0.5),
    1e-12,
  )
}

test "a root that only touches zero is found, and says so" {
  f = capture(0.5, 2.5, x => (pi * x).sin().powi(2))
  expect_roots(f, [1.0, 2.0], 1e-13)
  expect f.roots().value().all(root => not root.changes_sign)
  expect_roots(capture(0.0, 1.0, x => (x - 0.3).abs()), [0.3], 1e-14)
}

test "a close pair is told apart, and a near miss isn't a root" {
  expect_roots(capture(-1.0, 2.0, x => x * x - 1e-12), [-1e-6, 1e-6], 1e-8)
  expect_roots(capture(-1.0, 2.0, x => x * x + 1e-12), [], 0.0)
}

test "a jump across zero isn't a root" {
  expect_roots(capture(-1.0, 2.0, x => x.sign() + x), [], 0.0)
}

test "a stretch of zeros is one wide root" {
  [flat] = capture(-1.0, 1.0, x => max(x, 0.0)).roots().value() else panic("one root")
  expect flat.low == -1.0 and flat.high.is_near(0.0, 1e-14) and not flat.changes_sign
  tails = capture(-10.0, 10.0, x => (-x * x).exp()).roots().value()
  expect tails.size == 2 and tails.all(root => root.high - root.low > 4.0 and not root.changes_sign)
}

test "a product of factors has just their roots" (factors: Factors) {
  x = identity(0.0, 1.0)
  var product = x.shifted(1.0)
  for factor in factors { product = product.times(x.shifted(-F64(factor) / 8.0)) }
  var distinct = factors.sorted()
  distinct.dedup()
  expect_roots(product, distinct.map(factor => F64(factor) / 8.0), 1e-2)
  for i, root in product.roots().value() {
    is_odd = factors.count(factor => factor == distinct[i]) % 2 == 1
    expect root.changes_sign == (is_odd and 0 < distinct[i] < 8)
  }
}

test "roots are unresolved if any piece is" {
  roots = spoiled_in_the_middle().shifted(-3.5).roots()
  expect roots.value() fails :unresolved
  expect roots.guess().size == 1 and roots.guess()[0].x.is_near(1.5, 1e-2)
}

test "a root beside a break is reported once, and changes sign" {
  // The wavy piece has the larger error, and its end is within that of zero.
  cut = 0.5 + each(-1e-8, 1e-8)
  f = capture(
    0.0,
    1.0,
    x => if x < cut { x - 0.5 } else { cut - 0.5 + (9.0 * (x - cut)).atan() },
    tolerance: 1e-5,
    breaks: [cut],
  )
  roots = f.roots().value()
  expect roots.size == 1 and roots[0].changes_sign
}

test "a break makes no difference to a root, however near it is" (
  left: Side,
  right: Side,
  crosses: Bool,
  digits: Digits,
  seed: u16,
) {
  set_time_limit(120s)
  zero = 0.3 + 0.4 * scattered(seed)
  sign = if crosses { -1.0 } else { 1.0 }
  for places in 2..=16 {
    cut = zero + (-0.1).powi(places)
    f = capture(
      0.0,
      1.0,
      x => if x < zero { sign * left.at(zero - x) } else { right.at(x - zero) },
      tolerance: (0.1).powi(digits),
      breaks: [cut],
    )

    expect_roots(f, [zero], 0.1)
    expect f.roots().value()[0].changes_sign == crosses
  }
}

test "a function that jumps away from its root changes sign there" {
  roots = capture(0.0, 1.0, x => if x < 0.5 { x - 0.5 } else { 1.0 }).roots().value()
  expect roots.size == 1 and roots[0].x == 0.5 and roots[0].changes_sign
}

test "a root at a corner is found when the corner is just beside a break" {
  zero = 0.36051698943404226
  f = capture(0.0, 1.0, x => if x < zero { zero - x } else { Side.fast.at(x - zero) }, breaks: [
    zero + 1e-12,
  ])

  expect_roots(f, [zero], 1e-11)
}

test "a corner's root is reported once between two breaks that are a float apart" {
  expect capture(0.0, 1.0, x => (x - 0.7).abs(), breaks: [(0.7).nextafter(0.0), 0.7])
      .roots()
      .value().size
    == 1
}

test "a steep zero is kept when the next piece's error reaches zero too" {
  zero = 0.2660438060760498
  f = capture(
    -0.2,
    1.0,
    x => (9.0 * (x - zero)).atan().abs().pow(0.34) * (3.0 * (x - zero)).exp(),
    breaks: [zero + 0.0000032201975850471007],
  )

  // That piece is narrow, so README.md lets it count as an extra root.
  expect f.roots().value().any(root => root.low <= zero <= root.high)
  expect f.roots().value().all(root => root.x.is_near(zero, 1e-13))
}
