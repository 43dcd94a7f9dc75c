// What any sample has seen is kept, whichever step took it.

import smooth { Function, capture, constant, identity }
import ./helpers { Watched, dipped, noted, piece_at, scattered, several_scattered, watch }

type Shape = hump | corner | jump | steep_end | front | bad_point
type Way = captured | mapped
type Digits = Int where 6 <= it <= 14

fn expect_the_dip(f: Function) {
  expect f.roots().value().map(root => root.x.to_fixed(9)) == ["0.490581079", "0.491418475"]
  expect f.minimum().value().y.to_fixed(9) == "-1.008035015"
  expect constant(0.0, 1.0, 1.0).divided_by(f) fails :division_by_zero(_)
}

test "a capture keeps a dip that only its search for a corner landed on" {
  expect_the_dip(capture(0.0, 1.0, dipped))
}

test "a formula keeps such a dip too" { expect_the_dip(identity(0.0, 1.0).map(dipped)) }

test "a dip that the budget can't pay for is unresolved" {
  f = capture(0.0, 1.0, dipped, budget: 400)
  expect not f.at(0.491).is_resolved() and f.ran_out_of_budget()
  expect f.carried_on(dipped).pieces == capture(0.0, 1.0, dipped).pieces
}

test "a peak that was seen on the way to a corner is kept" {
  f = capture(0.0, 1.0, x => (x - 0.3).abs() + (-((x - 0.282) / 0.0002).powi(2)).exp())
  top = f.maximum().value()
  expect (top.x.to_fixed(6), top.y.to_fixed(8)) == ("0.282000", "1.01800001")
}

test "keeping every sample costs an ordinary capture no calls" {
  expect watch(-1.0, 1.0, x => x.exp()).calls.size <= 35
  expect watch(0.0, 10.0, x => x.sin().abs()).calls.size <= 1092
  expect watch(0.0, 1.0, x => x.sqrt()).calls.size <= 3483
}

// Each is for x from 0 to 1, and most have their feature at c.
fn Shape.at(self, x: F64, c: F64) -> F64 {
  match self {
    :hump => 1.0 / (1.0 + 100.0 * (x - c) * (x - c))
    :corner => (x - c).abs()
    :jump => x.exp() + if x < c { 0.0 } else { 1.0 }
    :steep_end => x.pow(1.0 + c)
    :front => (100.0 * (x - c)).tanh()
    :bad_point => (x - 0.5).sin() / (x - 0.5)
  }
}

fn Way.watch(self, original: fn(F64) -> F64, budget: Size, digits: Digits) -> Watched {
  tolerance = (0.1).powi(digits)
  if self is :captured { return watch(0.0, 1.0, original, budget, tolerance) }

  // A formula's other calls are within rounding of a sample.
  var calls = List<F64>()
  f = identity(0.0, 1.0).map(x => original(noted(x, edit calls)), 4 * budget, tolerance)
  Watched { calls: calls.filter(x => f.interval.has(x)), f }
}

// NOTES.md excuses a sample that isn't finite, is a few floats from a split, or is off by rounding.
fn Watched.expect_no_miss(self, original: fn(F64) -> F64) {
  for x in @calls {
    (piece, y) = (piece_at(@f, x), original(x))
    is_inside = piece.interval.low + 2e-15 < x < piece.interval.high - 2e-15
    if piece.is_resolved and y.is_finite() and is_inside {
      expect @f.at(x).value().is_near(y, piece.error + 1e-12 * max(y.abs(), 1.0))
    }
  }
}

fn bump(x: F64, place: F64, width: F64) -> F64 { (-((x - place) / width).powi(2)).exp() }

test "a resolved piece misses no sample, whichever one has a spike on it" (
  shape: Shape,
  way: Way,
  digits: Digits,
  seed: u16,
) {
  set_time_limit(120s)
  draws = several_scattered(5, seed)
  (c, width, height) = (0.1 + 0.8 * draws[0], 1e-3 * (1e-4).pow(draws[1]), 4.0 * draws[2] - 2.0)
  places = way.watch(x => shape.at(x, c), 10_000, digits).calls
  spike = places[(F64(places.size) * draws[3]).to_int_clamped(0, places.size - 1)]
  budget = (200.0 * (50.0).pow(draws[4])).to_int_clamped()
  way
    .watch(x => shape.at(x, c) + height * bump(x, spike, width), budget, digits)
    .expect_no_miss(x => shape.at(x, c) + height * bump(x, spike, width))
}

// It overflows just right of 0.
fn pole_with_a_spike(x: F64, spike: F64) -> F64 { (1.0 + bump(x, spike, 1e-11)) / x.powi(6) }

test "a piece that's already settled doesn't miss a sample that's taken around a pole" {
  spike = each(1e-6, 2e-6)
  ample = Way.captured.watch(x => pole_with_a_spike(x, spike), 100_000, 14)
  ample.expect_no_miss(x => pole_with_a_spike(x, spike))
  expect ample.f.at(spike).is_resolved()

  // These budgets end soon after that sample.
  calls = ample.calls.find(spike) else panic("it wasn't sampled")
  short = Way.captured.watch(x => pole_with_a_spike(x, spike), calls + each(25, 60, 300), 14)
  expect not short.f.at(spike).is_resolved() and short.f.ran_out_of_budget()
}

test "rounding that puts a sample on the other side of a jump isn't taken for a spike" {
  c = 0.1 + 0.8 * scattered(11_072)
  expect capture(0.0, 1.0, x => (x - c).powi(3) + 0.5).map(y => (4.0 * y).floor() + y).is_resolved()
}
