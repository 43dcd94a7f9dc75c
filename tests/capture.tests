import smooth { Problem, capture }
import ./helpers { Watched, expect_close, noted, runge, static, watch }

type Calls = Int where 0 <= it <= 1500
type Broken { x: F64 }

test "an easy function takes few calls, and comes out to full precision" {
  Watched { f, calls } = watch(-1.0, 1.0, x => x.exp())
  expect calls.size <= 35
  expect f.pieces.size == 1
  expect_close(f, x => x.exp(), 2e-14)
}

test "a polynomial keeps just its own coefficients" {
  cubic = capture(-1.0, 1.0, x => 4.0 * x * x * x)
  expect cubic.pieces[0].coefficients().map(c => c.round_to(13)) == [0.0, 3.0, 0.0, 1.0]
  expect capture(2.0, 3.0, _ => 7.0).pieces[0].coefficients() == [7.0]
  expect capture(2.0, 3.0, _ => 0.0).error() == :resolved(0.0)
}

test "harder functions get longer series" {
  expect_close(capture(-1.0, 1.0, runge), runge, 1e-13)
  expect_close(capture(0.0, 10.0, x => (20.0 * x).sin()), x => (20.0 * x).sin(), 1e-12)
}

test "accuracy is relative to the function's size" {
  size = each(1e-290, 1e-20, 1e20, 1e305)
  expect_close(capture(0.0, 2.0, x => size * x.cos()), x => size * x.cos(), size * 2e-14)
}

test "an interval may be tiny, huge or far from zero" {
  expect_close(capture(0.0, 1e-200, x => (x * 1e200).exp()), x => (x * 1e200).exp(), 1e-13)
  expect_close(capture(-8e307, 8e307, x => (x / 1e308).sin()), x => (x / 1e308).sin(), 1e-13)
  expect_close(capture(1e8, 1e8 + 5.0, x => x.sin()), x => x.sin(), 1e-6)
}

test "a looser tolerance takes fewer calls" {
  expect not capture(-1.0, 1.0, runge, budget: 150).is_resolved()
  expect_close(capture(-1.0, 1.0, runge, budget: 150, tolerance: 1e-6), runge, 1e-5)
}

test "a wave that looks constant on the grid isn't taken for one" {
  expect_close(
    capture(-1.0, 1.0, x => (32.0 * x.acos()).cos()),
    x => (32.0 * x.acos()).cos(),
    1e-11,
  )
}

test "faint noise is tolerated, and shows in the error" {
  f = capture(0.0, 1.0, x => x.exp() + 1e-11 * static(x), budget: 300)
  expect_close(f, x => x.exp() + 1e-11 * static(x), 1e-10)
  expect f.pieces[0].coefficients().size < 16
}

test "loud noise is unresolved, and so are its values" {
  f = capture(0.0, 1.0, x => x + 1e-3 * static(x), budget: 1000)
  expect not f.is_resolved() and not f.error().is_resolved()
  expect f.at(0.5).value() fails :unresolved
  expect f.at(0.5).guess().is_near(0.5, 1e-2)
}

test "the budget is kept, and no call is outside the interval" (budget: Calls) {
  var calls = List<F64>()
  _ = capture(0.1, 0.7, x => (1.0 / (noted(x, edit calls) - 0.0999)).sin().abs(), budget) catch e {
    expect e == :budget_too_small(4) and budget < 4 and calls.is_empty()
    return
  }

  expect budget / 4 <= calls.size <= budget and calls.all(x => 0.1 < x < 0.7)
}

test "a few samples give a guess, but never a resolved function" {
  line = capture(0.0, 1.0, x => 2.0 * x, budget: each(4..19))
  expect not line.is_resolved()
  expect line.at(0.25).guess().is_near(0.5, 1e-14)
}

test "a function needn't be defined at the very ends" {
  expect capture(0.0, 1.0, x => x.sin() / x).at(0.0).value().is_near(1.0, 1e-14)
}

test "bad intervals, places and values are refused" {
  (low, high) =
    each((1.0, 1.0), (2.0, 1.0), (0.0, F64.infinity()), (F64.nan(), 1.0), (-1e308, 1e308))
  expect capture(low, high, x => x) fails :bad_interval(_, _)
  expect capture(0.0, 1.0, x => x).at(each(-0.1, 1.1, F64.nan())) fails :outside_interval(_)
  expect capture(-1.0, 1.0, x => 1.0 / x, budget: 20) fails :not_finite(_)
  expect capture(-1.0, 1.0, x => x.sqrt()) fails :not_finite(_)
}

test "the function's own failure is passed on" {
  expect capture(0.0, 1.0, x => if x > 0.5 { fail Broken { x } } else { x }) fails Broken { .. }
}

test "noise that's just above what's tolerated is unresolved" {
  expect not capture(0.0, 1.0, x => x.exp() + 3e-9 * static(x), budget: 1000).is_resolved()
}

test "rounding isn't excused once it's large" {
  // The floats there are 1e-5 apart.
  expect not capture(1e11, 1e11 + 5.0, x => x.sin(), budget: 1000).is_resolved()
}
