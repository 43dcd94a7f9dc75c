import json
import smooth { Function, Problem, capture, identity, load }
import ./helpers { noted, scattered, signed, static }

type Calls = Int where 0 <= it <= 1200
type Shape = line | wave | step | pole | noise
type Width = any_width(F64) | floats(u8)

fn Shape.at(self, t: F64) -> F64 {
  match self {
    :line => t
    :wave => (40.0 * t).sin()
    :step => if t < 0.3 { -1.0 } else { 1.0 }
    :pole => 1.0 / (t - 0.5)
    :noise => static(t)
  }
}

// Stretches the shape over an interval, and expects no call outside it.
fn Shape.across(self, low: F64, high: F64, x: F64) -> F64 {
  expect low <= x <= high
  @at((x - low) / (high - low))
}

fn high_end(low: F64, width: Width) -> F64 {
  match width {
    :any_width(distance) => low + distance.abs()
    :floats(count) => F64.from_ordered_bits(low.ordered_bits() +% u64(count))
  }
}

// Each call may be refused, but none may panic or give a number that isn't one.
fn try_everything(f: Function) {
  expect load(f.save()).save() == f.save()
  for root in f.roots().guess() {
    expect f.interval.low <= root.low <= root.x <= root.high <= f.interval.high
  }

  for point in [f.minimum().guess(), f.maximum().guess()] {
    expect f.interval.has(point.x) and point.y.is_finite()
  }

  for (low, high) in [(0.1, 0.7), (1e15, 1e15 + 1.0), (0.0, 2e-323), (-8e307, 9e307)] {
    moved = f.moved_to(low, high)
    expect load(moved.save()).pieces == moved.pieces
    expect f.is_resolved() or not moved.is_resolved()
  }

  x = identity(f.interval.low, f.interval.high)
  expect_finite(() => f.plus(x))
  expect_finite(() => f.times(f))
  expect_finite(() => f.derivative())
  expect_finite(() => f.antiderivative())
  expect_finite(() => f.map(y => y.abs(), budget: 2000))
  expect_finite(() => f.after(x, budget: 500))
  expect_finite(() => x.divided_by(f, budget: 2000))
}

fn expect_finite(make: fn() -> Function fails Problem) {
  made = make() catch _ { return }
  expect made.error().guess().is_finite()
  expect made.pieces.all(piece => piece.coefficients().all(c => c.is_finite()))
  expect load(made.save()).pieces == made.pieces
}

test "any interval, size and budget gives a function or a refusal" (
  low: F64,
  width: Width,
  size: F64,
  shape: Shape,
  budget: Calls,
) {
  set_time_limit(120s)
  high = high_end(low, width)
  var calls = List<F64>()
  f = capture(
    low,
    high,
    x => size * shape.across(low, high, noted(x, edit calls)),
    budget,
  ) catch _ {
    expect calls.size <= budget
    return
  }

  expect calls.size <= budget
  try_everything(f)
}

type Numbers = List<F64> where it.size <= 6
data ForgedPiece { width: Width, is_resolved: Bool, error: F64, coefficients: Numbers }

fn ForgedPiece.text_from(self, low: F64) -> Text {
  json.object()
    .put("low", low)
    .put("high", high_end(low, @width))
    .put("is_resolved", @is_resolved)
    .put("is_in_doubt", false)
    .put("error", @error.abs())
    .put("coefficients", @coefficients + [1.0])
    .finish()
}

test "a forged text is refused, or gives a function that's safe to use" (
  low: F64,
  left: ForgedPiece,
  right: ForgedPiece,
  values: Numbers,
  budget: Calls,
) {
  set_time_limit(120s)
  middle = high_end(low, left.width)
  high = high_end(middle, right.width)
  places = List.filled_by(values.size, i => low + scattered(u32(i)) * (high - low))
  samples =
    List.filled_by(values.size, i => json.object().put("x", places[i]).put("y", values[i]).finish())
  body = `{"low":`
    + json.encode(low)
    + `,"high":`
    + json.encode(high)
    + `,"pieces":[`
    + "{left.text_from(low)},{right.text_from(middle)}"
    + `],"capture":{"breaks":[],"tolerance":0,"ran_out_of_budget":true,"samples":[`
    + samples.join(",")
    + `]}}`
  f = load(signed("smooth 1", body)) catch :damaged { return }
  try_everything(f)
  expect_finite(
    () => f.carried_on(x => if places.find(x) is some(i) { values[i] } else { 1.0 }, budget)
  )
}

test "any capture can be carried on, or is refused as a fresh one is" (
  low: F64,
  width: Width,
  size: F64,
  shape: Shape,
  budgets: (Calls, Calls),
) {
  set_time_limit(120s)
  high = high_end(low, width)
  f = capture(low, high, x => size * shape.across(low, high, x), budgets.0) catch _ { return }

  var calls = List<F64>()
  further = f.carried_on(
    x => size * shape.across(low, high, noted(x, edit calls)),
    4 + budgets.1,
  ) catch problem {
    _ = capture(low, high, x => size * shape.across(low, high, x)) catch expected {
      expect problem == expected
      return
    }

    fail problem
  }

  expect calls.size <= 4 + budgets.1 and calls.size <= 3 + further.sample_count() - f.sample_count()
  try_everything(further)
}

test "any capture can be moved to any ends that a capture accepts" (
  from: (F64, Width),
  to: (F64, Width),
  size: F64,
  shape: Shape,
  budget: Calls,
) {
  set_time_limit(120s)
  (start, end) = (from.0, high_end(from.0, from.1))
  f = capture(start, end, x => size * shape.across(start, end, x), budget) catch _ {
    capture(0.0, 1.0, x => shape.at(x), 1200)
  }

  (low, high) = (to.0, high_end(to.0, to.1))
  _ = capture(low, high, _ => 1.0) catch expected {
    _ = f.moved_to(low, high) catch problem {
      expect "{problem}" == "{expected}"
      return
    }

    panic("the move wasn't refused")
  }

  moved = f.moved_to(low, high)
  expect moved.interval.low.bits() == low.bits() and moved.interval.high.bits() == high.bits()
  if size.abs() < 1e300 { expect moved.is_resolved() == f.is_resolved() }
  try_everything(moved)
}

test "a piece that's too narrow to measure keeps its peak in a move" {
  side = each(-1.0, 1.0)
  (far, edge) = (side * 1e300, side * 1e-300)
  f = capture(min(far, 0.0), max(far, 0.0), x => if x.abs() < 1e-300 { 5.0 } else { 1.0 }, breaks: [
    edge,
  ])
  expect f.moved_to(1.0, 2.0).maximum().value().y == 5.0
}

test "a move leaves a blank where an error would overflow" {
  f = capture(0.0, 1.0, x => (x - 0.3).sign() * 1e308, breaks: [0.3]).moved_to(1e15, 1e15 + 1.0)
  expect f.pieces.map(piece => piece.is_resolved) == [true, false, true]
}
