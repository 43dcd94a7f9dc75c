import smooth { Function, Problem, capture, identity, load }
import ./helpers { static }

type Calls = Int where 0 <= it <= 1200
type Shape = line | wave | step | pole | noise
type Width = any_width(F64) | floats(u8)

fn Shape.at(self, t: F64) -> F64 {
  match self {
    :line => t
    :wave => (40.0 * t).sin()
    :step => if t < 0.3 { -1.0 } else { 1.0 }
    :pole => 1.0 / (t - 0.5)
    :noise => static(t)
  }
}

fn high_end(low: F64, width: Width) -> F64 {
  match width {
    :any_width(distance) => low + distance.abs()
    :floats(count) => F64.from_ordered_bits(low.ordered_bits() +% u64(count))
  }
}

// Each call may be refused, but none may panic or give a number that isn't one.
fn try_everything(f: Function) {
  expect load(f.save()).save() == f.save()
  for root in f.roots().guess() {
    expect f.interval.low <= root.low <= root.x <= root.high <= f.interval.high
  }

  for point in [f.minimum().guess(), f.maximum().guess()] {
    expect f.interval.has(point.x) and point.y.is_finite()
  }

  x = identity(f.interval.low, f.interval.high)
  expect_finite(() => f.plus(x))
  expect_finite(() => f.times(f))
  expect_finite(() => f.derivative())
  expect_finite(() => f.antiderivative())
  expect_finite(() => f.map(y => y.abs(), budget: 2000))
  expect_finite(() => f.after(x, budget: 500))
  expect_finite(() => x.divided_by(f, budget: 2000))
}

fn expect_finite(make: fn() -> Function fails Problem) {
  made = make() catch _ { return }
  expect made.error().guess().is_finite()
  expect made.pieces.all(piece => piece.coefficients().all(c => c.is_finite()))
  expect load(made.save()).pieces == made.pieces
}

test "any interval, size and budget gives a function or a refusal" (
  low: F64,
  width: Width,
  size: F64,
  shape: Shape,
  budget: Calls,
) {
  set_time_limit(120s)
  high = high_end(low, width)
  var calls = 0
  f = capture(low, high, x => {
    expect low <= x <= high
    calls += 1
    size * shape.at((x - low) / (high - low))
  }, budget) catch _ {
    expect calls <= budget
    return
  }

  expect calls <= budget
  try_everything(f)
}
