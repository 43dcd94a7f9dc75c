// Builds a formula from generated steps, both with the package and directly with floats.

import smooth { Function, capture, identity }
import ./helpers { expect_close_inside, noted }

type Knob = Int where -20 <= it <= 20
type Atom = wave(Knob) | hump(Knob) | vee(Knob) | growth(Knob)
type Step = plus(Atom) | minus(Atom) | times(Atom) | over(Knob) | sine | magnitude | squashed
type Steps = List<Step> where it.size <= 4
type Precision = full | half

const low = -1.5
const high = 2.0

// A value and its derivative.
data Dual { y: F64, slope: F64 }

fn Atom.at(self, x: F64) -> Dual {
  match self {
    :wave(k) => Dual { y: (F64(k) * x + 1.0).sin(), slope: F64(k) * (F64(k) * x + 1.0).cos() }
    :hump(k) => {
      d = x - F64(k) / 13.0
      y = 1.0 / (1.0 + 30.0 * d * d)
      Dual { y, slope: -60.0 * d * y * y }
    }
    :vee(k) => Dual { y: (x - F64(k) / 17.0).abs() - 0.4, slope: (x - F64(k) / 17.0).sign() }
    :growth(k) => Dual {
      y: (F64(k) / 20.0 * x).exp(),
      slope: F64(k) / 20.0 * (F64(k) / 20.0 * x).exp(),
    }
  }
}

fn product(a: Dual, b: Dual) -> Dual { Dual { y: a.y * b.y, slope: a.slope * b.y + a.y * b.slope } }

fn model(start: Atom, steps: [Step], x: F64) -> Dual {
  var v = start.at(x)
  for step in steps {
    v = match step {
      :plus(atom) => Dual { y: v.y + atom.at(x).y, slope: v.slope + atom.at(x).slope }
      :minus(atom) => Dual { y: v.y - atom.at(x).y, slope: v.slope - atom.at(x).slope }
      :times(atom) => product(v, atom.at(x))
      :over(k) => product(v, Atom.growth(-k).at(x))
      :sine => Dual { y: v.y.sin(), slope: v.y.cos() * v.slope }
      :magnitude => Dual { y: v.y.abs(), slope: v.y.sign() * v.slope }
      :squashed => Dual { y: v.y.atan(), slope: v.slope / (1.0 + v.y * v.y) }
    }
  }

  v
}

fn captured(atom: Atom, precision: Precision) -> Function {
  capture(low, high, x => atom.at(x).y, tolerance: if precision is :full { 1e-14 } else { 1e-7 })
}

fn built(start: Atom, steps: [Step], precision: Precision) -> Function {
  var f = captured(start, precision)
  for step in steps {
    f = match step {
      :plus(atom) => f.plus(captured(atom, precision))
      :minus(atom) => f.minus(captured(atom, precision))
      :times(atom) => f.times(captured(atom, precision))
      :over(k) => f.divided_by(captured(:growth(k), precision))
      :sine => f.map(y => y.sin())
      :magnitude => f.map(y => y.abs())
      :squashed => {
        (least, most) = (f.minimum().value().y, f.maximum().value().y)
        capture(least - 1.0, most + 1.0, y => y.atan()).after(f)
      }
    }
  }

  f
}

const grid = List.filled_by(400, i => low + (F64(i) + 0.318) / 400.0 * (high - low))

test "values, slopes and areas are as near as they say" (
  start: Atom,
  steps: Steps,
  precision: Precision,
) {
  set_time_limit(120s)
  f = built(start, steps, precision)
  expect_close_inside(
    f,
    x => model(start, steps, x).y,
    if precision is :full { 1e-8 } else { 1e-2 },
  )

  slopes = f.derivative()
  for x in grid {
    piece = slopes.pieces.first_where(piece => piece.interval.has(x)) else panic("a gap")
    expect slopes.at(x).value().is_near(model(start, steps, x).slope, piece.error)
  }

  // Every formula here is continuous, so it's the integral of its slope.
  areas = slopes.antiderivative()
  rise = model(start, steps, high).y - model(start, steps, low).y
  expect areas.at(high).value().is_near(rise, areas.error().value())
  expect slopes.integral().value().is_near(rise, areas.error().value())
}

test "no root or extreme is missed or made up" (start: Atom, steps: Steps, precision: Precision) {
  set_time_limit(120s)
  f = built(start, steps, precision)
  error = f.error().value()
  values = grid.map(x => model(start, steps, x).y)
  roots = f.roots().value()
  for i in 1..grid.size {
    if values[i - 1] * values[i] <= 0.0 {
      expect roots.any(root => root.high >= grid[i - 1] and root.low <= grid[i])
    }
  }

  for i, root in roots {
    expect model(start, steps, root.x).y.abs() <= 2.0 * error
    expect i == 0 or roots[i - 1].high < root.low
    if root.changes_sign {
      expect model(start, steps, root.low).y * model(start, steps, root.high).y <= 0.0
    }
  }

  (bottom, top) = (f.minimum().value(), f.maximum().value())
  expect values.all(y => bottom.y - error <= y <= top.y + error)
  for point in [bottom, top] {
    expect model(start, steps, point.x).y.is_near(point.y, error)
  }
}

test "no operation calls the original" {
  var calls = List<F64>()
  f = capture(0.0, 2.0, x => (noted(x, edit calls) - 1.0).abs() + 0.5)
  spent = calls.size
  g = f.plus(f).minus(f).times(f).divided_by(f).map(y => y.sqrt()).scaled(1.0).shifted(0.0)
  h = f.after(g).derivative().antiderivative().restricted(0.5, 1.5).plus(identity(0.5, 1.5))
  expect [h.at(1.0), h.integral(), h.error()].all(answer => answer.is_resolved())
  expect h.roots().is_resolved() and h.maximum().is_resolved() and h.minimum().is_resolved()
  expect calls.size == spent
}
