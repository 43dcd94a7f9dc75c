// Finds where a series turns, and where it crosses a level.

import ./series { Series }

// A part of -1 to 1, and the series that's been stretched from there.
data Cell { low: F64, high: F64, series: Series }

// Returns, in order, the places where the slope changes sign.
internal fn turning_points(series: Series) -> List<F64> {
  slope = series.derivative()
  fences = separate(slope)
  slopes = slope.at_each(fences)
  var turns = List<F64>()
  for i in 1..fences.size {
    if (slopes[i - 1] < 0.0) != (slopes[i] < 0.0) {
      turns.push(solve(slope, 0.0, fences[i - 1], fences[i]))
    }
  }

  turns
}

// Returns places from -1 to 1, between any two of which the series changes sign at most once, or is
// lost in rounding. It halves each cell until the coefficients show that, so two roots can't hide
// between samples. A half needs about half as many terms, so the work is quadratic in all.
fn separate(series: Series) -> List<F64> {
  rounding = F64.epsilon() * series.bound()
  var fences: List<F64> = [-1.0], cells: List<Cell> = [Cell { low: -1.0, high: 1.0, series }]
  while cells.pop() is some(cell) {
    local = cell.series.cut(cell.series.size_above(rounding)).0
    if local.size() <= 2
        or keeps_its_sign(local)
        or keeps_its_sign(local.derivative())
        or cell.high - cell.low <= F64.epsilon() {
      fences.push(cell.high)
      continue
    }

    middle = (cell.low + cell.high) / 2.0
    cells.push(Cell { low: middle, high: cell.high, series: local.restricted(0.0, 1.0) })
    cells.push(Cell { low: cell.low, high: middle, series: local.restricted(-1.0, 0.0) })
  }

  fences
}

// Says whether the constant term outweighs all the others together.
fn keeps_its_sign(series: Series) -> Bool { 2.0 * series.coefficients[0].abs() > series.bound() }

// The secant usually needs fewer than ten steps. After this many, bisection takes over.
const secant_steps = 30

// Returns where the series equals `level`, given that it's on opposite sides of it at `from` and
// `to`. This is the Illinois method, which keeps the root between two bounds.
internal fn solve(series: Series, level: F64, from: F64, to: F64) -> F64 {
  nearest = F64.epsilon() / 2.0
  var low = from, high = to, at_low = series.at(from) - level, at_high = series.at(to) - level
  var steps = 0, low_moved_last: Bool? = none
  while at_low != 0.0 and at_high != 0.0 and high - low > 2.0 * nearest {
    share = if steps < secant_steps { at_low / (at_low - at_high) } else { 0.5 }
    t = min(max(low + share * (high - low), low + nearest), high - nearest)
    value = series.at(t) - level
    moves_low = (value < 0.0) == (at_low < 0.0)

    // Halving the value at a bound that's stuck brings the next guess over to its side.
    damping = if low_moved_last == moves_low { 0.5 } else { 1.0 }
    if moves_low {
      (low, at_low, at_high) = (t, value, at_high * damping)
    } else {
      (high, at_high, at_low) = (t, value, at_low * damping)
    }

    low_moved_last = moves_low
    steps += 1
  }

  if at_low.abs() <= at_high.abs() { low } else { high }
}
