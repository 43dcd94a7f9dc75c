// Estimates how far a function may stray from its series where it wasn't sampled.

import ./interval { Interval }
import ./series { Series, largest_size }

// A corner that's midway between two samples nearly cancels out of the last coefficients. So the
// error there can be this many times what a tail of them adds up to on the grid. A cusp can hide
// still better between an end and the next sample, so the tail counts for more at the ends.
// worst_case.stet works out the least that each ratio can be.
//
// A corner shows in every tail, so the least of their limits holds. For a smooth function that's
// the shortest tail's, which is tiny.
internal table Tail | parts: Size | corner_ratio: F64 | cusp_ratio: F64 | end_ratio: F64 {
  half              | 2           | 6.0               | 22.0            | 31.0
  quarter           | 4           | 32.0              | 350.0           | 350.0
  eighth            | 8           | 500.0             | 5000.0          | 5800.0
}

// How many points of the grid count as being at each end.
const end_points = 3

// Returns what this tail of the series adds up to at each point of its grid.
internal fn Tail.values_in(self, series: Series) -> List<F64> {
  series.tail(@parts).on_grid(series.size() - 1)
}

// Returns the most that a cusp can put a series off, if this tail of it has these values.
internal fn Tail.cusp_limit(self, values: [F64]) -> F64 {
  at_ends =
    max(largest_size(values.first_items(end_points)), largest_size(values.last_items(end_points)))
  max(@cusp_ratio * largest_size(values), @end_ratio * at_ends)
}

// Returns the most that a series through a grid's samples may be off at a plain corner between
// them. Up to `noise` of each tail isn't put down to one.
internal fn at_a_corner(series: Series, noise: F64) -> F64 {
  limits =
    Tail.all.map(tail => tail.corner_ratio * max(largest_size(tail.values_in(series)) - noise, 0.0))
  limits.min() else panic("there are tails")
}

// Returns the same for a cusp, which has an infinite slope. That covers a plain corner too.
internal fn at_a_cusp(series: Series) -> F64 {
  Tail.all.map(tail => tail.cusp_limit(tail.values_in(series))).min() else panic("there are tails")
}

// Returns the most that the series may be off on a piece that's few floats wide. A steep zero may
// be in the margin at either end, or between two samples.
internal fn on_a_narrow_piece(series: Series, interval: Interval) -> F64 {
  margin = 2.0 * interval.margin() / interval.width()
  rise = max(rise_in_margin(series, -1.0, margin), rise_in_margin(series, 1.0, margin))

  // A steep end fills the tails too, but it can't be told from the side of a cusp, so it all
  // counts.
  max(2.0 * rise, at_a_cusp(series))
}

// Returns about how far the function moves in the `margin` next to an `end`, which is -1 or 1. It's
// taken to go as some power of the distance from the end, as a square root does. Then over steps
// that shrink by a steady ratio its rises do too, and two of them give the sum of all the rest.
fn rise_in_margin(series: Series, end: F64, margin: F64) -> F64 {
  step = min(16.0, (1.0 / margin).sqrt())

  // With too few floats to show a ratio, the rise across the whole piece stands in.
  if step < 4.0 { return (series.at(1.0) - series.at(-1.0)).abs() }

  // The value at the end is the sample from one margin in.
  middle = series.at(end * (1.0 - step * margin))
  near = (middle - series.at(end)).abs()
  far = (series.at(end * (1.0 - step * step * margin)) - middle).abs()

  // Rises that don't shrink have no finite sum. This ratio is about that of a twelfth root.
  ratio = if near < 0.8 * far { near / far } else { 0.8 }
  near * ratio / (1.0 - ratio)
}
