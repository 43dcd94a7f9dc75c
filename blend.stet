// A cell is the stretch from one float to the next. When several moved pieces reach the same cell,
// one piece has to stand for them all, and its error covers every value that they have there.

import math
import ./allowance { Allowance }
import ./image { Image, are_resolved }
import ./interval { Interval }
import ./piece { Piece }
import ./series { Series, largest_size, range_of }

// The pieces on each side of the cell have the values that are `beside` it. If keeping the extremes
// would spoil the area, the piece is unresolved.
internal fn blend(images: [Image], cell: Interval, beside: [F64], allowance: Allowance) -> Piece {
  require not images.is_empty()
  claim result.interval == cell
  claim if result.is_resolved { are_resolved(images) }
  claim if are_resolved(images) { is_resolved_or_excused(result) }

  level = mean(images, cell)
  extremes = Series { coefficients: keep_extremes(images, cell, beside) }
  is_sound =
    are_resolved(images) and not allowance.is_exceeded(extremes.mean() - level, cell.width())
  series = if is_sound { extremes } else { Series { coefficients: [level] } }
  error = distance(series, images, cell)
  is_in_doubt = images.any(image => image.source.is_in_doubt) or error > 2.0 * error_of(images)
  images[0].source.placed(cell, series, error).unresolved_unless(is_sound).in_doubt_if(is_in_doubt)
}

// A move only gives up a piece that overflows, or a constant one once it has found that an area
// matters.
internal spec fn is_resolved_or_excused(made: Piece) -> Bool {
  made.is_resolved
    or made.is_blank()
    or (made.series.size() == 1 and Allowance.is_exceeded returned true)
}

// Returns coefficients that lose no extreme. That only takes a line if both the top and the bottom
// stand out.
fn keep_extremes(images: [Image], cell: Interval, beside: [F64]) -> List<F64> {
  (first, last) = (images[0].at(cell.low), images[images.size - 1].at(cell.high))
  (bottom, top) = range_of(images.flat_map(image => image.values_on(cell)))
  has_dip = stands_out(-1.0, images, cell, beside)
  has_peak = stands_out(1.0, images, cell, beside)
  if has_dip and has_peak and bottom < top {
    return [bottom / 2.0 + top / 2.0, (top / 2.0 - bottom / 2.0).copysign(last - first)]
  }

  if has_dip { return [bottom] }
  if has_peak { return [top] }
  if first.abs() > distance(Series { coefficients: [first] }, images, cell) { return [first] }

  // From the value that's furthest from zero, the error only reaches zero if the function does.
  if top.abs() > bottom.abs() { [top] } else { [bottom] }
}

// Says whether a value in the cell is clearly beyond those `beside` it, in a `direction` of 1
// or -1.
fn stands_out(direction: F64, images: [Image], cell: Interval, beside: [F64]) -> Bool {
  images.any(image => {
    image.values_on(cell)
      .any(y => beside.all(other => direction * (y - other) > image.source.error))
  })
}

// A guess keeps its area instead, which a pole's peak would swamp if it were a whole float wide.
fn mean(images: [Image], cell: Interval) -> F64 {
  math.sum(images.map(image => image.share_of(cell) * image.mean_on(cell)))
}

// Returns how far the truth may be from `series`, anywhere in the cell.
fn distance(series: Series, images: [Image], cell: Interval) -> F64 {
  (middle, swing) = series.cut(1)
  swing.bound() + largest_size(images.flat_map(image => {
    image.values_on(cell).map(y => (y - middle.at(0.0)).abs() + image.source.error)
  }))
}

fn error_of(images: [Image]) -> F64 { largest_size(images.map(image => image.source.error)) }
