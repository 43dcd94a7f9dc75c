// A cell is the stretch from one float to the next. When several moved pieces reach the same cell,
// one piece has to stand for them all, and its error covers every value that they have there.

import ./image { Image, are_resolved }
import ./interval { Interval }
import ./piece { Piece }
import ./series { Series, largest_size }

internal fn blend(images: [Image], cell: Interval) -> Piece {
  require not images.is_empty()

  series = Series { coefficients: [images[0].at(cell.low)] }
  error = distance(series, images, cell)
  is_in_doubt = images.any(image => image.source.is_in_doubt) or error > 2.0 * error_of(images)
  images[0].source.placed(cell, series, error)
    .unresolved_unless(are_resolved(images))
    .in_doubt_if(is_in_doubt)
}

// Returns how far the truth may be from `series`, anywhere in the cell.
fn distance(series: Series, images: [Image], cell: Interval) -> F64 {
  (middle, swing) = series.cut(1)
  swing.bound() + largest_size(images.flat_map(image => {
    image.values_on(cell).map(y => (y - middle.at(0.0)).abs() + image.source.error)
  }))
}

fn error_of(images: [Image]) -> F64 { largest_size(images.map(image => image.source.error)) }
