// Estimates how far a function may stray from its series where it wasn't sampled.

import ./series { Series, largest_size }

// A corner that's midway between two samples nearly cancels out of the last coefficients. So the
// error there can be this many times what a tail of them adds up to on the grid. The ratios were
// found by moving a cube root's cusp across the grid. A plain corner needs far less.
table Tail | parts: Size | ratio: F64 {
  half     | 2           | 22.0
  quarter  | 4           | 350.0
  eighth   | 8           | 5000.0
}

// Returns the most that a series through a grid's samples may be off at a corner between them. A
// corner shows in every tail, so the least of their limits holds. For a smooth function that's the
// shortest tail's, which is tiny.
internal fn at_a_corner(series: Series) -> F64 {
  var limit = F64.infinity()
  for tail in Tail.all {
    seen = largest_size(series.tail(tail.parts).on_grid(series.size() - 1))
    limit = min(limit, tail.ratio * seen)
  }

  limit
}
