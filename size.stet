// Works out a function's size, which says what's negligible and what's a tall peak.
//
// The largest value wouldn't do, since next to a pole everything else would be negligible. So the
// size is one that the function keeps up over some width, usually a hundredth of its interval. Each
// user of this module knows the function in another way, and makes its strips from that:
// - `refine` has coarse grids, on pieces that may not be finished.
// - Carrying on has the remembered samples, which cover its unresolved pieces too.
// - `map` only needs a rough size, and takes one strip for each piece.
// - A move has to tell a narrow peak from the rest, so it takes each series on its full grid.

import ./transform

// A part of the interval, and about the size of the function there.
internal data Strip { size: F64, width: F64 }

// A strip between two values counts for the smaller, so that a spike at one of them doesn't count.
internal fn Strip.between(left: F64, right: F64, width: F64) -> Strip {
  Strip { size: min(left.abs(), right.abs()), width }
}

// Adds the strips between the `values` on the grid of a piece that has this `width`.
internal fn add_grid(edit strips: List<Strip>, values: [F64], width: F64) {
  ts = transform.points(values.size - 1)
  for j in 1..values.size {
    strips.push(Strip.between(values[j - 1], values[j], (ts[j] - ts[j - 1]) / 2.0 * width))
  }
}

internal fn hundredth_of(width: F64) -> F64 { width / 100.0 }

// Returns the largest size that's reached on strips which add up to `least_width`. That's 0 if too
// little of the function is known.
internal fn size_reached(take strips: List<Strip>, least_width: F64) -> F64 {
  strips.sort_by(strip => -strip.size)
  var covered = 0.0
  for strip in strips {
    covered += strip.width
    if covered >= least_width { return strip.size }
  }

  0.0
}
