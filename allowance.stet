// Says when the area that a move would add or lose in one cell matters.

import math
import ./draft { least_degree }
import ./piece { Piece }
import ./ruler { Ruler, narrow_landing_floats }
import ./size { Strip, add_grid, hundredth_of, size_reached }
import ./transform

// A change of up to this share of the whole area doesn't matter.
const area_share = 1e-9

// Nor does a height of up to this many times the function's size. However coarse the floats are,
// that's more than a jump, a corner or a steep zero needs.
const modest_ratio = 10.0

// A piece is a peak's flank if it's over this many times the function's average size.
const flank_ratio = 100.0

internal type Allowance { size: F64, mean_size: F64, new_width: F64 }

// Unresolved pieces don't count, since they may be any size.
internal fn Allowance.new(pieces: [Piece], ruler: Ruler) -> Allowance {
  // The widths here are shares of the interval, so that they hold for the old one and the new.
  var strips = List<Strip>(), mean_error = 0.0
  for piece in pieces {
    if not piece.is_resolved { continue }
    degree = max(transform.degree_for(piece.series.size()), least_degree)
    share = piece.interval.width() / ruler.from.width()
    add_grid(edit strips, piece.series.on_grid(degree), share)
    mean_error += share * piece.error
  }

  // Whatever the move doesn't make narrow counts toward the size, even if it's under a hundredth.
  // The error counts too, or the noise in a function that's all but zero would be a tall peak.
  least_width = min(narrow_landing_floats * ruler.to.grain() / ruler.to.width(), hundredth_of(1.0))
  Allowance {
    mean_size: math.sum(strips.map(strip => strip.size * strip.width)),
    size: size_reached(strips, least_width) + mean_error,
    new_width: ruler.to.width(),
  }
}

// Says whether it matters to be off by this `height`, on a cell that's `gap` wide.
internal fn Allowance.is_exceeded(self, height: F64, gap: F64) -> Bool {
  height.abs() > modest_ratio * @size and @shows_in_the_area(height, gap)
}

// Says the same of a peak's flank, however wide the peak is.
internal fn Allowance.is_exceeded_by_a_flank(self, height: F64, gap: F64) -> Bool {
  height.abs() > min(modest_ratio * @size, flank_ratio * @mean_size)
    and @shows_in_the_area(height, gap)
}

fn Allowance.shows_in_the_area(self, height: F64, gap: F64) -> Bool {
  height.abs() * (gap / @new_width) > area_share * @mean_size
}
