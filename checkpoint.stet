// Chooses where to check that a function is still the one that was captured.

import ./interval { Interval }
import ./piece { Piece, index_from_the_left }
import ./profile { Point }
import ./size { Strip, hundredth_of, size_reached }

internal const most_checkpoints = 3

// They're at least this share of the interval apart, so they can't all be in one half of it.
const least_gap = 0.3

// A value may change by this many times the tolerance, or by this share of the function's size.
const tolerance_ratio = 4.0
const rounding_share = 1e-12

// It may also change as much as it would if x moved by this many floats.
const rounding_floats = 4.0

// The function has to be within `limit` of the value that it had at x.
internal data Checkpoint { x: F64, value: F64, limit: F64 }

internal fn Checkpoint.accepts(self, found: F64) -> Bool {
  found.is_finite() and (found - @value).abs() <= @limit
}

// Returns the places where a change would show best. The `samples` have to be in order, and the
// `pieces` are those that were made from them.
internal fn choose(
  samples: [Point],
  pieces: [Piece],
  whole: Interval,
  tolerance: F64,
) -> List<Checkpoint> {
  claim result.size <= 3

  finite = samples.filter(sample => sample.y.is_finite())
  var candidates = with_limits(finite, pieces, whole, tolerance), chosen = List<Checkpoint>()
  while chosen.size < most_checkpoints {
    best = candidates.max_by(point => (point.value.abs() / point.limit, -point.limit)) else break
    chosen.push(best)
    candidates.retain(point => (point.x - best.x).abs() / whole.width() >= least_gap)
  }

  chosen
}

fn with_limits(
  samples: [Point],
  pieces: [Piece],
  whole: Interval,
  tolerance: F64,
) -> List<Checkpoint> {
  overall = size_of_samples(samples, whole)
  sizes =
    pieces.map(piece => max(overall, if piece.is_resolved { piece.series.peak() } else { 0.0 }))
  share = max(tolerance_ratio * tolerance, rounding_share)
  reach = rounding_floats * whole.grain()
  List.filled_by(samples.size, i => {
    Point { x, y } = samples[i]
    size = max(y.abs(), sizes[index_from_the_left(pieces, x)])
    (below, above) = (value_between(samples, x - reach), value_between(samples, x + reach))
    limit = share * size + max((below - y).abs(), (above - y).abs())
    Checkpoint { x, value: y, limit: max(limit, F64.smallest_normal()) }
  })
}

fn size_of_samples(samples: [Point], whole: Interval) -> F64 {
  var strips = List<Strip>()
  for i in 1..samples.size {
    (left, right) = (samples[i - 1], samples[i])
    strips.push(Strip.between(left.y, right.y, right.x - left.x))
  }

  size_reached(strips, hundredth_of(whole.width()))
}

// Returns the value at x on a straight line between the samples beside it, or else the nearest one.
fn value_between(samples: [Point], x: F64) -> F64 {
  at = samples.partition_point(sample => sample.x < x)
  left = samples.get(at - 1) else return samples[at].y
  right = samples.get(at) else return left.y
  share = (x - left.x) / (right.x - left.x)
  (1.0 - share) * left.y + share * right.y
}
