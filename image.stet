// A piece, as it lies on the interval that its function is moved to.

import ./interval { Interval }
import ./piece { Piece }
import ./profile { Profile }
import ./ruler { Ruler }

// `reach` is where the piece lands, rounded outward to floats.
internal data Image { source: read Piece, shape: Profile, ruler: Ruler, reach: Interval }

internal fn Image.new(source: Piece, ruler: Ruler) -> Image {
  (low, high) = (ruler.landing(source.interval.low), ruler.landing(source.interval.high))

  // Even a piece that's narrow enough to underflow has to reach somewhere.
  start = min(low.below, ruler.to.high.nextafter(ruler.to.low))
  reach = Interval { low: start, high: max(high.above, start.nextafter(ruler.to.high)) }
  Image { source, shape: Profile(source), ruler, reach }
}

// Returns where x is on the piece, from -1 to 1.
fn Image.to_unit(self, x: F64) -> F64 {
  if x <= @reach.low { return -1.0 }
  if x >= @reach.high { return 1.0 }
  @ruler.to_unit(@source.interval, x)
}

internal fn Image.at(self, x: F64) -> F64 { @source.series.at_any_size(@to_unit(x)) }

// Returns the values at the ends and turns of what it has on `span`.
internal fn Image.values_on(self, span: Interval) -> List<F64> {
  @shape.turning_values(@to_unit(span.low), @to_unit(span.high)) + [@at(span.low), @at(span.high)]
}

// Returns the new piece for a `span` that no other image reaches.
internal fn Image.piece_on(self, span: Interval) -> Piece {
  (low, high) = (@to_unit(span.low), @to_unit(span.high))
  if (low, high) == (-1.0, 1.0) { return @source.placed(span, @source.series, @source.error) }
  @source.placed(
    span,
    @source.series.restricted(low, high),
    @source.error + 2.0 * @source.rounding(),
  )
}
