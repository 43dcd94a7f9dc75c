// A piece, as it lies on the interval that its function is moved to.

import ./interval { Interval }
import ./piece { Piece }
import ./profile { Profile }
import ./ruler { Ruler }

internal type Image {
  internal readonly source: read Piece,
  // Where the piece lands. Each end is rounded outward, unless it has been pinned.
  internal readonly reach: Interval,
  // The most that a value changes if the ends are pinned, and its x is rounded.
  internal readonly drift: F64,
  shape: Profile,
  ruler: Ruler,
  // How much the error can grow without giving the piece its first root.
  room: F64,
  added_error: F64,
}

internal fn Image.new(source: Piece, ruler: Ruler) -> Image {
  claim identical(result.source, source)

  (low, high) = (ruler.landing(source.interval.low), ruler.landing(source.interval.high))

  // Even a piece that's narrow enough to underflow has to reach somewhere.
  start = min(low.below, ruler.to.high.nextafter(ruler.to.low))
  reach = Interval { low: start, high: max(high.above, start.nextafter(ruler.to.high)) }
  shape = Profile(source)
  (lowest, highest) = shape.range()
  drift = min(shape.rise_over(4.0 * reach.grain() / reach.width()), highest - lowest)
  clearance = max(lowest, -highest) - source.error
  room = if source.is_resolved and clearance > 0.0 { clearance / 2.0 } else { F64.infinity() }

  // As a capture's does, the error allows for rounding x, or no float might be within it of a root.
  Image { source, ruler, reach, drift, shape, room, added_error: min(drift, room) }
}

// Says whether it can be pinned, and take on an error of `spill` as well.
internal fn Image.has_room_for(self, spill: F64) -> Bool { @drift + spill <= @room }

internal fn Image.start_at(edit self, x: F64, spill: F64) {
  @reach = Interval { low: x, high: max(@reach.high, x.nextafter(@ruler.to.high)) }
  @added_error = max(@added_error, @drift + spill)
}

internal fn Image.end_at(edit self, x: F64, spill: F64) {
  @reach = Interval { low: min(@reach.low, x.nextafter(@ruler.to.low)), high: x }
  @added_error = max(@added_error, @drift + spill)
}

// Returns where x is on the piece, from -1 to 1.
fn Image.to_unit(self, x: F64) -> F64 {
  if x <= @reach.low { return -1.0 }
  if x >= @reach.high { return 1.0 }
  @ruler.to_unit(@source.interval, x)
}

internal fn Image.at(self, x: F64) -> F64 { @source.series.at_any_size(@to_unit(x)) }

// Returns the values at the ends and turns of what it has on `span`.
internal fn Image.values_on(self, span: Interval) -> List<F64> {
  @shape.turning_values(@to_unit(span.low), @to_unit(span.high)) + [@at(span.low), @at(span.high)]
}

internal fn Image.mean_on(self, span: Interval) -> F64 {
  @source.series.restricted(@to_unit(span.low), @to_unit(span.high)).mean()
}

// Returns how much of `cell` the piece lands on, from 0 to 1.
internal fn Image.share_of(self, cell: Interval) -> F64 { @ruler.share_of(cell, @source.interval) }

// Returns the new piece for a `span` that no other image reaches.
internal fn Image.piece_on(self, span: Interval) -> Piece {
  claim result.interval == span
  claim result.is_resolved == @source.is_resolved or result.is_blank()

  (low, high) = (@to_unit(span.low), @to_unit(span.high))
  error = @source.error + @added_error
  if (low, high) == (-1.0, 1.0) { return @source.placed(span, @source.series, error) }
  @source.placed(span, @source.series.restricted(low, high), error + 2.0 * @source.rounding())
}

internal fn are_resolved(images: [Image]) -> Bool { images.all(image => image.source.is_resolved) }
