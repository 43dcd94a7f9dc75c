// The samples that have been paid for, by place.

import sorted { SortedMap }
import ./memory { key_of }
import ./piece { Piece }
import ./profile { Point }

// The `edges` are the ends and the breaks that the user gave.
internal type Archive { by_place: SortedMap<u64, Taken>, edges: Set<u64> }
  claim @by_place.is_valid()

// A sample, and how many were taken before it.
data Taken { sample: Point, number: Size }

internal fn Archive.new(samples: [Point], edges: [F64]) -> Archive {
  claim every sample in samples { result.knows(sample.x) }

  var archive = Archive { by_place: SortedMap.new(), edges: Set.of(edges.map(key_of)) }
  for sample in samples { archive.add(sample) }

  archive
}

// A place keeps its first value.
internal fn Archive.add(edit self, sample: Point) {
  claim @knows(sample.x)
  claim every key: u64 {
    if (old @by_place).has(key) { @by_place.has(key) }
  }

  _ = @by_place.get_or_insert(key_of(sample.x), Taken { sample, number: @by_place.size })
}

internal spec fn Archive.knows(self, x: F64) -> Bool { @by_place.has(key_of(x)) }

internal fn Archive.value_at(self, x: F64) -> F64? {
  claim (result is not none) == @knows(x)

  @by_place.get(key_of(x))?.sample.y
}

internal fn Archive.in_order(self) -> List<Point> {
  @by_place.iter().map((_, taken) => taken.sample)
}

// Returns a finite sample that's further from `piece` than `limit`. It's the oldest one, so that
// later samples don't change the steps that carrying on takes.
internal fn Archive.first_missed_by(self, piece: Piece, limit: F64) -> Point? {
  // The search for a jump leaves samples from its other side in a piece's margin.
  span = piece.interval
  ends = [span.low, span.high].map(end => {
    key_of(if @edges.has(key_of(end)) { end } else { span.off_the_ends(end) })
  })

  missed = @by_place.iter().greater_than(ends[0]).less_than(ends[1]).filter_map((_, taken) => {
    Point { x, y } = taken.sample
    if y.is_finite() and (piece.at(x) - y).abs() > limit { taken } else { none }
  })

  missed.min_by(taken => taken.number)?.sample
}
