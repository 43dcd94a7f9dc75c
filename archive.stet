// The samples that have been paid for, by place.

import sorted { SortedMap }
import ./budget { Sample }
import ./memory { key_of }
import ./piece { Piece }
import ./profile { Point }

// The `edges` are the ends and the breaks that the user gave.
internal type Archive { by_place: SortedMap<u64, Taken>, edges: Set<u64> }
  claim @by_place.is_valid()

// A sample, the size of a jump that it may be beyond, and how many were taken before it.
data Taken { sample: Point, jump: F64, number: Size }

// Within its error of a jump, rounding may put a series on either side, from one float to the next.
fn Taken.is_missed_by(self, value: F64, limit: F64) -> Bool {
  miss = (value - @sample.y).abs()
  is_across = @jump > limit and miss.is_near(@jump, limit)
  @sample.y.is_finite() and miss > limit and not is_across
}

internal fn Archive.new(samples: [Point], edges: [F64]) -> Archive {
  claim every sample in samples { result.knows(sample.x) }

  var archive = Archive { by_place: SortedMap.new(), edges: Set.of(edges.map(key_of)) }
  for sample in samples { archive.add(Sample { x: sample.x, value: sample.y }) }

  archive
}

// A place keeps its first value.
internal fn Archive.add(edit self, sample: Sample) {
  claim @knows(sample.x)
  claim every key: u64 {
    if (old @by_place).has(key) { @by_place.has(key) }
  }

  point = Point { x: sample.x, y: sample.value }
  taken = Taken { sample: point, jump: sample.jump, number: @by_place.size }
  _ = @by_place.get_or_insert(key_of(sample.x), taken)
}

internal spec fn Archive.knows(self, x: F64) -> Bool { @by_place.has(key_of(x)) }

internal fn Archive.value_at(self, x: F64) -> F64? {
  claim (result is not none) == @knows(x)

  @by_place.get(key_of(x))?.sample.y
}

internal fn Archive.in_order(self) -> List<Point> {
  @by_place.iter().map((_, taken) => taken.sample)
}

// Returns a finite sample that's further from `piece` than `limit`. It's the oldest one, so that
// later samples don't change the steps that carrying on takes.
internal fn Archive.first_missed_by(self, piece: Piece, limit: F64) -> Point? {
  // The search for a jump leaves samples from its other side in a piece's margin.
  span = piece.interval
  ends = [span.low, span.high].map(end => {
    key_of(if @edges.has(key_of(end)) { end } else { span.off_the_ends(end) })
  })

  inside = @by_place.iter().greater_than(ends[0]).less_than(ends[1]).map((_, taken) => taken)
  var missed = List<Taken>()
  for i, value in piece.at_each(inside.map(taken => taken.sample.x)) {
    if inside[i].is_missed_by(value, limit) { missed.push(inside[i]) }
  }

  missed.min_by(taken => taken.number)?.sample
}
