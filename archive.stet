// The samples that have been paid for. Each is stored once, and can be found by its place.

import sorted { SortedMap }
import ./memory { key_of }
import ./piece { Piece }
import ./profile { Point }
import ./sample { Sample }

internal type Archive {
  // These are in the order that they were taken, and a place may come twice.
  samples: List<Sample>,
  // The position in `samples` of the first one from each place.
  by_place: SortedMap<u64, Size>,
  // The ends and the breaks that the user gave.
  edges: Set<u64>,
}
  claim @by_place.is_valid()

internal fn Archive.new(points: [Point], edges: [F64]) -> Archive {
  claim every point in points { result.knows(point.x) }

  var archive = Archive { samples: [], by_place: SortedMap.new(), edges: Set.of(edges.map(key_of)) }
  for point in points { archive.add(Sample { x: point.x, value: point.y }) }

  archive
}

// Samples `f` at x, and keeps that sample.
internal fn Archive.record<E>(edit self, x: F64, f: fn(F64) -> Sample fails E) -> Sample fails E {
  sample = f(x)
  @add(sample)
  sample
}

fn Archive.add(edit self, sample: Sample) {
  claim @knows(sample.x)
  claim every key: u64 {
    if (old @by_place).has(key) { @by_place.has(key) }
  }

  _ = @by_place.get_or_insert(key_of(sample.x), @samples.size)
  @samples.push(sample)
}

internal spec fn Archive.knows(self, x: F64) -> Bool { @by_place.has(key_of(x)) }

internal fn Archive.value_at(self, x: F64) -> F64? {
  claim (result is not none) == @knows(x)

  @samples[try @by_place.get(key_of(x))].value
}

// Returns what a capture remembers, which is every call in the order that it was made.
internal fn Archive.points_as_taken(self) -> List<Point> { @samples.map(point_of) }

// Returns the first sample from each place, from left to right.
internal fn Archive.points_by_place(self) -> List<Point> {
  @by_place.iter().map((_, position) => point_of(@samples[position]))
}

fn point_of(sample: Sample) -> Point { Point { x: sample.x, y: sample.value } }

// Within its error of a jump, rounding may put a series on either side, from one float to the next.
fn is_missed_by(sample: Sample, value: F64, limit: F64) -> Bool {
  miss = (value - sample.value).abs()
  is_across = sample.jump > limit and miss.is_near(sample.jump, limit)
  sample.value.is_finite() and miss > limit and not is_across
}

// Returns a finite sample that's further from `piece` than `limit`. It's the oldest one, so that
// later samples don't change the steps that carrying on takes.
internal fn Archive.first_missed_by(self, piece: Piece, limit: F64) -> Sample? {
  // The search for a jump leaves samples from its other side in a piece's margin.
  span = piece.interval
  ends = [span.low, span.high].map(end => {
    key_of(if @edges.has(key_of(end)) { end } else { span.off_the_ends(end) })
  })

  inside = @by_place.iter().greater_than(ends[0]).less_than(ends[1]).map((_, position) => position)
  var missed = List<Size>()
  for i, value in piece.at_each(inside.map(position => @samples[position].x)) {
    if is_missed_by(@samples[inside[i]], value, limit) { missed.push(inside[i]) }
  }

  oldest = @samples[try missed.min()]
  Sample { x: oldest.x, value: oldest.value }
}
