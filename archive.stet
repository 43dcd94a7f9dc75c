// The samples that have been paid for. Each is stored once, and can be found by its place.

import sorted { SortedMap }
import ./interval { Interval }
import ./memory { key_of }
import ./profile { Point }
import ./sample { Sample }

internal type Archive {
  // These are in the order that they were taken, and a place may come twice.
  internal readonly samples: List<Sample>,
  // The position in `samples` of the first one from each place.
  by_place: SortedMap<u64, Size>,
  // In carrying on, these are the ends and the breaks that the user gave. An earlier capture may
  // have sampled much nearer to them than this one does.
  edges: Set<u64>,
}
  claim @by_place.is_valid()

internal fn Archive.new(points: [Point], edges: [F64]) -> Archive {
  claim every point in points { result.knows(point.x) }

  var archive = Archive { samples: [], by_place: SortedMap.new(), edges: Set.of(edges.map(key_of)) }
  for point in points { archive.add(Sample { x: point.x, value: point.y }) }

  archive
}

// Samples `f` at x, and keeps that sample.
internal fn Archive.record<E>(edit self, x: F64, f: fn(F64) -> Sample fails E) -> Sample fails E {
  sample = f(x)
  @add(sample)
  sample
}

fn Archive.add(edit self, sample: Sample) {
  claim @knows(sample.x)
  claim every key: u64 {
    if (old @by_place).has(key) { @by_place.has(key) }
  }

  _ = @by_place.get_or_insert(key_of(sample.x), @samples.size)
  @samples.push(sample)
}

internal spec fn Archive.knows(self, x: F64) -> Bool { @by_place.has(key_of(x)) }

internal fn Archive.value_at(self, x: F64) -> F64? {
  claim (result is not none) == @knows(x)

  @samples[try @by_place.get(key_of(x))].value
}

// Returns what a capture remembers, which is every call in the order that it was made.
internal fn Archive.points_as_taken(self) -> List<Point> { @samples.map(point_of) }

// Returns the first sample from each place, from left to right.
internal fn Archive.points_by_place(self) -> List<Point> {
  @by_place.iter().map((_, position) => point_of(@samples[position]))
}

fn point_of(sample: Sample) -> Point { Point { x: sample.x, y: sample.value } }

// Returns the positions of the first samples from each place inside `span`, from left to right.
internal fn Archive.positions_inside(self, span: Interval) -> List<Size> {
  // The search for a jump leaves samples from its other side in a piece's margin. So a margin only
  // counts at one of the edges.
  ends = [span.low, span.high].map(end => {
    key_of(if @edges.has(key_of(end)) { end } else { span.off_the_ends(end) })
  })

  @by_place.iter().greater_than(ends[0]).less_than(ends[1]).map((_, position) => position)
}
