// The samples that have been paid for, by place.

import sorted { SortedMap }
import ./memory { key_of }
import ./profile { Point }

internal type Archive { by_place: SortedMap<u64, Point> }

internal fn Archive.new(samples: [Point]) -> Archive {
  var archive = Archive { by_place: SortedMap.new() }
  for sample in samples { archive.add(sample) }
  archive
}

// A place keeps its first value.
internal fn Archive.add(edit self, sample: Point) {
  _ = @by_place.get_or_insert(key_of(sample.x), sample)
}

internal fn Archive.value_at(self, x: F64) -> F64? { @by_place.get(key_of(x))?.y }

internal fn Archive.in_order(self) -> List<Point> { @by_place.values() }
