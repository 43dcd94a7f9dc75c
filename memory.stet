// What a capture remembers, so that it can be carried on.

import ./draft { Tolerance }
import ./interval { Interval }
import ./profile { Point }

internal data Memory {
  breaks: List<F64>,
  tolerance: Tolerance,
  ran_out_of_budget: Bool,
  // These are in the order that they were taken. A capture may take the same one twice.
  samples: List<Point>,
}

internal fn Memory.is_within(self, whole: Interval) -> Bool {
  @breaks.all(x => whole.has(x)) and @samples.all(sample => whole.has(sample.x))
}

// Returns a key that's in the same order as the places. Adding 0 makes -0 the same place as 0.
internal fn key_of(x: F64) -> u64 { (x + 0.0).ordered_bits() }

internal fn Memory.place_count(self) -> Size {
  Set.of(@samples.map(sample => key_of(sample.x))).size
}
