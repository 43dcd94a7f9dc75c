// The places where a composition cuts its inner function. There can be far more of them than the
// budget pays for, so it's refused as soon as there are too many, and the rest aren't looked for.

import ./draft { starting_cost }
import ./interval { Interval }
import ./memory { key_of }
import ./piece { Piece }
import ./problem { Problem }

internal type Cuts { whole: Interval, budget: Size, keys: Set<u64> }

// Starts with a cut at each of the inner function's own breaks.
internal fn Cuts.new(whole: Interval, pieces: [Piece], budget: Size) -> Cuts {
  Cuts { whole, budget, keys: Set.of(pieces[1..].map(piece => key_of(piece.interval.low))) }
}

internal fn Cuts.add(edit self, places: [F64]) fails Problem {
  @keys.extend(places.filter(x => @whole.surrounds(x)).map(key_of))
  least = starting_cost(1) * (@keys.size + 1)
  if least > @budget { fail :budget_too_small(least) }
}

internal fn Cuts.places(self) -> List<F64> { @keys.map(key => F64.from_ordered_bits(key)) }
