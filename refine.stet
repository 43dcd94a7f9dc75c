// Samples a function until it's resolved, or the budget runs out.

import ./budget { Budget, Sample, call }
import ./draft { Draft, Tolerance, least_degree, starting_cost }
import ./interval { Interval }
import ./piece { Piece, covers }
import ./problem { Problem }

internal fn refine<E>(
  interval: Interval,
  calls: Size,
  tolerance: Tolerance,
  f: fn(F64) -> Sample fails E,
) -> List<Piece> fails Problem | E {
  claim call.calls.size <= calls
  claim if succeeds { covers(result, interval.low, interval.high) }

  var budget = Budget(interval, calls), degree = least_degree
  while degree > 1 and starting_cost(degree) > calls { degree /= 2 }
  var current = Draft.start(interval, degree, edit budget, f)
    else fail Problem.budget_too_small(starting_cost(1))

  loop {
    invariant call.calls.size <= calls - budget.left
    invariant identical(current.interval, interval)

    fit = current.fit(tolerance)
    if fit.is_resolved or not current.double(edit budget, f) { return [fit] }
  }
}
