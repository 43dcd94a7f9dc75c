// Functions of functions. These are captured afresh, by sampling the series and never the original.

part of smooth

// Series are cheap to sample, so composing has a larger default budget than capturing.
pub const default_composing_budget = 1_000_000

// A sample of `map` calls its function at a value, and at one error's distance to each side.
const calls_per_sample = 3

// Returns the function x => outer(self(x)), with at most `budget` calls of `outer`. To see how the
// error carries over, it also calls `outer` slightly beyond this function's values, where it may
// return NaN.
pub fn Function.map<E>(
  self,
  outer: fn(F64) -> F64 fails E,
  budget: Size = default_composing_budget,
  tolerance: Tolerance = default_tolerance,
) -> Function fails Problem | E {
  claim if succeeds { result.comes_from(self) }

  least = calls_per_sample * starting_cost(1) * @pieces.size
  if budget < least { fail Problem.budget_too_small(least) }
  pieces = refine(@interval, @intervals(), budget / calls_per_sample, tolerance, x => {
    source = @pieces[@index_at(x)]
    carry_error(x, source.at(x), source.error, outer)
  })

  @lend_marks(pieces)
}

// Fails if the divisor can't be told from zero somewhere.
pub fn Function.divided_by(
  self,
  divisor: Function,
  budget: Size = default_composing_budget,
  tolerance: Tolerance = default_tolerance,
) -> Function fails Problem {
  claim if succeeds { result.comes_from(self) and result.comes_from(divisor) }

  if @interval != divisor.interval { fail :different_intervals }
  if divisor.roots().guess().first() is some(root) { fail :division_by_zero(root.x) }
  reciprocal = divisor.map(y => 1.0 / y, budget, tolerance)
  quotient = @times(reciprocal)
  proof marks_pass_through(divisor.pieces, reciprocal.pieces, quotient.pieces, @interval)
  quotient
}

// Returns the sample outer(y), with how far it may be off if y is off by `error`.
fn carry_error<E>(x: F64, y: F64, error: F64, outer: fn(F64) -> F64 fails E) -> Sample fails E {
  (below, middle, above) = (outer(y - error), outer(y), outer(y + error))

  // The error may have put y just outside the domain, as with the square root of a square.
  if middle.is_nan() {
    return Sample { x, value: if above.is_nan() { below } else { above } }
  }

  // The other side may be beyond a jump or outside the domain, so the gentler one is used, doubled.
  change = (middle - below).abs().min_ignoring_nan((above - middle).abs())
  Sample { x, value: middle, noise: if change.is_nan() { 0.0 } else { 2.0 * change } }
}

// Makes a function of `pieces`, which were computed from this one and so take on its marks.
fn Function.lend_marks(self, take pieces: List<Piece>) -> Function {
  proved require covers(intervals_of(pieces), @interval.low, @interval.high)
  claim result.comes_from(self)
  claim every i, made in result.pieces { not made.is_resolved or (old pieces)[i].is_resolved }

  var marked = List<Piece>()
  for done, made in pieces {
    invariant marked.size == done and keeps_marks(@pieces, marked)
    invariant every i, copied in marked {
      copied.interval == pieces[i].interval and (not copied.is_resolved or pieces[i].is_resolved)
    }

    proof in_order(intervals_of(pieces), @interval.low, @interval.high)
    marked.push(made.unresolved_unless(@is_resolved_over(made.interval)))
  }

  proof marks_survive(@pieces, marked, @interval)
  Function { interval: @interval, pieces: marked }
}

fn Function.is_resolved_over(self, span: Interval) -> Bool {
  require @interval.holds(span)
  claim if result {
    every source in @pieces { source.is_resolved or not span.overlaps(source.interval) }
  }

  proof in_order(intervals_of(@pieces), @interval.low, @interval.high)
  under = @pieces[@index_at(span.low)..@index_at(span.high) + 1]
  under.all(source => source.is_resolved or not span.overlaps(source.interval))
}
