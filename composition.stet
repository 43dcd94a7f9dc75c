// Functions of functions. These are captured afresh, by sampling the series and never the original.

part of smooth

// Series are cheap to sample, so composing has a larger default budget than capturing.
pub const default_composing_budget = 1_000_000

// The most calls that `carry_error` makes.
const calls_per_sample = 4

// Returns the function x => outer(self(x)), with at most `budget` calls of `outer`. To see how the
// error carries over, it also calls `outer` slightly beyond this function's values, where it may
// return NaN.
pub fn Function.map<E>(
  self,
  outer: fn(F64) -> F64 fails E,
  budget: Size = default_composing_budget,
  tolerance: Tolerance = default_tolerance,
) -> Function fails Problem | E {
  claim calls_per_sample * call.calls.size <= budget
  claim if succeeds { result.comes_from(self) }

  least = calls_per_sample * starting_cost(1) * @pieces.size
  if budget < least { fail Problem.budget_too_small(least) }

  // Where this function turns, it may dip past a corner of `outer` too briefly for a grid to see.
  turns = @ends_and_turns().map(point => point.x).sorted()
  pieces = refine(@interval, @intervals(), turns, budget / calls_per_sample, tolerance, x => {
    source = @pieces[@index_at(x)]
    carry_error(x, source.at(x), source, outer)
  })

  @lend_marks(pieces)
}

// Returns the function x => self(inner(x)), from at most `budget` samples of the two series. It
// fails if `inner` goes outside this function's interval by more than its error.
pub fn Function.after(
  self,
  inner: Function,
  budget: Size = default_composing_budget,
  tolerance: Tolerance = default_tolerance,
) -> Function fails Problem {
  claim call.calls.size <= budget
  claim if succeeds { result.comes_from(inner) }

  // The mean says which piece each part feeds, since any one value could be right at a break.
  routed = @route(inner)
  means = routed.pieces.map(feed => feed.series.mean())
  sampled = refine(inner.interval, routed.intervals(), [], budget, tolerance, x => {
    fed = @pieces[@index_nearest(means[routed.index_at(x)])]
    @sample_after(fed, inner.pieces[inner.index_at(x)], x)
  })

  composed = routed.lend_marks(sampled)
  proof marks_pass_through(inner.pieces, routed.pieces, composed.pieces, inner.interval)
  composed
}

// Returns `inner`, cut into parts that each feed one of this function's pieces. A part is marked
// unresolved if it reaches a piece that is.
fn Function.route(self, inner: Function) -> Function fails Problem {
  claim if succeeds { result.comes_from(inner) }

  parts = inner.interval.cut_at(inner.pieces.flat_map(source => @cuts_for(source)))
  feeds = parts.map(span => @feed(inner.pieces[inner.index_at(span.low)], span))
  inner.lend_marks(feeds)
}

// Returns the part of `source` that's on `span`, marked unresolved if it reaches a piece that is.
fn Function.feed(self, source: Piece, span: Interval) -> Piece fails Problem {
  claim if succeeds { result.interval == span }

  // A narrow piece may be passed between one float and the next, so the mean isn't enough.
  part = source.restricted(span)
  (first, last, mean) = (source.at(span.low), source.at(span.high), part.series.mean())
  reached = @pieces_between(
    min(min(first, last), mean - part.error),
    max(max(first, last), mean + part.error),
  )

  part.unresolved_unless(reached.all(fed => fed.is_resolved))
}

// Returns where `source` starts, and where its values pass from one of these pieces to another.
fn Function.cuts_for(self, source: Piece) -> List<F64> fails Problem {
  shape = Profile(source)
  var lowest = F64.infinity(), highest = -F64.infinity()
  for point in shape.points() {
    if point.y < @interval.low - source.error or point.y > @interval.high + source.error {
      fail :outside_interval(point.y)
    }

    (lowest, highest) = (min(lowest, point.y), max(highest, point.y))
  }

  var cuts: List<F64> = [source.interval.low]
  for fed in @pieces_between(lowest - source.error, highest + source.error) {
    entries = roots_of(shape.stages_at(fed.interval.low))
    if fed.is_resolved {
      cuts.append(entries.map(root => root.x))
    } else {
      // Wherever the values are within their error of this piece, they may be in it. The cuts are
      // rounded, so they're moved a little further out.
      exits = roots_of(shape.stages_at(fed.interval.high))
      slack = 2.0 * source.interval.grain()
      for root in entries + exits { cuts.extend([root.low - slack, root.high + slack]) }
    }
  }

  cuts
}

fn Function.pieces_between(self, low: F64, high: F64) -> [Piece] {
  @pieces[@index_nearest(low)..@index_nearest(high) + 1]
}

fn Function.index_nearest(self, y: F64) -> Int { @index_at(y.clamp(@interval.low, @interval.high)) }

// Samples fed(source(x)). The error may have put source(x) just outside `fed`, and beyond a jump.
fn Function.sample_after(self, fed: Piece, source: Piece, x: F64) -> Sample {
  y = source.at(x).clamp(fed.interval.low, fed.interval.high)
  carried = carry_error(x, y, source, near => {
    if @interval.has(near) { @pieces[@index_at(near)].at(near) } else { F64.nan() }
  })

  Sample {
    x,
    value: fed.at(y),
    error: carried.error + fed.error,
    jitter: carried.jitter + fed.rounding(),
    scale: fed.series.bound(),
  }
}

// Fails if the divisor can't be told from zero somewhere.
pub fn Function.divided_by(
  self,
  divisor: Function,
  budget: Size = default_composing_budget,
  tolerance: Tolerance = default_tolerance,
) -> Function fails Problem {
  claim calls_per_sample * call.calls.size <= budget
  claim if succeeds { result.comes_from(self) and result.comes_from(divisor) }

  if @interval != divisor.interval { fail :different_intervals }
  if divisor.roots().guess().first() is some(root) { fail :division_by_zero(root.x) }
  reciprocal = divisor.map(y => 1.0 / y, budget, tolerance)
  quotient = @times(reciprocal)
  proof marks_pass_through(divisor.pieces, reciprocal.pieces, quotient.pieces, @interval)
  quotient
}

// Returns the sample outer(y), with how far off it may be, given that y is a value of `source`.
fn carry_error<E>(x: F64, y: F64, source: Piece, outer: fn(F64) -> F64 fails E) -> Sample fails E {
  step = source.error
  (below, middle, above) = (outer(y - step), outer(y), outer(y + step))
  (value, error) = if middle.is_finite() {
    // One side may be beyond a jump or outside the domain, so this goes by the gentler one.
    (middle, 2.0 * (middle - below).abs().min_ignoring_nan((above - middle).abs()))
  } else if above.is_finite() {
    // The error may have put y just outside the domain, as with the square root of a square.
    (above, 4.0 * (outer(y + 2.0 * step) - above).abs())
  } else {
    (below, 4.0 * (outer(y - 2.0 * step) - below).abs())
  }

  // If `outer` is defined at just one place nearby, then there's no other value to be had.
  if not error.is_finite() or step == 0.0 { return Sample { x, value } }
  gentle = Sample { x, value, error, jitter: error * min(source.rounding() / step, 1.0) }

  // The steeper side counts too, as far as `outer` carries on beyond it. It does past a corner, as
  // in max(y, 0), and doesn't past a jump.
  is_steeper_above = (above - middle).abs() > (below - middle).abs()
  (near, far) = if is_steeper_above { (above, y + 2.0 * step) } else { (below, y - 2.0 * step) }
  rise = (near - middle).abs()
  if not (middle.is_finite() and rise.is_finite() and rise > error) { return gentle }
  Sample { ..gentle, error: error.max_ignoring_nan(min(rise, 4.0 * (outer(far) - near).abs())) }
}

// Makes a function of `pieces`, which were computed from this one and so take on its marks.
fn Function.lend_marks(self, take pieces: List<Piece>) -> Function {
  proved require covers(intervals_of(pieces), @interval.low, @interval.high)
  claim result.comes_from(self)
  claim every i, made in result.pieces { not made.is_resolved or (old pieces)[i].is_resolved }

  var marked = List<Piece>()
  for done, made in pieces {
    invariant marked.size == done and keeps_marks(@pieces, marked)
    invariant every i, copied in marked {
      copied.interval == pieces[i].interval and (not copied.is_resolved or pieces[i].is_resolved)
    }

    marked.push(made.unresolved_unless(@is_resolved_over(made.interval)))
  }

  proof marks_survive(@pieces, marked, @interval)
  Function { interval: @interval, pieces: marked }
}

fn Function.is_resolved_over(self, span: Interval) -> Bool {
  require @interval.holds(span)
  claim if result {
    every source in @pieces { source.is_resolved or not span.overlaps(source.interval) }
  }

  proof in_order(intervals_of(@pieces), @interval.low, @interval.high)
  under = @pieces[@index_at(span.low)..@index_at(span.high) + 1]
  under.all(source => source.is_resolved or not span.overlaps(source.interval))
}
