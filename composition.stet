// Functions of functions. These are captured afresh, by sampling the series and never the original.

part of smooth

// Series are cheap to sample, so composing has a larger default budget than capturing.
pub const default_composing_budget = 1_000_000

// A reading makes three calls, and `carry_error` may make one more.
const calls_per_sample = 4

// Returns the function x => outer(self(x)), with at most `budget` calls of `outer`. To see how the
// error carries over, it also calls `outer` slightly beyond this function's values, where it may
// return NaN.
pub fn Function.map<E>(
  self,
  outer: fn(F64) -> F64 fails E,
  budget: Size = default_composing_budget,
  tolerance: Tolerance = default_tolerance,
) -> Function fails Problem | E {
  claim calls_per_sample * call.calls.size <= budget
  claim before Draft.fit(_, used, _) { used == tolerance }
  claim if succeeds { result.comes_from(self) }
  claim if succeeds {
    last refine returned sampled
      and last mark_poles returned marked
      and differ_only_at_poles(marked, sampled)
      and last cover(_, _, doubted) returned covered
      and are_cut_from(covered, marked)
      and (identical(covered, marked) or not doubted.is_empty())
      and result.adopts(covered, self)
  }

  least = calls_per_sample * starting_cost(1) * @pieces.size
  if budget < least { fail Problem.budget_too_small(least) }

  // Where this function turns, it may dip past a corner of `outer` too briefly for a grid to see.
  sound = @resolved_pieces()
  turns = sound.flat_map(source => Profile(source).turns()).map(turn => turn.x).sorted()
  job = Job {
    whole: @interval,
    parts: @intervals(),
    tolerance,
    landmarks: turns,
    guesses: @guesses(),
    keeps_a_reserve: true,
  }

  var sampler = Sampler.fresh(@interval, budget / calls_per_sample), uneven = List<Reading>()
  sampled = refine(job, edit sampler, x => {
    source = @piece_at(x)
    reading = Reading.around(x, source.at(x), source.error, outer)
    sample = carry_error(reading, source, outer)
    if not source.is_resolved { return sample.tamed() }
    if not reading.is_even() { uneven.push(reading) }
    sample
  })

  // What's left is for a closer look at the formula, whose places are values of this function.
  var left = Budget(Interval { low: -F64.infinity(), high: F64.infinity() }, sampler.budget.left)
  marked = mark_poles(sampled, uneven, rough_size(sound), edit left, outer)
  jumps = find_jumps(uneven, marked, edit left, outer)
  @lend_marks(cover(marked, @interval, doubts_about(jumps, @pieces, @interval)))
}

// Returns about the size that the pieces reach on a hundredth of their width.
fn rough_size(pieces: [Piece]) -> F64 {
  cells = pieces.map(source => (source.series.bound(), source.interval.width()))
  size_kept_over(cells, math.sum(cells.map(cell => cell.1)) / 100.0)
}

// Returns the function x => self(inner(x)), from at most `budget` samples of the two series. It
// fails if a resolved piece of `inner` leaves this function's interval by more than its error.
pub fn Function.after(
  self,
  inner: Function,
  budget: Size = default_composing_budget,
  tolerance: Tolerance = default_tolerance,
) -> Function fails Problem {
  claim call.calls.size <= budget
  claim before Draft.fit(_, used, _) { used == tolerance }
  claim if succeeds { result.comes_from(inner) }

  // The result is unresolved wherever the route is, and that's everywhere that an unresolved piece
  // of this function is sampled or reached.
  claim if succeeds { result.comes_from(@route(inner, budget)) }
  claim before Function.sample_after(_, _, fed, _, x) {
    if @route(inner, budget) returns routed {
      fed.is_resolved or not routed.piece_at(x).is_resolved
    }
  }

  // It has no other marks but those that its own samples earned.
  claim if succeeds {
    last refine returned sampled
      and last cover(_, _, doubted) returned covered
      and are_cut_from(covered, sampled)
      and (identical(covered, sampled) or not doubted.is_empty())
      and result.adopts(covered, @route(inner, budget))
  }

  claim if succeeds and @is_resolved() and inner.is_resolved() {
    @route(inner, budget).is_resolved()
  }

  // The mean says which piece each part feeds, since any one value could be right at a break.
  routed = @route(inner, budget)
  means = routed.pieces.map(feed => feed.series.mean())
  outlines = @pieces.map(fed => Outline(fed))

  // The turns can far outnumber the budget, and then there's no need to find them all.
  var turns = List<F64>()
  for i, part in routed.pieces {
    if part.is_resolved and turns.size <= budget {
      turns.append(outlines[@index_nearest(means[i])].turns_after(part))
    }
  }

  turns.sort()
  job = Job {
    whole: inner.interval,
    parts: routed.intervals(),
    tolerance,
    landmarks: turns,
    guesses: routed.guesses(),
  }

  var sampler = Sampler.fresh(inner.interval, budget)
  sampled = refine(job, edit sampler, x => {
    at = routed.index_at(x)
    source = inner.piece_at(x)
    is_resolved = routed.pieces[at].is_resolved
    fed = @piece_nearest(if is_resolved { means[at] } else { source.at(x) })
    sample = @sample_after(outlines, fed, source, x)
    if is_resolved { sample } else { sample.tamed() }
  })

  doubts = doubts_about(jumps_in(@pieces), inner.pieces, inner.interval)
  composed = routed.lend_marks(cover(sampled, inner.interval, doubts))
  proof marks_pass_through(inner.pieces, routed.pieces, composed.pieces, inner.interval)
  composed
}

// Returns `inner`, cut into parts that each feed one of this function's pieces. A part is marked
// unresolved if it reaches a piece that is. A piece that's already unresolved is left whole.
fn Function.route(self, inner: Function, budget: Size) -> Function fails Problem {
  claim if succeeds { result.comes_from(inner) }
  claim if succeeds {
    every part in result.pieces {
      if part.is_resolved {
        @is_safe_for(inner.piece_at(part.interval.low), part.interval, part.series)
      }
    }
  }

  claim if succeeds and @is_resolved() and inner.is_resolved() { result.is_resolved() }

  var cuts = Cuts(inner.interval, inner.pieces, budget)
  for source in inner.pieces { @add_cuts(source, edit cuts) }
  parts = inner.interval.cut_at(cuts.places())
  feeds = parts.map(span => @feed(inner.piece_at(span.low), span))
  proof in_order(parts, inner.interval.low, inner.interval.high)
  prove every i, part in feeds {
    inner.index_at(part.interval.low) == inner.index_at(parts[i].low)
  }

  inner.lend_marks(feeds)
}

// Returns the part of `source` that's on `span`, marked unresolved if it reaches a piece that is.
fn Function.feed(self, source: Piece, span: Interval) -> Piece fails Problem {
  claim if succeeds { result.interval == span }
  claim if succeeds and result.is_resolved { @is_safe_for(source, result.interval, result.series) }
  claim if succeeds and @is_resolved() { result.is_resolved == source.is_resolved }

  // A narrow piece may be passed between one float and the next, so the mean isn't enough.
  part = source.restricted(span)
  (first, last) = (source.at(part.interval.low), source.at(part.interval.high))
  mean = part.series.mean()
  low = min(min(first, last), mean - part.error)
  high = max(max(first, last), mean + part.error)
  part.unresolved_unless(@piece_nearest(mean).is_resolved and @is_resolved_from(low, high))
}

// Says that the piece which `part` feeds is resolved, and so is every piece that `source` has to
// pass through to get from its value at one end of `span` to that at the other.
spec fn Function.is_safe_for(self, source: Piece, span: Interval, part: Series) -> Bool {
  (first, last) = (source.at(span.low), source.at(span.high))
  @piece_nearest(part.mean()).is_resolved and @has_no_mark_from(min(first, last), max(first, last))
}

spec fn Function.has_no_mark_from(self, low: F64, high: F64) -> Bool {
  every fed in @pieces {
    if low < fed.interval.high and fed.interval.low <= high { fed.is_resolved }
  }
}

fn Function.is_resolved_from(self, low: F64, high: F64) -> Bool {
  claim if result { @has_no_mark_from(low, high) and low == low and high == high }
  claim if @is_resolved() { result }

  proof in_order(intervals_of(@pieces), @interval.low, @interval.high)
  @pieces_between(low, high).all(fed => fed.is_resolved)
}

// Cuts `source` where its values pass from one of these pieces to another.
fn Function.add_cuts(self, source: Piece, edit cuts: Cuts) fails Problem {
  if not source.is_resolved { return }
  shape = Profile(source)
  var lowest = F64.infinity(), highest = -F64.infinity()
  for point in shape.points() {
    if point.y < @interval.low - source.error or point.y > @interval.high + source.error {
      fail :outside_interval(point.y)
    }

    (lowest, highest) = (min(lowest, point.y), max(highest, point.y))
  }

  for fed in @pieces_between(lowest - source.error, highest + source.error) {
    entries = roots_of(shape.stages_at(fed.interval.low))
    below = @piece_nearest(fed.interval.low.nextafter(@interval.low))
    if jump_between(below, fed) is not none
        and entries.any(root => is_wide(root.high - root.low, source.interval)) {
      // With one cut for a wide root, values that are clear of the jump could feed its other side.
      cuts.add(shape.crossings(fed.interval.low))
    } else if fed.is_resolved {
      cuts.add(entries.map(root => root.x))
    } else {
      // Wherever the values are within their error of this piece, they may be in it. The cuts are
      // rounded, so they're moved a little further out.
      exits = roots_of(shape.stages_at(fed.interval.high))
      slack = 2.0 * source.interval.grain()
      for root in entries + exits { cuts.add([root.low - slack, root.high + slack]) }
    }
  }
}

fn Function.pieces_between(self, low: F64, high: F64) -> [Piece] {
  @pieces[@index_nearest(low)..@index_nearest(high) + 1]
}

fn Function.piece_nearest(self, y: F64) -> read Piece { @pieces[@index_nearest(y)] }

fn Function.index_nearest(self, y: F64) -> Int { @index_at(y.clamp(@interval.low, @interval.high)) }

// Samples fed(source(x)). The error may have put source(x) just outside `fed`, and beyond a jump.
fn Function.sample_after(self, outlines: [Outline], fed: Piece, source: Piece, x: F64) -> Sample {
  found = source.at(x)
  y = found.clamp(fed.interval.low, fed.interval.high)

  // The true value may be anywhere within the error. Going piece by piece leaves out the jumps.
  (low, high) = (min(found - source.error, y), max(found + source.error, y))
  var error = 0.0, own_spread = 0.0
  for near in outlines[@index_nearest(low)..@index_nearest(high) + 1] {
    if near.piece.interval == fed.interval {
      own_spread = near.spread_between(low, high)
      error += own_spread + fed.error
    } else if near.piece.is_resolved {
      error += near.spread_between(low, high) + near.error_between(low, high)
    }
  }

  Sample {
    x,
    value: fed.at(y),
    error,
    jitter: own_spread * source.share_of_rounding() + fed.rounding(),
    scale: fed.series.bound(),
  }
}

// Fails if a resolved piece of the divisor can't be told from zero somewhere.
pub fn Function.divided_by(
  self,
  divisor: Function,
  budget: Size = default_composing_budget,
  tolerance: Tolerance = default_tolerance,
) -> Function fails Problem {
  claim calls_per_sample * call.calls.size <= budget
  claim before Draft.fit(_, used, _) { used == tolerance }
  claim if succeeds { result.comes_from(self) and result.comes_from(divisor) }
  claim if succeeds { roots_in(divisor.resolved_pieces()).is_empty() }
  claim if succeeds and divisor.is_resolved() { divisor.roots().guess().is_empty() }
  claim if succeeds {
    last Function.map returned reciprocal and result.has_just_the_marks_of(self, reciprocal)
  }

  if @interval != divisor.interval { fail :different_intervals }
  if roots_in(divisor.resolved_pieces()).first() is some(root) {
    // A piece's high end belongs to the next piece, which may be unresolved.
    is_inside = divisor.piece_at(root.x).is_resolved
    fail :division_by_zero(if is_inside { root.x } else { root.x.nextafter(@interval.low) })
  }

  reciprocal = divisor.map(y => 1.0 / y, budget, tolerance)
  quotient = @times(reciprocal)
  proof marks_pass_through(divisor.pieces, reciprocal.pieces, quotient.pieces, @interval)
  quotient
}

// Returns the sample that a reading gives, with how far off it may be because `source` is.
fn carry_error<E>(reading: Reading, source: Piece, outer: fn(F64) -> F64 fails E) -> Sample
    fails E {
  (x, y, step) = (reading.x, reading.middle.x, source.error)
  (below, middle, above) = (reading.below.y, reading.middle.y, reading.above.y)
  (value, error) = if middle.is_finite() {
    (middle, 2.0 * reading.gentler_rise())
  } else if above.is_finite() {
    // The error may have put y just outside the domain, as with the square root of a square.
    (above, 4.0 * (outer(y + 2.0 * step) - above).abs())
  } else {
    (below, 4.0 * (outer(y - 2.0 * step) - below).abs())
  }

  if step == 0.0 { return Sample { x, value } }

  // At a pole, or where the error is wider than the domain, the true value could be anything.
  if middle.abs() == F64.infinity() or not error.is_finite() {
    return Sample { x, value, jitter: F64.infinity() }
  }

  gentle = Sample { x, value, error, jitter: error * source.share_of_rounding() }

  // Right at its jump, a formula may be undefined, or halfway up as sign(y) is.
  if reading.is_even() or (below.is_finite() and not middle.is_finite()) {
    return Sample { ..gentle, jump: (value - below).abs() }
  }

  // The steeper side counts too, as far as `outer` carries on beyond it. It does past a corner, as
  // in max(y, 0), and doesn't past a jump. If the error is far above rounding, that's judged over
  // a short way, so that a second jump isn't taken for carrying on.
  share = if source.share_of_rounding() < 1e-6 { least_jump_share } else { 1.0 }
  reach = (1.0 + share) * step
  is_steeper_above = (above - middle).abs() > (below - middle).abs()
  (near, far) = if is_steeper_above { (above, y + reach) } else { (below, y - reach) }
  rise = (near - middle).abs()
  if not (middle.is_finite() and rise.is_finite() and rise > error) { return gentle }
  onward = (outer(far) - near).abs() / share
  Sample {
    ..gentle,
    error: error.max_ignoring_nan(min(rise, 4.0 * onward)),
    jump: if rise > 4.0 * onward { rise } else { 0.0 },
  }
}

// Returns where this function is unresolved.
fn Function.guesses(self) -> List<Interval> {
  @pieces.filter(source => not source.is_resolved).map(source => source.interval)
}

// Makes a function of `pieces`, which were computed from this one and so take on its marks and
// its doubts.
fn Function.lend_marks(self, take pieces: List<Piece>) -> Function {
  proved require covers(intervals_of(pieces), @interval.low, @interval.high)
  claim result.comes_from(self)
  claim result.adopts(old pieces, self)

  var marked = List<Piece>()
  for done, made in pieces {
    invariant marked.size == done and keeps_marks(@pieces, marked)
    invariant every i, copied in marked { @has_lent_to(pieces[i], copied) }

    doubted = made.in_doubt_if(@piece_at(made.interval.low).is_in_doubt)
    marked.push(doubted.unresolved_unless(@is_resolved_over(made.interval)))
  }

  proof marks_survive(@pieces, marked, @interval)
  Function { interval: @interval, pieces: marked }
}

// Says that this function has just these pieces, and no marks but theirs and those of `source`.
spec fn Function.adopts(self, pieces: [Piece], source: Function) -> Bool {
  @pieces.size == pieces.size and every i, made in @pieces { source.has_lent_to(pieces[i], made) }
}

spec fn Function.has_lent_to(self, before: Piece, after: Piece) -> Bool {
  identical(after.interval, before.interval)
    and identical(after.series, before.series)
    and identical(after.error, before.error)
    and after.is_resolved == (before.is_resolved and is_clear_of_marks(@pieces, before.interval))
}

fn Function.is_resolved_over(self, span: Interval) -> Bool {
  require @interval.holds(span)
  claim result == is_clear_of_marks(@pieces, span)

  proof in_order(intervals_of(@pieces), @interval.low, @interval.high)
  under = @pieces[@index_at(span.low)..@index_at(span.high) + 1]
  under.all(source => source.is_resolved or not span.overlaps(source.interval))
}
