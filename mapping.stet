// A formula of a function. The result is captured afresh, by sampling the series and never the
// original. `map` only knows the formula by calling it, which it does in three stages:
// 1. It reads the formula around each of the function's values, to make the samples.
// 2. formula_poles.stet looks for poles that those values come within their error of.
// 3. formula_jumps.stet does the same for jumps.

part of smooth

// A reading makes three calls, and `carry_error` may make one more.
const calls_per_sample = 4

// Returns the function x => outer(self(x)), with at most `budget` calls of `outer`. To see how the
// error carries over, it also calls `outer` slightly beyond this function's values, where it may
// return NaN.
pub fn Function.map<E>(
  self,
  outer: fn(F64) -> F64 fails E,
  budget: Size = default_composing_budget,
  tolerance: Tolerance = default_tolerance,
) -> Function fails Problem | E {
  claim calls_per_sample * call.calls.size <= budget
  claim before Draft.fit(_, used, _) { used == tolerance }
  claim if succeeds { result.comes_from(self) }
  claim if succeeds {
    last refine returned sampled
      and last mark_poles returned marked
      and differ_only_at_poles(marked, sampled)
      and last cover(_, _, doubted) returned covered
      and are_cut_from(covered, marked)
      and (identical(covered, marked) or not doubted.is_empty())
      and result.adopts(covered, self)
  }

  least = calls_per_sample * starting_cost(1) * @pieces.size
  if budget < least { fail Problem.budget_too_small(least) }

  // Where this function turns, it may dip past a corner of `outer` too briefly for a grid to see.
  sound = @resolved_pieces()
  turns = sound.flat_map(source => Profile(source).turns()).map(turn => turn.x).sorted()
  job = Job {
    whole: @interval,
    parts: @intervals(),
    tolerance,
    landmarks: turns,
    guesses: @guesses(),
    keeps_a_reserve: true,
  }

  var sampler = Sampler.fresh(@interval, budget / calls_per_sample), uneven = List<Reading>()
  sampled = refine(job, edit sampler, x => {
    source = @piece_at(x)
    reading = Reading.around(x, source.at(x), source.error, outer)
    sample = carry_error(reading, source, outer)
    if not source.is_resolved { return sample.tamed() }
    if not reading.is_even() { uneven.push(reading) }
    sample
  })

  // What's left is for a closer look at the formula, whose places are values of this function.
  var left = Budget(Interval { low: -F64.infinity(), high: F64.infinity() }, sampler.budget.left)
  marked = mark_poles(sampled, uneven, rough_size(sound), edit left, outer)
  jumps = find_jumps(uneven, marked, edit left, outer)
  @lend_marks(cover(marked, @interval, doubts_about(jumps, @pieces, @interval)))
}

// Returns about the size that the pieces reach on a hundredth of their width.
fn rough_size(pieces: [Piece]) -> F64 {
  cells = pieces.map(source => (source.series.bound(), source.interval.width()))
  size_kept_over(cells, math.sum(cells.map(cell => cell.1)) / 100.0)
}

// Returns the sample that a reading gives, with how far off it may be because `source` is.
fn carry_error<E>(reading: Reading, source: Piece, outer: fn(F64) -> F64 fails E) -> Sample
    fails E {
  (x, y, step) = (reading.x, reading.middle.x, source.error)
  (below, middle, above) = (reading.below.y, reading.middle.y, reading.above.y)
  (value, error) = if middle.is_finite() {
    (middle, 2.0 * reading.gentler_rise())
  } else if above.is_finite() {
    // The error may have put y just outside the domain, as with the square root of a square.
    (above, 4.0 * (outer(y + 2.0 * step) - above).abs())
  } else {
    (below, 4.0 * (outer(y - 2.0 * step) - below).abs())
  }

  if step == 0.0 { return Sample { x, value } }

  // At a pole, or where the error is wider than the domain, the true value could be anything.
  if middle.abs() == F64.infinity() or not error.is_finite() {
    return Sample { x, value, jitter: F64.infinity() }
  }

  gentle = Sample { x, value, error, jitter: error * source.share_of_rounding() }

  // Right at its jump, a formula may be undefined, or halfway up as sign(y) is.
  if reading.is_even() or (below.is_finite() and not middle.is_finite()) {
    return Sample { ..gentle, jump: (value - below).abs() }
  }

  // The steeper side counts too, as far as `outer` carries on beyond it. It does past a corner, as
  // in max(y, 0), and doesn't past a jump. If the error is far above rounding, that's judged over
  // a short way, so that a second jump isn't taken for carrying on.
  share = if source.share_of_rounding() < 1e-6 { least_jump_share } else { 1.0 }
  reach = (1.0 + share) * step
  is_steeper_above = (above - middle).abs() > (below - middle).abs()
  (near, far) = if is_steeper_above { (above, y + reach) } else { (below, y - reach) }
  rise = (near - middle).abs()
  if not (middle.is_finite() and rise.is_finite() and rise > error) { return gentle }
  onward = (outer(far) - near).abs() / share
  Sample {
    ..gentle,
    error: error.max_ignoring_nan(min(rise, 4.0 * onward)),
    jump: if rise > 4.0 * onward { rise } else { 0.0 },
  }
}
