// A formula of a function. The result is captured afresh, by sampling the series and never the
// original. `map` only knows the formula by calling it, which it does in three stages:
// 1. formula_reading.stet reads it around each of the function's values, to make the samples.
// 2. formula_poles.stet looks for poles that those values come within their error of.
// 3. formula_jumps.stet does the same for jumps.

part of smooth

// Returns the function x => outer(self(x)), with at most `budget` calls of `outer`. To see how the
// error carries over, it also calls `outer` slightly beyond this function's values, where it may
// return NaN.
pub fn Function.map<E>(
  self,
  outer: fn(F64) -> F64 fails E,
  budget: Size = default_composing_budget,
  tolerance: Tolerance = default_tolerance,
) -> Function fails Problem | E {
  claim calls_per_sample * call.calls.size <= budget
  claim before Draft.fit(_, used, _) { used == tolerance }
  claim if succeeds { result.comes_from(self) }
  claim if succeeds {
    last refine returned sampled
      and last mark_poles returned marked
      and differ_only_at_poles(marked, sampled)
      and last cover(_, _, doubted) returned covered
      and are_cut_from(covered, marked)
      and (identical(covered, marked) or not doubted.is_empty())
      and result.adopts(covered, self)
  }

  least = calls_per_sample * starting_cost(1) * @pieces.size
  if budget < least { fail Problem.budget_too_small(least) }

  // Where this function turns, it may dip past a corner of `outer` too briefly for a grid to see.
  sound = @resolved_pieces()
  turns = sound.flat_map(source => Profile(source).turns()).map(turn => turn.x).sorted()
  job = Job {
    whole: @interval,
    parts: @intervals(),
    tolerance,
    landmarks: turns,
    guesses: @guesses(),
    keeps_a_reserve: true,
  }

  var sampler = Sampler.fresh(@interval, budget / calls_per_sample), uneven = List<Reading>()
  sampled = refine(job, edit sampler, x => {
    source = @piece_at(x)
    reading = Reading.around(x, source.at(x), source.error, outer)
    sample = reading.sample(source, outer)
    if not source.is_resolved { return sample.tamed() }
    if not reading.is_even() { uneven.push(reading) }
    sample
  })

  // What's left is for a closer look at the formula, whose inputs may be any number.
  var left = Budget(Interval { low: -F64.infinity(), high: F64.infinity() }, sampler.budget.left)
  marked = mark_poles(sampled, uneven, rough_size(sound), edit left, outer)
  jumps = find_jumps(uneven, marked, edit left, outer)
  @lend_marks(cover(marked, @interval, doubts_about(jumps, @pieces, @interval)))
}

// Returns about the size that the pieces reach on a hundredth of their width.
fn rough_size(pieces: [Piece]) -> F64 {
  strips =
    pieces.map(source => Strip { size: source.series.bound(), width: source.interval.width() })
  size_reached(strips, hundredth_of(math.sum(strips.map(strip => strip.width))))
}
