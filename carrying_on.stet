// Carries a capture on from the samples that it remembers.
//
// It starts again as a capture with an ample budget would, and takes each remembered sample for
// free. Once the budget has run out, it makes no more calls. So each call is one that the ample
// capture makes too, which is why small budgets add up to exactly the same pieces.

part of smooth

// This leaves one call after the check, so that there's always headway.
const least_budget = most_checkpoints + 1

// Returns at how many places this function remembers a sample. That's 0 unless it's a capture.
pub fn Function.sample_count(self) -> Size { @memory?.place_count() else 0 }

// Says whether this is a capture that stopped for lack of budget. If an unresolved one didn't, more
// calls won't help it.
pub fn Function.ran_out_of_budget(self) -> Bool { @memory?.ran_out_of_budget else false }

// Returns this capture, carried on with at most `budget` new calls of `f`, and at its own
// tolerance unless it's given another. Up to three of those calls check that `f` hasn't changed. A
// failure of `f` is passed on.
pub fn Function.carried_on<E>(
  self,
  f: fn(F64) -> F64 fails E,
  budget: Size = default_budget,
  tolerance: Tolerance? = none,
) -> Function fails Problem | E {
  claim call.calls.size <= budget
  claim if @memory is none or budget < 4 { fails and call never called }
  claim if succeeds { result.interval == @interval and result.memory is not none }
  claim if succeeds {
    last refine returned sampled and identical(result.pieces, sampled)
  }

  // Apart from the check, it only calls where the archive has no sample.
  claim before Archive.record(_, place, _) { last Archive.value_at(x: place) returned none }
  claim before check_unchanged(points, _, _) { points.size <= 3 and not check_unchanged called }
  claim before refine { check_unchanged returned _ }
  claim before Draft.fit(_, used, _) {
    @memory is some(kept) and used == (tolerance else kept.tolerance)
  }

  earlier = @memory else fail Problem.not_a_capture
  if budget < least_budget { fail Problem.budget_too_small(least_budget) }
  wanted = tolerance else earlier.tolerance
  job = Job { whole: @interval, parts: @interval.cut_at(earlier.breaks), tolerance: wanted }
  known = Archive(earlier.samples, earlier.breaks + [@interval.low, @interval.high])
  looser = max(wanted, earlier.tolerance)
  checkpoints = checkpoint.choose(known.points_by_place(), @pieces, @interval, looser)
  check_unchanged(checkpoints, @interval, f)

  var sampler = Sampler.carrying_on(@interval, budget - checkpoints.size, known)
  pieces = refine(job, edit sampler, x => Sample { x, value: f(x) })
  Function { interval: @interval, pieces, memory: memory_of(sampler, earlier.breaks, wanted) }
}

// Calls may be slow, so this stops at the first change.
fn check_unchanged<E>(checkpoints: [Checkpoint], whole: Interval, f: fn(F64) -> F64 fails E)
    fails Problem | E {
  proved require checkpoints.size <= 3
  claim call.calls.size <= checkpoints.size

  var calls = Budget(whole, checkpoints.size)
  for point in checkpoints {
    invariant call.calls.size <= checkpoints.size - calls.left

    found = calls.spend([point.x], x => Sample { x, value: f(x) }) else panic("it was affordable")
    if not point.accepts(found[0].value) { fail Problem.function_changed(point.x) }
  }
}
