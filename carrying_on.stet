// Carries a capture on from the samples that it remembers.
//
// It starts again as a capture with an ample budget would, and takes each remembered sample for
// free. Once the budget has run out, it makes no more calls. So each call is one that the ample
// capture makes too, which is why small budgets add up to exactly the same pieces.

part of smooth

// This leaves one call after the check, so that there's always headway.
const least_budget = most_checkpoints + 1

// Returns at how many places this function remembers a sample. That's 0 unless it's a capture.
pub fn Function.sample_count(self) -> Size { @memory?.place_count() else 0 }

// Says whether this is a capture that stopped for lack of budget. If an unresolved one didn't, more
// calls won't help it.
pub fn Function.ran_out_of_budget(self) -> Bool { @memory?.ran_out_of_budget else false }

// Returns this capture, carried on with at most `budget` new calls of `f`, and at its own
// tolerance unless it's given another. Up to three of those calls check that `f` hasn't changed. A
// failure of `f` is passed on.
pub fn Function.carried_on<E>(
  self,
  f: fn(F64) -> F64 fails E,
  budget: Size = default_budget,
  tolerance: Tolerance? = none,
) -> Function fails Problem | E {
  before = @memory else fail Problem.not_a_capture
  if budget < least_budget { fail Problem.budget_too_small(least_budget) }
  wanted = tolerance else before.tolerance
  parts = @interval.cut_at(before.breaks)
  var calls = Budget(@interval, budget), samples = before.samples
  known = Archive(samples, before.breaks + [@interval.low, @interval.high])
  checkpoints =
    checkpoint.choose(known.in_order(), @pieces, @interval, max(wanted, before.tolerance))
  check_unchanged(checkpoints, edit calls, f)
  calls.draw_on(known)
  pieces = refine(@interval, parts, [], [], wanted, edit calls, x => record(x, edit samples, f))
  Function {
    interval: @interval,
    pieces,
    memory: Memory {
      breaks: before.breaks,
      tolerance: wanted,
      ran_out_of_budget: calls.has_run_out,
      samples,
    },
  }
}

// Calls may be slow, so this stops at the first change.
fn check_unchanged<E>(checkpoints: [Checkpoint], edit calls: Budget, f: fn(F64) -> F64 fails E)
    fails Problem | E {
  for point in checkpoints {
    found = calls.sample([point.x], x => Sample { x, value: f(x) }) else panic("it was affordable")
    if not point.accepts(found[0].value) { fail Problem.function_changed(point.x) }
  }
}
