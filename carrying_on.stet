// Carries a capture on from the samples that it remembers.
//
// It starts again as a capture with an ample budget would, and takes each remembered sample for
// free. Once the budget has run out, it makes no more calls. So each call is one that the ample
// capture makes too, which is why small budgets add up to exactly the same pieces.

part of smooth

const least_budget = 4

// Returns at how many places this function remembers a sample. That's 0 unless it's a capture.
pub fn Function.sample_count(self) -> Size { @memory?.place_count() else 0 }

// Says whether this is a capture that stopped for lack of budget. If an unresolved one didn't, more
// calls won't help it.
pub fn Function.ran_out_of_budget(self) -> Bool { @memory?.ran_out_of_budget else false }

// Returns this capture, carried on with at most `budget` new calls of `f`, which has to be the
// function that was captured. It keeps its tolerance unless it's given another.
pub fn Function.carried_on<E>(
  self,
  f: fn(F64) -> F64 fails E,
  budget: Size = default_budget,
  tolerance: Tolerance? = none,
) -> Function fails Problem | E {
  before = @memory else fail Problem.not_a_capture
  if budget < least_budget { fail Problem.budget_too_small(least_budget) }
  wanted = tolerance else before.tolerance
  parts = @interval.cut_at(before.breaks)
  var calls = Budget(@interval, budget), samples = before.samples
  calls.draw_on(Archive(samples))
  pieces = refine(@interval, parts, [], [], wanted, edit calls, x => record(x, edit samples, f))
  Function {
    interval: @interval,
    pieces,
    memory: Memory {
      breaks: before.breaks,
      tolerance: wanted,
      ran_out_of_budget: calls.has_run_out,
      samples,
    },
  }
}
