// Gets the samples that `refine` asks for. It pays for each call from a budget, and keeps the
// sample in an archive.

import ./archive { Archive }
import ./budget { Budget, call }
import ./interval { Interval }
import ./sample { Sample }

// A fresh start pays for the whole of a step or for none of it, and calls again at a place that it
// has already sampled. Carrying on takes the archive's samples for free, and pays for as much of a
// step as it can, since the next time can finish it.
internal type Mode = fresh | carrying_on

internal type Sampler {
  internal readonly mode: Mode,
  internal budget: Budget,
  internal readonly archive: Archive,
}

internal fn Sampler.fresh(interval: Interval, calls: Size) -> Sampler {
  Sampler { mode: :fresh, budget: Budget(interval, calls), archive: Archive([], []) }
}

internal fn Sampler.carrying_on(interval: Interval, calls: Size, take archive: Archive) -> Sampler {
  Sampler { mode: :carrying_on, budget: Budget(interval, calls), archive }
}

// Says whether carrying on has run out of calls. From then on, it may stray from what an ample
// budget would do, so nothing that it finds is a reason to fail.
internal fn Sampler.is_paused(self) -> Bool {
  @mode is :carrying_on and @budget.has_run_out and @budget.left == 0
}

// Returns a sample of `f` at each of `xs`, or none if the budget can't pay for them.
internal fn Sampler.sample<E>(edit self, xs: [F64], f: fn(F64) -> Sample fails E) -> List<Sample>?
    fails E {
  claim call.calls.size <= old @budget.left - @budget.left
  claim old @budget.left - xs.size <= @budget.left <= old @budget.left
  claim if succeeds and result is none { xs.size > old @budget.left and @budget.has_run_out }
  claim if succeeds and @mode is :fresh { (result is none) == (xs.size > old @budget.left) }
  claim if @mode is :fresh {
    @budget.left == old @budget.left - if xs.size > old @budget.left { 0 } else { xs.size }
  }

  match @mode {
    :fresh => @budget.spend(xs, x => @archive.record(x, f))
    :carrying_on => @top_up(xs, f)
  }
}

fn Sampler.top_up<E>(edit self, xs: [F64], f: fn(F64) -> Sample fails E) -> List<Sample>? fails E {
  claim call.calls.size <= old @budget.left - @budget.left
  claim old @budget.left - xs.size <= @budget.left <= old @budget.left
  claim if succeeds and result is none { xs.size > old @budget.left and @budget.has_run_out }

  // It only calls where the archive has no sample.
  claim before Archive.record(_, place, _) { last Archive.value_at(x: place) returned none }

  var samples = List<Sample>()
  for done, x in xs {
    invariant call.calls.size <= old @budget.left - @budget.left
    invariant old @budget.left - done <= @budget.left <= old @budget.left

    if @archive.value_at(x) is some(value) {
      samples.push(Sample { x, value })
    } else {
      samples.append(try @budget.spend([x], place => @archive.record(place, f)))
    }
  }

  samples
}
