// Samples a function until every piece is resolved, or the budget runs out.
//
// It works in rounds, in which each unresolved piece is lengthened or split once. So one hopeless
// piece can't spend the whole budget before the others have had a turn. Pieces that are made from
// a guess can never be resolved, so they wait until all the others are settled.

part entry, improving, opening

import ./budget { call }
import ./corner
import ./draft { Draft, Tolerance, least_degree, starting_cost }
import ./interval { Interval, covers, reaches }
import ./overflowing_pole
import ./piece { Piece, intervals_of }
import ./problem { Problem }
import ./sample { Sample }
import ./sampler { Sampler }
import ./size { Strip, add_grid, hundredth_of, size_reached }
import ./spike { Accepted, fit_with_spikes }
import ./transform

// What `refine` is asked to do.
internal data Job {
  whole: Interval,
  // It starts with one piece for each of these.
  parts: List<Interval>,
  tolerance: Tolerance,
  // It also samples these places, which are sorted, since something narrow may happen at them. If
  // it can't afford them all, no piece is resolved.
  landmarks: List<F64> = [],
  // On these stretches, which are in order, the function comes from an unresolved piece and may be
  // any size.
  guesses: List<Interval> = [],
  // The guesses could spend the whole budget. If this is true, a quarter of what's left when their
  // turn comes is kept from them, so it's still there for the caller afterward.
  keeps_a_reserve: Bool = false,
}

// Returns pieces that follow `f`, as far as the budget allows.
internal fn refine<E>(job: Job, edit sampler: Sampler, f: fn(F64) -> Sample fails E) -> List<Piece>
    fails Problem | E {
  proved require covers(job.parts, job.whole.low, job.whole.high)
  claim call.calls.size <= old sampler.budget.left - sampler.budget.left
  claim if succeeds { covers(intervals_of(result), job.whole.low, job.whole.high) }
  claim if succeeds {
    every piece in result { is_judged(piece) }
  }

  var entries = match sampler.mode {
    :fresh => open_afresh(job.parts, job.landmarks, edit sampler, f)
    :carrying_on => open_for_carrying_on(job.parts, job.tolerance, edit sampler, f)
  }

  var reserve: Size? = none
  loop {
    invariant call.calls.size + (reserve else 0) <= old sampler.budget.left - sampler.budget.left
    invariant covers(spans(entries), job.whole.low, job.whole.high)
    invariant are_judged(entries)

    if entries.all(entry => entry is not :open(_)) {
      reopen_at_spikes(edit entries, job.tolerance, edit sampler, f)
    }

    if settled_pieces(entries) is some(pieces) {
      sampler.budget.put_back(reserve else 0)
      return pieces
    }

    only_guesses_are_open =
      entries.all(entry => entry is not :open(_) or entry.interval().overlaps_any(job.guesses))
    if only_guesses_are_open and job.keeps_a_reserve and reserve is none {
      quarter = sampler.budget.left / 4
      sampler.budget.withhold(quarter)
      reserve = quarter
    }

    size = size_so_far(entries, job)
    waiting: [Interval] = if only_guesses_are_open { [] } else { job.guesses }
    entries = run_round(entries, job.whole, waiting, job.tolerance, size, edit sampler, f)
  }
}

// Gives each open entry its turn, apart from those that are `waiting`.
fn run_round<E>(
  take entries: List<Entry>,
  whole: Interval,
  waiting: [Interval],
  tolerance: Tolerance,
  size: F64,
  edit sampler: Sampler,
  f: fn(F64) -> Sample fails E,
) -> List<Entry> {
  proved require covers(spans(entries), whole.low, whole.high)
  claim call.calls.size <= old sampler.budget.left - sampler.budget.left
  claim if succeeds { covers(spans(result), whole.low, whole.high) }
  claim if succeeds { are_judged_or_in(result, old entries) }

  var next = List<Entry>()
  for done, entry in take entries {
    invariant call.calls.size <= old sampler.budget.left - sampler.budget.left
    invariant next.size >= done
    invariant are_judged_or_in(next, old entries)
    invariant reaches(
      spans(next),
      whole.low,
      if done == 0 { whole.low } else { (old entries)[done - 1].interval().high },
    )

    match take entry {
      :accepted(accepted) => next.push(:accepted(accepted))
      :given_up(piece) => next.push(:given_up(piece))
      :open(draft) if draft.interval.overlaps_any(waiting) => next.push(:open(draft))
      :open(draft) => next.append(advance(draft, whole, tolerance, size, edit sampler, f))
    }
  }

  next
}

// Gives a draft its turn, and returns what takes its place.
fn advance<E>(
  take draft: Draft,
  whole: Interval,
  tolerance: Tolerance,
  size: F64,
  edit sampler: Sampler,
  f: fn(F64) -> Sample fails E,
) -> List<Entry> {
  claim call.calls.size <= old sampler.budget.left - sampler.budget.left
  claim if succeeds {
    covers(spans(result), (old draft).interval.low, (old draft).interval.high)
  }

  claim if succeeds { are_judged(result) }

  draft.step_off_a_hole(edit sampler, f)
  if draft.hole() is some(x) {
    if pass_over(draft, x, whole, edit sampler, f) is some(entries) { return entries }
    if not sampler.is_paused() { fail Problem.not_finite(x) }
    return [:given_up(stopgap(draft.interval, tolerance, edit sampler, f))]
  }

  verdict = fit_with_spikes(edit draft, tolerance, size, sampler.archive) catch problem {
    if not sampler.is_paused() { fail problem }
    return [:given_up(stopgap(draft.interval, tolerance, edit sampler, f))]
  }

  match take verdict {
    :accepted(accepted) => [:accepted(accepted)]
    :unresolved(fit) => improve(draft, whole, edit sampler, f) else [:given_up(fit)]
  }
}

// The look around a pole can land on pieces that are already settled. This opens any piece again
// that misses such a sample.
fn reopen_at_spikes<E>(
  edit entries: [Entry],
  tolerance: Tolerance,
  edit sampler: Sampler,
  f: fn(F64) -> Sample fails E,
) {
  claim call.calls.size <= old sampler.budget.left - sampler.budget.left
  claim if succeeds {
    identical(spans(entries), spans(old entries)) and are_judged_or_in(entries, old entries)
  }

  // If every piece is resolved, there was no pole.
  if entries.all(entry => entry is :accepted(_)) { return }
  for i in 0..entries.size {
    invariant call.calls.size <= old sampler.budget.left - sampler.budget.left
    invariant identical(spans(entries), spans(old entries))
      and are_judged_or_in(entries, old entries)

    if entries[i] is :accepted(accepted) and accepted.missed_spike(sampler.archive) is not none {
      entries[i] = open_or_give_up(accepted.piece.interval, tolerance, edit sampler, f)
    }
  }
}

// Returns the function's overall size, as far as it's known yet. Small pieces are judged against
// it, or the foot of a square root would never be resolved.
fn size_so_far(entries: [Entry], job: Job) -> F64 {
  var strips = List<Strip>()
  for entry in entries {
    span = entry.interval()
    if span.overlaps_any(job.guesses) { continue }
    values = match entry {
      :open(draft) => draft.coarse_values()
      :accepted(accepted) => accepted.piece.series.at_each(transform.points(least_degree))
      :given_up(_) => continue
    }

    add_grid(edit strips, values, span.width())
  }

  // A draft may still have holes.
  strips.retain(strip => strip.size.is_finite())
  size_reached(strips, hundredth_of(job.whole.width()))
}
