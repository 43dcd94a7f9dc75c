// Samples a function until every piece is resolved, or the budget runs out.
//
// It works in rounds, in which each unresolved piece is lengthened or split once. So one hopeless
// piece can't spend the whole budget before the others have had a turn. Pieces that are made from
// a guess can never be resolved, so they wait until all the others are settled.

import ./budget { call }
import ./sample { Sample }
import ./sampler { Sampler }
import ./corner
import ./draft { Draft, Tolerance, least_degree, starting_cost }
import ./interval { Interval, covers, reaches }
import ./piece { Piece, intervals_of }
import ./overflowing_pole
import ./problem { Problem }
import ./size { Strip, add_grid, hundredth_of, size_reached }
import ./spike { Accepted, fit_with_spikes }
import ./transform

// A piece that needs a longer series is halved, which keeps evaluation and root finding quick.
const greatest_degree = 256

// A piece that's still unresolved at this degree is searched for a corner.
const search_degree = 128

// Trouble at an end of a piece, as a square root has, is fenced off in this share of its width.
const end_share = 1.0 / 64.0

// Splitting stops at a piece that's this many floats wide.
const narrowest_floats = 1024.0

// Floats get ever closer near zero, so splitting also stops at this share of the whole interval.
// That's narrow enough to resolve a cube root, and it keeps a pole from using up the budget.
const narrowest_share = 1e-60

// What `refine` is asked to do.
internal data Job {
  whole: Interval,
  // It starts with one piece for each of these.
  parts: List<Interval>,
  tolerance: Tolerance,
  // It also samples these places, which are sorted, since something narrow may happen at them. If
  // it can't afford them all, no piece is resolved.
  landmarks: List<F64> = [],
  // On these stretches, which are in order, the function comes from an unresolved piece and may be
  // any size.
  guesses: List<Interval> = [],
  // The guesses could spend the whole budget. If this is true, a quarter of what's left when their
  // turn comes is kept from them, so it's still there for the caller afterward.
  keeps_a_reserve: Bool = false,
}

// A part of the interval. It's settled once it's no longer open, and a piece that's given up is
// unresolved.
type Entry = open(Draft) | accepted(Accepted) | given_up(Piece)

fn Entry.interval(self) -> Interval {
  match self {
    :open(draft) => draft.interval
    :accepted(accepted) => accepted.piece.interval
    :given_up(piece) => piece.interval
  }
}

// Returns the piece, if this entry is settled.
fn Entry.piece(self) -> read Piece? {
  match self {
    :open(_) => none
    :accepted(accepted) => accepted.piece
    :given_up(piece) => piece
  }
}

spec fn spans(entries: [Entry]) -> [Interval] { entries.map(entry => entry.interval()) }

// Says that `Draft.fit` made this piece and gave it its mark. If that's unresolved, then `improve`
// has given up. The only other pieces are the blanks that are left at a pole, and the unresolved
// stopgaps for where the budget has run out.
spec fn is_judged(piece: Piece) -> Bool {
  ((any Draft.fit returned fit { identical(fit, piece) })
      and (piece.is_resolved or improve returned none))
    or (piece.is_blank() and overflowing_pole.around returned some(_))
    or (not piece.is_resolved and stopgap returned _)
}

spec fn are_open(entries: [Entry]) -> Bool {
  every entry in entries { entry is :open(_) }
}

spec fn are_judged(entries: [Entry]) -> Bool {
  every entry in entries {
    if entry.piece() is some(piece) { is_judged(piece) }
  }
}

spec fn are_judged_or_in(entries: [Entry], earlier: [Entry]) -> Bool {
  every entry in entries {
    if entry.piece() is some(piece) {
      is_judged(piece) or any kept in earlier { identical(kept, entry) }
    }
  }
}

// Returns pieces that follow `f`, as far as the budget allows.
internal fn refine<E>(job: Job, edit sampler: Sampler, f: fn(F64) -> Sample fails E) -> List<Piece>
    fails Problem | E {
  proved require covers(job.parts, job.whole.low, job.whole.high)
  claim call.calls.size <= old sampler.budget.left - sampler.budget.left
  claim if succeeds { covers(intervals_of(result), job.whole.low, job.whole.high) }
  claim if succeeds {
    every piece in result { is_judged(piece) }
  }

  var entries = match sampler.mode {
    :fresh => start(job.parts, job.landmarks, edit sampler, f)
    :carrying_on => start_again(job.parts, job.tolerance, edit sampler, f)
  }

  var reserve: Size? = none
  loop {
    invariant call.calls.size + (reserve else 0) <= old sampler.budget.left - sampler.budget.left
    invariant covers(spans(entries), job.whole.low, job.whole.high)
    invariant are_judged(entries)

    if entries.all(entry => entry is not :open(_)) {
      reopen_missed(edit entries, job.tolerance, edit sampler, f)
    }

    if settled_pieces(entries) is some(pieces) {
      sampler.budget.put_back(reserve else 0)
      return pieces
    }

    is_the_guesses_turn =
      entries.all(entry => entry is not :open(_) or entry.interval().overlaps_any(job.guesses))
    if is_the_guesses_turn and job.keeps_a_reserve and reserve is none {
      quarter = sampler.budget.left / 4
      sampler.budget.withhold(quarter)
      reserve = quarter
    }

    size = size_so_far(entries, job)
    waiting: [Interval] = if is_the_guesses_turn { [] } else { job.guesses }
    entries = run_round(entries, job.whole, waiting, job.tolerance, size, edit sampler, f)
  }
}

// Takes the first samples of each part. A small budget gets a coarser grid.
fn start<E>(
  parts: [Interval],
  landmarks: [F64],
  edit sampler: Sampler,
  f: fn(F64) -> Sample fails E,
) -> List<Entry> {
  claim call.calls.size <= old sampler.budget.left - sampler.budget.left
  claim if succeeds { identical(spans(result), parts) }
  claim if succeeds { are_open(result) }

  var degree = least_degree
  while degree > 1 and starting_cost(degree) * parts.size > sampler.budget.left { degree /= 2 }
  least = starting_cost(degree) * parts.size
  if least > sampler.budget.left { fail Problem.budget_too_small(least) }

  can_afford_landmarks = least + landmarks.size <= sampler.budget.left
  var entries = List<Entry>()
  for done, part in parts {
    invariant call.calls.size <= old sampler.budget.left - sampler.budget.left
    invariant identical(spans(entries), parts[..done])

    var draft = Draft.start(part, degree, edit sampler, f) else panic("it was affordable")
    if can_afford_landmarks {
      (first, end) = (
        landmarks.partition_point(x => x < part.low),
        landmarks.partition_point(x => x < part.high),
      )
      draft.look_at(landmarks[first..end], edit sampler, f)
    } else {
      draft.skip_landmarks()
    }

    entries.push(:open(draft))
  }

  entries
}

// Starts each part as an ample budget would, so that carrying on takes the same steps each time.
fn start_again<E>(
  parts: [Interval],
  tolerance: Tolerance,
  edit sampler: Sampler,
  f: fn(F64) -> Sample fails E,
) -> List<Entry> {
  claim call.calls.size <= old sampler.budget.left - sampler.budget.left
  claim if succeeds { identical(spans(result), parts) and are_judged(result) }

  var entries = List<Entry>()
  for done, part in parts {
    invariant call.calls.size <= old sampler.budget.left - sampler.budget.left
    invariant identical(spans(entries), parts[..done]) and are_judged(entries)

    entries.push(restart(part, tolerance, edit sampler, f))
  }

  entries
}

// The look around a pole can land on pieces that are already settled. This starts any piece again
// that misses such a sample.
fn reopen_missed<E>(
  edit entries: [Entry],
  tolerance: Tolerance,
  edit sampler: Sampler,
  f: fn(F64) -> Sample fails E,
) {
  claim call.calls.size <= old sampler.budget.left - sampler.budget.left
  claim if succeeds {
    identical(spans(entries), spans(old entries)) and are_judged_or_in(entries, old entries)
  }

  // If every piece is resolved, there was no pole.
  if entries.all(entry => entry is :accepted(_)) { return }
  for i in 0..entries.size {
    invariant call.calls.size <= old sampler.budget.left - sampler.budget.left
    invariant identical(spans(entries), spans(old entries))
      and are_judged_or_in(entries, old entries)

    if entries[i] is :accepted(accepted) and accepted.missed_spike(sampler.archive) is not none {
      entries[i] = restart(accepted.piece.interval, tolerance, edit sampler, f)
    }
  }
}

fn restart<E>(
  span: Interval,
  tolerance: Tolerance,
  edit sampler: Sampler,
  f: fn(F64) -> Sample fails E,
) -> Entry {
  claim call.calls.size <= old sampler.budget.left - sampler.budget.left
  claim if succeeds { identical(result.interval(), span) }
  claim if succeeds and result.piece() is some(piece) { is_judged(piece) }

  if Draft.start(span, least_degree, edit sampler, f) is some(draft) { return :open(draft) }
  :given_up(stopgap(span, tolerance, edit sampler, f))
}

// Returns a guess for where the budget has run out, from a coarser grid that's remembered or can
// still be paid for.
fn stopgap<E>(
  span: Interval,
  tolerance: Tolerance,
  edit sampler: Sampler,
  f: fn(F64) -> Sample fails E,
) -> Piece {
  proved require sampler.budget.left < starting_cost(least_degree)
  claim call.calls.size <= old sampler.budget.left - sampler.budget.left
  claim if succeeds { identical(result.interval, span) and not result.is_resolved }

  for degree in [8, 4, 2, 1] {
    invariant call.calls.size <= old sampler.budget.left - sampler.budget.left

    if Draft.start(span, degree, edit sampler, f) is some(draft) and draft.hole() is none {
      return draft.fit(tolerance, 0.0)
    }
  }

  Piece.blank(span)
}

// Returns the pieces, or none if some entry is still open.
fn settled_pieces(entries: [Entry]) -> List<Piece>? {
  claim if result is some(pieces) { identical(intervals_of(pieces), spans(entries)) }
  claim if result is some(pieces) {
    every i, piece in pieces { entries[i].piece() is some(kept) and identical(kept, piece) }
  }

  var pieces = List<Piece>()
  for entry in entries { pieces.push(try entry.piece()) }

  pieces
}

fn run_round<E>(
  take entries: List<Entry>,
  whole: Interval,
  waiting: [Interval],
  tolerance: Tolerance,
  size: F64,
  edit sampler: Sampler,
  f: fn(F64) -> Sample fails E,
) -> List<Entry> {
  proved require covers(spans(entries), whole.low, whole.high)
  claim call.calls.size <= old sampler.budget.left - sampler.budget.left
  claim if succeeds { covers(spans(result), whole.low, whole.high) }
  claim if succeeds { are_judged_or_in(result, old entries) }

  var next = List<Entry>()
  for done, entry in take entries {
    invariant call.calls.size <= old sampler.budget.left - sampler.budget.left
    invariant next.size >= done
    invariant are_judged_or_in(next, old entries)
    invariant reaches(
      spans(next),
      whole.low,
      if done == 0 { whole.low } else { (old entries)[done - 1].interval().high },
    )

    match take entry {
      :accepted(accepted) => next.push(:accepted(accepted))
      :given_up(piece) => next.push(:given_up(piece))
      :open(draft) if draft.interval.overlaps_any(waiting) => next.push(:open(draft))
      :open(draft) => next.append(advance(draft, whole, tolerance, size, edit sampler, f))
    }
  }

  next
}

// Gives a draft its turn, and returns what takes its place.
fn advance<E>(
  take draft: Draft,
  whole: Interval,
  tolerance: Tolerance,
  size: F64,
  edit sampler: Sampler,
  f: fn(F64) -> Sample fails E,
) -> List<Entry> {
  claim call.calls.size <= old sampler.budget.left - sampler.budget.left
  claim if succeeds {
    covers(spans(result), (old draft).interval.low, (old draft).interval.high)
  }

  claim if succeeds { are_judged(result) }

  draft.step_off_a_hole(edit sampler, f)
  if draft.hole() is some(x) {
    if pass_over(draft, x, whole, edit sampler, f) is some(entries) { return entries }
    if not sampler.is_paused() { fail Problem.not_finite(x) }
    return [:given_up(stopgap(draft.interval, tolerance, edit sampler, f))]
  }

  verdict = fit_with_spikes(edit draft, tolerance, size, sampler.archive) catch problem {
    if not sampler.is_paused() { fail problem }
    return [:given_up(stopgap(draft.interval, tolerance, edit sampler, f))]
  }

  match take verdict {
    :accepted(accepted) => [:accepted(accepted)]
    :unresolved(fit) => improve(draft, whole, edit sampler, f) else [:given_up(fit)]
  }
}

// Splits a draft at a hole that's a single point, or leaves a blank around one that's a pole's
// overflow. Returns none if it's neither, or the budget can't pay.
fn pass_over<E>(
  draft: Draft,
  hole: F64,
  whole: Interval,
  edit sampler: Sampler,
  f: fn(F64) -> Sample fails E,
) -> List<Entry>? {
  claim call.calls.size <= old sampler.budget.left - sampler.budget.left
  claim if succeeds and result is some(entries) {
    covers(spans(entries), draft.interval.low, draft.interval.high)
  }

  claim if succeeds and result is some(entries) { are_judged(entries) }

  span = draft.interval
  if span.surrounds(hole) and not draft.is_between_holes() {
    halves = try split(draft, hole, least_degree, edit sampler, f)
    if not halves.any(entry => entry is :open(half) and half.is_between_holes()) { return halves }
  }

  lost = try overflowing_pole.around(hole, draft.on_grid, whole, edit sampler, f)
  parts = span.cut_at([lost.low, lost.high])
  var made = List<Entry>()
  for done, part in parts {
    invariant call.calls.size <= old sampler.budget.left - sampler.budget.left
    invariant identical(spans(made), parts[..done]) and are_judged(made)

    if lost.holds(part) {
      made.push(:given_up(Piece.blank(part)))
    } else {
      var side = try Draft.start(part, least_degree, edit sampler, f)
      side.inherit(draft)
      made.push(:open(side))
    }
  }

  made
}

// Returns the function's overall size, as far as it's known yet. Small pieces are judged against
// it, or the foot of a square root would never be resolved.
fn size_so_far(entries: [Entry], job: Job) -> F64 {
  var strips = List<Strip>()
  for entry in entries {
    span = entry.interval()
    if span.overlaps_any(job.guesses) { continue }
    values = match entry {
      :open(draft) => draft.coarse_values()
      :accepted(accepted) => accepted.piece.series.at_each(transform.points(least_degree))
      :given_up(_) => continue
    }

    add_grid(edit strips, values, span.width())
  }

  // A draft may still have holes.
  strips.retain(strip => strip.size.is_finite())
  size_reached(strips, hundredth_of(job.whole.width()))
}

// Lengthens or splits an unresolved draft. Returns none if that can't help, or can't be paid for.
fn improve<E>(
  take draft: Draft,
  whole: Interval,
  edit sampler: Sampler,
  f: fn(F64) -> Sample fails E,
) -> List<Entry>? {
  claim call.calls.size <= old sampler.budget.left - sampler.budget.left
  claim if succeeds and result is some(entries) {
    covers(spans(entries), (old draft).interval.low, (old draft).interval.high)
  }

  claim if succeeds and result is some(entries) { are_open(entries) }

  // It only gives up if the budget can't pay for its dearest step, or the floats have run out.
  claim if succeeds and result is none {
    (sampler.budget.left < 262 and sampler.budget.has_run_out)
      or is_too_narrow((old draft).interval, whole)
      or (old draft).is_lost_in_rounding()
      or not (old draft).interval.surrounds((old draft).interval.from_unit(0.0))
  }

  span = draft.interval
  if draft.degree() >= search_degree {
    if is_too_narrow(span, whole) or draft.is_lost_in_rounding() { return none }
    if corner.find(span, draft.roughest_part(), edit sampler, f) is some(found) {
      x = match found {
        :inside(place) => place
        :at_low_end => span.low + end_share * span.width()
        :at_high_end => span.high - end_share * span.width()
      }

      if span.surrounds(x) { return split(draft, x, least_degree, edit sampler, f) }
    }
  }

  if draft.degree() < greatest_degree {
    return if draft.double(edit sampler, f) { [:open(draft)] } else { none }
  }

  // The halves start with as many samples as the whole had, in case the budget ends there.
  split(draft, span.from_unit(0.0), greatest_degree / 2, edit sampler, f)
}

fn is_too_narrow(span: Interval, whole: Interval) -> Bool {
  span.width() <= max(narrowest_floats * span.grain(), narrowest_share * whole.width())
}

// Starts a draft on each side of x, or returns none if there's no room or budget for both.
fn split<E>(
  parent: Draft,
  x: F64,
  degree: Int,
  edit sampler: Sampler,
  f: fn(F64) -> Sample fails E,
) -> List<Entry>? {
  claim call.calls.size <= old sampler.budget.left - sampler.budget.left
  claim if succeeds and result is some(entries) {
    covers(spans(entries), parent.interval.low, parent.interval.high)
  }

  claim if succeeds and result is some(entries) { are_open(entries) }

  claim if succeeds and result is none {
    (sampler.budget.left < 2 * (degree + 3) and sampler.budget.has_run_out)
      or not parent.interval.surrounds(x)
  }

  if not parent.interval.surrounds(x) { return none }
  (left, right) = try parent.split_at(x, degree, edit sampler, f)
  [:open(left), :open(right)]
}
