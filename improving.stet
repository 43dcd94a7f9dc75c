// What's done with a draft that can't be accepted yet.

part of refine

// A piece that needs a longer series is halved, which keeps evaluation and root finding quick.
const greatest_degree = 256

// A piece that's still unresolved at this degree is searched for a corner.
const search_degree = 128

// Trouble at an end of a piece, as a square root has, is fenced off in this share of its width.
const end_share = 1.0 / 64.0

// Splitting stops at a piece that's this many floats wide.
const narrowest_floats = 1024.0

// Floats get ever closer near zero, so splitting also stops at this share of the whole interval.
// That's narrow enough to resolve a cube root, and it keeps a pole from using up the budget.
const narrowest_share = 1e-60

// Lengthens or splits an unresolved draft. Returns none if that can't help, or can't be paid for.
fn improve<E>(
  take draft: Draft,
  whole: Interval,
  edit sampler: Sampler,
  f: fn(F64) -> Sample fails E,
) -> List<Entry>? {
  claim call.calls.size <= old sampler.budget.left - sampler.budget.left
  claim if succeeds and result is some(entries) {
    covers(spans(entries), (old draft).interval.low, (old draft).interval.high)
  }

  claim if succeeds and result is some(entries) { are_open(entries) }

  // It only gives up if the budget can't pay for its dearest step, or the floats have run out. That
  // step is halving a piece. Each half takes 129 samples on its grid and 2 probes, which makes 262.
  // README.md promises that number, so it's written out here, and not worked out from the degree.
  claim if succeeds and result is none {
    (sampler.budget.left < 262 and sampler.budget.has_run_out)
      or is_too_narrow((old draft).interval, whole)
      or (old draft).is_lost_in_rounding()
      or not (old draft).interval.surrounds((old draft).interval.from_unit(0.0))
  }

  span = draft.interval
  if draft.degree() >= search_degree {
    if is_too_narrow(span, whole) or draft.is_lost_in_rounding() { return none }
    if corner.find(span, draft.roughest_part(), edit sampler, f) is some(found) {
      x = match found {
        :inside(place) => place
        :at_low_end => span.low + end_share * span.width()
        :at_high_end => span.high - end_share * span.width()
      }

      if span.surrounds(x) { return split(draft, x, least_degree, edit sampler, f) }
    }
  }

  if draft.degree() < greatest_degree {
    return if draft.double(edit sampler, f) { [:open(draft)] } else { none }
  }

  // The halves start with as many samples as the whole had, in case the budget ends there.
  split(draft, span.from_unit(0.0), greatest_degree / 2, edit sampler, f)
}

fn is_too_narrow(span: Interval, whole: Interval) -> Bool {
  span.width() <= max(narrowest_floats * span.grain(), narrowest_share * whole.width())
}

// Starts a draft on each side of x, or returns none if there's no room or budget for both.
fn split<E>(
  parent: Draft,
  x: F64,
  degree: Int,
  edit sampler: Sampler,
  f: fn(F64) -> Sample fails E,
) -> List<Entry>? {
  claim call.calls.size <= old sampler.budget.left - sampler.budget.left
  claim if succeeds and result is some(entries) {
    covers(spans(entries), parent.interval.low, parent.interval.high)
  }

  claim if succeeds and result is some(entries) { are_open(entries) }

  claim if succeeds and result is none {
    (sampler.budget.left < 2 * (degree + 3) and sampler.budget.has_run_out)
      or not parent.interval.surrounds(x)
  }

  if not parent.interval.surrounds(x) { return none }
  (left, right) = try parent.split_at(x, degree, edit sampler, f)
  [:open(left), :open(right)]
}

// Splits a draft at a hole that's a single point, or leaves a blank around one that's a pole's
// overflow. Returns none if it's neither, or the budget can't pay.
fn pass_over<E>(
  draft: Draft,
  hole: F64,
  whole: Interval,
  edit sampler: Sampler,
  f: fn(F64) -> Sample fails E,
) -> List<Entry>? {
  claim call.calls.size <= old sampler.budget.left - sampler.budget.left
  claim if succeeds and result is some(entries) {
    covers(spans(entries), draft.interval.low, draft.interval.high)
  }

  claim if succeeds and result is some(entries) { are_judged(entries) }

  span = draft.interval
  if span.surrounds(hole) and not draft.is_between_holes() {
    halves = try split(draft, hole, least_degree, edit sampler, f)
    if not halves.any(entry => entry is :open(half) and half.is_between_holes()) { return halves }
  }

  lost = try overflowing_pole.around(hole, draft.on_grid, whole, edit sampler, f)
  parts = span.cut_at([lost.low, lost.high])
  var made = List<Entry>()
  for done, part in parts {
    invariant call.calls.size <= old sampler.budget.left - sampler.budget.left
    invariant identical(spans(made), parts[..done]) and are_judged(made)

    if lost.holds(part) {
      made.push(:given_up(Piece.blank(part)))
    } else {
      var side = try Draft.start(part, least_degree, edit sampler, f)
      side.inherit(draft)
      made.push(:open(side))
    }
  }

  made
}
