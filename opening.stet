// Takes the first samples of a part.

part of refine

// Opens every part, on a coarser grid if the budget is small, or fails if it can't pay for any
// grid.
fn open_afresh<E>(
  parts: [Interval],
  landmarks: [F64],
  edit sampler: Sampler,
  f: fn(F64) -> Sample fails E,
) -> List<Entry> {
  claim call.calls.size <= old sampler.budget.left - sampler.budget.left
  claim if succeeds { identical(spans(result), parts) }
  claim if succeeds { are_open(result) }

  var degree = least_degree
  while degree > 1 and starting_cost(degree) * parts.size > sampler.budget.left { degree /= 2 }
  least = starting_cost(degree) * parts.size
  if least > sampler.budget.left { fail Problem.budget_too_small(least) }

  can_afford_landmarks = least + landmarks.size <= sampler.budget.left
  var entries = List<Entry>()
  for done, part in parts {
    invariant call.calls.size <= old sampler.budget.left - sampler.budget.left
    invariant identical(spans(entries), parts[..done])

    var draft = Draft.start(part, degree, edit sampler, f) else panic("it was affordable")
    if can_afford_landmarks {
      (first, end) = (
        landmarks.partition_point(x => x < part.low),
        landmarks.partition_point(x => x < part.high),
      )
      draft.look_at(landmarks[first..end], edit sampler, f)
    } else {
      draft.skip_landmarks()
    }

    entries.push(:open(draft))
  }

  entries
}

// Opens each part as an ample budget would, so that carrying on takes the same steps each time.
fn open_for_carrying_on<E>(
  parts: [Interval],
  tolerance: Tolerance,
  edit sampler: Sampler,
  f: fn(F64) -> Sample fails E,
) -> List<Entry> {
  claim call.calls.size <= old sampler.budget.left - sampler.budget.left
  claim if succeeds { identical(spans(result), parts) and are_judged(result) }

  var entries = List<Entry>()
  for done, part in parts {
    invariant call.calls.size <= old sampler.budget.left - sampler.budget.left
    invariant identical(spans(entries), parts[..done]) and are_judged(entries)

    entries.push(open_or_give_up(part, tolerance, edit sampler, f))
  }

  entries
}

// Opens one part on the usual grid, or leaves a stopgap if the budget can't pay for that.
fn open_or_give_up<E>(
  span: Interval,
  tolerance: Tolerance,
  edit sampler: Sampler,
  f: fn(F64) -> Sample fails E,
) -> Entry {
  claim call.calls.size <= old sampler.budget.left - sampler.budget.left
  claim if succeeds { identical(result.interval(), span) }
  claim if succeeds and result.piece() is some(piece) { is_judged(piece) }

  if Draft.start(span, least_degree, edit sampler, f) is some(draft) { return :open(draft) }
  :given_up(stopgap(span, tolerance, edit sampler, f))
}

// Returns a guess for where the budget has run out, from a coarser grid that's remembered or can
// still be paid for.
fn stopgap<E>(
  span: Interval,
  tolerance: Tolerance,
  edit sampler: Sampler,
  f: fn(F64) -> Sample fails E,
) -> Piece {
  proved require sampler.budget.left < starting_cost(least_degree)
  claim call.calls.size <= old sampler.budget.left - sampler.budget.left
  claim if succeeds { identical(result.interval, span) and not result.is_resolved }

  for degree in [8, 4, 2, 1] {
    invariant call.calls.size <= old sampler.budget.left - sampler.budget.left

    if Draft.start(span, degree, edit sampler, f) is some(draft) and draft.hole() is none {
      return draft.fit(tolerance, 0.0)
    }
  }

  Piece.blank(span)
}
