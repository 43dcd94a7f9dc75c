// Finds the poles of a formula that's given to `map`, which the inner series never quite reaches.
//
// A steep zero's series stops short of zero, so 1 / y is smooth at all of its samples. The search
// climbs to the formula's most extreme value within the error of one, and sees how it gets there.
// Each time the distance is halved, a cusp rises by less, a logarithm as much, and a pole by more.

import ./budget { Budget, call }
import ./formula_reading { Evaluation, Reading, evaluate_each }
import ./piece { Piece, index_from_the_right }

// Even a logarithm changes by a fiftieth of its piece's swing within the error. Under this share,
// a reading isn't worth any calls.
const suspect_share = 1e-3

// The climb halves its step this often, which places a pole to a two-thousandth of the error.
const climb_steps = 11

// The growth is measured from twice the error down to a 64th of it, but stays this many floats
// away.
const halvings = 7
const clearance_floats = 64.0

// A bend under this share of its rise may be rounding.
const least_bend = 0.01

// Each bend has to keep this share of the first. A twelfth root's just do.
const least_kept = 0.74

// Returns the `pieces`, marked unresolved where one of their `uneven` readings is within its error
// of a pole. An error that's above the inner function's `size` reaches everything, and doesn't
// count.
internal fn mark_poles<E>(
  pieces: [Piece],
  uneven: [Reading],
  size: F64,
  edit budget: Budget,
  outer: fn(F64) -> F64 fails E,
) -> List<Piece> fails E {
  claim call.calls.size <= old budget.left - budget.left
  claim if succeeds { differ_only_at_poles(result, pieces) }

  var suspects = List.filled(pieces.size, List<Reading>())
  for reading in uneven {
    at = index_from_the_right(pieces, reading.x)

    // A reading right at the high end has no piece on its right, and is left out.
    if reading.x == pieces[at].interval.high { continue }
    if reading.error() <= size and is_suspect(reading, pieces[at]) { suspects[at].push(reading) }
  }

  var marked = List<Piece>()
  for done, piece in pieces {
    invariant call.calls.size <= old budget.left - budget.left
    invariant differ_only_at_poles(marked, pieces[..done])

    marked.push(piece.unresolved_unless(not may_have_a_pole(suspects[done], edit budget, outer)))
  }

  marked
}

// Says that these are the same pieces, apart from marks that the search for a pole called for.
internal spec fn differ_only_at_poles(marked: [Piece], pieces: [Piece]) -> Bool {
  marked.size == pieces.size and every i, made in marked {
    identical(made, pieces[i])
      or (identical(made, pieces[i].unresolved_unless(false)) and may_have_a_pole returned true)
  }
}

// A jump is only steep on one side of a reading, and a pole is on both.
fn is_suspect(reading: Reading, piece: Piece) -> Bool {
  swing = piece.series.bound() - piece.coefficients()[0].abs()
  piece.is_resolved and not reading.gentler_rise() <= suspect_share * swing + 4.0 * piece.rounding()
}

// The most extreme reading is the nearest to a pole. If the budget can't pay to find out, there
// may be one.
fn may_have_a_pole<E>(
  readings: [Reading],
  edit budget: Budget,
  outer: fn(F64) -> F64 fails E,
) -> Bool fails E {
  claim call.calls.size <= old budget.left - budget.left

  for direction in [1.0, -1.0] {
    invariant call.calls.size <= old budget.left - budget.left

    reading = readings.max_by(other => direction * other.foothold().output) else return false
    top = climb(reading, direction, edit budget, outer) else return true

    // A slope that merely carries on is at its most extreme where the error ends.
    if not reading.below.input < top < reading.above.input { continue }
    if grows_toward(top, reading, direction, edit budget, outer) else true { return true }
  }

  false
}

// Returns where the formula is furthest in a `direction` of 1 or -1, within the reading's error.
// Returns none if the budget runs out.
fn climb<E>(
  reading: Reading,
  direction: F64,
  edit budget: Budget,
  outer: fn(F64) -> F64 fails E,
) -> F64? fails E {
  claim call.calls.size <= old budget.left - budget.left

  var top = reading.foothold(), step = reading.error()
  var nearby: List<Evaluation> = [reading.below, reading.above]
  for _ in 0..climb_steps {
    invariant call.calls.size <= old budget.left - budget.left

    top = furthest(top, nearby, direction)
    step /= 2.0
    inputs = [top.input - step, top.input + step].filter(
      y => reading.below.input < y < reading.above.input
    )
    nearby = try evaluate_each(inputs, edit budget, outer)
  }

  furthest(top, nearby, direction).input
}

// An infinite value is passed over as NaN is, since the formula may only jump to it.
fn furthest(start: Evaluation, others: [Evaluation], direction: F64) -> Evaluation {
  var best = start
  for point in others {
    if point.output.is_finite() and direction * (point.output - best.output) > 0.0 { best = point }
  }

  best
}

// Says whether the formula grows without limit toward `top`, from the reading's side of it. Returns
// none if the budget runs out.
fn grows_toward<E>(
  top: F64,
  reading: Reading,
  direction: F64,
  edit budget: Budget,
  outer: fn(F64) -> F64 fails E,
) -> Bool? fails E {
  claim call.calls.size <= old budget.left - budget.left

  start = reading.foothold().input
  is_above = if start == top { reading.above.output.is_finite() } else { start > top }
  reach = max(2.0 * reading.error(), (clearance_floats * F64.epsilon() * top.abs()).ldexp(halvings))
  inputs =
    List.filled_by(halvings + 1, k => top + (if is_above { reach } else { -reach }).ldexp(-k))
  points = try evaluate_each(inputs, edit budget, outer)
  rises = List.filled_by(halvings, k => direction * (points[k + 1].output - points[k].output))

  // A steady slope cancels out of these, so it can't hide a faint pole.
  bends = List.filled_by(halvings - 1, k => 2.0 * rises[k + 1] - rises[k])
  0.0 < least_bend * rises[0] < bends[0] and bends.all(bend => bend >= least_kept * bends[0])
}
