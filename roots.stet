// Turns the stretches where a function is near zero into roots, so that each is reported once.

import ./interval { Interval }
import ./series { largest_size }

// The function can't be told from zero anywhere from `low` to `high`, and `x` is the likeliest
// place for a root. That range is tiny where it crosses zero, wider where it only touches, and as
// wide as it takes where the function is zero or fades away.
//
// If `changes_sign` is true, it's clearly positive on one side and negative on the other. Otherwise
// it may only come within its error of zero.
pub data Root { x: F64, low: F64, high: F64, changes_sign: Bool }

// A part of one rise or fall that's within the piece's `error` of zero, with its `first` and `last`
// values. Either end may be right at a knot, which is a turning point or the end of a piece.
internal data Stretch {
  low: F64,
  high: F64,
  first: F64,
  last: F64,
  error: F64,
  starts_at_knot: Bool,
  ends_at_knot: Bool,
  is_in_doubt: Bool,
}

// The value at a knot, and the error of the piece that it's on.
internal data Knot { value: F64, error: F64 }

// From left to right, a function is near zero for a stretch, or has a knot whose value is clear of
// it.
internal type Stage = near(Stretch) | clear(Knot)

// The stages have to be in order. Stretches that can't be told apart make one root.
internal fn roots_of(stages: [Stage]) -> List<Root> {
  // Each run of stretches has a gap before it and after it, which holds the knots there.
  var runs = List<List<Stretch>>(), gaps = List<List<Knot>>(), since = List<Knot>()
  for stage in stages {
    match stage {
      :clear(knot) => since.push(knot)
      :near(next) => {
        if edit runs.last() is some(run) and not are_apart(run[run.size - 1], since, next) {
          run.push(next)
        } else {
          gaps.push(since)
          runs.push([next])
        }

        since.clear()
      }
    }
  }

  gaps.push(since)
  var found = List<Root>()
  for i, run in runs {
    (before, after) = (gaps[i].last()?.value, gaps[i + 1].first()?.value)
    if before is some(left) and after is some(right) and (left < 0.0) == (right < 0.0) {
      // This gap leads toward zero, and to another run unless it's the first or the last.
      lower = if left.abs() < right.abs() { i } else { i + 1 }
      if 0 < lower < runs.size and is_only_passed(left, run, right, gaps[lower]) { continue }
    }

    found.push(root_of(before, run, after))
  }

  found
}

// A series ripples by up to a quarter of its error, so it may leave that error more than once. That
// doesn't make a second root.
const ripple = 0.25

fn are_apart(first: Stretch, between: [Knot], second: Stretch) -> Bool {
  // Rounding x could put the few floats at a break on either piece.
  nearby = if are_a_few_floats_apart(first.high, second.low) {
    max(first.error, second.error)
  } else {
    0.0
  }

  first.high < second.low
    and between.any(knot => knot.value.abs() > (1.0 + ripple) * max(knot.error, nearby))
}

// That's as far as a piece's samples stay from its ends.
fn are_a_few_floats_apart(low: F64, high: F64) -> Bool {
  high <= low or high - low <= 4.0 * Interval { low, high }.grain()
}

// On its way from a root, a function may leave one piece's error and be back within the next one's,
// if that's larger. That's no second root, so long as it heads steadily away from zero, over the
// `gap` from the root and on through the run. Any sign of turning back could be a root.
fn is_only_passed(before: F64, run: [Stretch], after: F64, gap: [Knot]) -> Bool {
  direction = if before < after { 1.0 } else { -1.0 }
  values = [before] + run.flat_map(stretch => [stretch.first, stretch.last]) + [after]

  // The series on each side of a break don't quite meet.
  slack = ripple * largest_size(values[1..values.size - 1])
  for i in 1..values.size {
    if direction * (values[i] - values[i - 1]) < -slack { return false }
  }

  before != after
    and run.all(stretch => stretch.heads(direction))
    and heads_steadily(gap, direction)
}

// A series often bends back in its last few floats, where it has no samples.
fn Stretch.heads(self, direction: F64) -> Bool {
  is_a_bend = @starts_at_knot and @ends_at_knot and are_a_few_floats_apart(@low, @high)
  not @is_in_doubt and (direction * (@last - @first) >= 0.0 or is_a_bend)
}

fn heads_steadily(knots: [Knot], direction: F64) -> Bool {
  for i in 1..knots.size {
    (from, to) = (knots[i - 1], knots[i])
    if direction * (to.value - from.value) < -(from.error + to.error) { return false }
  }

  // A flat gap doesn't show which of its ends has the root.
  knots.size == 1 or direction * (knots[knots.size - 1].value - knots[0].value) > 0.0
}

// `before` and `after` are the clear values on each side, which may be in other pieces.
fn root_of(before: F64?, run: [Stretch], after: F64?) -> Root {
  (low, high) = (run[0].low, run[run.size - 1].high)
  var knots = List<F64>()
  for stretch in run {
    if stretch.starts_at_knot { knots.push(stretch.low) }
    if stretch.ends_at_knot { knots.push(stretch.high) }
  }

  // A double root is at its turning point, which is known far more exactly than the range's middle.
  knots.dedup()
  x = if knots.size == 1 { knots[0] } else { nearest_to(low + (high - low) / 2.0, run) }
  changes_sign = before is some(left) and after is some(right) and (left < 0.0) != (right < 0.0)
  Root { x, low, high, changes_sign }
}

// Returns the place in the run that's nearest to x, which may be between two of its stretches.
fn nearest_to(x: F64, run: [Stretch]) -> F64 {
  places = run.map(stretch => x.clamp(stretch.low, stretch.high))
  places.min_by(place => (place - x).abs()) else panic("a run has stretches")
}
