// Turns the stretches where a function is near zero into roots, so that each is reported once.

import ./series { largest_size }

// The function can't be told from zero anywhere from `low` to `high`, and `x` is the likeliest
// place for a root. That range is tiny where it crosses zero, wider where it only touches, and as
// wide as it takes where the function is zero or fades away.
//
// If `changes_sign` is true, it's clearly positive on one side and negative on the other. Otherwise
// it may only come within its error of zero.
pub data Root { x: F64, low: F64, high: F64, changes_sign: Bool }

// A part of one rise or fall that's within `band` of zero. Either end may be right at a knot, which
// is a turning point or the end of a piece. Around a jump that's in doubt, `band` is given as 0, or
// it would join the stretch to every root nearby.
internal data Stretch { low: F64, high: F64, band: F64, starts_at_knot: Bool, ends_at_knot: Bool }

// From left to right, a function is near zero for a stretch, or has a knot whose value is clear of
// it.
internal type Stage = near(Stretch) | clear(F64)

// The stages have to be in order. Stretches that can't be told apart make one root.
internal fn roots_of(stages: [Stage]) -> List<Root> {
  var found = List<Root>(), run = List<Stretch>()

  // These are the last clear value before the run, and all those since its last stretch.
  var before: F64? = none, since = List<F64>()
  for stage in stages {
    match stage {
      :clear(value) => since.push(value)
      :near(next) => {
        if run.last() is some(last) and are_apart(last, since, next) {
          found.push(root_of(before, run, since.first()))
          run.clear()
        }

        if run.is_empty() { before = since.last() }
        run.push(next)
        since.clear()
      }
    }
  }

  if not run.is_empty() { found.push(root_of(before, run, since.first())) }
  found
}

// On its way from one zero, a function may leave one piece's error and be back within the next
// one's, if that's larger. And a series ripples by up to a quarter of its error, so it may leave
// its own more than once. Neither makes a second root.
fn are_apart(first: Stretch, between: [F64], second: Stretch) -> Bool {
  first.high < second.low and largest_size(between) > 1.25 * max(first.band, second.band)
}

// `before` and `after` are the clear values on each side, which may be in other pieces.
fn root_of(before: F64?, run: [Stretch], after: F64?) -> Root {
  (low, high) = (run[0].low, run[run.size - 1].high)
  var knots = List<F64>()
  for stretch in run {
    if stretch.starts_at_knot { knots.push(stretch.low) }
    if stretch.ends_at_knot { knots.push(stretch.high) }
  }

  // A double root is at its turning point, which is known far more exactly than the range's middle.
  knots.dedup()
  x = if knots.size == 1 { knots[0] } else { nearest_to(low + (high - low) / 2.0, run) }
  changes_sign = before is some(left) and after is some(right) and (left < 0.0) != (right < 0.0)
  Root { x, low, high, changes_sign }
}

// Returns the place in the run that's nearest to x, which may be between two of its stretches.
fn nearest_to(x: F64, run: [Stretch]) -> F64 {
  places = run.map(stretch => x.clamp(stretch.low, stretch.high))
  places.min_by(place => (place - x).abs()) else panic("a run has stretches")
}
