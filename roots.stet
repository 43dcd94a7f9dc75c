// Turns the stretches where a function is near zero into roots, so that each is reported once.

// The function can't be told from zero anywhere from `low` to `high`, and `x` is the likeliest
// place for a root. That range is tiny where it crosses zero, wider where it only touches, and as
// wide as it takes where the function is zero or fades away.
//
// If `changes_sign` is true, it's clearly positive on one side and negative on the other. Otherwise
// it may only come within its error of zero.
pub data Root { x: F64, low: F64, high: F64, changes_sign: Bool }

// A part of one rise or fall. `before` and `after` are the function's signs just outside it.
// They're 0 where the stretch runs right up to a knot, which is a turning point or the end of a
// piece.
internal data Stretch { low: F64, high: F64, before: Int, after: Int }

// The stretches have to be in order. Those that meet make one root.
internal fn roots_of(stretches: [Stretch]) -> List<Root> {
  var found = List<Root>(), first = 0
  for i, stretch in stretches {
    if stretches.get(i + 1) is some(next) and next.low <= stretch.high { continue }
    found.push(root_of(stretches[first..i + 1]))
    first = i + 1
  }

  found
}

fn root_of(run: [Stretch]) -> Root {
  (first, last) = (run[0], run[run.size - 1])
  var knots = List<F64>()
  for stretch in run {
    if stretch.before == 0 { knots.push(stretch.low) }
    if stretch.after == 0 { knots.push(stretch.high) }
  }

  // A double root is at its turning point, which is known far more exactly than the range's middle.
  knots.dedup()
  x = if knots.size == 1 { knots[0] } else { first.low + (last.high - first.low) / 2.0 }
  Root { x, low: first.low, high: last.high, changes_sign: first.before * last.after == -1 }
}
