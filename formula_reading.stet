// Reads the formula that's given to `map` at a value of the inner function, and one error to each
// side. That shows how the error carries over, and whether a jump or a pole may be near.

import ./budget { Budget, call }
import ./piece { Piece }
import ./sample { Sample }

// `Reading.around` makes three calls, and `Reading.sample` may make one more.
internal const calls_per_sample = 4

// A rise is only a slope if none of its parts has this share of it.
internal const least_jump_share = 1.0 / 1024.0

// One call of the formula. Its input is a value of the inner function, and not a place.
internal data Evaluation { input: F64, output: F64 }

fn Evaluation.matches(self, other: Evaluation, negligible: F64) -> Bool {
  (@output - other.output).abs() <= negligible
    or not (@output.is_finite() or other.output.is_finite())
}

// Calls the formula at each of the `inputs`, or returns none if the budget can't pay for them all.
internal fn evaluate_each<E>(
  inputs: [F64],
  edit budget: Budget,
  outer: fn(F64) -> F64 fails E,
) -> List<Evaluation>? fails E {
  claim call.calls.size <= old budget.left - budget.left

  samples = try budget.spend(inputs, y => Sample { x: y, value: outer(y) })
  samples.map(sample => Evaluation { input: sample.x, output: sample.value })
}

// The formula around the value that the inner function has at the place x.
internal data Reading { x: F64, below: Evaluation, middle: Evaluation, above: Evaluation }

internal fn Reading.around<E>(x: F64, y: F64, error: F64, outer: fn(F64) -> F64 fails E) -> Reading
    fails E {
  Reading {
    x,
    below: Evaluation { input: y - error, output: outer(y - error) },
    middle: Evaluation { input: y, output: outer(y) },
    above: Evaluation { input: y + error, output: outer(y + error) },
  }
}

internal fn Reading.error(self) -> F64 { @above.input - @middle.input }

// One side may be beyond a jump or outside the domain. This is NaN if the middle is, or both are.
internal fn Reading.gentler_rise(self) -> F64 {
  (@middle.output - @below.output).abs().min_ignoring_nan((@above.output - @middle.output).abs())
}

// Returns the evaluation that the sample takes its value from.
internal fn Reading.foothold(self) -> Evaluation {
  if @middle.output.is_finite() {
    @middle
  } else if @above.output.is_finite() {
    @above
  } else {
    @below
  }
}

// Says whether both sides rise alike. Then the sample's own error covers whatever is in them.
internal fn Reading.is_even(self) -> Bool {
  (first, second) = (@middle.output - @below.output, @above.output - @middle.output)
  (second - first).abs() <= min(first.abs(), second.abs()) / 8.0
}

// Says whether two readings show the same, as most do that crowd around a corner.
internal fn Reading.repeats(self, other: Reading, negligible: F64) -> Bool {
  pairs = [(@below, other.below), (@middle, other.middle), (@above, other.above)]
  (@middle.input - other.middle.input).abs() <= @error() / 16.0
    and pairs.all(((a, b)) => a.matches(b, negligible))
}

// Returns the sample that this reading gives, with how far off it may be because `source` is.
internal fn Reading.sample<E>(self, source: Piece, outer: fn(F64) -> F64 fails E) -> Sample
    fails E {
  (x, y, step) = (@x, @middle.input, source.error)
  (below, middle, above) = (@below.output, @middle.output, @above.output)
  (value, error) = if middle.is_finite() {
    (middle, 2.0 * @gentler_rise())
  } else if above.is_finite() {
    // The error may have put y just outside the domain, as with the square root of a square.
    (above, 4.0 * (outer(y + 2.0 * step) - above).abs())
  } else {
    (below, 4.0 * (outer(y - 2.0 * step) - below).abs())
  }

  if step == 0.0 { return Sample { x, value } }

  // At a pole, or where the error is wider than the domain, the true value could be anything.
  if middle.abs() == F64.infinity() or not error.is_finite() {
    return Sample { x, value, jitter: F64.infinity() }
  }

  gentle = Sample { x, value, error, jitter: error * source.share_of_rounding() }

  // Right at its jump, a formula may be undefined, or halfway up as sign(y) is.
  if @is_even() or (below.is_finite() and not middle.is_finite()) {
    return Sample { ..gentle, jump: (value - below).abs() }
  }

  // The steeper side counts too, as far as `outer` carries on beyond it. It does past a corner, as
  // in max(y, 0), and doesn't past a jump. If the error is far above rounding, that's judged over
  // a short way, so that a second jump isn't taken for carrying on.
  share = if source.share_of_rounding() < 1e-6 { least_jump_share } else { 1.0 }
  reach = (1.0 + share) * step
  is_steeper_above = (above - middle).abs() > (below - middle).abs()
  (near, far) = if is_steeper_above { (above, y + reach) } else { (below, y - reach) }
  rise = (near - middle).abs()
  if not (middle.is_finite() and rise.is_finite() and rise > error) { return gentle }
  onward = (outer(far) - near).abs() / share
  Sample {
    ..gentle,
    error: error.max_ignoring_nan(min(rise, 4.0 * onward)),
    jump: if rise > 4.0 * onward { rise } else { 0.0 },
  }
}
