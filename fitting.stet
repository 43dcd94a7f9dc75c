// Turns a draft into a piece. That takes four decisions, which come in this order below: what's
// negligible, what may be hidden between the samples, whether the piece is resolved, and its error.

part of draft

// Rounding excuses coefficients up to this relative size. Without a limit it would excuse a jump
// or a pole too, once the piece around it was narrow enough.
const rounding_ceiling = 1e-6

// A function that's computed with less than full precision has coefficients that level off. That
// counts as dying away if it's below this relative size, on a grid that's fine enough to tell.
const plateau_ceiling = 1e-10
const plateau_degree = 128

// The coefficients beyond the grid are unseen, so the error is put at a multiple of what's seen.
const safety = 8.0

// Last coefficients below this relative size are only taken to hide a plain corner. It's the
// default tolerance, at which allowing for a cusp would spoil the estimates of smooth functions.
const cusp_floor = 1e-14

// More samples are taken if a corner could be hiding that's this many times what's negligible, so
// that the estimate stays near the tolerance.
const corner_ceiling = 20.0

// However often noise is sampled, it leaves room for a corner of up to this many times its last
// coefficients. This is above a plain corner's ratio, so the default tolerance never samples more.
const corner_in_noise = 50.0

// A steep zero is fenced off until the cells at the ends of its grid are fewer floats wide than
// this. Then what the function does within a few floats matters, and it can pass for rounding.
const narrow_floats = 1e4

// A piece that overflows is only unresolved, as a pole is, if it's this many times the function's
// overall size. Otherwise the function itself is too large.
const pole_ratio = 1000.0

// Returns the piece that the samples give. What's negligible depends on the piece's own size, or on
// `overall_size` if that's larger.
internal fn Draft.fit(self, tolerance: Tolerance, overall_size: F64) -> Piece fails Problem {
  claim if succeeds { identical(result.interval, @interval) }
  claim if succeeds and result.is_resolved {
    @degree() >= 16 and @dies_away(tolerance, overall_size) and not @has_skipped_landmarks
  }

  yardstick = @yardstick(tolerance, overall_size)
  trial = @trial(yardstick)
  hidden = @hidden(trial, yardstick)
  is_resolved = @is_resolved(trial, yardstick, hidden)
  error = @error(trial, yardstick, hidden)
  fitted = if is_resolved { trial.kept } else { trial.whole }
  Piece.checked(@interval, fitted, error, is_resolved) catch problem {
    if yardstick.own_size / pole_ratio < overall_size { fail problem }
    Piece.blank(@interval)
  }
}

// Says that the last quarter of the coefficients is negligible, by one of the rules in NOTES.md.
spec fn Draft.dies_away(self, tolerance: Tolerance, overall_size: F64) -> Bool {
  whole = Series.through(@values())
  left = largest_size(whole.tail(4).on_grid(whole.size() - 1))
  size = @size_beside(overall_size)
  rounding = @rounding() + largest_size(@on_grid.map(sample => sample.error))
  left <= tolerance * size
    or left <= F64.smallest_normal()
    or (left <= rounding and left <= 1e-6 * size)
    or (@degree() >= 128 and left <= 1e-10 * size)
}

spec fn Draft.size_beside(self, overall_size: F64) -> F64 {
  max(
    max(largest_size(@values()), overall_size),
    largest_size(@on_grid.map(sample => sample.scale)),
  )
}

// What a draft's series is measured against.
data Yardstick {
  tolerance: Tolerance,
  // The largest value on the grid, and the size that the tolerance is relative to.
  own_size: F64,
  size: F64,
  // How far off a sample may be by rounding, and because it comes from a series that is.
  rounding: F64,
  inherited: F64,
}

fn Draft.yardstick(self, tolerance: Tolerance, overall_size: F64) -> Yardstick {
  own_size = @own_size()
  Yardstick {
    tolerance,
    own_size,
    size: max(max(own_size, overall_size), largest_size(@on_grid.map(sample => sample.scale))),
    rounding: @rounding(),
    inherited: largest_size(@on_grid.map(sample => sample.error)),
  }
}

// An amount is negligible if it's within the tolerance, or the samples are no better than that.
fn Yardstick.negligible(self) -> F64 {
  excused = min(@rounding + @inherited, rounding_ceiling * @size)
  max(max(@tolerance * @size, excused), F64.smallest_normal())
}

// The series through a draft's grid, and what it shows.
data Trial {
  whole: Series,
  // The most that the last quarter of its coefficients adds up to, and whether that's just noise.
  residual: F64,
  is_noise: Bool,
  // A resolved piece drops the last terms that are as small as those, or are only rounding.
  kept: Series,
  // How far `kept` is from the samples on the grid, and from the witnesses.
  lost: F64,
  miss: F64,
}

fn Draft.trial(self, yardstick: Yardstick) -> Trial {
  whole = Series.through(@values())
  tail = last_quarter(whole)
  level = max(2.0 * largest_size(tail.coefficients), F64.epsilon() * yardstick.own_size)
  (kept, dropped) = whole.cut(whole.size_above(level))
  Trial {
    residual: largest_size(tail.on_grid(@degree())),
    is_noise: has_leveled_off(whole, yardstick.size),
    lost: largest_size(dropped.on_grid(@degree())),
    miss: largest_size(@misses(kept)),
    whole,
    kept,
  }
}

fn Trial.has_died_away(self, yardstick: Yardstick) -> Bool {
  @residual <= yardstick.negligible() or @is_noise
}

// Says whether the last coefficients are a low, flat floor of noise. A faint corner has nearly
// flat ones too, but what they add up to is a spike, where noise is spread across the piece.
fn has_leveled_off(series: Series, size: F64) -> Bool {
  degree: Degree = series.size() - 1
  if degree < plateau_degree { return false }

  tail = last_quarter(series)
  residual = tail.on_grid(degree)
  peak = largest_size(residual)
  is_flat = sum_of_sizes(series.coefficients[degree / 2..]) <= 3.0 * tail.bound()
  is_spread = sum_of_sizes(residual) / F64(degree) >= peak / 8.0
  peak <= plateau_ceiling * size and is_flat and is_spread
}

// Returns how far the function may be from the series, at a corner or a cusp between two samples.
fn Draft.hidden(self, trial: Trial, yardstick: Yardstick) -> F64 {
  if @is_narrow() and trial.has_died_away(yardstick) {
    return unseen.on_a_narrow_piece(trial.whole, @interval)
  }

  Yardstick { size, rounding, inherited, .. } = yardstick
  is_rough = rounding < trial.residual <= yardstick.negligible() and not trial.is_noise
  if not is_rough { return 0.0 }

  // An inherited error is rough too, and taking that for a cusp would multiply it at each step of a
  // composition.
  if trial.residual > max(cusp_floor * size, rounding + inherited) {
    unseen.at_a_cusp(trial.whole)
  } else {
    unseen.at_a_corner(trial.whole, rounding / 2.0 + inherited / safety)
  }
}

fn Draft.is_narrow(self) -> Bool {
  @on_grid[1].x - @on_grid[0].x < narrow_floats * @interval.grain()
}

fn Draft.is_resolved(self, trial: Trial, yardstick: Yardstick, hidden: F64) -> Bool {
  has_seen_enough = @degree() >= least_degree and not @has_skipped_landmarks
  agrees_with_witnesses = trial.miss <= safety * max(trial.lost, yardstick.negligible())

  // On a narrow piece, the floats could run out before more samples showed a corner any better.
  most_hidden = max(corner_ceiling * yardstick.negligible(), corner_in_noise * trial.residual)
  hides_little = hidden <= most_hidden or @is_narrow()

  has_seen_enough
    and trial.has_died_away(yardstick)
    and agrees_with_witnesses
    and hides_little
    and @is_legible(yardstick)
}

// Samples that are mostly rounding can be equal by accident, which shows nothing.
fn Draft.is_legible(self, yardstick: Yardstick) -> Bool {
  most_jitter = max(yardstick.tolerance, rounding_ceiling) * yardstick.size
  @on_grid.all(sample => sample.jitter <= most_jitter)
}

fn Draft.error(self, trial: Trial, yardstick: Yardstick, hidden: F64) -> F64 {
  // The samples are rounded, those at the ends are a few floats in, and evaluating rounds again.
  own = largest_size([safety * trial.lost, 2.0 * trial.miss, 3.0 * yardstick.rounding, hidden])

  // A witness may be the only sample that comes within its error of a formula's corner.
  own + max(yardstick.inherited, largest_size(@witnesses.map(sample => sample.error)))
}
