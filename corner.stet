// Finds a jump or a sharp corner, by zooming in on it.
//
// The zoom keeps nine evenly spaced samples, and moves to the five in a row that have the largest
// fourth difference. Each time the spacing is halved, a smooth function's difference shrinks 16
// times. At a jump in the function or in one of its first three derivatives, it shrinks 1, 2, 4 or
// 8 times.

import ./budget { call }
import ./interval { Interval }
import ./sample { Sample, first_hole }
import ./sampler { Sampler }
import ./series { largest_size }
import ./transform { interleave }

internal type Corner = inside(F64) | at_low_end | at_high_end

// The function is smooth if its difference shrinks this much, so many times in a row.
const smooth_shrink = 12.0
const smooth_zooms = 3

// A zoom that's still at an end of the piece after so many steps has found that end.
const end_zooms = 4

// Looks for a corner in `piece`, starting from `suspect`. Returns none if the function is smooth
// there, or the budget runs out.
internal fn find<E>(
  piece: Interval,
  suspect: Interval,
  edit sampler: Sampler,
  f: fn(F64) -> Sample fails E,
) -> Corner? fails E {
  claim call.calls.size <= old sampler.budget.left - sampler.budget.left

  places = List.filled_by(9, j => piece.off_the_ends(suspect.from_unit(F64(j - 4) / 4.0)))
  var samples = try sampler.sample(places, f)
  rounding = F64.epsilon() * largest_size(samples.map(sample => sample.value))
  var previous = 0.0, zooms = 0, smooth_run = 0
  loop {
    invariant call.calls.size <= old sampler.budget.left - sampler.budget.left

    if first_hole(samples) is some(x) { return :inside(x) }
    xs = samples.map(sample => sample.x)
    (first, difference) = roughest(samples.map(sample => sample.value))
    smooth_run = if previous > smooth_shrink * difference { smooth_run + 1 } else { 0 }
    if smooth_run == smooth_zooms { return none }

    if zooms >= end_zooms {
      if xs[first] == piece.off_the_ends(piece.low) { return :at_low_end }
      if xs[first + 4] == piece.off_the_ends(piece.high) { return :at_high_end }
    }

    if difference <= rounding and zooms < smooth_zooms { return none }
    if difference <= rounding or is_close_enough(piece, xs[first + 2], (xs[8] - xs[0]) / 8.0) {
      return :inside(roundest(xs[first], xs[first + 4]))
    }

    middles = List.filled_by(4, j => xs[first + j] + (xs[first + j + 1] - xs[first + j]) / 2.0)
    samples = interleave(samples[first..first + 5], try sampler.sample(middles, f))
    previous = difference
    zooms += 1
  }
}

// Returns where the five values with the largest fourth difference start, and a sixteenth of that
// difference, which can't overflow.
fn roughest(values: [F64]) -> (Int, F64) {
  var best = (0, 0.0)
  for first in 0..values.size - 4 {
    var difference = 0.0
    for j, weight in [1.0, -4.0, 6.0, -4.0, 1.0] { difference += weight / 16.0 * values[first + j] }
    if difference.abs() > best.1 { best = (first, difference.abs()) }
  }

  best
}

// The pieces on both sides of x will stay a few floats clear of it, so a jump needn't be placed
// more finely than that.
fn is_close_enough(piece: Interval, x: F64, spacing: F64) -> Bool {
  if not (piece.low < x < piece.high) { return true }
  spacing <= min(
    Interval { low: piece.low, high: x }.grain(),
    Interval { low: x, high: piece.high }.grain(),
  )
}

// Returns a number from `low` to `high` that has few digits, as the corners in a formula do.
fn roundest(low: F64, high: F64) -> F64 {
  if low <= 0.0 <= high { return 0.0 }
  middle = low + (high - low) / 2.0
  for places in 0..=15 {
    if low <= middle.round_to(places) <= high { return middle.round_to(places) }
  }

  middle
}
