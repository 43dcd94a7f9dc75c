// The samples of a piece that's still being captured. fitting.stet decides whether they're enough.

part fitting

import ./budget { call }
import ./interval { Interval }
import ./piece { Piece }
import ./problem { Problem }
import ./sample { Sample, first_hole }
import ./sampler { Sampler }
import ./series { Series, largest_size, sum_of_sizes }
import ./transform { Degree }
import ./unseen

// How small the last coefficients have to be, relative to the function's size.
pub type Tolerance = F64 where 0.0 <= it < 1.0

// A coarser grid has too few coefficients to show that they die away.
internal const least_degree = 16

// Two places that are on no grid. They expose a wave that looks like a slower one on the grid.
const probes = [-0.357998918959666, 0.736785641195074]

// A witness that's missed by this many times the residual has seen something that the grid hasn't.
const unseen_ratio = 100.0

internal type Draft {
  internal readonly interval: Interval,
  internal readonly on_grid: List<Sample>,
  // The probes, any landmarks, and what was sampled here before a split. A resolved piece has to
  // agree with them, so a narrow spike that has been seen once isn't lost.
  witnesses: List<Sample>,
  // If the budget couldn't pay for the landmarks, the samples may have missed anything.
  has_skipped_landmarks: Bool = false,
}

// Returns how many calls it takes to start a draft.
internal fn starting_cost(degree: Degree) -> Int { degree + 1 + probes.size }

// Takes a piece's first samples, or returns none if the budget doesn't allow it.
internal fn Draft.start<E>(
  interval: Interval,
  degree: Degree,
  edit sampler: Sampler,
  f: fn(F64) -> Sample fails E,
) -> Draft? fails E {
  claim call.calls.size <= old sampler.budget.left - sampler.budget.left
  claim if succeeds and result is some(draft) {
    identical(draft.interval, interval) and draft.degree() == degree
  }

  claim if succeeds and result is none {
    starting_cost(degree) > old sampler.budget.left and sampler.budget.has_run_out
  }

  claim if succeeds and sampler.mode is :fresh {
    (result is none) == (starting_cost(degree) > old sampler.budget.left)
  }

  claim old sampler.budget.left - starting_cost(degree)
    <= sampler.budget.left
    <= old sampler.budget.left

  Draft.of(interval, degree, try sampler.sample(first_places(interval, degree), f))
}

// Starts a draft on each side of x. That's a single step, since one side is no use alone.
internal fn Draft.split_at<E>(
  self,
  x: F64,
  degree: Degree,
  edit sampler: Sampler,
  f: fn(F64) -> Sample fails E,
) -> (Draft, Draft)? fails E {
  require @interval.surrounds(x)
  claim call.calls.size <= old sampler.budget.left - sampler.budget.left
  claim if succeeds and result is some((first, second)) {
    identical(first.interval, Interval { ..@interval, high: x })
      and identical(second.interval, Interval { ..@interval, low: x })
  }

  claim if succeeds and result is none {
    sampler.budget.left < 2 * starting_cost(degree) and sampler.budget.has_run_out
  }

  (below, above) = (Interval { ..@interval, high: x }, Interval { ..@interval, low: x })
  var samples = try sampler.sample(first_places(below, degree) + first_places(above, degree), f)
  var right = Draft.of(above, degree, samples.split_off(starting_cost(degree)))
  var left = Draft.of(below, degree, samples)
  left.inherit(self)
  right.inherit(self)
  (left, right)
}

fn first_places(interval: Interval, degree: Degree) -> List<F64> {
  places(interval, transform.points(degree) + probes)
}

// The `samples` are from the interval's `first_places`.
fn Draft.of(interval: Interval, degree: Degree, take samples: List<Sample>) -> Draft {
  witnesses = samples.split_off(degree + 1)
  Draft { interval, on_grid: samples, witnesses }
}

// Doubles the degree, by sampling between the points that it has. Returns false if the budget
// doesn't allow it.
internal fn Draft.double<E>(edit self, edit sampler: Sampler, f: fn(F64) -> Sample fails E) -> Bool
    fails E {
  claim call.calls.size <= old sampler.budget.left - sampler.budget.left
  claim identical(@interval, old @interval)
  claim if succeeds and not result {
    sampler.budget.left < (old self).degree() and sampler.budget.has_run_out
  }

  finer = transform.points(2 * @degree())
  new_places = places(@interval, List.filled_by(@degree(), j => finer[2 * j + 1]))
  between = sampler.sample(new_places, f) else return false
  @on_grid = transform.interleave(@on_grid, between)
  true
}

// Keeps the samples that were taken inside this draft while it was part of `parent`.
internal fn Draft.inherit(edit self, parent: Draft) {
  claim identical(@interval, old @interval)

  @has_skipped_landmarks = parent.has_skipped_landmarks
  (first, last) = (@on_grid[0].x, @on_grid[@degree()].x)
  @witnesses.append(parent.on_grid.filter(sample => first <= sample.x <= last))
  @witnesses.append(parent.witnesses.filter(sample => first <= sample.x <= last))
}

// Samples more witnesses. The budget has to allow it.
internal fn Draft.look_at<E>(
  edit self,
  xs: [F64],
  edit sampler: Sampler,
  f: fn(F64) -> Sample fails E,
) fails E {
  claim call.calls.size <= old sampler.budget.left - sampler.budget.left
  claim identical(@interval, old @interval)

  inside = xs.map(x => @interval.off_the_ends(x))
  @witnesses.append(sampler.sample(inside, f) else panic("they were affordable"))
}

internal fn Draft.add_witness(edit self, sample: Sample) {
  claim identical(@interval, old @interval)

  @witnesses.push(sample)
}

// Keeps this draft from being resolved, along with any that are split from it.
internal fn Draft.skip_landmarks(edit self) {
  claim identical(@interval, old @interval)

  @has_skipped_landmarks = true
}

// A piece that's one float wide has no inside, and is sampled at its low end. If that's a hole,
// this takes the value at its high end.
internal fn Draft.step_off_a_hole<E>(edit self, edit sampler: Sampler, f: fn(F64) -> Sample fails E)
    fails E {
  claim call.calls.size <= old sampler.budget.left - sampler.budget.left
  claim identical(@interval, old @interval)

  if first_hole(@on_grid) != @interval.low { return }
  if sampler.sample([@interval.high], f) is some([sample]) {
    @on_grid = List.filled(@on_grid.size, sample)
    @witnesses.clear()
  }
}

fn places(interval: Interval, ts: [F64]) -> List<F64> {
  ts.map(t => interval.off_the_ends(interval.from_unit(t)))
}

internal fn Draft.degree(self) -> Degree { @on_grid.size - 1 }

fn Draft.values(self) -> List<F64> { @on_grid.map(sample => sample.value) }

internal fn Draft.own_size(self) -> F64 { largest_size(@values()) }

// Returns a place where the function isn't finite, if it has sampled one.
internal fn Draft.hole(self) -> F64? { first_hole(@on_grid) else first_hole(@witnesses) }

// Says whether both ends are holes, which means that the trouble is more than a single point. A
// stretch comes to that after a split or two.
internal fn Draft.is_between_holes(self) -> Bool {
  (first, last) = (@on_grid[0], @on_grid[@degree()])
  first.x < last.x and not (first.value.is_finite() or last.value.is_finite())
}

// Returns the values on the grid of `least_degree`, or on its own grid if that's coarser.
internal fn Draft.coarse_values(self) -> List<F64> {
  degree = min(@degree(), least_degree)
  List.filled_by(degree + 1, j => @on_grid[j * (@degree() / degree)].value)
}

// Returns the largest of `xs` once the top eighth is left out, so that a spike doesn't count.
fn nearly_largest(xs: [F64]) -> F64 { xs.sorted()[xs.size * 7 / 8] }

// Returns where a corner is most likely to be. That's the few cells of the grid where the last
// coefficients add up to the most, unless a witness shows something that the grid has missed.
internal fn Draft.roughest_part(self) -> Interval {
  residual = @residual()
  peak = residual.find_max_by(value => value.abs()) else panic("a grid has points")
  misses = @misses(Series.through(@values()))
  if misses.find_max_by(miss => miss.abs()) is some(worst)
      and misses[worst].abs() > unseen_ratio * residual[peak].abs() {
    x = @witnesses[worst].x
    reach = min(@interval.width() / F64(@degree()), min(x - @interval.low, @interval.high - x))
    if x - reach < x + reach { return Interval { low: x - reach, high: x + reach } }
  }

  ts = transform.points(@degree())
  low = @interval.from_unit(ts[max(peak - 4, 0)])
  high = @interval.from_unit(ts[min(peak + 4, @degree())])
  if low < high { Interval { low, high } } else { @interval }
}

// Says whether all that's wrong with the samples is rounding, which more of them won't cure.
internal fn Draft.is_lost_in_rounding(self) -> Bool {
  noise = @rounding() + nearly_largest(@on_grid.map(sample => sample.jitter))
  largest_size(@residual()) <= noise
    and largest_size(@misses(Series.through(@values()))) <= safety * noise
}

// Returns what the last coefficients add up to at each point of the grid.
fn Draft.residual(self) -> List<F64> { last_quarter(Series.through(@values())).on_grid(@degree()) }

// Returns how far a sample may be off because it was rounded, and because its x was.
internal fn Draft.rounding(self) -> F64 {
  ts = transform.points(@degree())

  // Multiplying by epsilon first keeps the slopes from overflowing.
  values = @values().map(value => F64.epsilon() * value)
  slopes = List.filled_by(@degree(), j => (values[j + 1] - values[j]) / (ts[j + 1] - ts[j]))
  stretch = 2.0 * @interval.grain() / @interval.width() / F64.epsilon()
  2.0 * (largest_size(values) + largest_size(slopes) * stretch)
}

// Returns how far the series is from each witness.
fn Draft.misses(self, series: Series) -> List<F64> {
  values = series.at_each(@witnesses.map(sample => @interval.to_unit(sample.x)))
  List.filled_by(values.size, i => values[i] - @witnesses[i].value)
}

fn last_quarter(series: Series) -> Series { series.tail(4) }
