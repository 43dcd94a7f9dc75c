// Tells a pole whose values overflow from a stretch where the function isn't defined.

import ./budget { call }
import ./interval { Interval }
import ./sample { Sample, first_hole }
import ./sampler { Sampler }
import ./series { largest_size }

// The function has to be finite again within this share of the interval, on each side.
const reach_share = 1e-6

// It has to be this many times larger within that reach than at twice the reach. Even a simple pole
// is twice as large.
const least_growth = 1.5

// Returns the stretch to give up around x, where the function isn't finite. Returns none if that's
// no pole, or the budget can't pay to find out. `seen` are samples that have already been taken.
internal fn around<E>(
  x: F64,
  seen: [Sample],
  whole: Interval,
  edit sampler: Sampler,
  f: fn(F64) -> Sample fails E,
) -> Interval? fails E {
  claim call.calls.size <= old sampler.budget.left - sampler.budget.left

  reach = reach_share * whole.width()
  (low, high) = (x - reach, x + reach)
  if not low < x < high { return none }
  near = try sampler.sample([low, high].filter(place => whole.surrounds(place)), f)
  far = try sampler.sample([low - reach, high + reach].filter(place => whole.surrounds(place)), f)
  if first_hole(near + far) is not none { return none }

  // A faint pole only stands out from much closer.
  within = near + seen.filter(sample => low < sample.x < high and sample.value.is_finite())
  if size_of(within) > least_growth * size_of(far) { Interval { low, high } } else { none }
}

fn size_of(samples: [Sample]) -> F64 { largest_size(samples.map(sample => sample.value)) }
