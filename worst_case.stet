// Works out the least that each ratio in unseen.stet can be, and claims that none is less. Nothing
// imports this file, so only a proof pays for it.
//
// Take a function that's a * (c - t)^p to the left of c, and b * (t - c)^p to the right. It's zero
// at c, so its series is off there by the series' own value. That value and every tail are linear
// in a and b, and a straight line adds to neither. So:
// - For a plain corner, where p is 1, any a and b give a multiple of |t - c| and a straight line.
//   That leaves one case for each c.
// - For a cusp, the a and b that put the series off by 1 lie along a line. A tail's limit is convex
//   along it, so its least value can be found, and that covers every a and b.
//
// What's left is c, which is stepped across the grid, and p. The tests try other places, and find
// that no p is worse than a cube root's.

import ./series { Series }
import ./transform { Degree }
import ./unseen { Tail, at_a_corner }

// Each limit has to be this many times the error, which leaves room for the places between steps.
const spare = 1.1

// `Draft.fit` claims that no coarser grid is resolved. The tests cover the finer ones.
const coarse_degrees = [16, 32]

// A corner only cancels out at a few places in a cell, so it needs the smaller steps.
const corner_cover = least_cover(coarse_degrees, 1.0, steps_per_cell: 100)
const cusp_cover = least_cover(coarse_degrees, 1.0 / 3.0, steps_per_cell: 16)

pub proof fn ratios_are_large_enough() { claim corner_cover >= spare and cusp_cover >= spare }

// Returns the least that `cover` is at any step. The grid is symmetric, so half of it will do.
fn least_cover(degrees: [Int], power: F64, steps_per_cell: Int) -> F64 {
  var least = F64.infinity()
  for degree in degrees {
    for step in 0..degree / 2 * steps_per_cell {
      // A cusp hides best right beside an end, so each cell's first step is just off its sample.
      share = max(F64(step % steps_per_cell) / F64(steps_per_cell), 1e-6)
      least = min(least, cover(degree, step / steps_per_cell, share, power))
    }
  }

  least
}

// Returns the limit as a multiple of the true error, for a zero that's a `share` of the way across
// a cell of the grid, with whichever two sides make that least.
fn cover(degree: Degree, cell: Int, share: F64, power: F64) -> F64 {
  ts = transform.points(degree)
  zero = ts[cell] + share * (ts[cell + 1] - ts[cell])
  left = Series.through(ts.map(t => max(zero - t, 0.0).pow(power)))
  right = Series.through(ts.map(t => max(t - zero, 0.0).pow(power)))
  if power == 1.0 {
    vee = left.plus(right)
    return at_a_corner(vee, 0.0) / vee.at(zero).abs()
  }

  // Adding any amount of `exact` to `off_by_one` leaves it off by 1.
  (a, b) = (left.at(zero), right.at(zero))
  off_by_one = left.scaled(a).plus(right.scaled(b)).scaled(1.0 / (a * a + b * b))
  exact = left.scaled(b).plus(right.scaled(-a))
  Tail.all.map(tail => least_limit(tail, tail.values_in(off_by_one), tail.values_in(exact))).min()
    else panic("there are tails")
}

// Returns the least limit that a tail gives for the values `start + s * direction`, with any s.
fn least_limit(tail: Tail, start: [F64], direction: [F64]) -> F64 {
  // Any further out, the limit is larger than it is at the start.
  reach = 2.0 * tail.cusp_limit(start) / tail.cusp_limit(direction)
  var low = -reach, high = reach
  for _ in 0..halvings {
    middle = (low + high) / 2.0
    nudge = (high - low) / 1000.0
    if limit_at(tail, start, direction, middle - nudge)
        < limit_at(tail, start, direction, middle + nudge) {
      high = middle + nudge
    } else {
      low = middle - nudge
    }
  }

  limit_at(tail, start, direction, low)
}

const halvings = 30

fn limit_at(tail: Tail, start: [F64], direction: [F64], s: F64) -> F64 {
  tail.cusp_limit(List.filled_by(start.size, j => start[j] + s * direction[j]))
}
