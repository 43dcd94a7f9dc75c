import math
import ./unseen { at_a_cusp }

type Doublings = Int where 0 <= it <= 4

// Turns a drawn number into one from 0 to 1, and spreads out the small ones.
fn spread(seed: u16) -> F64 { ((F64(seed) + 1.0) * 0.6180339887498949).floor_mod(1.0) }

test "the ratios cover the finer grids too" {
  set_time_limit(120s)
  expect least_cover([each(64, 128, 256)], each(1.0, 1.0 / 3.0), steps_per_cell: 16) >= spare
}

test "the ratios cover the places between the steps, and every gentler power" (
  doublings: Doublings,
  seed: u16,
) {
  degree = 16 << doublings
  for cell in [0, 1, 2, Int(seed) % degree, degree - 1] {
    for power in [1.0 / 3.0, 0.35, 0.5, 0.75, 0.99, 1.0] {
      expect cover(degree, cell, spread(seed), power) >= 1.05
    }
  }
}

test "no two sides hide a cusp better than those that were worked out, and some do as well" {
  (cell, share) = each((0, 0.04), (1, 0.33), (2, 0.52), (15, 0.9))
  ts = transform.points(16)
  zero = ts[cell] + share * (ts[cell + 1] - ts[cell])
  covers = List.filled_by(2000, i => {
    angle = math.pi * F64(i) / 2000.0
    series = Series.through(
      ts.map(t => (t - zero).cbrt() * if t < zero { angle.cos() } else { angle.sin() })
    )
    at_a_cusp(series) / series.at(zero).abs()
  })

  worked_out = cover(16, cell, share, 1.0 / 3.0)
  expect covers.all(tried => tried >= 0.999 * worked_out)
  expect covers.any(tried => tried <= 1.02 * worked_out)
}
