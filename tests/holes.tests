// A single place where the function isn't defined never makes a capture fail.

import smooth { capture }
import ./helpers { expect_close, scattered }

type Digits = Int where 1 <= it <= 14

fn entropy(distance: F64) -> F64 { distance * distance.abs().ln() }

test "a hole is passed over when a corner was found a few floats from it" {
  hole = each(0.41583956438501435, 0.9311112241273732)
  f = capture(0.0, 1.0, x => entropy(x - hole))
  expect f.at(0.1).value().is_near(entropy(0.1 - hole), 1e-13)
}

test "a hole at any float near a break or an end is passed over" (seed: u16) {
  set_time_limit(120s)
  cut = 0.1 + 0.8 * scattered(seed)
  for floats in 0..=24 {
    hole = F64.from_ordered_bits(cut.ordered_bits() - 12 + u64(floats))
    for (low, high) in [(0.0, 1.0), (cut, 1.0), (0.0, cut)] {
      f = capture(low, high, x => if x == hole { F64.nan() } else { x.exp() }, breaks: [cut])
      expect_close(f, x => x.exp(), 1e-13)
    }
  }
}

test "a hole is passed over between two breaks that are a few floats apart" {
  (cut, floats) = (0.7, each(1..=8))
  hole = F64.from_ordered_bits(cut.ordered_bits() + u64(each(0..=floats)))
  breaks = [cut, F64.from_ordered_bits(cut.ordered_bits() + u64(floats))]
  f = capture(0.0, 1.0, x => if x == hole { F64.nan() } else { x.exp() }, breaks: breaks)
  expect_close(f, x => x.exp(), 1e-13)
}

test "a stretch that a sample lands in is refused, even if it's short" (digits: Digits, seed: u16) {
  set_time_limit(120s)
  (cut, width) = (0.1 + 0.8 * scattered(seed), (0.1).powi(digits))
  for (low, high) in [(cut, cut + width), (cut - width, cut)] {
    expect capture(0.0, 1.0, x => if low < x < high { F64.nan() } else { x }, breaks: [
      cut,
    ]) fails :not_finite(_)
  }
}
