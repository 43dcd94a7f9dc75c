type Exponent = Int where -1000 <= it <= 1000

fn between(from: (F64, F64), to: (F64, F64)) -> Ruler {
  Ruler { from: Interval { low: from.0, high: from.1 }, to: Interval { low: to.0, high: to.1 } }
}

test "a place lands on the nearest float" {
  ruler = between((0.0, 100.0), (32.0, 212.0))
  expect ruler.landing(37.0)
    == Landing { below: 98.6, nearest: 98.6, above: (98.6).nextafter(99.0) }
  expect ruler.landing(50.0) == right_on(122.0)
  expect ruler.to_unit(Interval { low: 0.0, high: 80.0 }, 122.0) == 0.25
}

test "a place near zero keeps its digits, even in the middle of the interval" {
  expect between((-1.0, 3.0), (-4.0, 12.0)).landing(1e-60) == right_on(4e-60)
  expect between((-1.0, 1.0), (1.0, 3.0)).landing(-1e-60).below == (2.0).nextafter(1.0)
}

test "the ends land on the ends, at any size" {
  sizes = [
    (0.1, 0.7),
    (0.0, 5e-324),
    (-3e-320, 1e-310),
    (1e292, F64.max_value()),
    (-8e307, 9e307),
    (-1e-300, 1e300),
  ]
  (from, to) = (each(sizes), each(sizes))
  expect between(from, to).landing(from.0) == right_on(to.0)
  expect between(from, to).landing(from.1) == right_on(to.1)
}

test "landings agree with whole numbers" (
  before: u16,
  after: u16,
  floats: u32,
  exponent: Exponent,
) {
  // From here up, the floats are the whole numbers.
  start = (1.0).ldexp(52)
  (old_width, new_width) = (Int(before) + Int(after) + 1, Int(floats) + 1)
  ruler = between((0.0, F64(old_width).ldexp(exponent)), (start, start + F64(new_width)))
  found = ruler.landing(F64(before).ldexp(exponent))
  expect found.below == start + F64(Int(before) * new_width / old_width)
  expect found.above == start + F64((Int(before) * new_width).ceil_div(old_width))
  miss = (found.nearest - start) * F64(old_width) - F64(Int(before) * new_width)
  expect 2.0 * miss.abs() <= F64(old_width)
}
