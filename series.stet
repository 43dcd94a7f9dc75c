// A sum of Chebyshev polynomials in t, which runs from -1 to 1.

import ./transform { Degree }

// Coefficient k multiplies T_k(t), which is cos(k * acos(t)).
internal data Series { coefficients: List<F64> } where coefficients.size >= 1

// Returns the polynomial that has these values at the Chebyshev points.
internal fn Series.through(values: [F64]) -> Series {
  claim result.size() == values.size

  Series { coefficients: transform.to_coefficients(values) }
}

internal fn Series.size(self) -> Size { @coefficients.size }

// Evaluates the series by Clenshaw's recurrence.
internal fn Series.at(self, t: F64) -> F64 {
  claim if @size() == 1 and result.is_finite() { result == @coefficients[0] }
  claim if @size() == 2 and result.is_finite() { result == @coefficients[0] + t * @coefficients[1] }

  var next = 0.0, after_next = 0.0
  for k in reverse 1..@size() {
    invariant if k == @size() { identical(next, 0.0) and identical(after_next, 0.0) }
    invariant if k == @size() - 1 {
      identical(after_next, 0.0) and (next.is_nan() or next == @coefficients[k])
    }

    (next, after_next) = (@coefficients[k] - after_next + 2.0 * t * next, next)
  }

  @coefficients[0] - after_next + t * next
}

// The recurrence's sums can be larger than its result, by about the number of terms. If they
// overflow, they're done again this many times smaller, which is a power of two.
const headroom = 4_294_967_296.0

// Does the same as `at`, even if the values are near the largest F64.
internal fn Series.at_any_size(self, t: F64) -> F64 {
  value = @at(t)
  if value.is_finite() or @size() <= 2 { value } else { @scaled(1.0 / headroom).at(t) * headroom }
}

// Does the same as `at` for many places, side by side.
internal simd fn Series.at_each(self, ts: [F64]) -> List<F64> {
  var next = List.filled(ts.size, 0.0), after_next = List.filled(ts.size, 0.0)
  for k in reverse 1..@size() {
    coefficient = @coefficients[k]
    for j, t in ts {
      after_next[j] = coefficient - after_next[j] + 2.0 * t * next[j]
    }

    swap(edit next, edit after_next)
  }

  List.filled_by(ts.size, j => @coefficients[0] - after_next[j] + ts[j] * next[j])
}

internal fn Series.at_each_of_any_size(self, ts: [F64]) -> List<F64> {
  values = @at_each(ts)
  if values.all(value => value.is_finite()) { values } else { ts.map(t => @at_any_size(t)) }
}

internal fn Series.on_grid(self, degree: Degree) -> List<F64> {
  transform.to_values(@coefficients, degree)
}

// Returns a size that no value exceeds, since no T_k exceeds 1.
internal fn Series.bound(self) -> F64 { sum_of_sizes(@coefficients) }

// Splits the series into its first `size` terms, and the rest.
internal fn Series.cut(self, size: Size) -> (Series, Series) {
  require 1 <= size <= @size()

  rest = List.filled(size, 0.0) + @coefficients[size..]
  (Series { coefficients: @coefficients[..size] }, Series { coefficients: rest })
}

// Returns the last of so many equal `parts` of the terms, and at least one term.
internal fn Series.tail(self, parts: Size) -> Series { @cut(@size() - max(@size() / parts, 1)).1 }

// Returns how many terms are left without the last ones that are no larger than `level`.
internal fn Series.size_above(self, level: F64) -> Size {
  claim 1 <= result <= @size()

  (@coefficients.find_last_where(c => not c.abs() <= level) else 0) + 1
}

// Returns about the largest size of its values. For a wave, that's well below `bound`.
internal fn Series.peak(self) -> F64 { largest_size(@on_grid(transform.degree_for(2 * @size()))) }

internal fn Series.plus(self, other: Series) -> Series {
  var sum = @coefficients
  sum.grow_to(other.size(), 0.0)
  for k, coefficient in other.coefficients { sum[k] += coefficient }
  Series { coefficients: sum }
}

internal fn Series.scaled(self, factor: F64) -> Series {
  Series { coefficients: @coefficients.map(coefficient => coefficient * factor) }
}

internal fn Series.times(self, other: Series) -> Series {
  size = @size() + other.size() - 1
  degree = transform.degree_for(size)
  var values = @on_grid(degree)
  for j, value in other.on_grid(degree) { values[j] *= value }
  Series.through(values).cut(size).0
}

// Returns the same polynomial from `low` to `high`, stretched to run from -1 to 1.
internal fn Series.restricted(self, low: F64, high: F64) -> Series {
  ts = transform.points(transform.degree_for(@size()))
    .map(t => low + (1.0 + t) / 2.0 * (high - low))
  Series.through(@at_each_of_any_size(ts)).cut(@size()).0
}

internal fn Series.derivative(self) -> Series {
  var slopes = List.filled(@size() + 1, 0.0)
  for k in reverse 1..@size() {
    slopes[k - 1] = slopes[k + 1] + 2.0 * F64(k) * @coefficients[k]
  }

  slopes[0] /= 2.0
  Series { coefficients: slopes[..max(@size() - 1, 1)] }
}

// Returns the antiderivative that's 0 at -1.
internal fn Series.antiderivative(self) -> Series {
  padded = @coefficients + [0.0, 0.0]
  var areas = List.filled(@size() + 1, 0.0)
  for k in reverse 1..areas.size {
    below = if k == 1 { padded[0] } else { padded[k - 1] / 2.0 }
    areas[k] = (below - padded[k + 1] / 2.0) / F64(k)

    // T_k(-1) is 1 or -1, and the constant term has to cancel it.
    areas[0] += if k % 2 == 1 { areas[k] } else { -areas[k] }
  }

  Series { coefficients: areas }
}

// Returns the average value. That of T_k is 1 / (1 - k^2), or 0 if k is odd.
internal fn Series.mean(self) -> F64 {
  var total = 0.0
  for k in reverse 0..@size() {
    if k % 2 == 0 { total += @coefficients[k] / (1.0 - F64(k) * F64(k)) }
  }

  total
}

internal fn sum_of_sizes(xs: [F64]) -> F64 {
  claim not result < 0.0

  var total = 0.0
  for x in xs { total += x.abs() }
  total
}

internal fn largest_size(xs: [F64]) -> F64 {
  var largest = 0.0
  for x in xs { largest = max(largest, x.abs()) }
  largest
}

// Returns the least of `xs` and the greatest.
internal fn range_of(xs: [F64]) -> (F64, F64) {
  require not xs.is_empty()

  var least = xs[0], greatest = xs[0]
  for x in xs { (least, greatest) = (min(least, x), max(greatest, x)) }
  (least, greatest)
}
