// Converts between a polynomial's values at Chebyshev points and its Chebyshev coefficients.

import math { pi }

// The degree of a grid, which has one point more than that.
internal type Degree = Size where it >= 1 and (it & (it - 1)) == 0

// Returns the smallest grid that determines a series with this many coefficients.
internal fn degree_for(coefficients: Size) -> Degree {
  var degree = 1
  while degree + 1 < coefficients { degree *= 2 }
  degree
}

// Returns the Chebyshev points, from -1 to 1. They include all those of half the degree.
internal fn points(degree: Degree) -> List<F64> {
  claim result.size == degree + 1

  // Unlike the usual cosine, the sine makes the points exactly symmetric.
  List.filled_by(degree + 1, j => (pi * F64(2 * j - degree) / F64(2 * degree)).sin())
}

// Merges what's known on a grid with what's known between its points.
internal fn interleave<T: Copy>(on_grid: [T], between: [T]) -> List<T> {
  require on_grid.size == between.size + 1

  List.filled_by(2 * between.size + 1, j => if j % 2 == 0 {
    on_grid[j / 2]
  } else {
    between[j / 2]
  })
}

// Returns the coefficients of the polynomial that has these values at `points(values.size - 1)`.
internal fn to_coefficients(values: [F64]) -> List<F64> {
  degree: Degree = values.size - 1

  // Dividing first keeps the sums from overflowing.
  var coefficients = cosine_sums(values.reversed().map(value => value / F64(2 * degree)))
  for k in 1..degree { coefficients[k] *= 2.0 }
  coefficients
}

// Returns the values of a series at `points(degree)`.
internal fn to_values(coefficients: [F64], degree: Degree) -> List<F64> {
  require coefficients.size <= degree + 1

  var terms = List.filled(degree + 1, 0.0)
  for k, coefficient in coefficients {
    terms[k] = if k == 0 or k == degree { coefficient } else { coefficient / 2.0 }
  }

  cosine_sums(terms).reversed()
}

// For each k in 0..=n, returns the sum of xs[j] * cos(pi * j * k / n), with every term but the
// first and the last counted twice. That's the Fourier transform of xs and its mirror image.
fn cosine_sums(xs: [F64]) -> List<F64> {
  n = xs.size - 1
  var real = List.filled(2 * n, 0.0), imaginary = List.filled(2 * n, 0.0)
  for j, position in bit_reversed(2 * n) { real[position] = xs[min(j, 2 * n - j)] }

  // cos(pi * j / n) is grid[n - j], and the sine is the same wave a quarter turn later.
  grid = points(n)
  var half = 1
  while half <= n {
    for k in 0..half {
      angle = k * (n / half)
      cosine = grid[n - angle]
      sine = if n == 1 { 0.0 } else { grid[n - (n / 2 - angle).abs()] }
      var a = k
      while a < 2 * n {
        b = a + half
        turned_real = cosine * real[b] + sine * imaginary[b]
        turned_imaginary = cosine * imaginary[b] - sine * real[b]
        real[b] = real[a] - turned_real
        imaginary[b] = imaginary[a] - turned_imaginary
        real[a] += turned_real
        imaginary[a] += turned_imaginary
        a += 2 * half
      }
    }

    half *= 2
  }

  real.truncate(n + 1)
  real
}

// Returns each number below `size`, which is a power of two, with its bits in reverse order.
fn bit_reversed(size: Size) -> List<Int> {
  var order = List.filled(size, 0)
  for j in 1..size { order[j] = order[j / 2] / 2 + (j % 2) * (size / 2) }
  order
}
