type Terms = List<i8> where 1 <= it.size <= 40

fn series_of(terms: Terms) -> Series { Series { coefficients: terms.map(n => F64(n) / 128.0) } }

const places = [-1.0, -0.83, -0.2, 0.0, 0.41, 0.999, 1.0]

test "a series is its sum of cosines, and stays within its bound" (terms: Terms) {
  series = series_of(terms)
  for t in places {
    var total = 0.0
    for k, c in series.coefficients { total += c * (F64(k) * t.acos()).cos() }
    expect series.at(t).is_near(total, 1e-11)
    expect series.at(t).abs() <= series.bound() + 1e-12
  }
}

test "many places give what each gives alone" (terms: Terms) {
  series = series_of(terms)
  expect series.at_each(places) == places.map(t => series.at(t))
}

test "a cut loses nothing" (terms: Terms) {
  series = series_of(terms)
  (head, tail) = series.cut((terms.size + 1) / 2)
  for t in places {
    expect (head.at(t) + tail.at(t)).is_near(series.at(t), 1e-11)
  }
}

test "only small terms at the end are left out" {
  series = Series { coefficients: [1.0, 0.0, -0.5, 0.01, 0.0] }
  expect series.size_above(0.0) == 4
  expect series.size_above(0.1) == 3
  expect series.size_above(9.0) == 1
}

test "arithmetic on series is arithmetic on their values" (first: Terms, second: Terms) {
  (a, b) = (series_of(first), series_of(second))
  for t in places {
    expect a.plus(b).at(t).is_near(a.at(t) + b.at(t), 1e-11)
    expect a.times(b).at(t).is_near(a.at(t) * b.at(t), 1e-10)
    expect a.restricted(-0.25, 0.75).at(t).is_near(a.at(0.25 + t / 2.0), 1e-11)
  }
}

expect Series { coefficients: [0.0, 0.0, 0.0, 1.0] }.derivative().coefficients == [3.0, 0.0, 6.0]

test "the antiderivative starts at 0, ends at twice the mean, and is undone by the derivative" (
  terms: Terms,
) {
  series = series_of(terms)
  areas = series.antiderivative()
  expect areas.at(-1.0).is_near(0.0, 1e-13) and areas.at(1.0).is_near(2.0 * series.mean(), 1e-13)
  for t in places { expect areas.derivative().at(t).is_near(series.at(t), 1e-11) }
}
