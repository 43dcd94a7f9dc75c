// The function's value at x. The other fields are for a value that's computed from a series.
internal data Sample {
  x: F64,
  value: F64,
  // How far off the value may be, because the series is.
  error: F64 = 0.0,
  // The part of that which is rounding, and so differs from each sample to the next. It's infinite
  // if the value means nothing.
  jitter: F64 = 0.0,
  // The size of the series that gave the value. Next to that, a small value's digits mean little.
  scale: F64 = 0.0,
  // The size of a jump that the series may be within its error of.
  jump: F64 = 0.0,
}

// Above this, fitting a series to the samples may overflow.
const largest_guess = 1e300

// Returns a sample that can't make a call fail, in place of one that comes from a guess.
internal fn Sample.tamed(self) -> Sample {
  if @value.abs() + @error <= largest_guess { return self }
  Sample { x: @x, value: 0.0, jitter: F64.infinity() }
}

// Returns the first place where a sample is infinite or NaN.
internal fn first_hole(samples: [Sample]) -> F64? {
  samples.first_where(sample => not sample.value.is_finite())?.x
}
