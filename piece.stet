import ./interval { Interval, covers, in_order, no_gap }
import ./problem { Problem }
import ./series { Series }

// One Chebyshev series, on one part of a function's interval.
pub type Piece {
  pub readonly interval: Interval,
  internal series: Series,
  // An estimate of how far the series is from the true function, anywhere on the piece.
  pub readonly error: F64,
  // This is false if its coefficients failed to die away, or it comes from a piece whose did.
  pub readonly is_resolved: Bool,
  // This is true if its error covers a jump that may be anywhere on it.
  internal readonly is_in_doubt: Bool = false,
}
  claim @error.is_finite()

internal fn Piece.checked(
  interval: Interval,
  take series: Series,
  error: F64,
  is_resolved: Bool,
) -> Piece fails Problem {
  claim if succeeds {
    identical(result.interval, interval) and result.is_resolved == is_resolved
  }

  claim if succeeds {
    identical(result.series, old series) and result.error == error
  }

  if not (series.bound() + error).is_finite() { fail :overflow }
  Piece { interval, series, error, is_resolved }
}

// Returns an unresolved piece, for where there isn't even a finite guess.
internal fn Piece.blank(interval: Interval) -> Piece {
  Piece {
    interval,
    series: Series { coefficients: [0.0] },
    error: F64.max_value(),
    is_resolved: false,
  }
}

internal fn Piece.is_blank(self) -> Bool { not @is_resolved and @error == F64.max_value() }

// Does the same as `checked`, but a guess that overflows is left blank, and isn't refused.
internal fn Piece.checked_or_blank(
  interval: Interval,
  take series: Series,
  error: F64,
  is_resolved: Bool,
) -> Piece fails Problem {
  claim succeeds or is_resolved
  claim if succeeds {
    identical(result.interval, interval) and result.is_resolved == is_resolved
  }

  claim if succeeds and not result.is_blank() {
    identical(result.series, old series) and result.error == error
  }

  Piece.checked(interval, series, error, is_resolved) catch problem {
    if is_resolved { fail problem }
    Piece.blank(interval)
  }
}

// Makes a piece from the result of arithmetic on values as large as `size`. It drops the terms that
// are only rounding, so that series don't grow with every step, and adds both to the error.
internal fn Piece.computed(
  interval: Interval,
  series: Series,
  size: F64,
  error: F64,
  is_resolved: Bool,
) -> Piece fails Problem {
  claim if succeeds {
    identical(result.interval, interval) and result.is_resolved == is_resolved
  }

  claim if succeeds and not result.is_blank() and not size < 0.0 { result.error >= error }
  claim if succeeds and not result.is_blank() {
    result.series.size() <= series.size()
      and identical(result.series.coefficients, series.coefficients[..result.series.size()])
  }

  rounding = F64.epsilon() * size
  (kept, dropped) = series.cut(series.size_above(rounding / 2.0))
  Piece.checked_or_blank(interval, kept, error + dropped.bound() + 4.0 * rounding, is_resolved)
}

// Coefficient k multiplies T_k(t), where t runs from -1 to 1 across the piece's interval.
pub fn Piece.coefficients(self) -> [F64] { @series.coefficients }

internal fn Piece.at(self, x: F64) -> F64 { @series.at_any_size(@interval.to_unit(x)) }

internal fn Piece.at_each(self, xs: [F64]) -> List<F64> {
  @series.at_each_of_any_size(xs.map(x => @interval.to_unit(x)))
}

// Returns about how much rounding there is in a value.
internal fn Piece.rounding(self) -> F64 { 2.0 * F64.epsilon() * @series.bound() }

// Returns how much of the error is rounding, from 0 to 1.
internal fn Piece.share_of_rounding(self) -> F64 {
  if @rounding() < @error { @rounding() / @error } else { 1.0 }
}

// Returns how much the error can change over a `share` of the piece. Over a short way the true
// function can't stray much further from the series, even at a cube root's cusp.
internal fn Piece.error_over(self, share: F64) -> F64 { 2.0 * @error * share.cbrt() }

// Returns the piece on a part of its interval.
internal fn Piece.restricted(self, span: Interval) -> Piece fails Problem {
  claim if succeeds {
    result.interval == span and result.is_resolved == @is_resolved
  }

  claim if succeeds { result.is_part_of(self) }

  if span == @interval { return self }
  series = @series.restricted(@interval.to_unit(span.low), @interval.to_unit(span.high))
  Piece.computed(span, series, @series.bound(), @error, @is_resolved).in_doubt_if(@is_in_doubt)
}

// Says that this piece is `source`, or else its series stretched over a part, less any last terms.
// Only a guess may be left blank.
internal spec fn Piece.is_part_of(self, source: Piece) -> Bool {
  (low, high) = (source.interval.to_unit(@interval.low), source.interval.to_unit(@interval.high))
  stretched = source.series.restricted(low, high)
  if @interval == source.interval {
    identical(self, source)
  } else if @is_blank() {
    not source.is_resolved and @error >= source.error
  } else {
    @is_resolved == source.is_resolved
      and @error >= source.error
      and @series.size() <= stretched.size()
      and identical(@series.coefficients, stretched.coefficients[..@series.size()])
  }
}

// Returns a piece with this one's marks. Moving is never refused, so one that overflows is blank.
internal fn Piece.placed(self, span: Interval, take series: Series, error: F64) -> Piece {
  made = Piece.checked(span, series, error, @is_resolved) catch _ { return Piece.blank(span) }
  made.in_doubt_if(@is_in_doubt)
}

internal fn Piece.unresolved_unless(self, is_sound: Bool) -> Piece {
  Piece { ..self, is_resolved: @is_resolved and is_sound }
}

internal fn Piece.in_doubt_if(take self, is_doubtful: Bool) -> Piece {
  @is_in_doubt = @is_in_doubt or is_doubtful
  self
}

// Returns the same piece, with an error that also covers a jump of size `extra`.
internal fn Piece.blurred(self, extra: F64) -> Piece fails Problem {
  claim if succeeds {
    result.interval == @interval and result.is_resolved == @is_resolved
  }

  claim if succeeds and not extra < 0.0 { result.error >= @error }

  Piece.checked(@interval, @series, @error + extra, @is_resolved).in_doubt_if(extra > 0.0)
}

internal fn Piece.negated(self) -> Piece { Piece { ..self, series: @series.scaled(-1.0) } }

internal fn Piece.plus(self, other: Piece) -> Piece fails Problem {
  require @interval == other.interval
  claim if succeeds {
    result.interval == @interval and result.is_resolved == (@is_resolved and other.is_resolved)
  }

  size = max(@series.bound(), other.series.bound())
  sum = @series.plus(other.series)
  Piece.computed(@interval, sum, size, @error + other.error, @is_resolved and other.is_resolved)
    .in_doubt_if(@is_in_doubt or other.is_in_doubt)
}

internal fn Piece.times(self, other: Piece) -> Piece fails Problem {
  require @interval == other.interval
  claim if succeeds {
    result.interval == @interval and result.is_resolved == (@is_resolved and other.is_resolved)
  }

  (size, other_size) = (@series.peak(), other.series.peak())
  error = size * other.error + other_size * @error + @error * other.error
  product = @series.times(other.series)
  Piece.computed(@interval, product, size * other_size, error, @is_resolved and other.is_resolved)
    .in_doubt_if(@is_in_doubt or other.is_in_doubt)
}

internal fn Piece.derivative(self) -> Piece fails Problem {
  claim if succeeds {
    result.interval == @interval and result.is_resolved == @is_resolved
  }

  half_width = @interval.width() / 2.0
  slopes = Series {
    coefficients: @series.derivative().coefficients.map(slope => slope / half_width),
  }

  // The error is mostly in the terms just past the last, and T_n has slopes of up to n^2.
  n = F64(@series.size() + 3)
  Piece.checked_or_blank(@interval, slopes, @error * n * n / half_width, @is_resolved)
    .in_doubt_if(@is_in_doubt)
}

internal fn Piece.integral(self) -> F64 { @series.mean() * @interval.width() }

// Returns the antiderivative that carries on from where `previous` ends, or else from 0.
internal fn Piece.antiderivative(self, previous: Piece?) -> Piece fails Problem {
  claim if succeeds {
    result.interval == @interval
      and result.is_resolved == (@is_resolved and (previous?.is_resolved else true))
  }

  var areas = @series.antiderivative().scaled(@interval.width() / 2.0)
  var error = @error * @interval.width(), is_resolved = @is_resolved
  if previous is some(earlier) {
    areas.coefficients[0] += earlier.series.at_any_size(1.0)
    error += earlier.error
    is_resolved = is_resolved and earlier.is_resolved
  }

  Piece.computed(@interval, areas, areas.bound(), error, is_resolved)
}

// Returns the position of the piece that holds x, among pieces that cover an interval. At a break,
// that's the one on the right, whose value the function has there.
internal fn index_from_the_right(pieces: [Piece], x: F64) -> Int {
  pieces[..pieces.size - 1].partition_point(earlier => earlier.interval.high <= x)
}

// Does the same, but takes the piece on the left of a break. It's for when a piece only supplies a
// scale for a sample. Either side would do for that, but a split often falls right on a sample, so
// changing sides could change an answer.
internal fn index_from_the_left(pieces: [Piece], x: F64) -> Int {
  pieces.partition_point(earlier => earlier.interval.high < x)
}

// Says that whatever part of `results` lies over an unresolved one of `sources` is unresolved.
internal spec fn keeps_marks(sources: [Piece], results: [Piece]) -> Bool {
  every made in results { respects(sources, made) }
}

internal spec fn respects(sources: [Piece], made: Piece) -> Bool {
  every source in sources {
    if made.is_resolved and made.interval.overlaps(source.interval) { source.is_resolved }
  }
}

internal spec fn is_clear_of_marks(sources: [Piece], span: Interval) -> Bool {
  every source in sources { source.is_resolved or not span.overlaps(source.interval) }
}

internal spec fn intervals_of(pieces: [Piece]) -> [Interval] {
  pieces.map(each_piece => each_piece.interval)
}

// If the marks are kept, an unresolved source leaves at least one result unresolved.
internal proof fn marks_survive(sources: [Piece], results: [Piece], whole: Interval) {
  require covers(intervals_of(sources), whole.low, whole.high)
  require covers(intervals_of(results), whole.low, whole.high)
  require keeps_marks(sources, results)
  claim if every made in results { made.is_resolved } {
    every source in sources { source.is_resolved }
  }

  in_order(intervals_of(sources), whole.low, whole.high)
  prove every i in 0..sources.size {
    any j in 0..results.size { results[j].interval.overlaps(sources[i].interval) }
  } by {
    no_gap(intervals_of(results), whole.low, whole.high, sources[i].interval.low)
  }
}

// A piece that lies inside one source only has to keep that one's mark.
internal proof fn marks_are_local(sources: [Piece], whole: Interval, at: Int, made: Piece) {
  require covers(intervals_of(sources), whole.low, whole.high), 0 <= at < sources.size
  require sources[at].interval.holds(made.interval), sources[at].is_resolved or not made.is_resolved
  claim respects(sources, made)

  in_order(intervals_of(sources), whole.low, whole.high)
}

// Marks that are kept by each of two steps are kept by both.
internal proof fn marks_pass_through(
  sources: [Piece],
  between: [Piece],
  results: [Piece],
  whole: Interval,
) {
  require covers(intervals_of(sources), whole.low, whole.high)
  require covers(intervals_of(between), whole.low, whole.high)
  require keeps_marks(sources, between), keeps_marks(between, results)
  claim keeps_marks(sources, results)

  in_order(intervals_of(sources), whole.low, whole.high)
  prove every made in results { respects(sources, made) } by {
    prove every i in 0..sources.size {
      if made.is_resolved and made.interval.overlaps(sources[i].interval) { sources[i].is_resolved }
    } by {
      if made.interval.overlaps(sources[i].interval) {
        no_gap(
          intervals_of(between),
          whole.low,
          whole.high,
          max(made.interval.low, sources[i].interval.low),
        )
      }
    }
  }
}
