// Sums and products. A result has a break wherever either operand does.

part of smooth

// Returns the function that's `value` everywhere from `low` to `high`.
pub fn constant(low: F64, high: F64, value: F64) -> Function fails Problem {
  claim if succeeds {
    result.is_resolved() and result.interval.low == low and result.interval.high == high
  }

  claim succeeds == (low < high and (high - low).is_finite() and value.is_finite())
  claim if succeeds {
    result.pieces is [only] and only.coefficients() == [value] and only.error == 0.0
  }

  whole = Interval.checked(low, high)
  if not value.is_finite() { fail :bad_constant(value) }
  Function {
    interval: whole,
    pieces: [Piece.checked(whole, Series { coefficients: [value] }, 0.0, true)],
  }
}

// Returns the function x, from `low` to `high`.
pub fn identity(low: F64, high: F64) -> Function fails Problem {
  claim if succeeds {
    result.is_resolved() and result.interval.low == low and result.interval.high == high
  }

  claim if succeeds {
    result.pieces is [only]
      and only.coefficients() == [high - (high - low) / 2.0, (high - low) / 2.0]
  }

  whole = Interval.checked(low, high)
  line = Series { coefficients: [whole.from_unit(0.0), whole.width() / 2.0] }
  Function { interval: whole, pieces: [Piece.checked(whole, line, 2.0 * whole.grain(), true)] }
}

pub fn Function.plus(self, other: Function) -> Function fails Problem {
  claim if succeeds { result.comes_from(self) and result.comes_from(other) }
  claim if succeeds and @is_resolved() and other.is_resolved() { result.is_resolved() }
  claim if succeeds { result.has_just_the_marks_of(self, other) }

  @combine(other, :plus)
}

pub fn Function.minus(self, other: Function) -> Function fails Problem {
  claim if succeeds { result.comes_from(self) and result.comes_from(other) }
  claim if succeeds and @is_resolved() and other.is_resolved() { result.is_resolved() }
  claim if succeeds { result.has_just_the_marks_of(self, other) }

  @combine(other, :minus)
}

pub fn Function.times(self, other: Function) -> Function fails Problem {
  claim if succeeds { result.comes_from(self) and result.comes_from(other) }
  claim if succeeds and @is_resolved() and other.is_resolved() { result.is_resolved() }
  claim if succeeds { result.has_just_the_marks_of(self, other) }

  @combine(other, :times)
}

// Adds a number to every value.
pub fn Function.shifted(self, amount: F64) -> Function fails Problem {
  claim if succeeds {
    result.comes_from(self) and result.is_resolved() == @is_resolved()
  }

  @plus(constant(@interval.low, @interval.high, amount))
}

// Multiplies every value by a number.
pub fn Function.scaled(self, factor: F64) -> Function fails Problem {
  claim if succeeds {
    result.comes_from(self) and result.is_resolved() == @is_resolved()
  }

  @times(constant(@interval.low, @interval.high, factor))
}

type Operation = plus | minus | times

fn Function.combine(self, other: Function, operation: Operation) -> Function fails Problem {
  claim if succeeds { result.comes_from(self) and result.comes_from(other) }
  claim if succeeds and @is_resolved() and other.is_resolved() { result.is_resolved() }
  claim if succeeds { result.has_just_the_marks_of(self, other) }

  if @interval != other.interval { fail :different_intervals }
  overlaps = overlay(@interval, @intervals(), other.intervals())
  var pieces = List<Piece>()
  for done, overlap in overlaps {
    invariant pieces.size == done and every i, made in pieces { made.interval == overlaps[i].span }
    invariant keeps_marks(@pieces, pieces) and keeps_marks(other.pieces, pieces)
    invariant every made in pieces { made.is_resolved or is_marked_by(self, other, made.interval) }
    invariant if @is_resolved() and other.is_resolved() { pieces.all(made => made.is_resolved) }

    left = @pieces[overlap.first].restricted(overlap.span)
    right = other.pieces[overlap.second].restricted(overlap.span)
    next = match operation {
      :plus => left.plus(right)
      :minus => left.plus(right.negated())
      :times => left.times(right)
    }

    proof marks_are_local(@pieces, @interval, overlap.first, next)
    proof marks_are_local(other.pieces, @interval, overlap.second, next)
    pieces.push(next)
  }

  proof marks_survive(@pieces, pieces, @interval)
  proof marks_survive(other.pieces, pieces, @interval)
  Function { interval: @interval, pieces }
}

fn Function.intervals(self) -> List<Interval> { @pieces.map(each_piece => each_piece.interval) }

// Says that this function is on the same interval as `source`, and is unresolved wherever that is.
spec fn Function.comes_from(self, source: Function) -> Bool {
  @interval == source.interval
    and keeps_marks(source.pieces, @pieces)
    and (source.is_resolved() or not @is_resolved())
}

// Says that each unresolved piece lies over an unresolved one of `first` or `second`.
spec fn Function.has_just_the_marks_of(self, first: Function, second: Function) -> Bool {
  every made in @pieces {
    made.is_resolved or is_marked_by(first, second, made.interval)
  }
}

spec fn is_marked_by(first: Function, second: Function, span: Interval) -> Bool {
  not (is_clear_of_marks(first.pieces, span) and is_clear_of_marks(second.pieces, span))
}
