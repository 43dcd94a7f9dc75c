// Derivatives and integrals.

part of smooth

// Differentiates each piece. A jump between two pieces adds nothing.
pub fn Function.derivative(self) -> Function fails Problem {
  claim if succeeds {
    result.comes_from(self) and result.is_resolved() == @is_resolved()
  }

  var pieces = List<Piece>()
  for done, source in @pieces {
    invariant pieces.size == done and keeps_marks(@pieces, pieces)
    invariant every i, made in pieces {
      made.interval == @pieces[i].interval and made.is_resolved == @pieces[i].is_resolved
    }

    next = source.derivative()
    proof marks_are_local(@pieces, @interval, done, next)
    pieces.push(next)
  }

  Function { interval: @interval, pieces }
}

// Returns the integral from the low end of the interval up to x, as a function of x. It's
// unresolved from the first unresolved piece onward.
pub fn Function.antiderivative(self) -> Function fails Problem {
  claim if succeeds {
    result.interval == @interval and result.pieces.size == @pieces.size
  }

  claim if succeeds {
    every i, made in result.pieces {
      made.interval == @pieces[i].interval
        and made.is_resolved == every j in 0..=i { @pieces[j].is_resolved }
    }
  }

  var pieces = List<Piece>()
  for done, source in @pieces {
    invariant pieces.size == done
    invariant every i, made in pieces {
      made.interval == @pieces[i].interval
        and made.is_resolved == every j in 0..=i { @pieces[j].is_resolved }
    }

    pieces.push(source.antiderivative(pieces.last()))
  }

  Function { interval: @interval, pieces }
}

// Returns the integral over the whole interval.
pub fn Function.integral(self) -> Answer<F64> fails Problem {
  claim if succeeds { result.is_resolved() == @is_resolved() }

  // If the total overflows, the guesses are left out, since they mustn't make it fail.
  var total = area_of(@pieces)
  if not total.is_finite() { total = area_of(@resolved_pieces()) }
  Answer.of(finite(total), @is_resolved())
}

fn area_of(pieces: [Piece]) -> F64 { math.exact_sum(pieces.map(source => source.integral())) }
