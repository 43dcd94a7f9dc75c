// A quotient is the dividend, times the divisor's `map` to 1 / y.

part of smooth

// Fails if a resolved piece of the divisor can't be told from zero somewhere.
pub fn Function.divided_by(
  self,
  divisor: Function,
  budget: Size = default_composing_budget,
  tolerance: Tolerance = default_tolerance,
) -> Function fails Problem {
  claim calls_per_sample * call.calls.size <= budget
  claim before Draft.fit(_, used, _) { used == tolerance }
  claim if succeeds { result.comes_from(self) and result.comes_from(divisor) }
  claim if succeeds { roots_in(divisor.resolved_pieces()).is_empty() }
  claim if succeeds and divisor.is_resolved() { divisor.roots().guess().is_empty() }
  claim if succeeds {
    last Function.map returned reciprocal and result.has_just_the_marks_of(self, reciprocal)
  }

  if @interval != divisor.interval { fail :different_intervals }
  if roots_in(divisor.resolved_pieces()).first() is some(root) {
    // A piece's high end belongs to the next piece, which may be unresolved.
    is_inside = divisor.piece_at(root.x).is_resolved
    fail :division_by_zero(if is_inside { root.x } else { root.x.nextafter(@interval.low) })
  }

  reciprocal = divisor.map(y => 1.0 / y, budget, tolerance)
  quotient = @times(reciprocal)
  proof marks_pass_through(divisor.pieces, reciprocal.pieces, quotient.pieces, @interval)
  quotient
}
