import ./interval { Interval }
import ./problem { Problem }
import ./series { Series }

// One Chebyshev series, on one part of a function's interval.
pub type Piece {
  pub readonly interval: Interval,
  internal series: Series,
  // An estimate of how far the series is from the true function, anywhere on the piece.
  pub readonly error: F64,
  // This is false if its coefficients failed to die away, or it comes from a piece whose did.
  pub readonly is_resolved: Bool,
}

internal fn Piece.checked(
  interval: Interval,
  take series: Series,
  error: F64,
  is_resolved: Bool,
) -> Piece fails Problem {
  claim if succeeds {
    identical(result.interval, interval) and result.is_resolved == is_resolved
  }

  if not (series.bound() + error).is_finite() { fail :overflow }
  Piece { interval, series, error, is_resolved }
}

// Coefficient k multiplies T_k(t), where t runs from -1 to 1 across the piece's interval.
pub fn Piece.coefficients(self) -> [F64] { @series.coefficients }

internal fn Piece.at(self, x: F64) -> F64 { @series.at(@interval.to_unit(x)) }

internal spec fn intervals_of(pieces: [Piece]) -> [Interval] {
  pieces.map(each_piece => each_piece.interval)
}
