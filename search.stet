// Extremes and roots, which are found from the series alone.

part of smooth

// Returns every place where the function is zero, to within its error, from left to right. A jump
// across zero isn't one.
pub fn Function.roots(self) -> Answer<List<Root>> {
  claim result.is_resolved() == @is_resolved()

  Answer.of(roots_in(@pieces), @is_resolved())
}

fn roots_in(pieces: [Piece]) -> List<Root> {
  roots_of(pieces.flat_map(source => Profile(source).stages_at(0.0)))
}

// Returns the highest point. At a jump, that may be the limit from the left.
pub fn Function.maximum(self) -> Answer<Point> {
  claim result.is_resolved() == @is_resolved()

  highest = @ends_and_turns().max_by(point => point.y) else panic("a piece has ends")
  Answer.of(highest, @is_resolved())
}

// Returns the lowest point. At a jump, that may be the limit from the left.
pub fn Function.minimum(self) -> Answer<Point> {
  claim result.is_resolved() == @is_resolved()

  lowest = @ends_and_turns().min_by(point => point.y) else panic("a piece has ends")
  Answer.of(lowest, @is_resolved())
}

fn Function.ends_and_turns(self) -> List<Point> {
  @pieces.flat_map(source => Profile(source).points())
}
