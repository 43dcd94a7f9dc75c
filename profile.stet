// A piece's rises and falls, from which its extremes and roots are read.

import ./crossings { turning_points }
import ./piece { Piece }
import ./series { Series }

pub data Point { x: F64, y: F64 }

// The series only rises or only falls from one knot to the next. It has been divided by `scale`,
// so that nothing overflows.
internal type Profile {
  piece: read Piece,
  scale: F64,
  series: Series,
  knots: List<F64>,
  values: List<F64>,
}

internal fn Profile.new(piece: Piece) -> Profile {
  scale = max(piece.series.bound(), F64.smallest_normal())
  series = piece.series.scaled(1.0 / scale)
  knots = [-1.0] + turning_points(series) + [1.0]
  Profile { piece, scale, series, knots, values: series.at_each(knots) }
}

// Returns the piece's ends and turning points, from left to right.
internal fn Profile.points(self) -> List<Point> {
  List.filled_by(@knots.size, i => Point { x: @x_at(@knots[i]), y: @values[i] * @scale })
}

fn Profile.x_at(self, t: F64) -> F64 { @piece.interval.from_unit(t) }
