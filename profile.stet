// A piece's rises and falls, from which its extremes and roots are read.

import ./crossings { solve, turning_points }
import ./piece { Piece }
import ./roots { Stretch }
import ./series { Series }

pub data Point { x: F64, y: F64 }

// The series only rises or only falls from one knot to the next. It has been divided by `scale`,
// so that nothing overflows.
internal type Profile {
  piece: read Piece,
  scale: F64,
  series: Series,
  knots: List<F64>,
  values: List<F64>,
}

internal fn Profile.new(piece: Piece) -> Profile {
  scale = max(piece.series.bound(), F64.smallest_normal())
  series = piece.series.scaled(1.0 / scale)
  knots = [-1.0] + turning_points(series) + [1.0]
  Profile { piece, scale, series, knots, values: series.at_each(knots) }
}

// Returns the piece's ends and turning points, from left to right.
internal fn Profile.points(self) -> List<Point> {
  List.filled_by(@knots.size, i => Point { x: @x_at(@knots[i]), y: @values[i] * @scale })
}

// Returns, for each rise or fall, the part of it that's within the piece's error of `level`.
internal fn Profile.stretches_at(self, level: F64) -> List<Stretch> {
  // An unresolved piece's error could swamp it, so there the best guess is the series' own roots.
  band = if @piece.is_resolved { @piece.error / @scale } else { 4.0 * F64.epsilon() }
  center = level / @scale
  sides = @values.map(value => if (value - center).abs() <= band {
    0
  } else if value < center {
    -1
  } else {
    1
  })

  var stretches = List<Stretch>()
  for i in 1..@knots.size {
    if sides[i - 1] * sides[i] == 1 { continue }
    ends = [i - 1, i].map(
      k => @x_at(
        if sides[k] == 0 {
          @knots[k]
        } else {
          solve(@series, center + F64(sides[k]) * band, @knots[i - 1], @knots[i])
        }
      )
    )

    stretches.push(Stretch {
      low: min(ends[0], ends[1]),
      high: max(ends[0], ends[1]),
      before: sides[i - 1],
      after: sides[i],
    })
  }

  stretches
}

fn Profile.x_at(self, t: F64) -> F64 { @piece.interval.from_unit(t) }
