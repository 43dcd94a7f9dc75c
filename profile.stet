// A piece's rises and falls, from which its extremes and roots are read.

import ./crossings { solve, turning_points }
import ./piece { Piece }
import ./roots { Knot, Stage, Stretch }
import ./series { Series, range_of }

pub data Point { x: F64, y: F64 }

// The series only rises or only falls from one knot to the next. It has been divided by `scale`,
// so that nothing overflows. That's a power of two, so nothing is rounded either. The `values` at
// the knots are the piece's own.
internal type Profile {
  piece: read Piece,
  scale: F64,
  series: Series,
  knots: List<F64>,
  values: List<F64>,
}

internal fn Profile.new(piece: Piece) -> Profile {
  (_, exponent) = max(piece.series.bound(), F64.smallest_normal()).frexp()
  scale = (0.5).ldexp(exponent)
  series = piece.series.scaled(1.0 / scale)
  knots = [-1.0] + turning_points(series) + [1.0]
  Profile { piece, scale, series, knots, values: series.at_each(knots).map(value => value * scale) }
}

// Returns the piece's ends and turning points, from left to right.
internal fn Profile.points(self) -> List<Point> {
  List.filled_by(@knots.size, i => Point { x: @x_at(@knots[i]), y: @values[i] })
}

// Returns the same without the ends.
internal fn Profile.turns(self) -> List<Point> { copy @points()[1..@knots.size - 1] }

// Returns the lowest value and the highest.
internal fn Profile.range(self) -> (F64, F64) { range_of(@values) }

// Returns about the most that the piece rises or falls over a `step`, where its whole width is 2.
internal fn Profile.rise_over(self, step: F64) -> F64 {
  @series.derivative().peak() * step * @scale
}

// Returns the values at the knots between two places, which are from -1 to 1.
internal fn Profile.turning_values(self, low: F64, high: F64) -> List<F64> {
  first = @knots.partition_point(t => t <= low)
  copy @values[first..first + @knots[first..].partition_point(t => t < high)]
}

// Returns, in order, the places where the series passes from one side of `level` to the other.
internal fn Profile.crossings(self, level: F64) -> List<F64> {
  var places = List<F64>()
  for i in 1..@knots.size {
    if (@values[i - 1] < level) != (@values[i] < level) { places.push(@x_of(level, i)) }
  }

  places
}

// Returns, in order, the part of each rise or fall that's within the piece's error of `level`, and
// how far above it each of the other knots is. The level itself may be off by `slack`.
internal fn Profile.stages_at(self, level: F64, slack: F64 = 0.0) -> List<Stage> {
  // An unresolved piece's error could swamp it, so there the best guess is the series' own roots.
  band = slack + if @piece.is_resolved { @piece.error } else { 2.0 * @piece.rounding() }
  sides = @values.map(value => if (value - level).abs() <= band {
    0
  } else if value < level {
    -1
  } else {
    1
  })

  var stages = List<Stage>()
  for i, side in sides {
    if i > 0 and sides[i - 1] * side != 1 {
      ends = [i - 1, i].map(k => {
        if sides[k] == 0 { @x_at(@knots[k]) } else { @x_of(level + F64(sides[k]) * band, i) }
      })

      stages.push(:near(Stretch {
        low: min(ends[0], ends[1]),
        high: max(ends[0], ends[1]),
        first: (@values[i - 1] - level).clamp(-band, band),
        last: (@values[i] - level).clamp(-band, band),
        error: band,
        starts_at_knot: sides[i - 1] == 0,
        ends_at_knot: side == 0,
        is_in_doubt: @piece.is_in_doubt,
      }))
    }

    if side != 0 {
      stages.push(:clear(Knot { value: @values[i] - level, error: band }))
    }
  }

  stages
}

// Returns where the piece has this value, on its way to knot number `i` from the one before.
fn Profile.x_of(self, value: F64, i: Int) -> F64 {
  @x_at(solve(@series, value / @scale, @knots[i - 1], @knots[i]))
}

fn Profile.x_at(self, t: F64) -> F64 { @piece.interval.from_unit(t) }
