// What a composition needs to know about a piece of its outer function, worked out once.

import ./piece { Piece }
import ./profile { Point, Profile }

// The turns are from left to right.
internal type Outline { turns: List<Point> }

// Leaves out each turn that's within the piece's error of the last, as a flat tail's ripples are.
internal fn Outline.new(piece: Piece) -> Outline {
  var turns = List<Point>(), last = piece.at(piece.interval.low)
  for turn in Profile(piece).turns() {
    if (turn.y - last).abs() > piece.error {
      turns.push(turn)
      last = turn.y
    }
  }

  Outline { turns }
}

// Returns every place where this piece of `inner` turns: where `inner` does, and where it passes
// one of this piece's turns. No peak can hide between two of them.
internal fn Outline.turns_after(self, inner: Piece) -> List<F64> {
  shape = Profile(inner)
  shape.turns().map(turn => turn.x) + @turns.flat_map(turn => shape.crossings(turn.x))
}
