// What a composition needs to know about a piece of its outer function, worked out once.

import ./piece { Piece }
import ./profile { Point, Profile }

// The turns are from left to right, and `spread` is from the piece's lowest value to its highest.
internal type Outline { internal readonly piece: read Piece, turns: List<Point>, spread: F64 }

// Leaves out each turn that's within the piece's error of the last, as a flat tail's ripples are.
internal fn Outline.new(piece: Piece) -> Outline {
  var turns = List<Point>(), last = piece.at(piece.interval.low)
  for turn in Profile(piece).turns() {
    if (turn.y - last).abs() > piece.error {
      turns.push(turn)
      last = turn.y
    }
  }

  Outline { piece, turns, spread: spread_of(piece, turns, piece.interval.low, piece.interval.high) }
}

// Returns how far apart two of the piece's values can be, at places from `low` to `high`.
internal fn Outline.spread_between(self, low: F64, high: F64) -> F64 {
  span = @piece.interval
  if low <= span.low and span.high <= high { return @spread }
  (from, to) = (low.clamp(span.low, span.high), high.clamp(span.low, span.high))
  first = @turns.partition_point(turn => turn.x < from)
  end = first + @turns[first..].partition_point(turn => turn.x <= to)
  spread_of(@piece, @turns[first..end], from, to)
}

// Returns how much the piece's error can add to that.
internal fn Outline.error_between(self, low: F64, high: F64) -> F64 {
  span = @piece.interval
  share = (low.clamp(span.low, span.high) - high.clamp(span.low, span.high)).abs() / span.width()
  @piece.error_over(share)
}

fn spread_of(piece: Piece, turns: [Point], from: F64, to: F64) -> F64 {
  (first, last) = (piece.at(from), piece.at(to))
  var lowest = min(first, last), highest = max(first, last)
  for turn in turns {
    (lowest, highest) = (min(lowest, turn.y), max(highest, turn.y))
  }

  highest - lowest
}

// Returns every place where this piece of `inner` turns: where `inner` does, and where it passes
// one of this piece's turns. No peak can hide between two of them.
internal fn Outline.turns_after(self, inner: Piece) -> List<F64> {
  shape = Profile(inner)
  shape.turns().map(turn => turn.x) + @turns.flat_map(turn => shape.crossings(turn.x))
}
