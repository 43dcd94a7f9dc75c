// What `refine` has on each part of the interval, and the terms that its claims use.

part of refine

// A part of the interval. It's settled once it's no longer open, and a piece that's given up is
// unresolved.
type Entry = open(Draft) | accepted(Accepted) | given_up(Piece)

fn Entry.interval(self) -> Interval {
  match self {
    :open(draft) => draft.interval
    :accepted(accepted) => accepted.piece.interval
    :given_up(piece) => piece.interval
  }
}

// Returns the piece, if this entry is settled.
fn Entry.piece(self) -> read Piece? {
  match self {
    :open(_) => none
    :accepted(accepted) => accepted.piece
    :given_up(piece) => piece
  }
}

// Returns the pieces, or none if some entry is still open.
fn settled_pieces(entries: [Entry]) -> List<Piece>? {
  claim if result is some(pieces) { identical(intervals_of(pieces), spans(entries)) }
  claim if result is some(pieces) {
    every i, piece in pieces { entries[i].piece() is some(kept) and identical(kept, piece) }
  }

  var pieces = List<Piece>()
  for entry in entries { pieces.push(try entry.piece()) }
  pieces
}

spec fn spans(entries: [Entry]) -> [Interval] { entries.map(entry => entry.interval()) }

// Says that `Draft.fit` made this piece and gave it its mark. If that's unresolved, then `improve`
// has given up. The only other pieces are the blanks that are left at a pole, and the unresolved
// stopgaps for where the budget has run out.
spec fn is_judged(piece: Piece) -> Bool {
  ((any Draft.fit returned fit { identical(fit, piece) })
      and (piece.is_resolved or improve returned none))
    or (piece.is_blank() and overflowing_pole.around returned some(_))
    or (not piece.is_resolved and stopgap returned _)
}

spec fn are_open(entries: [Entry]) -> Bool {
  every entry in entries { entry is :open(_) }
}

spec fn are_judged(entries: [Entry]) -> Bool {
  every entry in entries {
    if entry.piece() is some(piece) { is_judged(piece) }
  }
}

spec fn are_judged_or_in(entries: [Entry], earlier: [Entry]) -> Bool {
  every entry in entries {
    if entry.piece() is some(piece) {
      is_judged(piece) or any kept in earlier { identical(kept, entry) }
    }
  }
}
