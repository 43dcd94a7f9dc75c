// While a composition's inner function is within its error of a jump, the truth may be on either
// side of it. Each such stretch gets pieces of its own, whose error covers the jump.

import ./interval { Interval, covers, overlay }
import ./piece { Piece, intervals_of }
import ./problem { Problem }
import ./profile { Profile }
import ./series { sum_of_sizes }

// A stretch that's under this share of the interval is left alone, so an ordinary jump stays sharp.
const wide_share = 1e-9

// A jump isn't worth cutting a piece for, if the piece's error is already this many times larger.
const dwarfing_ratio = 100.0

// The outer function jumps by `size`, somewhere from `low` to `high`.
internal data Jump { low: F64, high: F64, size: F64 }

// On `span`, the inner function is within its error of a jump of this size.
internal data Doubt { span: Interval, size: F64 }

internal fn jumps_in(pieces: [Piece]) -> List<Jump> {
  var jumps = List<Jump>()
  for i in 1..pieces.size {
    if jump_between(pieces[i - 1], pieces[i]) is some(jump) { jumps.push(jump) }
  }

  jumps
}

// Returns the jump where two resolved pieces meet, if they differ by more than their errors.
internal fn jump_between(left: Piece, right: Piece) -> Jump? {
  if not (left.is_resolved and right.is_resolved) { return none }
  y = right.interval.low
  (gap, error) = ((right.at(y) - left.at(y)).abs(), left.error + right.error)
  if gap > error { Jump { low: y, high: y, size: gap + error } } else { none }
}

internal fn is_wide(stretch: F64, whole: Interval) -> Bool { stretch >= wide_share * whole.width() }

// Returns where the resolved pieces of `inner` are within their error of each jump.
internal fn doubts_about(jumps: [Jump], inner: [Piece], whole: Interval) -> List<Doubt> {
  if jumps.is_empty() { return [] }
  shapes = inner.filter_map(source => if source.is_resolved { Profile(source) } else { none })
  var doubts = List<Doubt>()
  for jump in jumps {
    for span in spans_near(jump, shapes) {
      if is_wide(span.width(), whole) { doubts.push(Doubt { span, size: jump.size }) }
    }
  }

  doubts
}

// A stretch carries on round a turn, and from one piece into the next.
fn spans_near(jump: Jump, shapes: [Profile]) -> List<Interval> {
  slack = (jump.high - jump.low) / 2.0
  var spans = List<Interval>()
  for stage in shapes.flat_map(shape => shape.stages_at(jump.low + slack, slack)) {
    if stage is :near(next) and next.low < next.high {
      if edit spans.last() is some(last) and next.low <= last.high {
        last.high = max(last.high, next.high)
      } else {
        spans.push(Interval { low: next.low, high: next.high })
      }
    }
  }

  spans
}

// Cuts the pieces at the ends of each doubt, and adds its size to the error between them.
internal fn cover(pieces: [Piece], whole: Interval, doubts: [Doubt]) -> List<Piece> fails Problem {
  proved require covers(intervals_of(pieces), whole.low, whole.high)
  claim if succeeds { covers(intervals_of(result), whole.low, whole.high) }
  claim if succeeds { are_cut_from(result, pieces) }
  claim if doubts.is_empty() { succeeds and identical(result, pieces) }

  if doubts.is_empty() { return pieces }
  felt = doubts_by_piece(pieces, doubts)
  var cuts = List<F64>()
  for i, piece in pieces {
    for doubt in felt[i] {
      cuts.append([doubt.span.low, doubt.span.high].filter(x => piece.interval.surrounds(x)))
    }
  }

  parts = overlay(whole, pieces.map(piece => piece.interval), whole.cut_at(cuts))
  var covered = List<Piece>()
  for done, part in parts {
    invariant covered.size == done and every i, made in covered { made.interval == parts[i].span }
    invariant are_cut_from(covered, pieces)

    over = felt[part.first].filter(doubt => doubt.span.overlaps(part.span))
    extra = sum_of_sizes(over.map(doubt => doubt.size))
    covered.push(pieces[part.first].restricted(part.span).blurred(extra))
  }

  covered
}

// Returns the doubts that make a difference to each piece.
fn doubts_by_piece(pieces: [Piece], doubts: [Doubt]) -> List<List<Doubt>> {
  var felt = List.filled(pieces.size, List<Doubt>())
  for doubt in doubts {
    first = pieces.partition_point(piece => piece.interval.high <= doubt.span.low)
    for i in first..pieces.partition_point(piece => piece.interval.low < doubt.span.high) {
      if pieces[i].is_resolved and dwarfing_ratio * doubt.size > pieces[i].error {
        felt[i].push(doubt)
      }
    }
  }

  felt
}

// Says that each of `parts` lies in one of `pieces`, and has its mark and at least its error.
internal spec fn are_cut_from(parts: [Piece], pieces: [Piece]) -> Bool {
  every part in parts {
    any piece in pieces {
      piece.interval.holds(part.interval)
        and part.is_resolved == piece.is_resolved
        and part.error >= piece.error
    }
  }
}
