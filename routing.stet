// Cuts a composition's inner function into parts that each feed one piece of the outer function.

part of smooth

// Returns `inner`, cut into parts that each feed one of this function's pieces. A part is marked
// unresolved if it reaches a piece that is. A piece that's already unresolved is left whole.
fn Function.route(self, inner: Function, budget: Size) -> Function fails Problem {
  claim if succeeds { result.comes_from(inner) }
  claim if succeeds {
    every part in result.pieces {
      if part.is_resolved {
        @is_safe_for(inner.piece_at(part.interval.low), part.interval, part.series)
      }
    }
  }

  claim if succeeds and @is_resolved() and inner.is_resolved() { result.is_resolved() }

  var cuts = Cuts(inner.interval, inner.pieces, budget)
  for source in inner.pieces { @add_cuts(source, edit cuts) }
  parts = inner.interval.cut_at(cuts.places())
  feeds = parts.map(span => @feed(inner.piece_at(span.low), span))
  proof in_order(parts, inner.interval.low, inner.interval.high)
  prove every i, part in feeds {
    inner.index_at(part.interval.low) == inner.index_at(parts[i].low)
  }

  inner.lend_marks(feeds)
}

// Returns the part of `source` that's on `span`, marked unresolved if it reaches a piece that is.
fn Function.feed(self, source: Piece, span: Interval) -> Piece fails Problem {
  claim if succeeds { result.interval == span }
  claim if succeeds and result.is_resolved { @is_safe_for(source, result.interval, result.series) }
  claim if succeeds and @is_resolved() { result.is_resolved == source.is_resolved }

  // A narrow piece may be passed between one float and the next, so the mean isn't enough.
  part = source.restricted(span)
  (first, last) = (source.at(part.interval.low), source.at(part.interval.high))
  mean = part.series.mean()
  low = min(min(first, last), mean - part.error)
  high = max(max(first, last), mean + part.error)
  part.unresolved_unless(@piece_nearest(mean).is_resolved and @is_resolved_from(low, high))
}

// Says that the piece which `part` feeds is resolved, and so is every piece that `source` has to
// pass through to get from its value at one end of `span` to that at the other.
spec fn Function.is_safe_for(self, source: Piece, span: Interval, part: Series) -> Bool {
  (first, last) = (source.at(span.low), source.at(span.high))
  @piece_nearest(part.mean()).is_resolved and @has_no_mark_from(min(first, last), max(first, last))
}

spec fn Function.has_no_mark_from(self, low: F64, high: F64) -> Bool {
  every fed in @pieces {
    if low < fed.interval.high and fed.interval.low <= high { fed.is_resolved }
  }
}

fn Function.is_resolved_from(self, low: F64, high: F64) -> Bool {
  claim if result { @has_no_mark_from(low, high) and low == low and high == high }
  claim if @is_resolved() { result }

  proof in_order(intervals_of(@pieces), @interval.low, @interval.high)
  @pieces_between(low, high).all(fed => fed.is_resolved)
}

// Cuts `source` where its values pass from one of these pieces to another.
fn Function.add_cuts(self, source: Piece, edit cuts: Cuts) fails Problem {
  if not source.is_resolved { return }
  shape = Profile(source)
  var lowest = F64.infinity(), highest = -F64.infinity()
  for point in shape.points() {
    if point.y < @interval.low - source.error or point.y > @interval.high + source.error {
      fail :outside_interval(point.y)
    }

    (lowest, highest) = (min(lowest, point.y), max(highest, point.y))
  }

  for fed in @pieces_between(lowest - source.error, highest + source.error) {
    entries = roots_of(shape.stages_at(fed.interval.low))
    below = @piece_nearest(fed.interval.low.nextafter(@interval.low))
    if jump_between(below, fed) is not none
        and entries.any(root => is_wide(root.high - root.low, source.interval)) {
      // With one cut for a wide root, values that are clear of the jump could feed its other side.
      cuts.add(shape.crossings(fed.interval.low))
    } else if fed.is_resolved {
      cuts.add(entries.map(root => root.x))
    } else {
      // Wherever the values are within their error of this piece, they may be in it. The cuts are
      // rounded, so they're moved a little further out.
      exits = roots_of(shape.stages_at(fed.interval.high))
      slack = 2.0 * source.interval.grain()
      for root in entries + exits { cuts.add([root.low - slack, root.high + slack]) }
    }
  }
}

fn Function.pieces_between(self, low: F64, high: F64) -> [Piece] {
  @pieces[@index_nearest(low)..@index_nearest(high) + 1]
}

fn Function.piece_nearest(self, y: F64) -> read Piece { @pieces[@index_nearest(y)] }

fn Function.index_nearest(self, y: F64) -> Int { @index_at(y.clamp(@interval.low, @interval.high)) }
