// A result that's sampled from a function can look smooth where that function is only a guess. So
// the function lends it its marks.

part of smooth

// Returns where this function is unresolved.
fn Function.guesses(self) -> List<Interval> {
  @pieces.filter(source => not source.is_resolved).map(source => source.interval)
}

// Makes a function of `pieces`, which were computed from this one and so take on its marks and
// its doubts.
fn Function.lend_marks(self, take pieces: List<Piece>) -> Function {
  proved require covers(intervals_of(pieces), @interval.low, @interval.high)
  claim result.comes_from(self)
  claim result.adopts(old pieces, self)

  var marked = List<Piece>()
  for done, made in pieces {
    invariant marked.size == done and keeps_marks(@pieces, marked)
    invariant every i, copied in marked { @has_lent_to(pieces[i], copied) }

    doubted = made.in_doubt_if(@piece_at(made.interval.low).is_in_doubt)
    marked.push(doubted.unresolved_unless(@is_resolved_over(made.interval)))
  }

  proof marks_survive(@pieces, marked, @interval)
  Function { interval: @interval, pieces: marked }
}

// Says that this function has just these pieces, and no marks but theirs and those of `source`.
spec fn Function.adopts(self, pieces: [Piece], source: Function) -> Bool {
  @pieces.size == pieces.size and every i, made in @pieces { source.has_lent_to(pieces[i], made) }
}

spec fn Function.has_lent_to(self, before: Piece, after: Piece) -> Bool {
  identical(after.interval, before.interval)
    and identical(after.series, before.series)
    and identical(after.error, before.error)
    and after.is_resolved == (before.is_resolved and is_clear_of_marks(@pieces, before.interval))
}

fn Function.is_resolved_over(self, span: Interval) -> Bool {
  require @interval.holds(span)
  claim result == is_clear_of_marks(@pieces, span)

  proof in_order(intervals_of(@pieces), @interval.low, @interval.high)
  under = @pieces[@index_at(span.low)..@index_at(span.high) + 1]
  under.all(source => source.is_resolved or not span.overlaps(source.interval))
}
