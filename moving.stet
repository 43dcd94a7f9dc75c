// Moves a function to another interval. The breaks seldom land right on floats, and near a steep
// zero or a pole, many pieces may land between one float and the next.

part of smooth

// Returns the same curve, slid and stretched evenly to run from `low` to `high`.
pub fn Function.moved_to(self, low: F64, high: F64) -> Function fails Problem {
  claim if low < high and (high - low).is_finite() { succeeds } else { fails :bad_interval(_, _) }
  claim if succeeds {
    identical((result.interval.low, result.interval.high), (low, high))
  }

  claim if succeeds { result.memory is none }
  claim if succeeds and result.interval == @interval { identical(result.pieces, @pieces) }

  // However narrow an unresolved piece becomes, its guess never passes for an answer.
  claim if succeeds and result.is_resolved() { @is_resolved() }
  claim if succeeds and @is_resolved() {
    every made in result.pieces { is_resolved_or_excused(made) }
  }

  whole = Interval.checked(low, high)
  if whole == @interval { return Function { interval: whole, pieces: @pieces } }
  ruler = Ruler { from: @interval, to: whole }
  var images = @pieces.map(source => Image(source, ruler))
  allowed = Allowance(@pieces, ruler)
  pin_breaks(edit images, ruler, allowed)
  Function { interval: whole, pieces: lay_out(images, whole, allowed) }
}

// Cuts `whole` at the ends of every image, and makes each part from the images that reach it.
fn lay_out(images: [Image], whole: Interval, allowed: Allowance) -> List<Piece> {
  proved require not images.is_empty()
  claim covers(intervals_of(result), whole.low, whole.high)
  claim if every made in result { made.is_resolved } { are_resolved(images) }
  claim if are_resolved(images) {
    every made in result { is_resolved_or_excused(made) }
  }

  parts = whole.cut_at(images.flat_map(image => [image.reach.low, image.reach.high]))
  var pieces = List<Piece>(), first = 0
  for done, span in parts {
    invariant pieces.size == done and every i, made in pieces { made.interval == parts[i] }
    invariant if every made in pieces { made.is_resolved } {
      every i, image in images {
        image.source.is_resolved or (i >= first and done < parts.size)
      }
    }

    is_last = done == parts.size - 1
    var end = first + 1
    while end < images.size and (is_last or images[end].reach.low < span.high) { end += 1 }
    under = images[first..end]
    first = if images[end - 1].reach.high > span.high { end - 1 } else { end }
    if under is [only] {
      pieces.push(only.piece_on(span))
    } else {
      beside = [pieces.last()?.at(span.low), images.get(first)?.at(span.high)].filter_map(y => y)
      pieces.push(blend(under, span, beside, allowed))
    }
  }

  pieces
}
