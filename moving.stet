// Moves a function to another interval. The breaks seldom land right on floats, and near a steep
// zero or a pole, many pieces may land between one float and the next.

part of smooth

// Returns the same curve, slid and stretched evenly to run from `low` to `high`.
pub fn Function.moved_to(self, low: F64, high: F64) -> Function fails Problem {
  whole = Interval.checked(low, high)
  if whole == @interval { return Function { interval: whole, pieces: @pieces } }
  ruler = Ruler { from: @interval, to: whole }
  var images = @pieces.map(source => Image(source, ruler))
  pin_breaks(edit images, ruler)
  Function { interval: whole, pieces: lay_out(images, whole) }
}

// Cuts `whole` at the ends of every image, and makes each part from the images that reach it.
fn lay_out(images: [Image], whole: Interval) -> List<Piece> {
  parts = whole.cut_at(images.flat_map(image => [image.reach.low, image.reach.high]))
  var pieces = List<Piece>(), first = 0
  for span in parts {
    var end = first + 1
    while end < images.size and images[end].reach.low < span.high { end += 1 }
    under = images[first..end]
    first = if images[end - 1].reach.high > span.high { end - 1 } else { end }
    if under is [only] {
      pieces.push(only.piece_on(span))
    } else {
      beside = [pieces.last()?.at(span.low), images.get(first)?.at(span.high)].filter_map(y => y)
      pieces.push(blend(under, span, beside))
    }
  }

  pieces
}
