// Matches each place in one interval with the place that's the same share of the way along another.
//
// A piece may be 1e-60 of its interval wide, and plain arithmetic would lose it. So two places are
// compared by an exact sum of exact products.

import math
import ./interval { Interval }

// Each interval is scaled by a power of two, until its larger end has this exponent. Then no
// product overflows, and only a place that's under about 1e-450 of that end underflows.
const working_exponent = 500

// Whatever lands on fewer floats than this is narrow, and rounding its ends would distort it.
internal const narrow_landing_floats = 1024.0

internal data Ruler { from: Interval, to: Interval }

// The floats on each side of a place. They're the same if it's right on one.
internal data Landing { below: F64, nearest: F64, above: F64 }

fn right_on(x: F64) -> Landing { Landing { below: x, nearest: x, above: x } }

internal fn Landing.gap(self) -> F64 { @above - @below }

// Returns where an old place is in the new interval.
internal fn Ruler.landing(self, old_x: F64) -> Landing {
  // An end has to be right even if it underflows.
  if old_x == @from.low { return right_on(@to.low) }
  if old_x == @from.high { return right_on(@to.high) }
  nearest = @corrected(old_x, @corrected(old_x, 0.0))
  lead = @lead(old_x, nearest)
  Landing {
    below: if lead > 0.0 { nearest.nextafter(@to.low) } else { nearest },
    nearest,
    above: if lead < 0.0 { nearest.nextafter(@to.high) } else { nearest },
  }
}

// Returns where a new place is, from -1 to 1, in an old `span` that lands around it.
internal fn Ruler.to_unit(self, span: Interval, new_x: F64) -> F64 {
  (past_low, past_high) = (@lead(span.low, new_x), @lead(span.high, new_x))
  (past_low + past_high) / (past_low - past_high)
}

// Returns how much of a new `cell` an old `span` lands on, from 0 to 1. Subtracting the ends of
// their overlap would lose a narrow one, so this takes the least of the four widths that it can be.
internal fn Ruler.share_of(self, cell: Interval, span: Interval) -> F64 {
  whole = scaled_width(cell, @to) * scaled_width(@from, @from)
  own = scaled_width(span, @from) * scaled_width(@to, @to)
  overhang = min(@lead(span.low, cell.high), -@lead(span.high, cell.low))
  max(min(min(whole, own), overhang), 0.0) / whole
}

// Takes a step of Newton's method toward where `old_x` lands. Rounding may carry it past an end.
fn Ruler.corrected(self, old_x: F64, guess: F64) -> F64 {
  step = @lead(old_x, guess) / scaled_width(@from, @from)
  (guess - step.ldexp(-shift_for(@to))).clamp(@to.low, @to.high)
}

// Returns how much further along `new_x` is than `old_x`, as a share, times both scaled widths.
fn Ruler.lead(self, old_x: F64, new_x: F64) -> F64 {
  olds = [@from.low, @from.high, old_x].map(x => x.ldexp(shift_for(@from)))
  news = [@to.low, @to.high, new_x].map(x => x.ldexp(shift_for(@to)))

  // This is the shoelace formula, which gives 0 for three points on a line.
  var terms = List<F64>()
  for i in 0..3 {
    terms.extend(exact_product(olds[i], news[(i + 1) % 3]))
    terms.extend(exact_product(-olds[(i + 1) % 3], news[i]))
  }

  math.exact_sum(terms)
}

fn scaled_width(part: Interval, whole: Interval) -> F64 { part.width().ldexp(shift_for(whole)) }

fn shift_for(whole: Interval) -> Int {
  working_exponent - max(whole.low.abs(), whole.high.abs()).frexp().1
}

// Returns the rounded product, and what the rounding lost.
fn exact_product(a: F64, b: F64) -> [F64; 2] { [a * b, a.mul_add(b, -(a * b))] }
