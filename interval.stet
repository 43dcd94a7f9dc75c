import ./problem { Problem }

// The numbers from `low` to `high`.
pub data Interval { low: F64, high: F64 } where low < high

// Checks the ends that a user gave.
internal fn Interval.checked(low: F64, high: F64) -> Interval fails Problem {
  claim if succeeds { result.low == low and result.high == high }

  if not (low < high and (high - low).is_finite()) { fail :bad_interval(low, high) }
  Interval { low, high }
}

pub fn Interval.width(self) -> F64 { @high - @low }

pub fn Interval.has(self, x: F64) -> Bool { @low <= x <= @high }

internal fn Interval.surrounds(self, x: F64) -> Bool { @low < x < @high }

internal fn Interval.holds(self, other: Interval) -> Bool {
  @low <= other.low and other.high <= @high
}

// Says whether the two share more than an end.
internal fn Interval.overlaps(self, other: Interval) -> Bool {
  claim result == (max(@low, other.low) < min(@high, other.high))

  @low < other.high and other.low < @high
}

// The `others` have to be in order.
internal fn Interval.overlaps_any(self, others: [Interval]) -> Bool {
  others.get(others.partition_point(other => other.high <= @low)) is some(next) and @overlaps(next)
}

// Returns about the largest gap between neighboring floats in the interval.
internal fn Interval.grain(self) -> F64 {
  F64.epsilon() * max(max(@low.abs(), @high.abs()), F64.smallest_normal())
}

// Maps the interval onto -1 to 1. The ends map exactly.
internal fn Interval.to_unit(self, x: F64) -> F64 { ((x - @low) - (@high - x)) / @width() }

// Maps -1 to 1 onto the interval. The ends map exactly.
internal fn Interval.from_unit(self, t: F64) -> F64 {
  if t < 0.0 { @low + (1.0 + t) / 2.0 * @width() } else { @high - (1.0 - t) / 2.0 * @width() }
}

// Moves x a few floats inside if it's at an end. A function may jump there, or be undefined, as
// sin(x) / x is at 0, and a piece should follow what it does on the inside.
internal fn Interval.off_the_ends(self, x: F64) -> F64 {
  first = max(@low + @margin(), @low.nextafter(@high))
  last = min(@high - @margin(), @high.nextafter(@low))
  min(max(x, first), last)
}

// Returns how far the samples stay from each end.
internal fn Interval.margin(self) -> F64 { min(4.0 * @grain(), @width() / 8.0) }

// Cuts the interval at each of `breaks` that's strictly inside it. They may come in any order.
internal fn Interval.cut_at(self, breaks: [F64]) -> List<Interval> {
  claim covers(result, @low, @high)

  var parts = List<Interval>(), low = @low
  for x in breaks.sorted() {
    if low < x < @high {
      parts.push(Interval { low, high: x })
      low = x
    }
  }

  parts.push(Interval { low, high: @high })
  parts
}

// What part number `first` of one list has in common with part number `second` of another.
internal data Overlap { span: Interval, first: Size, second: Size }

// Cuts `whole` wherever either list does.
internal fn overlay(whole: Interval, firsts: [Interval], seconds: [Interval]) -> List<Overlap> {
  proved require covers(firsts, whole.low, whole.high), covers(seconds, whole.low, whole.high)
  claim covers(result.map(overlap => overlap.span), whole.low, whole.high)
  claim every overlap in result { is_within(overlap, firsts, seconds) }

  var overlaps = List<Overlap>(), first = 0, second = 0, low = whole.low
  while low < whole.high {
    invariant reaches(overlaps.map(overlap => overlap.span), whole.low, low)
    invariant low <= whole.high
    invariant if low < whole.high {
      first < firsts.size and firsts[first].low <= low < firsts[first].high
    }

    invariant if low < whole.high {
      second < seconds.size and seconds[second].low <= low < seconds[second].high
    }

    proof in_order(firsts, whole.low, whole.high)
    high = min(firsts[first].high, seconds[second].high)
    overlaps.push(Overlap { span: Interval { low, high }, first, second })
    if firsts[first].high == high { first += 1 }
    if seconds[second].high == high { second += 1 }
    low = high
  }

  overlaps
}

internal spec fn is_within(overlap: Overlap, firsts: [Interval], seconds: [Interval]) -> Bool {
  overlap.first < firsts.size
    and firsts[overlap.first].holds(overlap.span)
    and overlap.second < seconds.size
    and seconds[overlap.second].holds(overlap.span)
}

// Says that the parts run from `low` to `high`, and that each starts where the last one ended.
internal spec fn covers(parts: [Interval], low: F64, high: F64) -> Bool {
  parts.size > 0
    and parts[0].low == low
    and parts[parts.size - 1].high == high
    and every i in 1..parts.size { parts[i - 1].high == parts[i].low }
}

// The same, for a list that's being built and may still be empty.
internal spec fn reaches(parts: [Interval], low: F64, high: F64) -> Bool {
  if parts.size == 0 { low == high } else { covers(parts, low, high) }
}

// Parts that cover an interval stay inside it, and no two of them overlap.
internal proof fn in_order(parts: [Interval], low: F64, high: F64) {
  require covers(parts, low, high)
  claim every span in parts { low <= span.low and span.high <= high }
  claim every j in 0..parts.size {
    every i in 0..j { parts[i].high <= parts[j].low }
  }

  if parts.size > 1 {
    in_order(parts[..parts.size - 1], low, parts[parts.size - 1].low)
  }
}

// Every number in the interval belongs to one of the parts.
internal proof fn no_gap(parts: [Interval], low: F64, high: F64, x: F64) {
  require covers(parts, low, high), low <= x < high
  claim any i in 0..parts.size { parts[i].low <= x < parts[i].high }

  last = parts[parts.size - 1]
  if x < last.low { no_gap(parts[..parts.size - 1], low, last.low, x) }
}
