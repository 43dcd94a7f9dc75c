// Finds the jumps of a formula that's given to `map`, which only knows it by its samples.
//
// Each sample reads the formula at the inner function's value, and one error to each side. If the
// two sides differ, there may be a jump in one. It's halved again and again to find out, since a
// jump keeps its height, and a slope loses it.

import ./budget { Budget, call }
import ./sample { Sample }
import ./interval { Interval }
import ./jump { Jump }
import ./piece { Piece }
import ./profile { Point }

// A rise is only a slope if none of its parts has this share of it.
internal const least_jump_share = 1.0 / 1024.0

// A rise that grows this many times as it's narrowed is a pole's.
const pole_growth = 1e6

// A jump is placed to this share of the error. The edge of the domain is placed less closely, so
// that an infinite slope there doesn't pass for a jump beside it.
const jump_precision = 1e-13
const edge_precision = 1e-8

// The formula's values around the inner function's value at x.
internal data Reading { x: F64, below: Point, middle: Point, above: Point }

internal fn Reading.around<E>(x: F64, y: F64, error: F64, outer: fn(F64) -> F64 fails E) -> Reading
    fails E {
  Reading {
    x,
    below: Point { x: y - error, y: outer(y - error) },
    middle: Point { x: y, y: outer(y) },
    above: Point { x: y + error, y: outer(y + error) },
  }
}

internal fn Reading.error(self) -> F64 { @above.x - @middle.x }

// One side may be beyond a jump or outside the domain. This is NaN if the middle is, or both are.
internal fn Reading.gentler_rise(self) -> F64 {
  (@middle.y - @below.y).abs().min_ignoring_nan((@above.y - @middle.y).abs())
}

// Returns the point that the sample takes its value from.
internal fn Reading.foothold(self) -> Point {
  if @middle.y.is_finite() { @middle } else if @above.y.is_finite() { @above } else { @below }
}

// Says whether both sides rise alike. Then the sample's own error covers whatever is in them.
internal fn Reading.is_even(self) -> Bool {
  (first, second) = (@middle.y - @below.y, @above.y - @middle.y)
  (second - first).abs() <= min(first.abs(), second.abs()) / 8.0
}

// Says whether two readings show the same, as most do that crowd around a corner.
fn Reading.repeats(self, other: Reading, negligible: F64) -> Bool {
  pairs = [(@below.y, other.below.y), (@middle.y, other.middle.y), (@above.y, other.above.y)]
  (@middle.x - other.middle.x).abs() <= @error() / 16.0
    and pairs.all(((a, b)) => (a - b).abs() <= negligible or not (a.is_finite() or b.is_finite()))
}

// A formula may be undefined right at its jump, as y / |y| is.
fn Reading.sides(self) -> List<Step> {
  if not @middle.y.is_finite() { return [Step { from: @below, to: @above }] }
  [Step { from: @below, to: @middle }, Step { from: @middle, to: @above }]
}

// Two points of the formula, from left to right. If just one is finite, the edge of the domain is
// between them.
data Step { from: Point, to: Point }

fn Step.width(self) -> F64 { @to.x - @from.x }

fn Step.rise(self) -> F64 { (@to.y - @from.y).abs() }

// A jump, or else an edge of the domain, whose size isn't finite.
data Find { from: Point, to: Point, size: F64 }

// Returns the jumps that the `uneven` readings show. `pieces` were made from those readings, and a
// jump that's well within a piece's error isn't looked for.
internal fn find_jumps<E>(
  uneven: [Reading],
  pieces: [Piece],
  edit budget: Budget,
  outer: fn(F64) -> F64 fails E,
) -> List<Jump> fails E {
  claim call.calls.size <= old budget.left - budget.left

  var known = List<Point>(), found = List<Find>(), searched: Reading? = none
  for reading in uneven { known.extend([reading.below, reading.middle, reading.above]) }
  known.retain(point => point.y.is_finite())
  known.sort_by(point => point.x)
  for reading in uneven {
    invariant call.calls.size <= old budget.left - budget.left

    piece = pieces[pieces.partition_point(earlier => earlier.interval.high < reading.x)]
    if not piece.is_resolved { continue }
    negligible = piece.error / 4.0
    if searched is some(last) and reading.repeats(last, negligible) { continue }
    search(reading.sides(), negligible, known, edit found, edit budget, outer)
    searched = reading
  }

  found.retain(find => find.size.is_finite())
  found.map(find => Jump { low: find.from.x, high: find.to.x, size: find.size })
}

// Adds the jumps and edges in `steps` to those that have been `found`, which are in order.
fn search<E>(
  take steps: List<Step>,
  negligible: F64,
  known: [Point],
  edit found: List<Find>,
  edit budget: Budget,
  outer: fn(F64) -> F64 fails E,
) fails E {
  claim call.calls.size <= old budget.left - budget.left

  while steps.pop() is some(step) {
    at = found.partition_point(earlier => earlier.to.x <= step.from.x)
    if found.get(at) is some(find) and find.from.x < step.to.x {
      // There may be more on each side of it.
      if step.from.x < find.from.x { steps.push(Step { ..step, to: find.from }) }
      if find.to.x < step.to.x { steps.push(Step { ..step, from: find.to }) }
    } else if step.narrowed(negligible, known, edit budget, outer) is some(narrow) {
      found.insert(at, Find { from: narrow.from, to: narrow.to, size: narrow.rise() })
      join(edit found, at + 1)
      join(edit found, at)
      steps.push(step)
    }
  }
}

// Joins a jump to the one before it if they touch, as those on each side of sign(0) do.
fn join(edit found: List<Find>, at: Int) {
  if not 0 < at < found.size { return }
  size = found[at - 1].size + found[at].size
  if found[at - 1].to.x == found[at].from.x and size.is_finite() {
    next = found.remove(at)
    found[at - 1] = Find { from: found[at - 1].from, to: next.to, size }
  }
}

// Closes in on a jump or an edge, or returns none if there's neither. If the budget ends first,
// what's left of the step has to be taken for a jump.
fn Step.narrowed<E>(
  self,
  negligible: F64,
  known: [Point],
  edit budget: Budget,
  outer: fn(F64) -> F64 fails E,
) -> Step? fails E {
  claim call.calls.size <= old budget.left - budget.left

  if not (@width() > 0.0 and (@from.y.is_finite() or @to.y.is_finite())) { return none }
  has_edge = not @rise().is_finite()
  least_width = @width() * if has_edge { edge_precision } else { jump_precision }
  var step = self, least_rise = max(negligible, least_jump_share * @rise())
  while has_edge or least_rise < step.rise() <= pole_growth * @rise() {
    invariant call.calls.size <= old budget.left - budget.left

    if step.width() <= least_width { return step }

    // This close in, a jump has all but stopped shrinking. The side of a pole hasn't.
    if step.width() <= edge_precision * @width() { least_rise = max(least_rise, step.rise() / 4.0) }
    middle = step.middle(known, edit budget, outer) else return step
    if not (has_edge or middle.y.is_finite()) { return step }
    (left, right) = (Step { ..step, to: middle }, Step { ..step, from: middle })
    is_on_the_left = if has_edge {
      step.from.y.is_finite() != middle.y.is_finite()
    } else {
      left.rise() > right.rise()
    }

    step = if is_on_the_left { left } else { right }
  }

  none
}

// Returns a point inside the step, and only calls the formula if none is `known`. Returns none if
// the floats or the budget have run out.
fn Step.middle<E>(
  self,
  known: [Point],
  edit budget: Budget,
  outer: fn(F64) -> F64 fails E,
) -> Point? fails E {
  claim call.calls.size <= old budget.left - budget.left

  first = known.partition_point(point => point.x <= @from.x)
  end = known.partition_point(point => point.x < @to.x)
  if first < end { return known[(first + end) / 2] }
  x = @from.x + @width() / 2.0
  if not @from.x < x < @to.x { return none }
  samples = try budget.spend([x], y => Sample { x: y, value: outer(y) })
  Point { x, y: samples[0].value }
}
