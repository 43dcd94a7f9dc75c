// Finds the jumps of a formula that's given to `map`, which only knows it by its samples.
//
// If the two sides of a reading differ, there may be a jump in one. It's halved again and again to
// find out, since a jump keeps its height, and a slope loses it.

import ./budget { Budget, call }
import ./formula_reading { Evaluation, Reading, evaluate_each, least_jump_share }
import ./jump { Jump }
import ./piece { Piece, index_from_the_left }

// A rise that grows this many times as it's narrowed is a pole's.
const pole_growth = 1e6

// A jump is placed to this share of the error. The edge of the domain is placed less closely, so
// that an infinite slope there doesn't pass for a jump beside it.
const jump_precision = 1e-13
const edge_precision = 1e-8

// Two points of the formula, from left to right. If just one is finite, the edge of the domain is
// between them.
data Step { from: Evaluation, to: Evaluation }

fn Step.width(self) -> F64 { @to.input - @from.input }

fn Step.rise(self) -> F64 { (@to.output - @from.output).abs() }

// A formula may be undefined right at its jump, as y / |y| is.
fn sides_of(reading: Reading) -> List<Step> {
  Reading { below, middle, above, .. } = reading
  if not middle.output.is_finite() { return [Step { from: below, to: above }] }
  [Step { from: below, to: middle }, Step { from: middle, to: above }]
}

// A jump, or else an edge of the domain, whose size isn't finite.
data Find { from: Evaluation, to: Evaluation, size: F64 }

// Returns the jumps that the `uneven` readings show. `pieces` were made from those readings, and a
// jump that's well within a piece's error isn't looked for.
internal fn find_jumps<E>(
  uneven: [Reading],
  pieces: [Piece],
  edit budget: Budget,
  outer: fn(F64) -> F64 fails E,
) -> List<Jump> fails E {
  claim call.calls.size <= old budget.left - budget.left

  var known = List<Evaluation>(), found = List<Find>(), searched: Reading? = none
  for reading in uneven { known.extend([reading.below, reading.middle, reading.above]) }
  known.retain(point => point.output.is_finite())
  known.sort_by(point => point.input)
  for reading in uneven {
    invariant call.calls.size <= old budget.left - budget.left

    piece = pieces[index_from_the_left(pieces, reading.x)]
    if not piece.is_resolved { continue }
    negligible = piece.error / 4.0
    if searched is some(last) and reading.repeats(last, negligible) { continue }
    search(sides_of(reading), negligible, known, edit found, edit budget, outer)
    searched = reading
  }

  found.retain(find => find.size.is_finite())
  found.map(find => Jump { low: find.from.input, high: find.to.input, size: find.size })
}

// Adds the jumps and edges in `steps` to those that have been `found`, which are in order.
fn search<E>(
  take steps: List<Step>,
  negligible: F64,
  known: [Evaluation],
  edit found: List<Find>,
  edit budget: Budget,
  outer: fn(F64) -> F64 fails E,
) fails E {
  claim call.calls.size <= old budget.left - budget.left

  while steps.pop() is some(step) {
    at = found.partition_point(earlier => earlier.to.input <= step.from.input)
    if found.get(at) is some(find) and find.from.input < step.to.input {
      // There may be more on each side of it.
      if step.from.input < find.from.input { steps.push(Step { ..step, to: find.from }) }
      if find.to.input < step.to.input { steps.push(Step { ..step, from: find.to }) }
    } else if step.narrowed(negligible, known, edit budget, outer) is some(narrow) {
      found.insert(at, Find { from: narrow.from, to: narrow.to, size: narrow.rise() })
      join(edit found, at + 1)
      join(edit found, at)
      steps.push(step)
    }
  }
}

// Joins a jump to the one before it if they touch, as those on each side of sign(0) do.
fn join(edit found: List<Find>, at: Int) {
  if not 0 < at < found.size { return }
  size = found[at - 1].size + found[at].size
  if found[at - 1].to.input == found[at].from.input and size.is_finite() {
    next = found.remove(at)
    found[at - 1] = Find { from: found[at - 1].from, to: next.to, size }
  }
}

// Closes in on a jump or an edge, or returns none if there's neither. If the budget ends first,
// what's left of the step has to be taken for a jump.
fn Step.narrowed<E>(
  self,
  negligible: F64,
  known: [Evaluation],
  edit budget: Budget,
  outer: fn(F64) -> F64 fails E,
) -> Step? fails E {
  claim call.calls.size <= old budget.left - budget.left

  if not (@width() > 0.0 and (@from.output.is_finite() or @to.output.is_finite())) { return none }
  has_edge = not @rise().is_finite()
  least_width = @width() * if has_edge { edge_precision } else { jump_precision }
  var step = self, least_rise = max(negligible, least_jump_share * @rise())
  while has_edge or least_rise < step.rise() <= pole_growth * @rise() {
    invariant call.calls.size <= old budget.left - budget.left

    if step.width() <= least_width { return step }

    // This close in, a jump has all but stopped shrinking. The side of a pole hasn't.
    if step.width() <= edge_precision * @width() { least_rise = max(least_rise, step.rise() / 4.0) }
    middle = step.middle(known, edit budget, outer) else return step
    if not (has_edge or middle.output.is_finite()) { return step }
    (left, right) = (Step { ..step, to: middle }, Step { ..step, from: middle })
    is_on_the_left = if has_edge {
      step.from.output.is_finite() != middle.output.is_finite()
    } else {
      left.rise() > right.rise()
    }

    step = if is_on_the_left { left } else { right }
  }

  none
}

// Returns a point inside the step, and only calls the formula if none is `known`. Returns none if
// the floats or the budget have run out.
fn Step.middle<E>(
  self,
  known: [Evaluation],
  edit budget: Budget,
  outer: fn(F64) -> F64 fails E,
) -> Evaluation? fails E {
  claim call.calls.size <= old budget.left - budget.left

  first = known.partition_point(point => point.input <= @from.input)
  end = known.partition_point(point => point.input < @to.input)
  if first < end { return known[(first + end) / 2] }
  halfway = @from.input + @width() / 2.0
  if not @from.input < halfway < @to.input { return none }
  (try evaluate_each([halfway], edit budget, outer))[0]
}
