// Smooth functions as numbers. `capture` samples a function once, and keeps it as Chebyshev series
// that can be calculated with, without calling the original again.

pub module

part arithmetic
part calculus
part carrying_on
part composition
part division
part mapping
part marks
part moving
part routing
part saving
part search

import json { Json }
import math
import ./allowance { Allowance }
import ./answer
import ./archive { Archive }
import ./blend { blend, is_resolved_or_excused }
import ./budget { Budget, call }
import ./checkpoint { Checkpoint, most_checkpoints }
import ./cuts { Cuts }
import ./draft { Draft, starting_cost }
import ./envelope
import ./formula_jumps { find_jumps }
import ./formula_poles { differ_only_at_poles, mark_poles }
import ./formula_reading { Reading, calls_per_sample }
import ./image { Image, are_resolved }
import ./interval { covers, in_order, overlay, reaches }
import ./jump { are_cut_from, cover, doubts_about, is_wide, jump_between, jumps_in }
import ./memory { Memory }
import ./outline { Outline }
import ./piece {
  index_from_the_right, intervals_of, is_clear_of_marks, keeps_marks, marks_are_local,
  marks_pass_through, marks_survive,
}
import ./problem
import ./profile { Profile }
import ./refine { Job, refine }
import ./roots { roots_of }
import ./ruler { Ruler }
import ./sample { Sample }
import ./sampler { Sampler }
import ./seam { pin_breaks }
import ./series { Series }
import ./size { Strip, hundredth_of, size_reached }

pub type Answer<T: Owned> = answer.Answer<T>
pub type Interval = interval.Interval
pub type Piece = piece.Piece
pub type Point = profile.Point
pub type Problem = problem.Problem
pub type Root = roots.Root
pub type Tolerance = draft.Tolerance

pub const default_budget = 100_000
pub const default_tolerance = 1e-14

// Series are cheap to sample, so composing has a larger default budget than capturing.
pub const default_composing_budget = 1_000_000

// A function on an interval. It holds only numbers, so it has no way to call the original.
pub type Function {
  pub readonly interval: Interval,
  pub readonly pieces: List<Piece>,
  // Only a capture has one.
  memory: Memory? = none,
}
  claim covers(intervals_of(@pieces), @interval.low, @interval.high)

// Captures `f` from `low` to `high`, with at most `budget` calls. If those aren't enough, the
// pieces that needed more are marked unresolved. A failure of `f` is passed on.
//
// The interval is always cut at `breaks`, which are places where `f` is known not to be smooth.
pub fn capture<E>(
  low: F64,
  high: F64,
  f: fn(F64) -> F64 fails E,
  budget: Size = default_budget,
  tolerance: Tolerance = default_tolerance,
  breaks: [F64] = [],
) -> Function fails Problem | E {
  claim call.calls.size <= budget
  claim if succeeds { result.interval.low == low and result.interval.high == high }
  claim if succeeds {
    last refine returned sampled and identical(result.pieces, sampled)
  }

  claim before Draft.fit(_, used, _) { used == tolerance }

  whole = Interval.checked(low, high)
  if breaks.first_where(x => not whole.has(x)) is some(x) { fail Problem.outside_interval(x) }
  job = Job { whole, parts: whole.cut_at(breaks), tolerance }
  var sampler = Sampler.fresh(whole, budget)
  pieces = refine(job, edit sampler, x => Sample { x, value: f(x) })
  Function { interval: whole, pieces, memory: memory_of(sampler, breaks, tolerance) }
}

fn memory_of(sampler: Sampler, breaks: [F64], tolerance: Tolerance) -> Memory {
  Memory {
    breaks,
    tolerance,
    ran_out_of_budget: sampler.budget.has_run_out,
    samples: sampler.archive.points_as_taken(),
  }
}

pub fn Function.is_resolved(self) -> Bool {
  claim result == every each_piece in @pieces { each_piece.is_resolved }

  @pieces.all(each_piece => each_piece.is_resolved)
}

// Returns the value at x. Where two pieces meet, it's the value on the right.
pub fn Function.at(self, x: F64) -> Answer<F64> fails Problem {
  claim if succeeds and result.is_resolved() {
    every source in @pieces {
      if source.interval.low <= x < source.interval.high { source.is_resolved }
    }
  }

  claim if succeeds and x == @interval.high {
    result.is_resolved() == @pieces[@pieces.size - 1].is_resolved
  }

  claim if succeeds and @is_resolved() { result.is_resolved() }

  // The number is that of the piece which x belongs to.
  claim if succeeds {
    every source in @pieces {
      if source.interval.low <= x < source.interval.high { result.guess() == source.at(x) }
    }
  }

  claim if succeeds and x == @interval.high { result.guess() == @pieces[@pieces.size - 1].at(x) }
  claim if @interval.has(x) { succeeds or fails :overflow } else { fails :outside_interval(_) }

  if not @interval.has(x) { fail :outside_interval(x) }
  proof in_order(intervals_of(@pieces), @interval.low, @interval.high)
  found = @pieces[@index_at(x)]
  Answer.of(finite(found.at(x)), found.is_resolved)
}

// Returns an estimate of the largest distance between this function and the true one.
pub fn Function.error(self) -> Answer<F64> {
  claim result.is_resolved() == @is_resolved()

  var largest = 0.0
  for each_piece in @pieces { largest = max(largest, each_piece.error) }
  Answer.of(largest, @is_resolved())
}

// Returns the same function on a part of its interval.
pub fn Function.restricted(self, low: F64, high: F64) -> Function fails Problem {
  claim if succeeds { result.interval.low == low and result.interval.high == high }
  claim if succeeds { keeps_marks(@pieces, result.pieces) }
  claim if succeeds and @is_resolved() { result.is_resolved() }
  claim if succeeds {
    every made in result.pieces { @has_given(made, low, high) }
  }

  span = Interval.checked(low, high)
  if not @interval.has(low) { fail :outside_interval(low) }
  if not @interval.has(high) { fail :outside_interval(high) }
  var pieces = List<Piece>(), at = @index_at(low), reached = low
  while reached < high {
    invariant reached <= high and reaches(intervals_of(pieces), low, reached)
    invariant if reached < high {
      0 <= at < @pieces.size and @pieces[at].interval.low <= reached < @pieces[at].interval.high
    }

    invariant every made in pieces { @has_given(made, low, high) }
    invariant reached == low or reached == high or reached == @pieces[at].interval.low

    next =
      @pieces[at].restricted(Interval { low: reached, high: min(@pieces[at].interval.high, high) })
    proof marks_are_local(@pieces, @interval, at, next)
    pieces.push(next)
    reached = next.interval.high
    at += 1
  }

  Function { interval: span, pieces }
}

// Says that `made` is what one of these pieces has from `low` to `high`. If that's the whole piece,
// it's unchanged.
spec fn Function.has_given(self, made: Piece, low: F64, high: F64) -> Bool {
  any source in @pieces {
    made.interval.low == max(source.interval.low, low)
      and made.interval.high == min(source.interval.high, high)
      and made.is_part_of(source)
  }
}

fn Function.resolved_pieces(self) -> List<Piece> {
  claim if @is_resolved() { identical(result, @pieces) }

  @pieces.filter(each_piece => each_piece.is_resolved)
}

fn Function.piece_at(self, x: F64) -> read Piece { @pieces[@index_at(x)] }

// Returns the position of the piece that x belongs to.
fn Function.index_at(self, x: F64) -> Int {
  require @interval.has(x)
  claim 0 <= result < @pieces.size and @pieces[result].interval.low <= x
  claim x < @pieces[result].interval.high or result == @pieces.size - 1
  claim every i, holder in @pieces {
    if holder.interval.low <= x < holder.interval.high { result == i }
  }

  proof in_order(intervals_of(@pieces), @interval.low, @interval.high)
  index_from_the_right(@pieces, x)
}

fn finite(x: F64) -> F64 fails Problem {
  if not x.is_finite() { fail :overflow }
  x
}
