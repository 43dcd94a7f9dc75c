// Every call of the function that's being captured is made here, and is paid for first.

import ./archive { Archive }
import ./interval { Interval }
import ./piece { Piece }

// The function's value at x. The other fields are for a value that's computed from a series.
internal data Sample {
  x: F64,
  value: F64,
  // How far off the value may be, because the series is.
  error: F64 = 0.0,
  // The part of that which is rounding, and so differs from each sample to the next. It's infinite
  // if the value means nothing.
  jitter: F64 = 0.0,
  // The size of the series that gave the value. Next to that, a small value's digits mean little.
  scale: F64 = 0.0,
  // The size of a jump that the series may be within its error of.
  jump: F64 = 0.0,
}

// Above this, fitting a series to the samples may overflow.
const largest_guess = 1e300

// Returns a sample that can't make a call fail, in place of one that comes from a guess.
internal fn Sample.tamed(self) -> Sample {
  if @value.abs() + @error <= largest_guess { return self }
  Sample { x: @x, value: 0.0, jitter: F64.infinity() }
}

// Returns the first place where a sample is infinite or NaN.
internal fn first_hole(samples: [Sample]) -> F64? {
  samples.first_where(sample => not sample.value.is_finite())?.x
}

// Allows `left` more calls, inside `interval`.
internal type Budget {
  interval: Interval,
  internal readonly left: Size,
  // This is true once it has been asked for more than it had left.
  internal readonly has_run_out: Bool = false,
  internal readonly is_carrying_on: Bool,
  // Each sample is added to this, so that none is lost. In carrying on, those in it are free.
  archive: Archive,
}

internal fn Budget.new(interval: Interval, calls: Size) -> Budget {
  Budget { interval, left: calls, is_carrying_on: false, archive: Archive([], []) }
}

internal fn Budget.for_carrying_on(
  interval: Interval,
  calls: Size,
  take archive: Archive,
) -> Budget {
  Budget { interval, left: calls, is_carrying_on: true, archive }
}

// Takes some calls out of the budget, until they're put back.
internal fn Budget.withhold(edit self, calls: Size) {
  require calls <= @left

  @left -= calls
}

internal fn Budget.put_back(edit self, calls: Size) { @left += calls }

// Says whether carrying on has run out of calls. From then on, it may stray from what an ample
// budget would do, so nothing that it finds is a reason to fail.
internal fn Budget.is_paused(self) -> Bool { @is_carrying_on and @has_run_out and @left == 0 }

// Returns a sample, from whichever step took it, that `piece` misses by more than `limit`.
internal fn Budget.spike_missed_by(self, piece: Piece, limit: F64) -> Sample? {
  found = try @archive.first_missed_by(piece, limit)
  Sample { x: found.x, value: found.y }
}

// Says whether to begin a step that takes this many samples. Carrying on begins every step, since
// the next time can finish it.
internal fn Budget.allows(edit self, count: Int) -> Bool {
  if count <= @left or @is_carrying_on { return true }
  @has_run_out = true
  false
}

// Samples `f` at every one of `xs`. If that's too many, it returns none, and makes no call unless
// it's carrying on.
internal fn Budget.sample<E>(edit self, xs: [F64], f: fn(F64) -> Sample fails E) -> List<Sample>?
    fails E {
  require xs.all(x => @interval.has(x))
  claim call.calls.size <= old @left - @left
  claim if succeeds and result is none { xs.size > old @left and @has_run_out }
  claim old @left - xs.size <= @left <= old @left
  claim if succeeds and not @is_carrying_on { (result is none) == (xs.size > old @left) }
  claim if not @is_carrying_on {
    @left == old @left - if xs.size > old @left { 0 } else { xs.size }
  }

  if @is_carrying_on { return @top_up(xs, f) }
  if not @allows(xs.size) { return none }
  @left -= xs.size
  var samples = List<Sample>()
  for done, x in xs {
    invariant call.calls.size == done

    samples.push(call(x, f))
  }

  for sample in samples { @archive.add(sample) }

  samples
}

// Samples `f` at those of `xs` that aren't in the archive, for as long as there are calls left.
fn Budget.top_up<E>(edit self, xs: [F64], f: fn(F64) -> Sample fails E) -> List<Sample>? fails E {
  claim call.calls.size <= old @left - @left
  claim call.calls.size <= old @left
  claim old @left - xs.size <= @left <= old @left
  claim if succeeds and result is none { xs.size > old @left and @has_run_out }

  // It only calls where the archive has no sample.
  claim before call(place, _) { last Archive.value_at(x: place) returned none }

  var samples = List<Sample>()
  for done, x in xs {
    invariant call.calls.size == old @left - @left and call.calls.size <= done

    if @archive.value_at(x) is some(value) {
      samples.push(Sample { x, value })
    } else if @left > 0 {
      @left -= 1
      sample = call(x, f)
      @archive.add(sample)
      samples.push(sample)
    } else {
      @has_run_out = true
      return none
    }
  }

  samples
}

// This gives the calls a name, so that claims can count them. proved.stet shows that none goes
// round it.
internal fn call<E>(x: F64, f: fn(F64) -> Sample fails E) -> Sample fails E { f(x) }
