// Every call of the user's function is made here, and is paid for first.

import ./interval { Interval }
import ./sample { Sample }

// Allows `left` more calls, inside `interval`.
internal type Budget {
  interval: Interval,
  internal readonly left: Size,
  // This is true once it has been asked for more than it had left.
  internal readonly has_run_out: Bool = false,
}

internal fn Budget.new(interval: Interval, calls: Size) -> Budget {
  Budget { interval, left: calls }
}

// Calls `f` at every one of `xs`. If that's too many, it makes no call and returns none.
internal fn Budget.spend<E>(edit self, xs: [F64], f: fn(F64) -> Sample fails E) -> List<Sample>?
    fails E {
  require xs.all(x => @interval.has(x))
  claim call.calls.size <= old @left - @left
  claim @left == old @left - if xs.size > old @left { 0 } else { xs.size }
  claim if succeeds { (result is none) == (xs.size > old @left) }
  claim if succeeds and result is none { @has_run_out }

  if xs.size > @left {
    @has_run_out = true
    return none
  }

  @left -= xs.size
  var samples = List<Sample>()
  for done, x in xs {
    invariant call.calls.size == done

    samples.push(call(x, f))
  }

  samples
}

// Takes some calls out of the budget, until they're put back.
internal fn Budget.withhold(edit self, calls: Size) {
  require calls <= @left

  @left -= calls
}

internal fn Budget.put_back(edit self, calls: Size) { @left += calls }

// This gives the calls a name, so that claims can count them. proved.stet shows that none goes
// round it.
internal fn call<E>(x: F64, f: fn(F64) -> Sample fails E) -> Sample fails E { f(x) }
