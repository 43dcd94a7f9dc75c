// Proves what a user of the package sees, across several calls. Nothing imports this file.
//
// A claim can't name a function parameter, so the claims in the package count samples, which are
// the calls of `call`. Here a port stands for the user's function, so that its own calls are seen,
// whichever way they're reached. The functions are exports because only those can keep such a rule.

import ./archive { Archive }
import ./budget { call }
import ./smooth { Function, Problem, Tolerance }

pub data Broken {}

// Any function that's captured, and any formula that's given to `map`.
pub port Original {
  value_at(x: F64) -> F64 fails Broken
}

pub port Formula {
  value_at(y: F64) -> F64 fails Broken
}

// Neither is ever called outside a sample. In each sample, the original is called at most once, and
// a formula at most four times.
claim before Original.value_at(_) inside call { not Original.value_at called }
claim before Formula.value_at(_) inside call { Formula.value_at.calls.size < 4 }

// Each call of the original is recorded, unless it's part of the check that carrying on makes.
claim before Original.value_at(_) inside Archive.record, smooth.check_unchanged {
  Original.value_at.calls.size < 3
}

export fn capture_original(
  low: F64,
  high: F64,
  budget: Size,
  tolerance: Tolerance,
  breaks: [F64],
) -> Function fails Problem | Broken {
  claim call.calls.size <= budget

  // This holds because `Budget.spend` checks it, and would panic.
  claim before Original.value_at(x) { low <= x <= high }

  smooth.capture(low, high, x => Original.value_at(x), budget, tolerance, breaks)
}

export fn carry_on_original(f: Function, budget: Size, tolerance: Tolerance?) -> Function
    fails Problem | Broken {
  claim call.calls.size <= budget
  claim before Original.value_at(x) { f.interval.has(x) }

  f.carried_on(x => Original.value_at(x), budget, tolerance)
}

export fn map_formula(f: Function, budget: Size, tolerance: Tolerance) -> Function
    fails Problem | Broken {
  claim 4 * call.calls.size <= budget

  f.map(y => Formula.value_at(y), budget, tolerance)
}

// A constant is exactly its value everywhere.
pub proof fn constant_has_its_value(low: F64, high: F64, value: F64, x: F64) {
  claim if smooth.constant(low, high, value) returns f and f.at(x) returns answer {
    answer.is_resolved() and answer.guess() == value
  }
}

// The function x is right to 14 digits of the interval's larger end.
pub proof fn identity_is_x(low: F64, high: F64, x: F64) {
  require -1e6 <= low <= x <= high <= 1e6, high - low >= 1e-6
  claim if smooth.identity(low, high) returns f and f.at(x) returns answer {
    answer.is_resolved() and (answer.guess() - x).abs() <= 1e-14 * max(low.abs(), high.abs())
  }

  if smooth.identity(low, high) returns f and f.at(x) returns answer {
    width = high - low
    t = ((x - low) - (high - x)) / width
    y = high - width / 2.0 + t * (width / 2.0)
    prove identical(f.interval.low, low) and identical(f.interval.high, high)
    line_is_near(low, high, x, width, t)
    equal_is_as_near(answer.guess(), y, x)
  }
}

// This is the arithmetic that `identity` and `at` do between them.
proof fn line_is_near(low: F64, high: F64, x: F64, width: F64, t: F64) {
  require -1e6 <= low <= x <= high <= 1e6, width >= 1e-6
  require identical(width, high - low), identical(t, ((x - low) - (high - x)) / width)
  claim (high - width / 2.0 + t * (width / 2.0) - x).abs() <= 1e-14 * max(low.abs(), high.abs())
}

// Equal floats may still differ in the sign of a zero.
proof fn equal_is_as_near(a: F64, b: F64, x: F64) {
  require a == b, x.is_finite()
  claim (a - x).abs() == (b - x).abs()
}
