// Proves what the package does with the functions that it's given. Nothing imports this file.
//
// A claim can't name a function parameter, so the claims in the package count samples, which are
// the calls of `call`. Here a port stands for the user's function, so that its own calls are seen,
// whichever way they're reached. The functions are exports because only those can keep such a rule.

import ./budget { call }
import ./smooth { Function, Problem, Tolerance }

pub data Broken {}

// Any function that's captured, and any formula that's given to `map`.
pub port Original {
  value_at(x: F64) -> F64 fails Broken
}

pub port Formula {
  value_at(y: F64) -> F64 fails Broken
}

// Neither is ever called outside a sample. In each sample, the original is called at most once, and
// a formula at most four times.
claim before Original.value_at(_) inside call { not Original.value_at called }
claim before Formula.value_at(_) inside call { Formula.value_at.calls.size < 4 }

export fn capture_original(
  low: F64,
  high: F64,
  budget: Size,
  tolerance: Tolerance,
  breaks: [F64],
) -> Function fails Problem | Broken {
  claim call.calls.size <= budget

  // This holds because `Budget.sample` checks it, and would panic.
  claim before Original.value_at(x) { low <= x <= high }

  smooth.capture(low, high, x => Original.value_at(x), budget, tolerance, breaks)
}

export fn map_formula(f: Function, budget: Size, tolerance: Tolerance) -> Function
    fails Problem | Broken {
  claim 4 * call.calls.size <= budget

  f.map(y => Formula.value_at(y), budget, tolerance)
}
