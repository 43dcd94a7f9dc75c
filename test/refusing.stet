// A budget that's too small for a composition is refused without far more work than it pays for.

import math { pi }
import smooth { Function, capture }

// Returns how long it took to refuse the budget.
fn time_to_refuse(outer: Function, inner: Function, budget: Size) -> Duration {
  start = Clock.monotonic()
  _ = outer.after(inner, budget) catch :budget_too_small(_) { return Clock.monotonic() - start }
  panic("a budget of {budget} wasn't refused")
}

fn check_rounded_waves() {
  steps = capture(-128.0, 128.0, y => y.round())
  fast = capture(0.0, 1.0, x => 127.0 * (2.0 * pi * 5000.0 * x).sin())
  faster = capture(0.0, 1.0, x => 127.0 * (2.0 * pi * 20_000.0 * x).cos(), budget: 2_000_000)
  for (wave, budget) in [(fast, smooth.default_composing_budget), (faster, 100)] {
    taken = time_to_refuse(steps, wave, budget)
    Console.print("A budget of {budget} was refused in {taken}.")
    if taken >= 10s { panic("that's too slow") }
  }
}

fn main() {
  check_rounded_waves()
}
