// A budget that's too small for a composition is refused without far more work than it pays for.

import math { pi }
import smooth { Function, capture }

// Returns how long it took to refuse the budget.
fn time_to_refuse(outer: Function, inner: Function, budget: Size) -> Duration {
  start = Clock.monotonic()
  _ = outer.after(inner, budget) catch :budget_too_small(_) { return Clock.monotonic() - start }
  panic("a budget of {budget} wasn't refused")
}

fn check_rounded_waves() {
  steps = capture(-128.0, 128.0, y => y.round())
  fast = capture(0.0, 1.0, x => 127.0 * (2.0 * pi * 5000.0 * x).sin())
  faster = capture(0.0, 1.0, x => 127.0 * (2.0 * pi * 20_000.0 * x).cos(), budget: 2_000_000)
  for (wave, budget) in [(fast, smooth.default_composing_budget), (faster, 100)] {
    taken = time_to_refuse(steps, wave, budget)
    Console.print("A budget of {budget} was refused in {taken}.")
    if taken >= 10s { panic("that's too slow") }
  }
}

// The time may grow with the budget, but not with either function. The limit is several times what
// it takes, so that a slow machine meets it too.
fn check_every_mix_of_sizes() {
  for (step_count, wave_count) in [(20_000, 20.0), (1000, 500.0), (10, 40_000.0)] {
    breaks = List.filled_by(step_count, i => F64(i))
    (top, speed) = (F64(step_count), 2.0 * pi * wave_count)
    wave = capture(0.0, 1.0, x => top * (0.5 + 0.49 * (speed * x).sin()), budget: 2_000_000)

    // With four calls for each step, the outer function is unresolved.
    for calls_per_step in [19, 4] {
      steps = capture(0.0, top, y => y.floor(), calls_per_step * step_count, breaks: breaks)
      for budget in [0, 100, 10_000, 100_000] {
        taken = time_to_refuse(steps, wave, budget)
        if taken > 1s + 20us * budget {
          panic("{step_count} steps of {wave_count} waves took {taken} to refuse {budget}")
        }
      }
    }
  }
}

fn main() {
  check_every_mix_of_sizes()
  check_rounded_waves()
}
