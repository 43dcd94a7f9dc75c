// Saves, loads and carries on large captures.

import math { pi }
import smooth

fn noisy(x: F64) -> F64 { x.exp() + 1e-8 * (1e9 * x).sin() }

fn wave(x: F64) -> F64 { (160_000.0 * pi * x).cos() }

fn check_the_default_budget() {
  var calls = 0
  f = smooth.capture(0.0, 1.0, x => {
    calls += 1
    noisy(x)
  })

  if calls != 99_999 { panic("the capture took {calls} calls") }
  start = Clock.monotonic()
  further = smooth.load(f.save()).carried_on(noisy, budget: 1000)
  taken = Clock.monotonic() - start
  Console.print("{f.sample_count()} samples were saved, loaded and carried on in {taken}.")
  if taken >= 10s { panic("that's too slow") }
  if further.is_resolved() or not further.ran_out_of_budget() { panic("the noise was settled") }
}

fn check_a_million_calls() {
  half = smooth.capture(0.0, 1.0, wave, budget: 500_000)
  whole = smooth.load(half.save()).carried_on(wave, budget: 2_000_000)
  if half.is_resolved() or not whole.is_resolved() { panic("the marks are wrong") }
  if smooth.load(whole.save()).pieces != smooth.capture(0.0, 1.0, wave, budget: 2_000_000).pieces {
    panic("the pieces aren't those of a fresh capture")
  }
}

fn main() {
  check_the_default_budget()
  check_a_million_calls()
}
