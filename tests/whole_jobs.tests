// Jobs that take one function through several features in a row.

import json { Json }
import smooth { Function, Point, capture, load }
import ./helpers { dipped, watch }

data SavedSamples { samples: List<Point> }
data SavedCapture is Json { capture: SavedSamples }

fn reloaded(f: Function) -> Function { load(f.save()) }

test "a curve is captured, moved, saved, restricted and differentiated" {
  f = capture(0.0, 20.0, x => x.powi(3) / (x.exp() - 1.0))
  top = f.maximum().value()
  expect (top.x.to_fixed(9), top.y.to_fixed(9)) == ("2.821439372", "1.421435473")
  expect f.integral().value().to_fixed(9) == "6.493920180"

  moved = reloaded(f.moved_to(0.0, 1000.0))
  expect moved.integral().value().to_fixed(6) == "324.696009"
  turns = moved.restricted(10.0, 1000.0).derivative().roots().value()
  expect turns.map(turn => (turn.x.to_fixed(6), turn.changes_sign)) == [("141.071969", true)]
}

test "a text lists every call in order, even at a place that was called twice" {
  run = watch(0.0, 1.0, dipped, 400)
  saved = json.decode<SavedCapture>(run.f.save().lines()[1])
  expect saved.capture.samples == run.calls.map(x => Point { x, y: dipped(x) })
  expect run.f.sample_count() == run.places().size < run.calls.size

  var f = run.f
  while f.ran_out_of_budget() { f = reloaded(f).carried_on(dipped, 50) }
  expect f.roots().value().map(root => root.x.to_fixed(9)) == ["0.490581079", "0.491418475"]
}

fn cusped(x: F64) -> F64 { x.abs().sqrt() - x * x }

test "a coarse capture of a cusp is tightened, moved and differentiated" {
  var f = capture(-1.0, 1.0, cusped, 100, 1e-6)
  while f.ran_out_of_budget() { f = f.carried_on(cusped, 500, 1e-14) }
  roots = f.moved_to(0.0, 10.0).derivative().roots().value()
  turns = roots.filter(root => not (5.0 - 1e-6 <= root.low and root.high <= 5.0 + 1e-6))
  expect turns.map(turn => (turn.x.to_fixed(6), turn.changes_sign))
    == [("3.015749", true), ("6.984251", true)]
}

test "a formula's pole is still unresolved once it's loaded, and can be cut off" {
  f = reloaded(capture(0.0, 1.0, x => x.sqrt()).map(y => 1.0 / (y * y)))
  expect not f.integral().is_resolved() and not f.antiderivative().at(0.5).is_resolved()
  expect f.restricted(0.01, 1.0).integral().value().to_fixed(9) == "4.605170186"
}

test "a formula's pole is found at a steep zero that has been moved" {
  f = capture(0.0, 1.0, x => x.sqrt()).moved_to(32.0, 212.0).map(y => 1.0 / y)
  expect not f.at(32.0).is_resolved() and not f.integral().is_resolved()
  expect f.at(77.0).value().to_fixed(9) == "2.000000000"
}

test "a peak that a move gave up keeps its area when it's loaded and moved back" {
  moved = capture(0.0, 1.0, x => 1.0 / (x + 1e-40).sqrt()).moved_to(32.0, 33.0)
  f = reloaded(moved).moved_to(0.0, 1.0)
  expect not f.at(0.0).is_resolved()
  expect f.integral() is :unresolved(guess) and guess.to_fixed(6) == "2.000000"
  expect f.restricted(0.25, 1.0).integral().value().to_fixed(9) == "1.000000000"
}

test "a composition with two faults is refused for the one that it finds first" {
  g = capture(-3.0, 3.0, y => y.round())
  wave_first =
    capture(0.0, 2.0, x => if x < 1.0 { 2.0 * (60.0 * x).sin() } else { 5.0 }, breaks: [1.0])
  expect g.after(wave_first, 100) fails :budget_too_small(_)
  expect g.after(wave_first) fails :outside_interval(_)
  wave_last =
    capture(0.0, 2.0, x => if x < 1.0 { 5.0 } else { 2.0 * (60.0 * x).sin() }, breaks: [1.0])
  expect g.after(wave_last, 100) fails :outside_interval(_)
}
