import math { pi }
import smooth { Function, capture, identity, load }
import ./helpers { arches, expect_close, expect_unresolved_between, noted, spoiled_in_the_middle }

fn growth() -> Function { capture(0.0, 1.0, x => x.exp()) }

test "a stretched function has its slopes and areas in the new units" {
  f = growth().moved_to(0.0, 1000.0)
  expect f.is_resolved() and f.pieces.size == 1
  expect f.pieces[0].coefficients() == growth().pieces[0].coefficients()
  expect f.at(500.0).value().to_fixed(12) == "1.648721270700"
  expect f.derivative().at(500.0).value().to_fixed(12) == "0.001648721271"
  expect f.integral().value().to_fixed(9) == "1718.281828459"
  expect f.maximum().value().y.to_fixed(12) == "2.718281828459"
  expect f.maximum().value().x == 1000.0
}

test "a corner moves from Celsius to Fahrenheit" {
  f = capture(0.0, 100.0, x => (x - 37.0).abs()).moved_to(32.0, 212.0)
  expect f.roots().value().map(root => (root.x.to_fixed(9), root.changes_sign))
    == [("98.600000000", false)]
  expect f.at(212.0).value().to_fixed(9) == "63.000000000"
  expect f.derivative().at(200.0).value().to_fixed(9) == "0.555555556"
  expect f.integral().value().to_fixed(7) == "4804.2000000"
  expect_close(f, x => (x - 98.6).abs() / 1.8, 1e-12)
}

test "a moved function combines with others on its new interval" {
  sum = capture(0.0, pi, x => x.sin()).moved_to(-1.0, 1.0).plus(identity(-1.0, 1.0))
  expect sum.at(0.5).value().to_fixed(12) == "1.207106781187"
}

test "a moved function can be saved and moved back, without a call" {
  var calls = List<F64>()
  f = capture(0.0, 10.0, x => arches(noted(x, edit calls))).moved_to(0.0, 1.0)
  expect f.roots().value().map(root => root.x.to_fixed(10))
    == ["0.0000000000", "0.3141592654", "0.6283185307", "0.9424777961"]
  expect f.integral().value().to_fixed(12) == "0.616092847092"
  expect load(f.save()).pieces == f.pieces
  expect each(f, load(f.save())).moved_to(0.0, 10.0).integral().value().to_fixed(10)
    == "6.1609284709"
  expect calls.size == 1092
}

test "a moved guess is still a guess, and is no capture" {
  f = capture(0.0, 10.0, arches, budget: 50)
  text = f.save()
  expect f.pieces.size == 1 and f.ran_out_of_budget()
  expect f.moved_to(5.0, 25.0).integral().guess().to_fixed(9) == "12.314615447"
  for moved in [f.moved_to(5.0, 25.0), f.moved_to(0.0, 10.0)] {
    expect not moved.is_resolved()
    expect moved.sample_count() == 0 and not moved.ran_out_of_budget()
    expect moved.carried_on(_ => panic("it was called")) fails :not_a_capture
  }

  expect f.moved_to(0.0, 10.0).pieces == f.pieces
  expect f.save() == text and f.sample_count() == 35
  expect f.carried_on(arches).is_resolved()
}

test "bad ends are refused" {
  (low, high) =
    each((1.0, 1.0), (2.0, 1.0), (0.0, F64.infinity()), (F64.nan(), 1.0), (-1e308, 1e308))
  expect growth().moved_to(low, high) fails :bad_interval(_, _)
}

test "a mark moves with its piece" {
  expect_unresolved_between(spoiled_in_the_middle().moved_to(10.0, 40.0), 20.0, 30.0)
}

test "a pole that's narrower than the new floats keeps its mark" {
  f = capture(0.0, 1.0, x => 1.0 / x).moved_to(1.0, 2.0)
  expect_unresolved_between(f, 1.0, (1.0).nextafter(2.0))
  expect f.at(1.5).value().is_near(2.0, 1e-12)
}
