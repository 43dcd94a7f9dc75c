import smooth { capture, constant }
import ./helpers { watch }

type Calls = Int where 4 <= it <= 1200

test "a capture remembers each place, and whether its budget fell short" (budget: Calls) {
  run = watch(0.0, 10.0, x => x.sin().abs(), budget)
  f = run.f
  expect f.sample_count() == run.places().size
  expect f.ran_out_of_budget() == (budget < 1092)
  expect f.ran_out_of_budget() != f.is_resolved()
}

test "a pole is told from a short budget" {
  pole = capture(0.0, 1.0, x => 1.0 / x.powi(12))
  expect not pole.is_resolved() and not pole.ran_out_of_budget()
  expect capture(0.0, 1.0, x => 1.0 / x.powi(12), budget: 100).ran_out_of_budget()
}

test "anything but a capture remembers nothing, and can't be carried on" {
  f = capture(0.0, 10.0, x => x.sin().abs(), budget: 800)
  for made in [
    f.derivative(),
    f.restricted(0.0, 5.0),
    f.restricted(0.0, 10.0),
    f.scaled(1.0),
    f.map(y => y, budget: 100),
    constant(0.0, 10.0, 1.0),
  ] {
    expect made.sample_count() == 0 and not made.ran_out_of_budget()
    for budget in [0, 3, 1000] {
      expect made.carried_on(_ => panic("it was called"), budget) fails :not_a_capture
    }
  }
}
