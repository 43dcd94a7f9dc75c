// A pole mustn't make a capture fail, or lower the standard that the rest is held to.

import smooth { Function, capture, identity }
import ./helpers { expect_covered, noted, scattered, several_scattered, static }

type Power = Int where 1 <= it <= 8
type StrongPower = Int where 1 <= it <= 12
type Site = low_end | high_end | both_ends | inside | at_a_break
type Form = plain | lopsided | difference | on_a_wave
type Way = captured | mapped | composed

// Returns `left` up to 1, and from there to 2 a pole that the budget leaves unresolved.
fn beside_a_pole(left: fn(F64) -> F64, budget: Size) -> Function {
  capture(0.0, 2.0, x => if x < 1.0 { left(x) } else { (2.0 - x).powi(-2) }, budget, breaks: [1.0])
}

test "noise beside a pole is unresolved when the budget ends" {
  expect not beside_a_pole(static, 54).at(0.5).is_resolved()
}

test "a formula's noise is unresolved beside an unresolved piece with huge values" {
  expect not beside_a_pole(x => x, 100).map(y => y + static(y), 10_000).at(0.5).is_resolved()
}

test "a steep end doesn't spoil the values that are far from it" {
  expect capture(1e-5, 1.0, x => x.powi(-6)).at(0.9).value().is_near((0.9).powi(-6), 0.01)
}

test "a resolved piece is accurate for the size that a hundredth of the function reaches" (
  power: Power,
  way: Way,
  is_at_the_end: Bool,
  seed: u16,
) {
  set_time_limit(120s)
  pole = if is_at_the_end { 2.0 + 1e-7 } else { 1.1 + 0.8 * scattered(seed) }
  size = (if is_at_the_end { 0.02 } else { 0.01 }).powi(-power)
  for doublings in 0..8 {
    budget = (40 + Int(seed) % 40) << doublings
    f = capture(
      0.0,
      2.0,
      x => if x < 1.0 { 1e-7 * size * (60.0 * x).sin() } else { (x - pole).powi(-power) },
      budget,
      breaks: [1.0],
    )

    made = match way {
      :captured => f
      :mapped => f.map(y => y, 4 * budget)
      :composed => f.after(identity(0.0, 2.0), budget)
    }

    expect made.pieces.all(piece => {
      piece.interval.high > 1.0 or not piece.is_resolved or piece.error <= 1e-11 * size
    })
  }
}

test "a pole whose values overflow is unresolved, and the rest is usable" {
  (low, power) = each((0.0, 5), (-1.0, 6), (0.0, 12))
  f = capture(low, 1.0, x => 1.0 / x.powi(power))
  expect f.at(0.5).is_resolved() and not f.at(0.0).is_resolved()
  expect_covered(f, 0.5, (2.0).powi(power))
  expect not f.integral().is_resolved() and not f.derivative().is_resolved()
}

test "a function that's infinite or undefined over a wide stretch is refused" {
  expect capture(0.0, 1000.0, x => x.exp()) fails :not_finite(_)
  expect capture(-1.0, 1.0, x => x.sqrt()) fails :not_finite(_)
  expect capture(0.0, 1.0, x => (1.0 / x).exp()) fails :not_finite(_)
  expect capture(-1.0, 1.0, x => x.pow(-5.5)) fails :not_finite(_)
}

// Each has a pole where d is 0. A difference is NaN where its terms overflow.
fn Form.at(self, d: F64, power: StrongPower, strength: F64) -> F64 {
  pole = strength / d.powi(power)
  match self {
    :plain => pole
    :lopsided => if d < 0.0 { 1.0 / d } else { pole }
    :difference => 2.0 * pole - pole
    :on_a_wave => pole + d.cos()
  }
}

test "a pole of any power, strength and place is unresolved, and the rest is right" (
  power: StrongPower,
  site: Site,
  form: Form,
  is_at_zero: Bool,
  seed: u16,
) {
  set_time_limit(120s)
  draws = several_scattered(3, seed)
  (pole, strength) = (if is_at_zero { 0.0 } else { draws[0] }, (1e220).pow(draws[1] * draws[1]))
  (low, high) = match site {
    :low_end | :both_ends => (pole, pole + 1.0)
    :high_end => (pole - 1.0, pole)
    :inside | :at_a_break => (pole - 0.1 - draws[2], pole + 1.0)
  }

  poles: List<F64> = if site is :both_ends { [low, high] } else { [pole] }
  f = capture(
    low,
    high,
    x => {
      expect low <= x <= high
      poles.sum(place => form.at(x - place, power, strength))
    },
    breaks: [if site is :at_a_break { pole } else { low }],
  )

  expect not f.integral().is_resolved()
  for k in 0..40 {
    x = pole + 0.9 * (-0.8).powi(k)
    if not low < x < high { continue }
    expect f.at(x).is_resolved()
    expect_covered(f, x, poles.sum(place => form.at(x - place, power, strength)))
  }
}

test "a pole is told from a stretch, even if it only shows from very close" {
  power = each(5, 12)
  f = capture(0.0, 1e9, x => 1.0 + 1.0 / x.powi(power))
  expect f.at(5e8).value().is_near(1.0, 1e-12) and not f.is_resolved()
}

test "a pole may overflow on a millionth of the interval" {
  expect not capture(0.0, 1.0, x => F64.max_value() * (0.9e-6 / x).powi(12)).is_resolved()
  expect capture(0.0, 1.0, x => F64.max_value() * (2.1e-6 / x).powi(12)) fails :not_finite(_)
}

test "a strong pole is only refused if the budget ends as it's split off" {
  var refusals = 0
  for budget in 4..400 {
    var calls = List<F64>()
    _ = capture(0.0, 1.0, x => 1e120 / noted(x, edit calls).powi(12), budget) catch :not_finite(_) {
      refusals += 1
    }

    expect calls.size <= budget
  }

  // That takes two new pieces, two probes, and then the piece beside the pole.
  expect 0 < refusals <= 2 * 19 + 2 + 19
}

test "a function that's too large all over is refused, and isn't taken for a pole" {
  expect capture(0.0, 1.0, x => 1.7e308 * (50.0 * x).sin()) fails :overflow
}
