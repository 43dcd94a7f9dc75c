import smooth { Tolerance, capture, default_budget, load }
import ./helpers {
  Watched, arches, expect_close, expect_covered, noted, runge, several_scattered, watch,
}

type Broken {}
type Shape = wave | corners | jump | cusp | steep_end | pole | front
type Digits = Int where 2 <= it <= 14

fn ripple(x: F64) -> F64 { 1e-8 * (1e9 * x).sin() }

// Each is for x from 0 to 1, and has its feature at c.
fn Shape.at(self, x: F64, c: F64) -> F64 {
  match self {
    :wave => (600.0 * c * x).sin()
    :corners => (7.0 * (x - c)).sin().abs()
    :jump => x.exp() + if x < c { 0.0 } else { 1.0 }
    :cusp => (x - c).abs().sqrt()
    :steep_end => x.pow(0.4 + c)
    :pole => 1.0 / (x - 1.0 - 1e-6 * c)
    :front => (300.0 * (x - c)).tanh()
  }
}

// Carries the capture on, and expects the rules about its calls to hold.
fn Watched.carry_on(
  edit self,
  original: fn(F64) -> F64,
  budget: Size = default_budget,
  tolerance: Tolerance? = none,
) {
  var called = List<F64>(), places = @places()
  @f = @f.carried_on(x => original(noted(x, edit called)), budget, tolerance)
  expect if @f.ran_out_of_budget() { called.size == budget } else { called.size <= budget }
  checked = called.first_items(3).filter(x => places.has(x.bits())).sorted()
  expect checked.size >= 2
  for i in 1..checked.size {
    expect checked[i] - checked[i - 1] > 0.29 * @f.interval.width()
  }

  for x in called[checked.size..] {
    expect @f.interval.has(x) and not places.has(x.bits())
    places.add(x.bits())
  }

  expect @f.sample_count() == places.size
  @calls.extend(called)
}

// Does the same with the default budget, and returns how many calls that took.
fn Watched.calls_to_carry_on(
  edit self,
  original: fn(F64) -> F64,
  tolerance: Tolerance? = none,
) -> Int {
  before = @calls.size
  @carry_on(original, tolerance: tolerance)
  @calls.size - before
}

test "a capture that's saved and loaded only pays for what it lacks" {
  var run = watch(0.0, 10.0, arches, 800)
  expect not run.f.is_resolved() and run.f.ran_out_of_budget()
  run.f = load(run.f.save())
  fresh = capture(0.0, 10.0, arches)
  expect run.calls_to_carry_on(arches) <= 295
  expect run.f.pieces == fresh.pieces and fresh.pieces.size == 4
  expect run.f.integral().value().to_fixed(12) == "6.160928470924"
  expect run.calls_to_carry_on(arches) <= 3
  expect run.f.pieces == fresh.pieces and not run.f.ran_out_of_budget()
}

fn fading(x: F64) -> F64 { x.sin() * (-x / 50.0).exp() }

test "the smallest capture can be carried on ten calls at a time" {
  var run = watch(0.0, 100.0, fading, 4)
  for _ in 0..19 { run.carry_on(fading, 10) }
  expect run.f.sample_count() == 131
  expect run.f.integral().value().to_fixed(10) == "0.8843146881"
}

test "a budget of 4 makes headway, however many breaks there are" {
  breaks = [1.0, 2.0, 3.0, 4.0]
  var run = watch(0.0, 5.0, x => x.floor(), 20, breaks: breaks)
  expect run.f.carried_on(_ => panic("it was called"), each(0..4)) fails :budget_too_small(4)
  while run.f.ran_out_of_budget() {
    count = run.f.sample_count()
    run.carry_on(x => x.floor(), 4)
    expect run.f.sample_count() > count and run.f.at(4.5).guess() == 4.0
  }

  expect run.f.pieces == capture(0.0, 5.0, x => x.floor(), breaks: breaks).pieces
}

test "a tighter tolerance is unresolved until it's met, and is then kept" {
  var run = watch(-1.0, 1.0, runge, tolerance: 1e-2)
  expect run.calls.size == 67
  short = run.f.carried_on(runge, 20, 1e-14)
  expect not short.is_resolved() and short.ran_out_of_budget()
  expect run.calls_to_carry_on(runge, 1e-14) <= 216
  expect run.f.pieces == capture(-1.0, 1.0, runge).pieces
  expect load(short.save()).carried_on(runge).pieces == run.f.pieces
}

test "a pole can be carried on a hundred calls at a time" {
  var run = watch(0.0, 1.0, x => 1.0 / x.powi(12), 100)
  for _ in 0..27 { run.carry_on(x => 1.0 / x.powi(12), 100) }
  expect run.f.pieces == capture(0.0, 1.0, x => 1.0 / x.powi(12)).pieces
  expect run.f.pieces.size == 7 and run.f.pieces.count(piece => not piece.is_resolved) == 1
  expect not run.f.ran_out_of_budget()
}

type Trouble = bad_point | pole | bad_stretch | too_large

fn Trouble.at(self, x: F64) -> F64 {
  match self {
    :bad_point => (x - 0.5).sin() / (x - 0.5)
    :pole => 1e120 / x.powi(12)
    :bad_stretch => if 0.45 < x < 0.55 { F64.nan() } else { x }
    :too_large => 1.7e308 * (50.0 * x).sin() * (4.0 * x * (1.0 - x)).powi(12)
  }
}

fn carry_on_slowly(edit run: Watched, trouble: Trouble) {
  while run.f.ran_out_of_budget() {
    expect not run.f.is_resolved()
    run.f = load(run.f.save())
    run.carry_on(x => trouble.at(x), 4)
  }
}

test "the budget can run out anywhere around a bad point or a pole" {
  set_time_limit(120s)
  trouble = each(Trouble.bad_point, :pole)
  var run = watch(0.0, 1.0, x => trouble.at(x), 4)
  carry_on_slowly(edit run, trouble)
  expect run.f.pieces == capture(0.0, 1.0, x => trouble.at(x)).pieces
}

test "what a fresh capture refuses is refused in the same way, once it's known" {
  trouble = each(Trouble.bad_stretch, :too_large)
  var run = watch(0.0, 1.0, x => trouble.at(x), 4)
  _ = capture(0.0, 1.0, x => trouble.at(x)) catch expected {
    carry_on_slowly(edit run, trouble) catch problem {
      expect problem == expected
      return
    }
  }

  panic("both should fail")
}

fn noisy(x: F64) -> F64 { x.exp() + ripple(x) }

test "a looser tolerance resolves noise from what's remembered" {
  var run = watch(0.0, 1.0, noisy, 1000)
  expect not run.f.is_resolved()
  expect run.calls_to_carry_on(noisy, 1e-6) <= 3
  expect run.f.pieces == capture(0.0, 1.0, noisy, tolerance: 1e-6).pieces
  expect_close(run.f, noisy, 1e-6)
}

fn spiked(x: F64) -> F64 { 1.0 + (-(150.0 * (x - 0.55)).powi(2)).exp() + ripple(x) }

test "a spike that a sample has seen isn't lost at a looser tolerance" {
  expect capture(0.0, 1.0, spiked, tolerance: 1e-6).maximum().value().y < 1.1
  var run = watch(0.0, 1.0, spiked, 1000)
  run.carry_on(spiked, tolerance: 1e-6)
  expect run.f.maximum().value().y.is_near(2.0, 1e-4)
  expect_close(run.f, spiked, 1e-4)
}

test "a spike that was seen from very near an end isn't lost" {
  var run = watch(0.0, 1.0, x => x.sqrt() + (-1e17 * x).exp())
  run.carry_on(x => x.sqrt() + (-1e17 * x).exp(), tolerance: 1e-2)
  expect run.f.at(1e-20).value().is_near(1.0, 0.1)
}

test "rounding at a corner isn't taken for a spike" {
  speed = each(11.0, 29.0)
  f = capture(0.0, 1.0, x => arches(speed * (x - 0.7)))
  expect f.carried_on(x => arches(speed * (x - 0.7))).pieces == f.pieces
}

fn with_bump(x: F64, c: F64, width: F64, height: F64) -> F64 {
  x.exp() + ripple(x) + height * (-((x - c) / width).powi(2)).exp()
}

test "a spike at any sample is kept, and small budgets give the same as a large one" (seed: u16) {
  set_time_limit(120s)
  draws = several_scattered(3, seed)
  places = watch(0.0, 1.0, noisy, 131).places().keys()
  c = F64.from_bits(places[(131.0 * draws[0]).to_int_clamped(0, 130)])
  (width, height) = (0.01 * (1e-6).pow(draws[1]), (1e-7).pow(draws[2]))
  var run = watch(0.0, 1.0, x => with_bump(x, c, width, height), 131 + Int(seed) % 500)
  at_once = run.f.carried_on(x => with_bump(x, c, width, height), tolerance: 1e-6)
  while run.f.ran_out_of_budget() {
    run.carry_on(x => with_bump(x, c, width, height), 100, 1e-6)
    expect_covered(run.f, c, with_bump(c, c, width, height))
  }

  expect run.f.is_resolved() and run.f.save() == at_once.save()
  run.carry_on(x => with_bump(x, c, width, height))
  expect run.f.save() == at_once.save()
}

test "the function's failure is passed on, and the old capture is unchanged" {
  f = capture(0.0, 10.0, arches, 800)
  (text, allowed) = (f.save(), each(0, 2, 50))
  var calls = List<F64>()
  expect f.carried_on(x => if calls.size < allowed {
    arches(noted(x, edit calls))
  } else {
    fail Broken {}
  }) fails Broken {}

  expect f.save() == text
}

test "budgets of any size add up to a fresh capture, from any tolerance to any other" (
  shape: Shape,
  from: Digits,
  to: Digits,
  has_break: Bool,
  seed: u16,
) {
  set_time_limit(120s)
  draws = several_scattered(3, seed)
  (c, tolerance) = (0.1 + 0.8 * draws[0], (0.1).powi(to))
  breaks = [if has_break { draws[1] } else { 0.0 }]
  first_budget = 8 + (3000.0).pow(draws[2]).to_int_clamped()
  var run = watch(0.0, 1.0, x => shape.at(x, c), first_budget, (0.1).powi(from), breaks)
  var budget = 4 + Int(seed) % 20
  loop {
    run.carry_on(x => shape.at(x, c), budget, tolerance)
    for piece in run.f.pieces {
      x = piece.interval.low + 0.37 * piece.interval.width()
      expect_covered(run.f, x, shape.at(x, c))
    }

    if not run.f.ran_out_of_budget() { break }
    expect not run.f.is_resolved()
    budget *= 2
  }

  fresh = capture(0.0, 1.0, x => shape.at(x, c), tolerance: tolerance, breaks: breaks)
  expect run.f.pieces == fresh.pieces
}
