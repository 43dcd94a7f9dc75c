// Studies a Bessel function, each value of which takes a numerical integral of its own.

import math { pi }
import smooth

// J0(x) is the average of cos(x sin(angle)) over half a turn.
fn bessel(x: F64) -> F64 {
  steps = 200
  terms = List.filled_by(steps, i => (x * (pi * F64(i) / F64(steps)).sin()).cos())
  math.sum(terms) / F64(steps)
}

fn main() {
  var calls = 0
  j0 = smooth.capture(0.0, 20.0, x => {
    calls += 1
    bessel(x)
  }, budget: 500)

  Console.print(
    "J0 on [0, 20] took {calls} calls, and {j0.pieces[0].coefficients().size} coefficients are kept."
  )
  Console.print("J0(1)     {j0.at(1.0).value().to_fixed(12)}")
  Console.print("roots     {j0.roots().value().map(root => root.x.to_fixed(9)).join(" ")}")
  dip = j0.minimum().value()
  Console.print("minimum   {dip.y.to_fixed(12)} at {dip.x.to_fixed(12)}")
  Console.print("integral  {j0.integral().value().to_fixed(12)}")

  // Bessel's equation says that x y'' + y' + x y is zero.
  x = smooth.identity(0.0, 20.0)
  slope = j0.derivative()
  residual = x.times(slope.derivative().plus(j0)).plus(slope).maximum().value().y
  Console.print("It satisfies Bessel's equation to within {residual.to_fixed(12)}.")

  // The absolute value has a corner at each root, and the interval is split there.
  size = j0.map(y => y.abs())
  Console.print(
    "|J0| has {size.pieces.size} pieces, and an area of {size.integral().value().to_fixed(12)}."
  )
  Console.print("J0 has still been called only {calls} times.")

  // No series can follow this one near zero, and every result that depends on that part says so.
  wild = smooth.capture(0.0, 1.0, t => (1.0 / (t + 1e-9)).sin(), budget: 5000)
  for low in [0.0, 0.1] {
    Console.print(match wild.restricted(low, 1.0).integral() {
      :resolved(area) => "From {low} to 1, sin(1/x) has an integral of {area.to_fixed(8)}."
      :unresolved(guess) =>
        "From {low} to 1, sin(1/x) is unresolved. A guess is {guess.to_fixed(3)}."
    })
  }
}
