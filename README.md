# smooth
This Stet package lets you calculate with an expensive function as easily as with a number. It calls your function at well-placed points, within a budget that you set, and keeps it as Chebyshev series, which are sums of standard polynomials. You can then add, multiply, compose, differentiate and integrate it, and find its roots and extremes, without calling it again.

## Getting started
Add the package to a project with `stet add DIR local/smooth`, where DIR is this folder. This program captures a fading wave from 0 to 10, with at most 200 calls, and then asks about it.

```stet
import local/smooth

fn main() {
  f = smooth.capture(0.0, 10.0, x => x.sin() * (-x / 5.0).exp(), budget: 200)

  Console.print(f.at(1.0).value().to_fixed(10))                    // 0.6889381731
  Console.print(f.times(f).integral().value().to_fixed(10))        // 1.1753683555
  Console.print(f.maximum().value().x.to_fixed(10))                // 1.3734007669
  for root in f.roots().value() { Console.print(root.x.to_fixed(6)) }  // 0, pi, 2 pi and 3 pi
}
```
demo/main.stet is a longer example. Build it with `stet build demo/main.stet -o tmp/demo`.

`capture` splits the interval around corners and jumps, so a function is made of *pieces*, each with its own series and an estimate of its error. If your function is only good to a few digits, say so with a `tolerance` such as 1e-6, or the budget will be spent on its noise.

A piece whose coefficients fail to die away is *unresolved*. That happens at a pole, with noise, or when the budget runs out. Anything that's computed from that piece is unresolved too. That's why each result above is an `Answer`, which is either `:resolved(v)` or `:unresolved(v)`. Its `value()` fails if it's unresolved, and its `guess()` returns the number anyway.

The package only knows your function by its samples, so **it can miss what no sample lands on,** and its errors are estimates and not bounds. [The fine print](#the-fine-print) lists these limits.

## Calls
| Call | What it gives |
|-|-|
| `capture(low, high, f, budget, tolerance, breaks)` | A `Function`. The last three are optional. By default it makes at most 100,000 calls, and coefficients are negligible at 1e-14 of the function's size. `breaks` are places where you know that `f` isn't smooth. |
| `constant(low, high, c)`, `identity(low, high)` | The functions c and x |
| `f.plus(g)`, `f.minus(g)`, `f.times(g)`, `f.divided_by(g)` | Arithmetic on two functions with the same interval |
| `f.scaled(c)`, `f.shifted(c)` | c × f, and f + c |
| `f.map(y => y.exp())`, `g.after(f)` | A formula of f, and g(f(x)) |
| `f.derivative()`, `f.antiderivative()`, `f.restricted(low, high)` | Another `Function` |
| `f.moved_to(low, high)` | The same curve, slid and stretched evenly to fit another interval |
| `f.at(x)`, `f.integral()`, `f.error()` | An `Answer` with a number. The error is an estimate of the largest distance from the true function. |
| `f.maximum()`, `f.minimum()` | An `Answer` with a point's `x` and `y` |
| `f.roots()` | An `Answer` with a list. Each root has its `x`, the range from `low` to `high` in which f is within its error of zero, and `changes_sign`. |
| `f.is_resolved()`, `f.interval`, `f.pieces` | Each piece has an `interval`, `coefficients()`, an `error` and `is_resolved`. |
| `f.save()`, `load(text)` | Any function as text, and exactly that function again |
| `f.carried_on(original, budget, tolerance)` | A capture that's taken further. The last two are optional, and are by default 100,000 new calls and f's own tolerance. |
| `f.sample_count()`, `f.ran_out_of_budget()` | At how many places a capture remembers a sample, and whether it stopped for lack of budget |

`map`, `after` and `divided_by` sample the series, and take a `budget` (1,000,000 by default) and a `tolerance` of their own. A call that's refused fails with a `Problem` that says why.

## Saving and carrying on
A capture remembers its breaks, its tolerance and every sample, also through saving. Each run of this program makes at most 400 calls, and the third one finishes the job. If your project limits which files it may edit, `stet needs --fix` allows this one.

```stet
import io
import local/smooth

fn slow(x: F64) -> F64 { x.sin().abs() }

fn main() {
  f = if io.exists("slow.txt") {
    smooth.load(io.read_text("slow.txt")).carried_on(slow, budget: 400)
  } else {
    smooth.capture(0.0, 10.0, slow, budget: 400)
  }

  io.save("slow.txt", f.save())
  if f.ran_out_of_budget() {
    Console.print("{f.sample_count()} samples so far. Run this again.")
  } else {
    Console.print(f.integral().value().to_fixed(12))  // 6.160928470924
  }
}
```

## Moving to another interval
`moved_to` slides and stretches any function to fit other ends, as when you change its units.

```stet
import local/smooth

fn main() {
  celsius = smooth.capture(0.0, 100.0, t => (t - 37.0).abs())
  fahrenheit = celsius.moved_to(32.0, 212.0)

  Console.print(fahrenheit.roots().value()[0].x.to_fixed(1))            // 98.6
  Console.print(fahrenheit.at(212.0).value().to_fixed(1))               // 63.0
  Console.print(fahrenheit.derivative().at(200.0).value().to_fixed(4))  // 0.5556
}
```

## What's proved, and what's only tested
The compiler proves these rules. [The details](#the-proofs-in-detail) say where each proof stops.
- The package never calls your function or your formula more often than your budget allows.
- The pieces of a function cover its interval, with no gap or overlap.
- A sampled piece is resolved only if its last coefficients are negligible.
- Arithmetic, calculus, `map` and restricting are unresolved wherever an operand is, and `g.after(f)` is wherever f is. An unresolved function stays so when it's moved, and its integral, roots, extremes and error are unresolved too.
- If the JSON in a saved text is read back, it gives exactly the function that was saved.

Later operations can't call your function, since a `Function` holds only numbers. That it's never called outside its interval is checked on every call.

**Accuracy is only tested.** No proof says that a captured function's values, error estimates, derivatives, integrals, roots or extremes are right. The tests compare them with closed forms, and with generated formulas that are worked out in plain floats. They also draw corners and steep zeros at random places and tolerances.

## The fine print
NOTES.md has the rules that must always hold, and the smaller ones that aren't given here.

### What samples can miss
- A spike that no sample lands on is missed. If you know where it is, put a break there. One that any sample lands on is kept, in a capture, a composition or a quotient. If the budget can't pay for that, the result is unresolved there.
- What the first samples miss needn't be narrow. max(sin x − 0.95, 0) on [0, 100] is captured as 0, with no error.
- The few floats next to an end or a break aren't sampled, so a jump may be that far out of place, and an antiderivative's estimate doesn't cover that.
- Two jumps that are a float apart don't cancel, so a difference's extreme can be off by a whole jump.
- A corner can be so faint, or so near an end or a break, that it looks like rounding. The value there may then be a few times further off than the estimate, though by less than about 1e-13 of the function's size. For a cusp, that's some 50 times, and 1e-11.
- A loose tolerance saves calls. The error estimate then allows for a corner between two samples, and can be some 50 times the tolerance.
- Each derivative multiplies the error, most of all on a narrow piece. It stays resolved, so look at its `error()`. A ripple that's below the tolerance, and too fast for the samples, can put a derivative further off than that.
- The estimate doesn't cover underflow. A result that's too small for an F64 becomes 0 with an error of 0, as a float would, so scaling it back up gives a resolved 0.

### Roots
- A root's `x` and range are rounded to the nearest floats.
- Two roots are reported as one only if the function hardly leaves its error anywhere between them, going by the error at each place. The same goes for a root's range. Only a gap of a few floats goes by the larger error beside it. A narrow piece with a large error may count as an extra root.
- Just past a root, the function may be within the next piece's larger error. That's no second root if it heads steadily away from zero, from the root until it's clear of that error too. Otherwise it counts as one, so a very flat root with a break close by may be reported twice.
- A second root that the series shows no sign of isn't reported. One that hides just past a break, where the error is larger, looks exactly like a single root beside the break.
- Where a function fades below its error, as a bell curve's tail does, that whole stretch is one wide root whose `changes_sign` is false.
- A steep zero looks just like a very near miss, or a very small jump. The rule is that the function is taken to carry on through those last floats as a power of the distance, as a square root does. The error includes at least twice that rise, and whatever is within the error of zero is a root. For √|x − c| with c near 1, a miss or a jump of 1e-8 counts as a root, one of 1e-5 doesn't, and one in between may go either way. For a cube root, those limits are 1e-6 and 1e-3. They grow with the function, with the spacing of the floats at c, and with a loose tolerance.
- A zero that's steeper than a cube root's may be missed, though at the default tolerance it's usually unresolved.
- Rarely, a steep zero is reported twice. √|x − 0.452| on [0, 1], with a break at 0.5 and a tolerance of 1e-10, has two roots, 6e-15 apart.

### Poles
- A call is never refused for what an unresolved piece guesses. So 1 / tan x on [1, 2] is unresolved around the pole of tan x, and resolved elsewhere.
- A pole is unresolved even where its values overflow, as those of 1 / x¹² do near 0. Up to a millionth of the interval on each side is then given up. A stretch of infinite or NaN values is taken for such a pole if it's under a millionth of the interval wide, and the function grows toward it at least as fast as 1 / x does. One that's over two millionths wide fails with `not_finite`, and so does a narrower one that the function doesn't grow toward.
- A logarithm's infinity can pass for a cusp and be resolved at a tolerance of 1e-3 or looser, and so can a pole at 1e-1. That goes for one that `map` makes from so coarse a function too.
- A steep zero's series stops short of zero, so samples can't tell whether it hits a pole of `map`'s formula or just misses it. The rule is that **a pole within f's error of a sample is hit,** and that piece is unresolved. So are 1 / y and ln y of √x on [0, 1], beside 0. There, 1 / (y + d) is unresolved for a d of 1e-13, and resolved for 1e-12. That limit grows with f's error at the zero. A pole is any peak that the formula climbs toward about as fast as a logarithm does, or faster, from twice the error away down to a 64th of it. A piece whose error is larger than f's size doesn't count.

### Compositions
- `map` only knows a formula by its samples. It can miss a narrow peak of the formula that f passes quickly, or that f only comes within its error of. The estimate can also be too small if the formula turns or levels off within a few times f's error. `after` knows where g turns, so for such a formula, capture it as g and use `g.after(f)`.
- Where a formula or an outer function jumps, `map` and `after` put the jump where the inner series gets to it. It could really be anywhere that the inner function is within its error of it, so that stretch gets pieces whose error covers the jump. They stay resolved, and may count as a root. But a stretch that's narrower than a billionth of the interval isn't covered, so that an ordinary jump stays sharp. Such a jump may be that far out of place, and an antiderivative's estimate leaves that out.
- An outer function's jump right at an end of its interval is unseen. That spoils a wide stretch if the inner function rests there. The sign of y on [0, 1], after max(x − 0.3, 0), integrates to 1 and not 0.7.
- `g.after(f)` needs at least 4 samples for each part of f that lies in one piece of g. It refuses a smaller budget as soon as it has found too many parts, so its `budget_too_small` may only name a lower bound.

### Moving
At any share of the way along the new interval, the result has the value that the old function has at that share of its own. The result is never a capture, so it can't be carried on. Ends that `capture` would refuse fail with `bad_interval`, so a move can't mirror a curve.

Usually each piece keeps its coefficients and its mark, and its error grows by what rounding x can do. But **the new interval's floats may be too far apart** for a piece. √x on [0, 1] has pieces under 1e-20 wide, and the floats near 32 are 7e-15 apart.
- Pieces that land between two floats become one piece, a float wide. It's unresolved if any of them is, and its error covers all their values. So √x on [32, 212] has an `error()` of 6e-9, though its other pieces are far closer. Moving back doesn't bring the detail back.
- If that piece is resolved, it keeps their roots, and their peak or dip. It's a constant, or a line if it has to keep both. Its error may make a dip count as a root, and its derivative says nothing about theirs.
- A peak or a dip that's kept is now a whole float wide, which changes its area. If that matters, the piece is **unresolved, and its guess keeps the area** instead. So 1 / √(x + 1e-40), moved from [0, 1] to [32, 33], guesses 2 for its integral.
- **The area matters if it would change by over a billionth of the area under |f|, and by over ten floats' worth of f's size.** That size is the one that |f| reaches on about 1,000 of the new floats, or on a hundredth of the interval if that's less, plus its average error. So steep zeros, corners, jumps and modest peaks stay resolved, and each may put the integral off by up to the larger of those two amounts. But whatever is too narrow to count toward the size, and towers over it, is a peak, even if its sides are jumps or corners.
- A jump stays sharp, and may be half a float out of place. But if a float is a billionth of the interval or more, or the jump is within about 1,000 floats of another or of an end, or is beside a peak whose area matters, it gets such a piece too, and may count as a root.
- Whatever the old floats left uncertain, such as the place of a jump, is stretched with the curve.

### Carrying on
- `carried_on` gives a new capture, and leaves the old one as it was. If it fails, its new samples are lost, so use small budgets if your function may fail. Anything but a capture, even a restriction of one, is refused with `not_a_capture`.
- Small budgets add up. Any budget of 4 or more makes headway, and in the end you have exactly the pieces that one capture gives with an ample budget. The exception is that a spike which a remembered sample has seen is kept, even at a looser tolerance. That's any sample that a piece would miss by more than its error and rounding.
- Running out of budget never makes it fail. What isn't settled yet is unresolved. If a capture is unresolved and `ran_out_of_budget()` is false, as at a pole, more calls won't help.

**The check.** `carried_on` first calls your function again at up to three remembered places, out of the same budget. They had finite values, are at least three tenths of the interval apart, and are where a change would show best. It calls at no other remembered place, so **a change elsewhere goes unseen.**

It fails with `function_changed`, which names the place, if a value has changed by more than **4 times the looser of the two tolerances, or 1e-12 if that's more, of the function's size.** On top of that, it allows what moving x by 9e-16 of the interval's larger end would do, going by the samples nearby. The size is the largest of three: the value itself, the largest on its piece if that's resolved, and a value that the samples reach on a hundredth of the interval.

### The saved text
It has three lines. This is `identity(0.0, 2.0).save()`:
```text
smooth 1
{"low":0,"high":2,"pieces":[{"low":0,"high":2,"is_resolved":true,"is_in_doubt":false,"error":8.881784197001252e-16,"coefficients":[1,1]}]}
crc32 8169d1f1
```
1. The first names the version. Any other is refused with `unknown_version`.
2. The second is JSON, with the interval's `low` and `high`, and its `pieces` from left to right. A piece's value at x is the sum of `coefficients[k]` × cos(k acos t) for k from 0, where t = (2x − `low` − `high`) / (`high` − `low`), with the piece's own ends. The first coefficient isn't halved. `is_in_doubt` says that the piece's `error` covers a jump. Each number reads back as exactly the same F64.
3. The third has gzip's CRC-32 of the first two lines, each with one line feed after it, as eight lowercase hex digits.

A capture's JSON also has a `capture`, with its `breaks`, `tolerance`, `ran_out_of_budget` and `samples`. Those are in the order they were taken, and each has an `x` and a `y`, which may be `"NaN"`, `"Infinity"` or `"-Infinity"`.

A text that's been cut short or changed is refused with `damaged`. Windows line ends and white space at the end do no harm. The checksum is against accidents: someone who works it out again can change the numbers and the marks.

### The proofs in detail
The budgets hold even if a call fails. A rule about a result holds whenever the call gives one. The prover checks `capture`, `carried_on` and `map` for the functions that this package passes to them, and not for each function that you could.

**Budgets**
- `capture` and `carried_on` call your function no more often than their budgets allow, and `map` does the same for your formula. That's two claims: the samples are within the budget, and your function is never called outside a sample, or more than once in one (four times for a formula). proved.stet has the second. Both take it that your function doesn't itself capture or compose.
- `after` and `divided_by` take no more samples than their budgets.

**Pieces**
- The pieces of every function, even one that's loaded from a forged text, cover its interval from end to end, with no gap or overlap.
- A sampled piece is resolved only if the last quarter of its coefficients is negligible, at your tolerance or by NOTES.md's rules for noise and rounding. The proof stops at the arithmetic that gives the coefficients, the rounding and the function's size.
- Sampling only leaves a piece unresolved if it had to give up, there or elsewhere. It gives up when fewer than 262 samples are left, not counting those that `map` keeps from its guesses, or when it judges a piece to be too narrow, lost in rounding or at a pole that overflows. That it judges rightly is only tested.

**Saving and carrying on**
- If the JSON that `save` writes is read back, it gives exactly the same function, with its marks and its memory. That it's accepted, and the lines around it, are only tested.
- `carried_on` refuses a budget under 4, or a function with no memory, without a call. It only takes new samples once its check has passed, and that check makes at most three calls. That the check notices a changed function is only tested.
- Apart from that check, it only calls your function at a place that it has just looked up among its samples, and not found. That lookup finds every sample that it has been given. That it's given them all is only tested.

**Moving**
- `moved_to` is refused just when the ends have no finite, positive width, and then with `bad_interval`. The result has exactly the ends that you gave, and no memory. On the same interval, it has exactly the same pieces.
- An unresolved function stays unresolved. That the unresolved parts land in the right places is only tested.
- A resolved function stays resolved, apart from two kinds of piece. One is given up, with the largest F64 as its error. The other is a constant, and only comes from a move that has found an area to matter. That those are just the pieces which overflow, or whose own area matters, is only tested.

**Marks** (a piece's mark says that it's unresolved)
- A sum, difference, product, quotient, `map`, derivative or restriction is unresolved wherever an operand is, and `g.after(f)` is unresolved wherever f is. An antiderivative is unresolved from the first unresolved piece onward.
- `g.after(f)` cuts f into parts, and takes each part's values from one piece of g. It's unresolved over a part if that piece is, or if any piece of g between f's values at the part's two ends is. That f doesn't stray into another piece in the middle of a part is only tested.
- A sum, difference or product is unresolved only over an operand's unresolved piece. `map` has no marks but f's, those that sampling gave, and any that are added once its search has suspected a pole, and a quotient has no marks but the dividend's and those of the divisor's `map` to 1 / y. `g.after(f)` adds no mark to those that sampling gave, if f and g are resolved.
- Covering a jump changes no mark, and lowers no error. If no stretch is found to need it, `map` and `after` have just the pieces that sampling gave.
- A value inside an unresolved piece is unresolved. The integral, roots, extremes and error are unresolved exactly when some piece is, and `value()` fails exactly when its answer is unresolved.

**Values**
- `at` takes its number from the piece that x belongs to. Outside the interval it's refused, and inside it can only fail with `overflow`. That it sums the series rightly, and that an ordinary value doesn't overflow, are only tested.
- `constant` accepts any finite value and interval, and is exactly that value everywhere.
- `identity` is within 1e-14 of x, relative to the interval's larger end. That's for an interval between -1e6 and 1e6 that's at least 1e-6 wide.
- `restricted` keeps whole pieces unchanged. A piece that it cuts has at least that piece's error, and if it's resolved, is made from that piece's series. How close it is to the uncut piece is only tested.
- A quotient is refused if the search that `roots()` makes finds a root in the divisor's resolved pieces.

**Checked in other ways**
- Moving leaves the old function as it was, since the compiler only lets it read that function.
- The allowance for a corner or a cusp between two samples is worked out in worst_case.stet, and `stet prove` fails if it's under 1.1 times the worst case. That covers a lone corner or cube root's cusp, with any steepness on each side, on the two coarsest grids. It's a calculation in floats, at 100 places in each cell for a corner and 16 for a cusp, and not a proof for every place.

### What else is only tested
- **Refusals.** It's tested that good input succeeds, which is only proved for `constant` and `moved_to`. It's also tested that a guess never makes a call fail, that a refused division names a place in a resolved piece, and that `after` refuses too small a budget quickly, and refuses no other.
- **Sampling.** The tests check that a smooth function's coefficients are found to have died away, that a pole doesn't inflate the function's size, and that a resolved piece misses none of its samples. They check that a single place where the function isn't defined is passed over, and that a pole's overflow is told from a stretch.
- **Corners.** Finding them is only tested. So is the allowance for one on finer grids, at other places, for gentler cusps, or on top of another function.
- **Roots.** The tests check that a large error on one piece doesn't hide, move or widen a root on another.
- **Compositions.** The tests check that a composition carries the inner function's error over, finds its jumps and covers them, and looks at its turns or else is unresolved. They check that `map` finds a pole which f only comes within its error of, marks just the pieces there, and doesn't take a cusp or a jump for one.
- **Saving.** The tests check that a damaged text is refused, and that no text causes a crash.
- **Carrying on.** The tests check that a capture remembers every sample, that nothing else remembers any, and that `ran_out_of_budget()` is right. They check that small budgets add up to a fresh capture's pieces, that a spike is kept, and that running out never makes it fail. Where its check looks, and that check's limit, are only tested too.
- **Moving.** The tests check that a moved function has the old one's values, roots, extremes and area, that its error covers the move, and that no series gets longer.
