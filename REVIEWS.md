# Reviews

## 2027-01-08, at 6a8ca75
One bug was found. Tolerances and budgets are the defaults unless they're given.

### Bug: a derivative's clear, separate roots are reported as one, or at the wrong place
Every answer below is `:resolved`.

**Two runs, subtracted after a move.**
```stet
a = smooth.capture(0.0, 10.0, x => x.sin().abs())
b = smooth.capture(0.0, 1.0, x => 0.5 * (10.0 * x).sin().abs())
d = a.moved_to(0.0, 1.0).minus(b).derivative()
```
- Right: the difference is the same curve as b, so `d.roots()` should have its three peaks, at 0.157080, 0.471239 and 0.785398, each changing sign. `b.derivative().roots()` gives just those, each with a range under 2e-12 wide.
- Got: one root, at 0.471239, with a range from 0.157080 to 0.942478, and `changes_sign` false. The other two peaks aren't reported.
- That range isn't one "in which f is within its error of zero". `d.at(0.25)` is −4.006 and `d.at(0.35)` is 4.682, on pieces whose errors are about 1e-10.

**It doesn't take a move.** These are all `f.derivative().roots()`:

| f | Right | Got |
|-|-|-|
| `a.plus(capture(0.0, 10.0, x => x.sin()).map(y => y.abs()))` | π/2, 3π/2 and 5π/2 | π and 5π/2. The derivative jumps from −2 to 2 at π, and that root's range is from π/2 to 3π/2. |
| √\|x\| − x² on [−1, 1] | −0.396850 and 0.396850 | One root, at 0, where the derivative is 2e13. Its range is from one true root to the other. |
| −x ln x on [0, 1], with a tolerance of 1e-10 | 1/e = 0.367879, changing sign | One root, at 6e-8, where the derivative is 15.6. Its range is from 0 to 1/e. |
| √(1 − x²) on [−1, 1] | 0, changing sign, with a tiny range | 0, with `changes_sign` false, and a range from −1 to 1. |

**Why it's wrong.** Rule 7 in NOTES.md says that no root of a resolved function is missed, and this is the usual way to find turning points. NOTES.md allows an extra root where a narrow piece's error is large, but not the loss of a true one. README.md joins two roots only if the function "hardly leaves its error" between them. Its "across a break" may be read to cover this, but here the derivative is 1e9 times its piece's error or more over most of the range. `maximum()` of √|x| − x² does find the peak that's lost.

### Gaps for the owner to decide
README.md or NOTES.md names each of these. Each gives a resolved answer that could mislead.
1. **Two runs with the same jump don't cancel.** Take a step from 0 to 1 at 0.3 on [0, 1], move it to [0, 3], and subtract a step at 0.9 on [0, 3]. The maximum is 1, with an `error()` of 4e-15, because the jumps are a float apart. That happened for 249 of 891 such pairs of round numbers. README.md says that a jump may be out of place, but not that an extreme can then be off by its whole height.
2. **A moved peak's area.** 1 / √(x + 1e-40), moved from [0, 1] to [32, 33], has an integral of 710,545 and not 2. This is the open question in NOTES.md.
3. **A narrow bump is missed, with an error of 0.** exp(−(x − 100)²) on [−1000, 1000] is captured as 0. `map` does the same with exp(−(1e4 (y − 0.45))²) of the identity on [0, 1].
4. **A pole at a loose tolerance.** 1 / (x − 0.3) on [0, 1] is resolved at 1e-1, with one root that spans the interval. ln |x − 1/3| is resolved at 1e-3, with a minimum of −35.8.
5. **A jump on coarse floats.** A sign change a third of the way along [1.7e9, 1.7e9 + 1], moved to [0, 1], has an antiderivative that's 6e-7 off, with an error of 2e-15.
6. **A function that spans many sizes.** exp x − 2 on [0, 100] has its root at 35.7, with a range 71 wide, and not at ln 2. Its `error()`, at 9e30, does show that.
7. **A change that the check doesn't see.** Capture sin 50x on [0, 1] with a budget of 40, then add 1 from 0.4 to 0.45. Carrying on accepts it.
8. **A fast ripple.** x + 1e-7 sin(1e7 x), at a tolerance of 1e-6, has a derivative of about 1 with an error of 1e-3. The true one runs from 0 to 2.

### What else was tried, with no bug found
- About 180,000 random chains of captures, moves, restrictions, arithmetic and compositions, on ten intervals and at four tolerances. Values, roots and extremes were compared with the formulas, and each result was saved and loaded. Twelve had a value outside twice its error, all on slivers at a corner, cusp or jump, and they weren't pursued.
- About 375,000 derivatives and antiderivatives against closed forms. Five derivatives were outside twice their error, all at a tolerance of 1e-3, with a corner within 3e-4 of an end.
- About 9,700 random functions, carried on in small budgets through saving and loading. Each one that was compared ended with exactly a fresh capture's pieces.
- Moves to and from intervals that are one float wide, subnormal, or near the largest F64.
- 4,000 forged texts with a right checksum, which were loaded, moved, differentiated and carried on. None caused a panic.
- Staircases and polylines of 4,000 pieces, moved, composed, saved and carried on. The slowest call took 1.1 s.

## 2027-01-08, second review, at acafda1
Three more bugs were found. Tolerances and budgets are the defaults unless they're given.

### Bug 1: a capture loses a peak that its own samples landed on
```stet
fn line(x: F64) -> F64 { 1.0 / (1.0 + 100.0 * (x - 0.5).powi(2)) }
fn spike(x: F64) -> F64 { (-((x - 0.491) / 0.0005).powi(2)).exp() }

f = smooth.capture(0.0, 1.0, x => line(x) - 2.0 * spike(x))
```
- Right: two roots, at 0.49058 and 0.49142, and a minimum of −1.008. An unresolved piece there would also do.
- Got: one resolved piece with an `error()` of 3e-14, no roots, and a minimum of 0.038. Dividing 1 by it succeeds, and is resolved.
- The capture did see the dip. It misses 19 of its 301 samples by more than 0.1. One was −1.008, at 0.491002, where `f.at` gives a resolved 0.992.

| Function on [0, 1] | Right maximum | Got, resolved with an error under 1e-13 | Samples that it misses by over 0.1 |
|-|-|-|-|
| `line(x) + spike(x)` | 1.992 at 0.491 | 1 at 0.5 | 17 of 301 |
| \|x − 0.3\| + exp(−((x − 0.282) / 0.0002)²) | 1.018 at 0.282 | 0.7 at 1 | 22 of 538 |

`identity(0.0, 1.0).map(…)` loses all three in the same way. `carried_on` finds all three, but nothing tells the user to call it, since `ran_out_of_budget()` is false. Of 99,900 captures with a narrow peak or pulse slid along five curves, 150 missed a sample of their own by over 0.1.

**Why it's wrong.** It breaks rules 6 and 7 in NOTES.md. README.md only excuses a spike "that's so narrow that no sample lands on it", which is the first review's gap 3.

### Bug 2: a pole that `map` makes from a steep zero is resolved
```stet
root = smooth.capture(0.0, 1.0, x => x.sqrt())
f = root.map(y => 1.0 / (y * y))
```
- Right: this is 1 / x, so it should be unresolved beside 0, and so should its integral, which diverges. Capturing that function directly gives an unresolved result, and so does capturing the formula and using `after`.
- Got: every piece is resolved, and `f.integral().value()` is 65.22. Its `error()` is 2e30, which may warn a user who looks, but even that is too small: `f.at(1e-40)` is a resolved 4e27, and not 1e40.
- `root.map(y => y.ln())` is resolved too, with a minimum of −31.8 and an error of only 5.1. At 1e-40 it's −31.8, and the truth is −46.1.
- So is `root.map(y => 1.0 / y)`. So is 1 / |x| when it's made from |x| to the power of 1/4, 1/3, 1/2 or 3/4, on [0, 1], [0, 2], [0, 10] or [−1, 1].

**Why it's wrong.** It breaks rule 6, and README.md says that a pole is unresolved. It lets a logarithm's infinity pass only at a tolerance of 1e-3 or looser, and a pole only at 1e-1, for `map` as well. Here both tolerances are 1e-14.

### Bug 3: `after` works for minutes, and then refuses its budget
```stet
g = smooth.capture(-128.0, 128.0, y => y.round())
f = smooth.capture(0.0, 1.0, x => 127.0 * (2.0 * pi * 20000.0 * x).cos(), budget: 2_000_000)
g.after(f, budget: 100)
```
- Right: a refusal or an unresolved result within seconds, since the budget is the only way to limit the work. `f.map(y => y.round())` gives an unresolved result in 0.6 s.
- Got: `budget_too_small`, after 252 s.
- With 127 sin(2π · 5000x), and default budgets throughout, it's refused after 70 s.

### More gaps for the owner to decide
1. **A jump right at an end of the outer function.** Let g be 1 if y > 0 and else 0, captured on [0, 1], and f be max(x − 0.3, 0) on [0, 1]. `g.after(f)` is a resolved 1 everywhere, with an error of 3e-15, so its integral is 1 and not 0.7. `map` gets 0.7. README.md says that the floats at an end aren't sampled, but not that this can spoil a wide stretch.
2. **What's missed needn't be very narrow.** max(sin x − 0.95, 0) on [0, 100] is positive on a tenth of the interval, and is captured as 0 with an error of 0. Likewise, mapping sin x on [0, 10] to 1 if 0.2 < y < 0.25, and else to 0, gives an exact 0, though it passes through that band four times.
3. **Giving breaks can make a capture unresolved.** floor(x / 0.2) on [−1, 1] is resolved without breaks. With breaks at `-1.0 + F64(i) * 0.2`, which are a few floats off, a piece 5e-14 wide is unresolved, and so is the integral. More budget doesn't help. A threshold at 0.99 on tanh x on [0, 10], by `map`, leaves such a sliver too.
4. **A small budget can fail at a single bad point.** sin x / x on [−1, 1] fails with `not_finite` at a budget of 19, 50 or 56, so there's nothing to carry on. It succeeds at 4 and at 57.
5. **A divisor that spans many sizes.** 1 / exp x on [0, 35] is refused with `division_by_zero` at 2.4, where the divisor is 11.
6. **Noise in a tail can use up all of `map`'s budget.** The logarithm of exp(−(20 (x − 0.5))²) on [0, 1] is unresolved everywhere, even at the peak, where it guesses 0.028 for 0.

### What else was tried, with no bug found
All of it was run from another project, which added this one with `stet add`.
- 60 textbook functions at two tolerances, compared with their formulas on a fine grid and at every place that was sampled. They had removable holes, poles, pulse trains, steep fronts, or very wide intervals.
- 15 inner functions with 20 formulas, by both `map` and `after`, at two tolerances. Then 4,752 thresholds, corners and cusps at round levels. A cube root's zero that `map` makes is usually unresolved.
- A capture with a budget of 5,000,000. Its text of 280 MB was saved and loaded in 2 s, and it was carried on in 5 s more.
- Products of up to 16,385 coefficients, which had the right number of roots. Finding them took 17 s at that size, and about four times as long for each doubling.
