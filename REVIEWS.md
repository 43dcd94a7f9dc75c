# Reviews

## 2027-01-08, at 6a8ca75
One bug was found. Tolerances and budgets are the defaults unless they're given.

### Bug: a derivative's clear, separate roots are reported as one, or at the wrong place
Every answer below is `:resolved`.

**Two runs, subtracted after a move.**
```stet
a = smooth.capture(0.0, 10.0, x => x.sin().abs())
b = smooth.capture(0.0, 1.0, x => 0.5 * (10.0 * x).sin().abs())
d = a.moved_to(0.0, 1.0).minus(b).derivative()
```
- Right: the difference is the same curve as b, so `d.roots()` should have its three peaks, at 0.157080, 0.471239 and 0.785398, each changing sign. `b.derivative().roots()` gives just those, each with a range under 2e-12 wide.
- Got: one root, at 0.471239, with a range from 0.157080 to 0.942478, and `changes_sign` false. The other two peaks aren't reported.
- That range isn't one "in which f is within its error of zero". `d.at(0.25)` is −4.006 and `d.at(0.35)` is 4.682, on pieces whose errors are about 1e-10.

**It doesn't take a move.** These are all `f.derivative().roots()`:

| f | Right | Got |
|-|-|-|
| `a.plus(capture(0.0, 10.0, x => x.sin()).map(y => y.abs()))` | π/2, 3π/2 and 5π/2 | π and 5π/2. The derivative jumps from −2 to 2 at π, and that root's range is from π/2 to 3π/2. |
| √\|x\| − x² on [−1, 1] | −0.396850 and 0.396850 | One root, at 0, where the derivative is 2e13. Its range is from one true root to the other. |
| −x ln x on [0, 1], with a tolerance of 1e-10 | 1/e = 0.367879, changing sign | One root, at 6e-8, where the derivative is 15.6. Its range is from 0 to 1/e. |
| √(1 − x²) on [−1, 1] | 0, changing sign, with a tiny range | 0, with `changes_sign` false, and a range from −1 to 1. |

**Why it's wrong.** Rule 7 in NOTES.md says that no root of a resolved function is missed, and this is the usual way to find turning points. NOTES.md allows an extra root where a narrow piece's error is large, but not the loss of a true one. README.md joins two roots only if the function "hardly leaves its error" between them. Its "across a break" may be read to cover this, but here the derivative is 1e9 times its piece's error or more over most of the range. `maximum()` of √|x| − x² does find the peak that's lost.

### Gaps for the owner to decide
README.md or NOTES.md names each of these. Each gives a resolved answer that could mislead.
1. **Two runs with the same jump don't cancel.** Take a step from 0 to 1 at 0.3 on [0, 1], move it to [0, 3], and subtract a step at 0.9 on [0, 3]. The maximum is 1, with an `error()` of 4e-15, because the jumps are a float apart. That happened for 249 of 891 such pairs of round numbers. README.md says that a jump may be out of place, but not that an extreme can then be off by its whole height.
2. **A moved peak's area.** 1 / √(x + 1e-40), moved from [0, 1] to [32, 33], has an integral of 710,545 and not 2. This is the open question in NOTES.md.
3. **A narrow bump is missed, with an error of 0.** exp(−(x − 100)²) on [−1000, 1000] is captured as 0. `map` does the same with exp(−(1e4 (y − 0.45))²) of the identity on [0, 1].
4. **A pole at a loose tolerance.** 1 / (x − 0.3) on [0, 1] is resolved at 1e-1, with one root that spans the interval. ln |x − 1/3| is resolved at 1e-3, with a minimum of −35.8.
5. **A jump on coarse floats.** A sign change a third of the way along [1.7e9, 1.7e9 + 1], moved to [0, 1], has an antiderivative that's 6e-7 off, with an error of 2e-15.
6. **A function that spans many sizes.** exp x − 2 on [0, 100] has its root at 35.7, with a range 71 wide, and not at ln 2. Its `error()`, at 9e30, does show that.
7. **A change that the check doesn't see.** Capture sin 50x on [0, 1] with a budget of 40, then add 1 from 0.4 to 0.45. Carrying on accepts it.
8. **A fast ripple.** x + 1e-7 sin(1e7 x), at a tolerance of 1e-6, has a derivative of about 1 with an error of 1e-3. The true one runs from 0 to 2.

### What else was tried, with no bug found
- About 180,000 random chains of captures, moves, restrictions, arithmetic and compositions, on ten intervals and at four tolerances. Values, roots and extremes were compared with the formulas, and each result was saved and loaded. Twelve had a value outside twice its error, all on slivers at a corner, cusp or jump, and they weren't pursued.
- About 375,000 derivatives and antiderivatives against closed forms. Five derivatives were outside twice their error, all at a tolerance of 1e-3, with a corner within 3e-4 of an end.
- About 9,700 random functions, carried on in small budgets through saving and loading. Each one that was compared ended with exactly a fresh capture's pieces.
- Moves to and from intervals that are one float wide, subnormal, or near the largest F64.
- 4,000 forged texts with a right checksum, which were loaded, moved, differentiated and carried on. None caused a panic.
- Staircases and polylines of 4,000 pieces, moved, composed, saved and carried on. The slowest call took 1.1 s.
