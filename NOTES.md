# Notes

## Rules that must always hold
1. Capturing and carrying on never call my function more often than my budget allows, or outside my interval. Carrying on never calls it at a remembered place, apart from its check.
2. Nothing that I do with a function calls the original again, except carrying it on.
3. A piece whose coefficients fail to die away is marked unresolved, whether it was captured at once or carried on.
4. Anything computed from an unresolved piece is marked unresolved, and isn't refused for what that piece guesses.
5. The pieces cover my interval from end to end, with no gap and no overlap.
6. A resolved function is as close to the truth as its error estimate says, apart from README.md's limits. That holds at whatever tolerance I chose, after carrying on, and beside a jump that a composition made.
7. A resolved piece never misses a sample that was taken on it by more than its error and rounding, apart from those that aren't spikes (see below).
8. No root or extreme of a resolved function is missed, apart from README.md's limits. A large error on one piece never hides or displaces a clear root on another.
9. At every root that's reported, the function is within its error of zero, and the root's range never spans a stretch where it's clearly outside that error.
10. Loading what I saved gives exactly the same function, and never turns an unresolved piece into a resolved one.
11. Moving gives a function with exactly the ends that I gave, and leaves the old one as it was.

## Other rules
### Sampling
- A piece needs 19 calls to be resolved. A budget under 4 calls for each starting piece is refused, and for `map` that's 16.
- A captured piece has at most 257 coefficients. Splitting stops at about 1,000 floats, or 1e-60 of the interval.
- A piece is sampled a few floats inside its ends, so the function needn't be defined right at an end or a break.
- A single place where the function is NaN or infinite becomes a break. If the budget can't pay for the split, such a place or a pole's overflow fails with `not_finite`, except in carrying on.
- The function's size, which the tolerance is relative to, is the largest value on the piece, or else a value that's reached on a hundredth of the interval, if that's larger. Unresolved pieces don't count toward it.
- Coefficients also count as negligible if they level off as noise below 1e-10 of the function's size, or are no more than rounding and below 1e-6 of it. The error estimate includes that.
- A piece is resolved only if it also agrees with two samples off its grid, and with those from the grids that it was split from.
- At a loose tolerance, a piece whose coefficients are negligible still gets more samples if it could be hiding a corner of over 20 times the tolerance, unless they're as flat as noise. If the budget ends first, it's unresolved.
- A sample has seen a spike if a piece that would be resolved misses it by more than its error. The piece then has to agree with it, or cover it with its error. A NaN or an infinity isn't a spike, and nor is a sample within a few floats of a split that the capture chose, or one that only rounding puts up to 4 times the error off. Where f is within its error of a jump of `map`'s formula, rounding decides the side, so the piece may agree with either.

### Answers
- A large error doesn't make a result unresolved. So the derivative of √x on [0, 1] is resolved with an error of 8e13 near 0, and has a root there.
- Where two pieces meet, `at` gives the value on the right, and an extreme may be the limit from the left.
- A root changes sign if the function has opposite signs on its two sides, even if it jumps to one of them.
- A jump across zero isn't a root, and a jump adds nothing to the derivative.
- A resolved result that's too large for an F64 fails with `overflow`. So may an operation on values above about 1e300, though `at` doesn't.
- Where a guess leads to no finite number, the result guesses 0. So does the piece where a pole's values overflow, and its error is the largest F64.

### Composing and dividing
- Dividing by a function that can't be told from zero somewhere in a resolved piece is refused, even if the quotient has a limit there. The place that's named is in a resolved piece.
- `map` also takes a sample at each turn of the function, and `after` at each turn of its result. If the budget can't pay for them all, the whole result is unresolved.
- A composition spends its budget on what's resolved first. Its guesses get their first samples, and then what's left. `map` keeps a quarter of that back.
- `map` looks for its formula's poles, and then its jumps, with what's left of its budget. If that runs out, a piece that might have a pole is unresolved, and a rise that might be a jump is covered as one, over a stretch that may be twice as wide.
- `map` also calls its formula slightly beyond the function's values, to see how the error carries over. The result is unresolved where that shows nothing: the formula is infinite at a sample, or the error is wider than its domain.
- If a formula has two jumps within f's error of each other, a sample may now and then take them for a slope. Then the whole piece beside them has a jump's error.
- An outer function jumps where two of its resolved pieces differ by more than their errors. Its jump, or a formula's, is covered whether or not the inner series crosses it.
- `g.after(f)` is also unresolved where f is within its error of an unresolved piece of g, and for a few floats on each side.
- If its budget is too small and f also leaves g's interval, `g.after(f)` is refused for whichever it finds first, going through f's pieces from the left.

### Saving and carrying on
- A text's checksum is looked at before its version, so a version that was changed by hand is `damaged`.
- Anything but a capture says that it didn't run out of budget, and is refused with `not_a_capture` whatever the budget.
- Where a capture called one place twice, carrying on uses the first value. It doesn't remember the values of its check.
- A capture that's been carried on has the tolerance that it was last given.
- Where carrying on runs out of budget at a bad point, or before a starting piece has its 19 samples, it guesses from a coarser grid. If it remembers none that's finite, it guesses 0.
- Now and then a fresh capture's error is a little too small at a cusp, or in noise. If a sample that only an earlier capture took shows that, it counts as a spike, so the pieces differ from a fresh capture's. Rule 6 comes first.

### Moving
- A moved break goes to the nearest float. It's rounded outward instead from a piece that's unresolved, covers a jump, or is far less certain than its neighbor.
- A break that lands between two floats gets a piece of its own if a piece beside it is under about 1,000 floats wide, would otherwise gain a root, or is so tall that a float of its area matters. Here, 100 times the average of |f| is tall too. A jump goes by README.md's rule instead.
- Unresolved pieces that land between two floats guess their mean.
- Constant pieces that land between two floats become a line if they hold both a peak and a dip, unless that spoils an area that matters. Rule 8 comes before "no series gets longer".
- Moving never fails with `overflow`. A piece whose values and error become too large for an F64 is unresolved, and guesses 0.
