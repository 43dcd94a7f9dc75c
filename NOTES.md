# Notes

## Open questions about the spec
- How is a number "marked unresolved"? Here it comes as an `Answer`, whose `value()` fails if it's unresolved, and whose `guess()` gives it anyway.
- Does "anything computed from it" reach the parts of a result that don't depend on the piece? Here it doesn't. A sum is unresolved only over that piece, and an antiderivative from that piece onward.

## Rules that must always hold
1. Capturing never calls my function more often than my budget allows, or outside my interval.
2. Nothing that I do with a captured function calls the original again.
3. A piece whose coefficients fail to die away is marked unresolved.
4. Anything computed from an unresolved piece is marked unresolved.
5. The pieces cover my interval from end to end, with no gap and no overlap.
6. A resolved function is as close to the truth as its error estimate says.
7. No root or extreme of a resolved function is missed, and none is made up.
