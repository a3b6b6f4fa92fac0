# Notes

## Open questions about the spec
- **In what language is the routine printed?** The spec doesn't say. It's printed as Python, so that
  a navigator can both read it and run it without this program.
- **What does the exact mode do with equations that aren't polynomial?** It answers if it needs no
  irrational number, as for the square root of 9/4 or the sine of an angle that starts at 0, and
  otherwise refuses. It gives coefficients, and doesn't fly.
- **What is "a constant"?** An expression of numbers and of names for such expressions, or one that
  cancels as `x - x` and `0 * x` do. A variable is never one, even if its equation is `m' = 0`.

## Rules that must always hold
1. Every coefficient is computed only from ones that are already available.
2. For polynomial equations with fractional inputs, the exact mode gives the true coefficients. It
   never passes off a rounded number as exact.
3. A product with a constant is never expanded into a full series multiplication.
4. The routine never does the same operation twice.
5. The routine that's printed is the one that's flown.
6. A flight that can't go on stops and says so. It never prints numbers from beyond that point.
