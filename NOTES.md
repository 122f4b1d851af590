# Notes

## Open questions about the spec
SPEC.md is a short brief, so these were decided here.
- **Which boundaries count?** Rounding to nearest changes at the midpoints between floats, and
  rounding up, down or toward zero changes at the floats themselves. Both count, unless the tester
  chooses one kind.
- **What are "the extra bits needed"?** The least n for which the true answer is at least 2^-n ulp
  from the boundary. The closeness threshold is given in the same unit.
- **Where does an answer go that is exactly a midpoint,** such as 10^23 in binary64? It's neither
  representable nor a miss, so it has a third list, of exact ties.
- **Is an answer that vanishes "near" the boundary at zero?** No, or every large negative input of
  exp would be a hardest case. An answer below a quarter of the smallest subnormal isn't listed.
- **How closely must the filter follow Lefèvre's published algorithm?** I took the method to be
  lines on short stretches, ruled out by Euclid-like steps and an error bound. The vector filter
  lets Euclid's steps choose each stretch, so that its line's slope is a fraction. It keeps a line's
  height in floats, taken from the fixed-point cubic, with their rounding added to the error bound.
  The inputs that a line leaves are narrowed by the curve's quadratic term before they're evaluated.

## Rules that must always hold
1. No hard input is missed: a stretch is skipped only when its error bound shows that it holds none.
2. The list is the one that I'd get by checking each input individually: the same inputs, in
   rising order, once each.
3. Every answer that's printed is correctly rounded, and its count of extra bits is exact.
4. An exactly representable answer is always listed, and never among the near misses.
5. Every float in the range that I asked for is searched, and none outside it.

## Other rules
- A range's ends are rounded inward to floats, and may lie beyond the format's range. A range with
  no float in it is refused, and so are `inf`, `nan` and an exponent that doesn't fit in 64 bits.
- The two zeros are one input, printed as +0.
- An input is counted as out of range, and never listed, if it's a logarithm's and isn't positive,
  if its answer vanishes, or if its answer is at least the power of two after the largest float.
  That power of two counts as a float boundary for the answers below it.
- An ulp is the gap between the two floats that the true answer lies between, and a boundary is one
  of those two or their midpoint. Subnormal answers use the subnormal gap.
- Exact answers are listed whatever `--bits` and `--rounding` are. Ties are listed whatever `--bits`
  is, but under `--rounding directed` a midpoint is an ordinary answer that needs 1 extra bit.
- A tie's nearest float is the even one.
- Floats are printed with a leading 1, even if they're subnormal.
- Near misses are printed as they're found. Exact answers and ties come at the end, so a list that
  was cut short lacks them.
- The summary's `evaluated` counts the inputs that weren't skipped. It measures the work done, and
  isn't part of the answer.
