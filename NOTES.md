# Notes

## Questions about the spec
None is open.

SPEC.md is a short brief, so these seven were decided here, and the owner has settled them as they
stand.
- **Which boundaries count?** Rounding to nearest changes at the midpoints between floats, and
  rounding up, down or toward zero changes at the floats themselves. Both count, unless the tester
  chooses one kind.
- **What are "the extra bits needed"?** The least n for which the true answer is at least 2^-n ulp
  from the boundary. The closeness threshold is given in the same unit.
- **Where does an answer go that is exactly a midpoint,** such as 10^23 in binary64? It's neither
  representable nor a miss, so it has a third list, of exact ties.
- **Is an answer that vanishes "near" the boundary at zero?** No, or every large negative input of
  exp would be a hardest case. An answer below a quarter of the smallest subnormal isn't listed.
- **How closely must the filter follow Lefèvre's published algorithm?** I took the method to be
  lines on short stretches, ruled out by Euclid-like steps and an error bound. The vector filter
  lets Euclid's steps choose each stretch, so that its line's slope is a fraction. It keeps a line's
  height in floats, taken from the fixed-point cubic, with their rounding added to the error bound.
  The inputs that a line leaves are narrowed by the curve's quadratic term before they're evaluated.
- **Does a limited search stop at its last listed near miss?** No. It goes on until it knows whether
  there were more. If there are none, it takes as long as it would with no limit.
- **Does `--exhaustive` still check each input once `--limit` has cut the list off?** It needn't,
  since that would be hunting for near misses that won't be printed. From there on it finds the
  exact answers, the ties and the inputs that are out of range as any other search does.

The owner has also settled that the vector filter and the error bounds may stay tested and not
proved, for as long as README.md says so.

## Rules that must always hold
1. No hard input is missed: a stretch is skipped only when its error bound shows that it holds none,
   or when its near misses would all be beyond `--limit`.
2. The list is the one that I'd get by checking each input individually: the same inputs, in
   rising order, once each. With `--limit N`, its near misses are exactly the first N of those, and
   it says that more were left out just when there were more.
3. Every answer that's printed is correctly rounded, and its count of extra bits is exact.
4. An exactly representable answer is always listed, whatever the limit, and never among the near
   misses.
5. Every float in the range that I asked for is searched, and none outside it. Beyond the limit,
   that's only for exact answers, ties and inputs that are out of range.
6. A result is called wrong exactly when it isn't the right result in that mode.
7. When results are judged with a search, exit code 0 means that its list has at least one input,
   that each has a result, and that every result is right. A near miss that the limit left out isn't
   on that list.
8. Judging never exits with 0 after passing over a result or a file that I gave it.

## Other rules
- A range's ends are rounded inward to floats, and may lie beyond the format's range. A range with
  no float in it is refused, and so are `inf`, `nan` and an exponent that doesn't fit in 64 bits.
- The two zeros are one input, printed as +0.
- An input is counted as out of range, and never listed, if it's a logarithm's and isn't positive,
  if its answer vanishes, or if its answer is at least the power of two after the largest float.
  That power of two counts as a float boundary for the answers below it.
- An ulp is the gap between the two floats that the true answer lies between, and a boundary is one
  of those two or their midpoint. Subnormal answers use the subnormal gap.
- Exact answers are listed whatever `--bits` and `--rounding` are. Ties are listed whatever `--bits`
  is, but under `--rounding directed` a midpoint is an ordinary answer that needs 1 extra bit.
- An answer that's equally far from both kinds of boundary says `midpoint`.
- A tie's nearest float is the even one.
- Floats are printed with a leading 1, even if they're subnormal.
- Near misses are printed as they're found. Exact answers and ties come at the end, so a list that
  was interrupted lacks them.
- `--limit` counts near misses alone. A limited list still has all of the range's exact answers and
  ties.
- The summary's `evaluated` counts the inputs that weren't skipped. It measures the work done, and
  isn't part of the answer.

## Other rules for judging
- The right result is the true answer rounded in the mode. An overflow gives `inf` under `nearest`
  and `up`, and otherwise the largest float. A vanishing answer gives the smallest subnormal under
  `up`, and otherwise zero. A logarithm of either zero is `-inf`, and of a negative number is `nan`.
- A right result of zero is +0, so a result of -0 is always wrong. A `nan`'s sign is ignored.
- Each line is judged and counted, even if it repeats an input. An input with a wrong result isn't
  also missing.
- An input can't be `inf` or `nan`. A comment after a result and a byte-order mark each make a bad
  line. A comment needn't be UTF-8.
- `--mode` doesn't choose the search's boundaries, which are `any` unless `--rounding` is given.
  `--rounding`, `--exhaustive` and `--limit` are a search's options, and don't change how results
  are judged.
- `--limit` counts the list's near misses, whether or not they have results. An exact answer or a
  tie can be missing whatever the limit. The search doesn't look for one near miss too many.
- `--help` prints the help and exits with 0, even beside `--judge`. That isn't a verdict, and has no
  summary.
- A file that's refused exits with 2 before any search is run, even one that would list no input.
- Nothing is printed until the whole file has been read. Missing near misses are then printed as
  they're found, and missing exact answers and ties at the end.
