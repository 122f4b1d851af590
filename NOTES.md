# Notes

## Rules that must always hold
1. No hard input is missed: a stretch is skipped only when its error bound shows that it holds none,
   or when its near misses would all be beyond `--limit`.
2. Every float in the range is searched, and none outside it. The list is the one that checking each
   input individually would give: the same inputs, in rising order, once each.
3. `--limit N` leaves out near misses and nothing else. The list has exactly the first N of them,
   and says that more were left out just when there were more. The rest of the range is still
   searched for exact answers, ties and inputs that are out of range.
4. An exactly representable answer is always listed, whatever the options, and never among the near
   misses.
5. Every answer that's printed is correctly rounded, and its count of extra bits is exact.
6. A result is called wrong exactly when it isn't the right result in that mode.
7. When results are judged with a search, exit code 0 means that its list has at least one input,
   that each has a result, and that every result is right. A near miss that the limit left out isn't
   on that list.
8. Judging never exits with 0 after passing over a result or a file that it was given.
9. README.md says that the vector filter and the error bounds are only tested, for as long as they
   aren't proved. The owner accepts them on that condition.

## Other rules for searching
- A range's ends are rounded inward to floats, and may lie beyond the format's range. A range with
  no float in it is refused, and so are `inf`, `nan` and an exponent that doesn't fit in 64 bits.
- The two zeros are one input, printed as +0.
- An input is counted as out of range, and never listed, if it's a logarithm's and isn't positive,
  if its answer vanishes, or if its answer overflows. An answer vanishes if it's below a quarter of
  the smallest subnormal. It overflows if it's at least the power of two after the largest float,
  and that power of two counts as a float boundary for the answers below it.
- Ties are listed whatever `--bits` is, and a tie's nearest float is the even one. But under
  `--rounding directed`, a midpoint is an ordinary answer that needs 1 extra bit.
- An answer that's equally far from both kinds of boundary says `midpoint`.
- Floats are printed with a leading 1, even if they're subnormal.
- Near misses are printed as they're found, in a list or as `missing` lines. Exact answers and ties
  come at the end, so output that was interrupted lacks them.
- The summary's `evaluated` counts the inputs that weren't skipped. It measures the work done, and
  isn't part of the answer.

## Other rules for judging
- An overflow's right result is `inf` under `nearest` and `up`, and otherwise the largest float. A
  vanishing answer's is the smallest subnormal under `up`, and otherwise zero. A logarithm of either
  zero is `-inf`, and of a negative number is `nan`, whose sign is ignored.
- Each line is judged and counted, even if it repeats an input. An input with a wrong result isn't
  also missing.
- An input can't be `inf` or `nan`. A comment after a result and a byte-order mark each make a bad
  line. A comment needn't be UTF-8.
- `--mode` doesn't choose the search's boundaries, and the search's options don't change how results
  are judged.
- With `--limit N`, the hunt ends at the Nth near miss, since a verdict doesn't say whether there
  were more.
- Nothing is printed, and no search is run, until the whole file has been read. So a file that's
  refused exits with 2, even if the search would list no input.
