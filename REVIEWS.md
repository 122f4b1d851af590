# Reviews

## 2027-01-09, at 7221c8d
**No bug was found.**

### What was tried
- **Short ranges:** 30,000 random searches, for every function, format and rounding, many of them
  at overflow, among subnormals, near 0 and 1, and where the slope is a simple fraction. Each list
  matched `--exhaustive`, and 280,000 of their lines matched mpmath. Each was run again with
  `--limit`, mostly at or next to the list's length, and gave just the first N.
- **All of binary32,** but for the exponentials' inputs below 2^-34 in magnitude: for each function
  and rounding, at five thresholds from 21 to 33 bits, the list had what a brute force in C and
  mpmath found, and besides only the logarithms' exact answer at 1, which that search left out.
- **The vector filter:** 3,800 binary64 ranges of 2^18 to 2^47 inputs. Raising `--bits` and moving
  `--from`, which changes the filter and the blocks, kept just the lines that it should. This shares
  the cubic's error bound with the program.
- **Judging:** 144,000 results in hexadecimal and decimal matched mpmath, for each function, format
  and mode. 466 limited lists were shuffled and judged with up to three lines dropped, and just
  those were missing.
- **Odd input:** malformed numbers, the largest `--bits` and `--limit`, CR LF across the reader's
  batches, a 3 MB comment, a list piped into `--judge`, a folder, closed streams, a full disk,
  SIGINT and SIGTERM. Nothing panicked, and no run that was cut off exited with 0.
- **Time:** 792 searches with `--limit 1000`, over whole formats and among tiny inputs, each took
  under 2 s. A sample of the exponentials' whole binades, from 2^-52 to 2^-25, took at most 6 s.

### For the owner to decide
These follow NOTES.md or README.md, so they aren't bugs, but they could cost a user.
1. **A limited list can go on searching long after its last line.**
   `exp --from 0x1.83dp+2 --to 8 --bits 58 --limit 1` prints its near miss at once, and then takes
   8 s to learn that there's no second one. A wider range takes that much longer. If the tester
   stops it, the list has no exact answers or ties, and doesn't say whether there were more.
2. **Judging passes when the search lists nothing.** `echo 0 1 | hardround exp --judge - --from 1000
   --to 2000 --bits 12` says `missing 0` and exits with 0, though the whole range overflows. The
   summary doesn't say how many inputs were looked for, so a mistyped range or `--bits` can let a
   log that was cut short pass.
3. **`--exhaustive --limit` isn't an independent check of the exact answers and ties** beyond the
   limit, since it finds them as any other search does. This is NOTES.md's open question.
