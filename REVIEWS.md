# Reviews
The owner has decided each point below that was left to them. README.md and NOTES.md say what holds
now.

## 2027-01-09, at 7221c8d
**No bug was found.**

### What was tried
- **Short ranges:** 30,000 random searches, for every function, format and rounding, many of them
  at overflow, among subnormals, near 0 and 1, and where the slope is a simple fraction. Each list
  matched `--exhaustive`, and 280,000 of their lines matched mpmath. Each was run again with
  `--limit`, mostly at or next to the list's length, and gave just the first N.
- **All of binary32,** but for the exponentials' inputs below 2^-34 in magnitude: for each function
  and rounding, at five thresholds from 21 to 33 bits, the list had what a brute force in C and
  mpmath found, and besides only the logarithms' exact answer at 1, which that search left out.
- **The vector filter:** 3,800 binary64 ranges of 2^18 to 2^47 inputs. Raising `--bits` and moving
  `--from`, which changes the filter and the blocks, kept just the lines that it should. This shares
  the cubic's error bound with the program.
- **Judging:** 144,000 results in hexadecimal and decimal matched mpmath, for each function, format
  and mode. 466 limited lists were shuffled and judged with up to three lines dropped, and just
  those were missing.
- **Odd input:** malformed numbers, the largest `--bits` and `--limit`, CR LF across the reader's
  batches, a 3 MB comment, a list piped into `--judge`, a folder, closed streams, a full disk,
  SIGINT and SIGTERM. Nothing panicked, and no run that was cut off exited with 0.
- **Time:** 792 searches with `--limit 1000`, over whole formats and among tiny inputs, each took
  under 2 s. A sample of the exponentials' whole binades, from 2^-52 to 2^-25, took at most 6 s.

### For the owner to decide
These follow NOTES.md or README.md, so they aren't bugs, but they could cost a user.
1. **A limited list can go on searching long after its last line.**
   `exp --from 0x1.83dp+2 --to 8 --bits 58 --limit 1` prints its near miss at once, and then takes
   8 s to learn that there's no second one. A wider range takes that much longer. If the tester
   stops it, the list has no exact answers or ties, and doesn't say whether there were more.
2. **Judging passes when the search lists nothing.** `echo 0 1 | hardround exp --judge - --from 1000
   --to 2000 --bits 12` says `missing 0` and exits with 0, though the whole range overflows. The
   summary doesn't say how many inputs were looked for, so a mistyped range or `--bits` can let a
   log that was cut short pass.
3. **`--exhaustive --limit` isn't an independent check of the exact answers and ties** beyond the
   limit, since it finds them as any other search does. This is NOTES.md's open question.

## 2027-01-09, at 0b86fbb
**No bug was found.** This review looked where the one above didn't, and used a release build.

### What was tried
- **binary64 against a search that shares nothing with the program,** not even the cubic's error
  bound: chords in C's quad precision, with mpmath for the survivors. 1,595 ranges of 2^20 to 2^36
  inputs gave the same 3.8 million near misses, in every column. They covered each function and
  rounding, subnormal inputs and answers, overflow, logarithms near 1 and simple slopes. 101 of them
  ran without AVX-512, under valgrind. Another 139 weren't compared, as my search was too slow.
- **The exponentials' tiny inputs,** in binary64, binary32 and bfloat16: in 2,428 searches, the near
  misses around zero began or ended at just the float that mpmath gives.
- **Judging every finite input of binary16 and bfloat16,** for each function and mode: RIGHT and
  HARDNESS matched mpmath on all 3.1 million lines.
- **The results file:** links, odd names, a FIFO and a pipe that stall, a byte at a time, streams
  that don't block, many bad lines across batches, and 40 million results, which took 10 MB. A file
  that was replaced during the run was judged as it had been, and one that was emptied was refused.
- **Time:** 12,640 binary64 searches of up to 2^40 inputs at 26 to 200 bits, with `--limit 100000`,
  each took under 0.5 s. 1,284 at 1 to 26 bits, with `--limit 5000000`, each took under 6 s.
- **Builds and cores:** exp from 1 to 2 at 50 bits gave one list from a release on one core and on
  four, and from `stet build`.

### For the owner to decide
1. **A comment hides a result that follows a lone carriage return.**
   `printf '0 1\n# 50%%\r1 2\n' | hardround exp --judge -` says `results 1, wrong 0` and exits with
   0, though exp(1) isn't 2. A rig that logs a progress comment could write that. NOTES.md says that
   such a carriage return makes a bad line, but README.md and the ticket for judging say that a line
   that starts with `#` is ignored, and the program follows them. With a search, a listed input
   that's hidden this way is reported as missing.
2. **Of two `--judge` files, only the last is judged, with no warning.** If bad.txt has `1 2` and
   good.txt has `0 1`, then `hardround exp --judge bad.txt --judge good.txt` exits with 0. It's usual
   for an option's last value to win, but a tester could take this for a pass of both logs.
3. **A long list can take more memory than README.md's "about 25 MB".** On four cores, with the
   output discarded, `exp --from 0x1p-34 --to 0x1p-30 --bits 20` took 64 MB in 6 s and 70 MB in
   100 s. `exp --from 1 --to 2 --bits 12` took 41 MB in a minute.
4. **README.md's three seconds for exp from 1 to 2 were 6.8 s here** at 50 bits, on four cores with
   AVX-512. `stet build` gave 6.6 s, so the kind of build isn't the cause.
