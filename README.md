# hardround

hardround helps you test whether a math library rounds its exponentials and logarithms correctly. A
routine that's slightly too imprecise gives the right result for almost every input, so random tests
rarely catch it. hardround finds the few inputs that are hardest to round, and prints them with
their correct answers. You run your routine on those inputs, and hardround then judges its results.

## The words it uses
The true answer for an input nearly always lies between two neighboring floats, and a routine has to
choose one of them.
- An **ulp** (a unit in the last place) is the gap between those two floats, even if they're
  subnormal.
- A **boundary** is a point at which the right choice changes. When rounding to nearest, it's the
  midpoint between the two floats. When rounding down, up or toward zero, which are called the
  directed roundings, the floats themselves are the boundaries.
- An answer needs n **extra bits** if it's at least 2^-n ulp from the boundary, but less than twice
  that. So a routine whose error is below 2^-n ulp is sure to be on the right side.
- A **near miss** is an input whose answer is very close to a boundary, without being on it. You say
  how close, by the number of extra bits that it has to need.
- An **exact answer** is exactly a float, as log2(8) is. A **tie** is exactly a midpoint, as 10^23
  is in binary64. These are listed apart from the near misses.
- An input is **out of range**, and isn't listed, if its answer is undefined, or is too large or too
  small for the format. NOTES.md gives the exact limits, and the other fine points.

## From search to verdict
This example tests a small binary32 routine for exp. It needs sh or bash, and a C compiler. First
build hardround, with `stet release -o out/hardround`.

**1. Search** for the inputs from 0.5 to 1 that need at least 23 extra bits to round to nearest:

    $ search="--format binary32 --from 0.5 --to 1 --bits 23 --rounding nearest"
    $ out/hardround exp $search > list.txt
    hardround: inputs 8388609, out of range 0, evaluated 17, near misses 4, exact answers 0, exact ties 0
    $ cat list.txt
    # exp in binary32, from 0x1.000000p-1 to 0x1.000000p+0, nearest rounding, at least 23 extra bits
    # Near misses: input nearest down up extra_bits boundary
    near 0x1.66344ap-1 0x1.01a96ep+1 0x1.01a96cp+1 0x1.01a96ep+1 23 midpoint
    near 0x1.b78498p-1 0x1.2e02d6p+1 0x1.2e02d6p+1 0x1.2e02d8p+1 25 midpoint
    near 0x1.c0c9b0p-1 0x1.338766p+1 0x1.338764p+1 0x1.338766p+1 23 midpoint
    near 0x1.eca4f6p-1 0x1.4f0838p+1 0x1.4f0836p+1 0x1.4f0838p+1 23 midpoint
    # Exact answers: input answer
    # Exact ties: input nearest down up

Of eight million inputs, four are that hard. Each line gives the input, its answer rounded to
nearest, down and up, the extra bits that it needs, and the kind of boundary that it's near. Floats
are in C's hexadecimal notation, which is exact.

**2. Run the routine** on each input, and log the input and its result. Save this as run.c. Its
routine stops its series too early, and you can later put your own in its place.

```c
#include <stdio.h>

static float short_exp(float x) {
  double sum = 1;
  for (int n = 11; n >= 1; n--) sum = 1 + sum * x / n;
  return sum;
}

int main(void) {
  float x;
  while (scanf("%a", &x) == 1) printf("%a %a\n", x, short_exp(x));
}
```

    $ cc run.c -o run
    $ awk '!/^#/ { print $2 }' list.txt | ./run > results.txt

**3. Judge** the log. Give the same search again, so that a log that was cut short can't pass:

    $ out/hardround exp --judge results.txt $search
    wrong 0x1.66344ap-1 0x1.01a96cp+1 0x1.01a96ep+1 1 23
    wrong 0x1.c0c9b0p-1 0x1.338764p+1 0x1.338766p+1 1 23
    wrong 0x1.eca4f6p-1 0x1.4f0836p+1 0x1.4f0838p+1 1 23
    hardround: results 4, wrong 3, missing 0, listed 4
    $ echo $?
    3

The routine got three of the four wrong. Each line gives the input, the routine's result, the right
result, how many floats apart those are, and the extra bits that were needed. A log that has only
the one right result fails too:

    $ sed -n 2p results.txt | out/hardround exp --judge - $search
    missing 0x1.66344ap-1
    missing 0x1.c0c9b0p-1
    missing 0x1.eca4f6p-1
    hardround: results 1, wrong 0, missing 3, listed 4

## How far you can trust it
A search is meant to list just what checking each input would, though it skips nearly all of them.
It follows the function with a simple curve whose error is bounded, and one of three *filters* rules
out the inputs at which that curve is far from a boundary. It works out the answers for the rest.

No proof covers a whole run. Stet proves some of the parts for every input, and the rest are tested.

**These parts are proved.**
- Given the true value of an answer, its roundings and its extra bits are right, and so is the
  decision whether to list it.
- Two of the three filters keep every input at which the curve is near a boundary.
- The range is cut into pieces with no gap or overlap. Within a piece, each section's inputs are in
  rising order, once each.
- A limit keeps exactly the first N of the near misses that are found, and every exact answer and
  tie that's found.
- Given the answer for an input, a result is called wrong exactly when it isn't the right one.
- A verdict is a pass just when no result was called wrong and, with a search, at least one input
  was counted as listed and none as missing.

**These parts are only tested.**
- **That the third filter, the vector filter, loses nothing is only tested.** It makes most of a
  large search's skips.
- **The error bounds are only tested,** both for the curves and for the series that work out the
  answers. Every skip and every near miss's answer depends on them.
- It's only tested that every exact answer and tie is found, and that nothing is listed which
  shouldn't be.
- Reading the command line and the log, passing data between the proved parts, and printing are only
  tested.

The tests compare whole lists with checking each input, with an independent program in Python, and
with published hard cases. [The last section](#the-proofs-and-tests-in-detail) says just where each
proof stops.

## Searching
This searches 2^44 inputs in binary64, for both kinds of boundary:

    $ out/hardround exp --from 1 --to 0x1.01p0 --bits 46
    # exp in binary64, from 0x1.0000000000000p+0 to 0x1.0100000000000p+0, any rounding, at least 46 extra bits
    # Near misses: input nearest down up extra_bits boundary
    near 0x1.001e6892695eep+0 0x1.5c19ff7a48046p+1 0x1.5c19ff7a48046p+1 0x1.5c19ff7a48047p+1 46 midpoint
    near 0x1.008eb56314daap+0 0x1.5cb2d4d0a9186p+1 0x1.5cb2d4d0a9185p+1 0x1.5cb2d4d0a9186p+1 46 float
    # Exact answers: input answer
    # Exact ties: input nearest down up
    hardround: inputs 17592186044417, out of range 0, evaluated 188, near misses 2, exact answers 0, exact ties 0

| Argument | Meaning |
|-|-|
| `FUNCTION` | `exp`, `exp2`, `exp10`, `log`, `log2` or `log10` |
| `--from X --to X` | The range, including its ends, in decimal or C's hexadecimal notation |
| `--bits N` | List answers that need at least N extra bits |
| `--format` | `binary16`, `bfloat16`, `binary32` or `binary64` (the default) |
| `--rounding` | Which boundaries count: `nearest` (midpoints between floats), `directed` (the floats themselves) or `any` (the default) |
| `--limit N` | List only the first N near misses |
| `--exhaustive` | Check each input, until `--limit` cuts the list off. Beyond that it needn't, and finds exact answers and ties as any search does. The list is the same, and it takes 2 µs an input on each core |

The last line is a summary, on standard error. The exit code is 0 if the list was written, 1 if it
couldn't be, and 2 for a bad command line. Giving any option but `--exhaustive` twice makes a bad
command line, even with the same value.

Near zero, exp is so close to 1 that every input is a near miss of that float. Use `--rounding
nearest` to leave those out, as in this search of all of binary32:

    out/hardround exp --format binary32 --from -1e39 --to 1e39 --bits 28 --rounding nearest

Both of these searches take a few hundredths of a second.

### A limit on a long list
A low `--bits` can give trillions of near misses. `--limit N` prints the first N, and adds a line if
there were more:

    $ out/hardround exp --from 1 --to 2 --bits 12 --limit 2
    # exp in binary64, from 0x1.0000000000000p+0 to 0x1.0000000000000p+1, any rounding, at least 12 extra bits
    # Near misses: input nearest down up extra_bits boundary
    near 0x1.000000000007bp+0 0x1.5bf0a8b145810p+1 0x1.5bf0a8b145810p+1 0x1.5bf0a8b145811p+1 13 midpoint
    near 0x1.000000000024cp+0 0x1.5bf0a8b145a89p+1 0x1.5bf0a8b145a88p+1 0x1.5bf0a8b145a89p+1 12 midpoint
    # More near misses were left out
    # Exact answers: input answer
    # Exact ties: input nearest down up
    hardround: inputs 4503599627370497, out of range 0, evaluated 4089, near misses 2, exact answers 0, exact ties 0

The hunt ends at the first near miss that's left out, even with `--exhaustive`, so this takes a few
milliseconds. The exact answers, the ties, `inputs` and `out of range` are still those of the whole
range. `near misses` counts those that were printed, and the exit code is 0 either way.

A search goes on until it knows whether there were more. So if there are no more, it takes as long
as it would with no limit.

## Judging
Give the function and any `--format` as for a search, and these options:

| Argument | Meaning |
|-|-|
| `--judge FILE` | The one file of results, or `-` for standard input |
| `--mode` | How the routine should round: `nearest` (the default, with ties to even), `down`, `up` or `zero` |
| `--from X --to X --bits N` | Also run this search, with any `--rounding`, `--limit` and `--exhaustive`. Give all three or none |

Each line has an input and its result, separated by spaces or tabs. Blank lines are ignored, and so
are those whose first nonblank character is `#`. Numbers are written as for `--from`, and have to be
exactly floats of the format, so log them with `%a`. A result may also be `inf` or `nan`, in any
case and with a sign. Inputs needn't be hard, sorted or distinct.

Lines end with a newline, or a carriage return and a newline. Any other carriage return makes a bad
line, even in a comment or at the file's end. Only newlines count in numbering the lines.

The right result is the true answer rounded in that mode. NOTES.md gives it for inputs that are out
of range, and -0 is never right. Each wrong result gets a line, in the file's order:

    wrong INPUT RESULT RIGHT OFF HARDNESS

OFF counts the steps from float to float between RESULT and RIGHT, or is `-` if either is `nan`.
Each infinity is one step beyond the last float, and the two zeros are in one place. HARDNESS is
`exact`, `tie`, `out-of-range` or the extra bits, as a search gives them with `--rounding nearest`
for that mode, and `directed` for the others. With a search, `missing INPUT` follows for each input
that it lists and the file lacks, in the list's order. A near miss that `--limit` left out is never
missing, though a result for it is still judged.

The summary is on standard error. With a search it ends with `listed`, the number of inputs on the
list, whether or not they have results: the near misses within any `--limit`, the exact answers and
the ties. Check it, since a mistyped range or `--bits` can list too few. If it's 0, the log fails,
and the line before says `hardround: the search lists no input`.

| Exit code | Meaning |
|-|-|
| 0 | Every result is right. With a search, it lists at least one input, and each has a result |
| 3 | A result is wrong or missing, or the search lists no input |
| 2 | The command line is bad, or the file is unreadable, has no results or has a bad line. Nothing goes to standard output |
| 1 | The report couldn't be written |

`--help` prints the help and exits with 0, even beside `--judge`. That isn't a verdict, and it has
no summary.

## Time and memory
These are for a release on four cores with AVX-512, with the output discarded.

| Command | Time | Memory |
|-|-|-|
| `hardround exp --from 1 --to 2 --bits 50` | 5 to 7 s for its 2^52 inputs, and up to 15 s on a busy machine | 4 MB |
| `hardround exp --from 700 --to 704 --bits 50` | 3 to 4 s for its 2^45 inputs | 4 MB |
| `hardround exp --from 0x1p-34 --to 0x1p-30 --bits 20` | A very long list, at about 60 million lines a second | 65 to 75 MB after 15 s, and 83 MB after five minutes |

A search is slower where the function curves more for each input, as in the second row. With only
AVX2, one like the first takes twice as long. Where every answer needs the long series, as exp's do
below about 2^-110, a list comes out at one or two million lines a second.

For a long list, allow 100 MB on four cores. The third row took the most of two dozen that were
tried. Its memory levels off with time, but grows with the number of cores: it took 9 MB on one, and
38 MB on two.

With `hardround exp --judge FILE`, a million binary64 results take about 0.2 s, or 0.7 s in decimal.
Each wrong result takes about 50 bytes until the file ends, and with a search each distinct input
takes about 30.

## How it works
src/options.stet reads the command line. src/report.stet then prints a search's list, or
src/judging.stet prints a verdict. Both get the list from src/case_list.stet, and it's found like
this, by Lefèvre's method.
1. The range is cut into *jobs*, in which inputs and boundaries are evenly spaced
   (src/planner.stet). They run on all cores, and their findings are passed on in order
   (src/search.stet). Beyond a limit (src/quota.stet), the rest is planned again, with just the
   inputs whose answers may be exact or ties left to evaluate.
2. A job is cut into *blocks* (src/examiner.stet), whose inputs are called *steps*. Each block is
   approximated by a 128-bit fixed-point cubic, with an error bound (src/taylor.stet). That bound
   and `--bits` give the *tolerance*, which is how near to a boundary the cubic has to be for a step
   to need a closer look (src/curves.stet).
3. The cubic is approximated by a line on each short *stretch*, and Euclid's algorithm rules the
   stretch out or leaves a few inputs. Three filters do that.
   - Where near misses are rare, the vector filter searches 64 blocks side by side, one in each
     vector *lane* (src/farey.stet). Euclid's algorithm gives a lane its next stretch, whose line
     has a fraction as its slope. The boundaries are then at evenly spaced *levels* above the line,
     and that rules out over half of the stretches. The rest leave evenly spaced inputs, which are
     kept only where the curve is at their level. A lane works in floats, with their rounding added
     to its error bound. To keep them small, it takes a new *frame* of reference every few *moves*.
   - Otherwise, the three-gap filter finds the gaps between the inputs at which a line is near a
     boundary, and hops from one to the next (src/gaps.stet).
   - The plain sieve takes the curves and stretches that suit neither (src/sieve.stet,
     src/euclid.stet). It's also what the other two are tested against.
4. The inputs that are left are evaluated with more and more bits, until both ends of the error
   bound round the same way (src/places.stet). The block's cubic is tried first, then a series in
   two words (src/short_series.stet), and then series of any length (src/series.stet).

Results are read a megabyte at a time (src/results.stet), and judged by those same series, on all
cores (src/judge.stet, src/verdict.stet). A search then looks up its inputs among them
(src/coverage.stet).

Claims are beside the code that they're about, and the longer proofs are in src/proofs/. To check a
change, run `stet prove --thorough` and `stet test --thorough --scripts`.

## The proofs and tests in detail
This section is for programmers, and uses the words of the one above. The proofs are about calls
that return. Overflow and indexes are checked at run time. The claims and the code share each
format's sizes and the value of each float (src/formats.stet), which are only tested.

### Skipping inputs
These are proved.
- The plain sieve and the three-gap filter lose nothing. For any cubic and tolerance, a list that
  either returns has every step at which the cubic is within that tolerance of a boundary, in order,
  once each. The plain sieve's has no others. Either may instead say that there are too many steps,
  and the job is then cut in two.
- Each step that the vector filter reports is near a boundary, and they're in order, once each. Its
  search for a lane's first fraction finds the last one that's at most the slope.
- When a lane works out a level's height and where its steps are, its error bound covers the
  difference between single and double precision (src/proofs/lane_bound.stet). That assumes that the
  lane's numbers are in their usual ranges, and that the rest of the bound covers the tolerance, the
  cubic term and double precision's own error.
- If a cubic is within its error bound of an answer, and that answer is a near miss or a tie, then
  its step is within the tolerance.
- The planner skips a span as out of range only if both its ends are, in the same way. It skips one
  as flat only if no number between its ends' answers would be listed. It has one filtered only if
  its inputs are evenly spaced, within a run whose ends' answers have one sign and one ulp. It skips
  one as beyond the limit only if it has been told to stop hunting, and both its ends are in range.
  All four rely on each function being increasing, which is taken from mathematics.
- A job is skipped whole only if it's marked to be, or if its own ends show it to be flat.
- The planner has a list of the inputs whose answers may be exact or ties. It marks each of them to
  be evaluated, and never skipped or filtered, even beyond the limit.

These are only tested.
- The vector filter loses nothing. That includes the two assumptions above, the move to the next
  fraction, the last comparison in `misses`, and all the work in double precision.
- Each cubic is within its error bound.
- A job's halves keep the planner's mark.
- The planner's list has every input whose answer is exact or a tie.

### Making the list
These are proved.
- Jobs, their halves and their blocks each begin where the last one ended. They cover just what they
  were cut from, unless a job says that it was cut short. Even then, the parts whose findings a
  search accepts are consecutive, and make up its range.
- Within each part, the cases of each kind are for inputs in that part, in rising order, once each.
- Each input that's to be evaluated, and each step that a block's filter leaves, is looked at. If
  the answer that's found for it should be listed, it's added to the right list. Adding a case, or
  joining two parts' lists, loses none.
- Of the near misses that the search finds, exactly the first N are chosen for the list, or all of
  them if there's no limit. It's recorded that some were left out just when more than N were found.
  Every exact answer and tie that's found is kept.

These are only tested.
- Nothing else is added to the lists.
- Each block's curve is given to a filter, the filter's steps are passed on to be looked at, and
  each part's findings are handed on.
- N is read and passed on, and the hunt stops at the right time.
- The chosen lines, `# More near misses were left out` and the summary are printed rightly.

### Answers
These are proved.
- Given an exact number, its roundings and extra bits are the ones that this page defines, and it's
  out of range just when NOTES.md says so. What's read off a two-word estimate is right for every
  number within that estimate's error.
- Such a number is classed as exact, a tie or a near miss just when it is one, so none with enough
  extra bits is left out. A near miss gets the nearest boundary that counts.
- Most of a long list's near misses are read off the cubic. Given the boundary that the cubic is
  near, such a near miss has the right roundings, kind of boundary and extra bits for every answer
  within the cubic's error bound. It passes the threshold just when that answer does.

These are only tested.
- The series and their error bounds are right, and so is the loop that adds bits until both ends of
  the bound agree.
- The answers that need no series are right. They're the exact ones, a huge input's exponential and
  the logarithm of a number that isn't positive.
- The boundary that the cubic is near, which is found in floats, is the right one.
- Numbers are read and printed exactly.

### Verdicts
These are proved.
- Given the answer that's found for an input, a result is called wrong exactly when it isn't that
  answer rounded in the mode, or what NOTES.md gives for one that's out of range. The RIGHT that
  goes with it is that result.
- A result that passes is less than an ulp from an answer that's in range, and never on the side
  that its mode forbids. Under `nearest` it's within half an ulp. -0 never passes, and `nan` passes
  only for a logarithm of a negative number.
- Of the results that are handed to the verdict, each is counted, and just the wrong ones are kept,
  in order. The verdict's exit code is 0 just when none is wrong and, with a search, the count of
  listed inputs is at least one and the count of missing inputs is zero.
- Each near miss, exact answer and tie that's handed on from the list adds one to the listed count.
  The missing count is zero just when each of them has a result.

These are only tested.
- The answer that's found is the true one, and the list is right, wherever this page says so above.
- The command line and the file are read rightly. The results, the list and the two counts are
  passed to the proved code.
- OFF and HARDNESS are right, and the report is printed rightly.

### How it's tested
- The vector filter is compared with the plain sieve, on curves with a step planted at the edge of
  the tolerance. Each of a lane's frames and moves is also compared with the exact cubic, at its
  stretch's ends, to check its error bounds, its fractions and the ranges that the proof assumes.
  That's done on drawn curves, and on the blocks of real searches.
- The cubic is compared with the long series where its error peaks. That's done for each function at
  one place in each binade of binary32 and binary64 whose answers are in range, and where answers
  are subnormal or about to overflow. The two-word series are compared with the long ones too.
- Whole listings are compared with `--exhaustive`, which uses the long series alone, with an
  independent reference (test/reference.py, which needs Python 3), and with checksums of the plain
  sieve's lists. Published hard cases are found among 2^40 inputs each (test/large.sh).
- Verdicts are compared with the same reference, for each function, format and mode, on a faulty
  routine's results. A million are judged, whole and cut short (test/judging.sh).
- Drawn logs are read back, to check that no result is passed over, with a carriage return put at
  each place in turn.
- Limited lists are compared with the whole ones that the reference has checked, by both methods,
  with limits at and around each list's length. Limited verdicts are compared with the reference.
