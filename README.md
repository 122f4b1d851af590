# hardround

Finds the inputs whose exponential or logarithm is hardest to round, and prints them with their
correct answers, as test cases for a math library. It skips nearly all inputs by Lefèvre's method,
and lists just what checking each one would. It then judges a routine's results for them.

Build it with `stet release -o out/hardround`, and then:

    $ out/hardround exp --from 1 --to 0x1.01p0 --bits 46
    # exp in binary64, from 0x1.0000000000000p+0 to 0x1.0100000000000p+0, any rounding, at least 46 extra bits
    # Near misses: input nearest down up extra_bits boundary
    near 0x1.001e6892695eep+0 0x1.5c19ff7a48046p+1 0x1.5c19ff7a48046p+1 0x1.5c19ff7a48047p+1 46 midpoint
    near 0x1.008eb56314daap+0 0x1.5cb2d4d0a9186p+1 0x1.5cb2d4d0a9185p+1 0x1.5cb2d4d0a9186p+1 46 float
    # Exact answers: input answer
    # Exact ties: input nearest down up
    hardround: inputs 17592186044417, out of range 0, evaluated 188, near misses 2, exact answers 0, exact ties 0

| Argument | Meaning |
|-|-|
| `FUNCTION` | `exp`, `exp2`, `exp10`, `log`, `log2` or `log10` |
| `--from X --to X` | The range, including its ends, in decimal or C's hexadecimal notation |
| `--bits N` | List answers that need at least N extra bits |
| `--format` | `binary16`, `bfloat16`, `binary32` or `binary64` (the default) |
| `--rounding` | Which boundaries count: `nearest` (midpoints between floats), `directed` (the floats themselves) or `any` (the default) |
| `--limit N` | List only the first N near misses |
| `--exhaustive` | Check each input, until `--limit` cuts the list off. Beyond that it needn't, and finds exact answers and ties as any search does. The list is the same, and it takes 2 µs an input on each core |

A near miss has its answer rounded to nearest, down and up. It needs n extra bits if it's at least
2^-n ulp from the boundary, but less than twice that. So a routine whose error is below 2^-n ulp is
sure to be on the right side. Answers that are exactly a float, or exactly a midpoint, have their
own sections. The last line is a summary, on standard error. The exit code is 2 for a bad command
line, and 1 if the list couldn't be written. Giving any option but `--exhaustive` twice makes a bad
command line, even with the same value.

Near zero, exp is so close to 1 that every input is a near miss of that float. Use `--rounding
nearest` to leave those out, as in this search of all of binary32:

    $ out/hardround exp --format binary32 --from -1e39 --to 1e39 --bits 28 --rounding nearest

That and the first example each take a few hundredths of a second.

## Time and memory
These are for a release on four cores with AVX-512, with the output discarded.

| Command | Time | Memory |
|-|-|-|
| `hardround exp --from 1 --to 2 --bits 50` | 5 to 7 s for its 2^52 inputs, and up to 15 s on a busy machine | 4 MB |
| `hardround exp --from 700 --to 704 --bits 50` | 3 to 4 s for its 2^45 inputs | 4 MB |
| `hardround exp --from 0x1p-34 --to 0x1p-30 --bits 20` | A very long list, at about 60 million lines a second | 65 to 75 MB after 15 s, and 83 MB after five minutes |

A search is slower where the function curves more for each input, as in the second row. With only
AVX2, one like the first takes twice as long. Where every answer needs the long series, as exp's do
below about 2^-110, a list comes out at one or two million lines a second.

For a long list, allow 100 MB on four cores. The third row took the most of two dozen that were
tried. Its memory levels off with time, but grows with the number of cores: it took 9 MB on one, and
38 MB on two.

## A limit on a long list
A low `--bits` can give trillions of near misses. `--limit N` prints the first N, and adds a line if
there were more:

    $ out/hardround exp --from 1 --to 2 --bits 12 --limit 2
    # exp in binary64, from 0x1.0000000000000p+0 to 0x1.0000000000000p+1, any rounding, at least 12 extra bits
    # Near misses: input nearest down up extra_bits boundary
    near 0x1.000000000007bp+0 0x1.5bf0a8b145810p+1 0x1.5bf0a8b145810p+1 0x1.5bf0a8b145811p+1 13 midpoint
    near 0x1.000000000024cp+0 0x1.5bf0a8b145a89p+1 0x1.5bf0a8b145a88p+1 0x1.5bf0a8b145a89p+1 12 midpoint
    # More near misses were left out
    # Exact answers: input answer
    # Exact ties: input nearest down up
    hardround: inputs 4503599627370497, out of range 0, evaluated 4089, near misses 2, exact answers 0, exact ties 0

The hunt ends at the first near miss that's left out, even with `--exhaustive`, so this takes a few
milliseconds. The exact answers, the ties, `inputs` and `out of range` are still those of the whole
range. `near misses` counts those that were printed, and the exit code is 0 either way.

A search goes on until it knows whether there were more. So if there are no more, it takes as long
as it would with no limit.

## From search to verdict
This tests a C library's `expf`. First search, and keep the list's inputs:

    $ search="--format binary32 --from -1e39 --to 1e39 --bits 28 --rounding nearest"
    $ out/hardround exp $search | awk '!/^#/ { print $2 }' > inputs.txt

Then run the routine on each, and log the input and its result:

    $ cat run.c
    #include <math.h>
    #include <stdio.h>
    int main(void) {
      float x;
      while (scanf("%a", &x) == 1) printf("%a %a\n", x, expf(x));
    }
    $ cc run.c -o run -lm && ./run < inputs.txt > results.txt

Judge the log, with the same search, so that one that was cut short can't pass:

    $ out/hardround exp --judge results.txt $search
    wrong -0x1.d2259ap+3 0x1.fa6634p-22 0x1.fa6636p-22 1 29
    wrong -0x1.c1c4b8p-10 0x1.ff1f50p-1 0x1.ff1f4ep-1 1 28
    hardround: results 7, wrong 2, missing 0, listed 7
    $ head -n 5 results.txt | out/hardround exp --judge - $search
    wrong -0x1.d2259ap+3 0x1.fa6634p-22 0x1.fa6636p-22 1 29
    wrong -0x1.c1c4b8p-10 0x1.ff1f50p-1 0x1.ff1f4ep-1 1 28
    missing 0x1.fdff02p-17
    missing 0x0p+0
    hardround: results 5, wrong 2, missing 2, listed 7

| Argument | Meaning |
|-|-|
| `--judge FILE` | The one file of results, or `-` for standard input |
| `--mode` | How the routine should round: `nearest` (the default, with ties to even), `down`, `up` or `zero` |
| `--from X --to X --bits N` | Also run this search, with any `--rounding`, `--limit` and `--exhaustive`. Give all three or none |

Each line has an input and its result, separated by spaces or tabs. Blank lines are ignored, and so
are those whose first nonblank character is `#`. Numbers are written as for `--from`, and have to be
exactly floats of the format, so log them with `%a`. A result may also be `inf` or `nan`, in any
case and with a sign. Inputs needn't be hard, sorted or distinct.

Lines end with a newline, or a carriage return and a newline. Any other carriage return makes a bad
line, even in a comment or at the file's end. Only newlines count in numbering the lines.

The right result is the true answer rounded in that mode. NOTES.md gives it for inputs that are out
of range, and -0 is never right. Each wrong result gets a line, in the file's order:

    wrong INPUT RESULT RIGHT OFF HARDNESS

OFF counts the steps from float to float between RESULT and RIGHT, or is `-` if either is `nan`.
Each infinity is one step beyond the last float, and the two zeros are in one place. HARDNESS is
`exact`, `tie`, `out-of-range` or the extra bits, as a search gives them with `--rounding nearest`
for that mode, and `directed` for the others. With a search, `missing INPUT` follows for each input
that it lists and the file lacks, in the list's order. A near miss that `--limit` left out is never
missing, though a result for it is still judged.

The summary is on standard error. With a search it ends with `listed`, the number of inputs on the
list, whether or not they have results: the near misses within any `--limit`, the exact answers and
the ties. Check it, since a mistyped range or `--bits` can list too few. If it's 0, the log fails,
and the line before says `hardround: the search lists no input`.

| Exit code | Meaning |
|-|-|
| 0 | Every result is right. With a search, it lists at least one input, and each has a result |
| 3 | A result is wrong or missing, or the search lists no input |
| 2 | The command line is bad, or the file is unreadable, has no results or has a bad line. Nothing goes to standard output |
| 1 | The report couldn't be written |

`--help` prints the help and exits with 0, even beside `--judge`. That isn't a verdict, and it has no
summary.

On four cores, a million binary64 results take about 0.2 s, or 0.7 s in decimal. Each wrong result
takes about 50 bytes until the file ends, and with a search each distinct input takes about 30.

## How it works
1. The range is cut into jobs in which inputs and boundaries are evenly spaced (src/planner.stet).
   They run on all cores, and are printed in order (src/search.stet). Beyond a limit
   (src/quota.stet), the rest is planned again, with just the inputs whose answers may be exact or
   ties left to evaluate.
2. A job is cut into blocks (src/examiner.stet). Each is approximated by a 128-bit fixed-point
   cubic, with an error bound (src/taylor.stet).
3. The cubic is approximated by a line on each short stretch, and Euclid's steps rule the stretch
   out or leave a few inputs. Three filters do that:
   - Where near misses are rare, 64 blocks are searched side by side in vector lanes. One of
     Euclid's steps gives the next stretch, whose line has a fraction as its slope. That rules out
     over half of the stretches. The rest leave evenly spaced inputs, which are kept only where the
     curve is at their height (src/farey.stet).
   - Otherwise, Euclid's algorithm finds the gaps between the inputs at which a line is near a
     boundary, and the search hops from one to the next (src/gaps.stet).
   - The plain sieve takes the curves and stretches that suit neither (src/sieve.stet,
     src/euclid.stet). It's also what the other two are tested against.
4. Survivors are evaluated by multiword series, with more bits until both ends of the error bound
   round the same way. The block's cubic is tried first, then a series in two words
   (src/short_series.stet), and then series of any length (src/series.stet).

Results are read a megabyte at a time (src/results.stet), and judged by those same series, on all
cores (src/judge.stet, src/verdict.stet). A search then looks up its inputs among them
(src/missing.stet).

## What's proved
No single proof says that the list is right. These cover its parts, and each says where it stops.
They're about calls that return. Overflow and indexes are checked at run time. The claims and the
code share each format's sizes and the value of each float (src/formats.stet), which are only
tested.

**Skipping inputs**
- The plain sieve and the three-gap filter lose nothing. For any cubic and tolerance, a list that
  either returns has every step at which the cubic is within that tolerance of a boundary, in order,
  once each. The plain sieve's has no others. Either may instead say that there are too many steps,
  and the job is then cut in two.
- **That the vector filter loses nothing is only tested, and it makes most of a large search's
  skips.** Three things about it are proved:
  - Each step that it reports is near a boundary, and they're in order, once each.
  - Its search for a lane's first fraction finds the last one that's at most the slope.
  - When a lane works out a level's height and where its steps are, the lane's error bound covers
    the difference between single and double precision (src/proofs/lane_bound.stet). That takes the
    lane's numbers to be in their usual ranges, and the rest of the bound to cover the tolerance,
    the cubic term and double precision's own error. Those are only tested, and so are the move to
    the next fraction, the last comparison in `misses`, and all the work in double precision.
- If a cubic is within its error bound of an answer, and that answer is a near miss or a tie, then
  its step is within the tolerance. **The error bound itself is only tested.**
- The planner skips a span as out of range only if both its ends are, in the same way. It skips one
  as flat only if no number between its ends' answers would be listed. It has one filtered only if
  its inputs are evenly spaced, within a run whose ends' answers have one sign and one ulp. It skips
  one as beyond the limit only if it has been told to stop hunting, and both its ends are in range.
  All four rely on each function being increasing, which is taken from mathematics.
- A job is skipped whole only if it's marked to be, or if its own ends show it to be flat in the
  same way. That a job's halves keep the planner's mark is only tested.
- The planner has a list of the inputs whose answers may be exact or ties. It marks each of them to
  be evaluated, and never skipped or filtered, even beyond the limit. That the list is complete is
  only tested.

**Each input once, in order**
- Jobs, their halves and their blocks each begin where the last one ended. They cover just what they
  were cut from, unless a job says that it was cut short. Even then, the parts whose findings a
  search accepts are consecutive, and make up its range. Handing them on is only tested.
- Within each part, the cases of each kind are for inputs in that part, in rising order, once each.
- Each input that's to be evaluated, and each step that a block's filter leaves, is looked at. If
  the answer that's found for it should be listed, it's added to the right list. Adding a case, or
  joining two parts' lists, loses none. **That nothing else is added is only tested.** So are giving
  each block's curve to a filter and its steps to that code, and printing the lists.

**The limit**
- Of the near misses that the search finds, exactly the first N are chosen for the list, or all of
  them if there's no limit. It's recorded that some were left out just when more than N were found.
  Every exact answer and tie that's found is kept.
- The rest is only tested: reading N and passing it on, stopping the hunt at the right time, and
  printing the chosen lines, `# More near misses were left out` and the summary.

**Answers**
- Given an exact number, its roundings and extra bits are the ones that this page defines, and it's
  out of range just when NOTES.md says so. What's read off a two-word estimate is right for every
  number within that estimate's error. **The series and their error bounds are only tested.** So are
  the loop that adds bits until both ends of the bound agree, and the answers that need no series:
  exact ones, a huge input's exponential and the logarithm of a number that isn't positive.
- Such a number is classed as exact, a tie or a near miss just when it is one, so none with enough
  extra bits is left out. A near miss gets the nearest boundary that counts.
- A near miss that's read off the cubic, as most of a long list's are, has the right roundings,
  boundary and extra bits for every answer within the cubic's error bound, and passes the threshold
  just when that answer does. Which boundary the cubic is near is found in floats, and only tested.

**Judging**
- Given the answer that's found for an input, a result is called wrong exactly when it isn't that
  answer rounded in the mode, or what NOTES.md gives for one that's out of range. The RIGHT that
  goes with it is that result. **That the answer is the true one is only tested, as above.**
- A result that passes is less than an ulp from an answer that's in range, and never on the side
  that its mode forbids. Under `nearest` it's within half an ulp. -0 never passes, and `nan` passes
  only for a logarithm of a negative number.
- Of the results that are handed to the verdict, each is counted, and just the wrong ones are kept,
  in order. The verdict's exit code is 0 just when none is wrong and, with a search, the count of
  listed inputs is at least one and the count of missing inputs is zero.
- With no `--limit`, each near miss, exact answer and tie that the search finds adds one to the
  listed count, and the missing count is zero just when each has a result. With one, that's still
  proved of exact answers and ties. **That just the first N near misses are counted and need results
  is only tested.**
- Reading the command line and the file, passing the results, the search's findings and the two
  counts to that code, OFF, HARDNESS and printing the report are only tested. So is the list itself,
  wherever this page says so.

## What's only tested
Everything that's named above, and reading and printing numbers.
- The vector filter is compared with the plain sieve, on curves with a step planted at the edge of
  the tolerance. Each of a lane's frames and moves is also compared with the exact cubic, at its
  stretch's ends, to check its error bounds, its fractions and the ranges that the proof assumes.
  That's done on drawn curves, and on the blocks of real searches.
- The cubic is compared with the long series where its error peaks. That's done for each function at
  one place in each binade of binary32 and binary64 whose answers are in range, and where answers
  are subnormal or about to overflow. The two-word series are compared with the long ones too.
- Whole listings are compared with `--exhaustive`, which uses the long series alone, with an
  independent reference (test/reference.py, which needs Python 3), and with checksums of the plain
  sieve's lists. Published hard cases are found among 2^40 inputs each (test/large.sh).
- Verdicts are compared with the same reference, for each function, format and mode, on a faulty
  routine's results. A million are judged, whole and cut short (test/judging.sh).
- Drawn logs are read back, to check that no result is passed over, with a carriage return put at
  each place in turn.
- Limited lists are compared with the whole ones that the reference has checked, by both methods,
  with limits at and around each list's length. Limited verdicts are compared with the reference.
