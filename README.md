# hardround

Finds the inputs whose exponential or logarithm is hardest to round, and prints them with their
correct answers, as test cases for a math library. It skips nearly all inputs by Lefèvre's method,
and lists just what checking each one would.

Build it with `stet release -o out/hardround`, and then:

    $ out/hardround exp --from 1 --to 0x1.01p0 --bits 46
    # exp in binary64, from 0x1.0000000000000p+0 to 0x1.0100000000000p+0, any rounding, at least 46 extra bits
    # Near misses: input nearest down up extra_bits boundary
    near 0x1.001e6892695eep+0 0x1.5c19ff7a48046p+1 0x1.5c19ff7a48046p+1 0x1.5c19ff7a48047p+1 46 midpoint
    near 0x1.008eb56314daap+0 0x1.5cb2d4d0a9186p+1 0x1.5cb2d4d0a9185p+1 0x1.5cb2d4d0a9186p+1 46 float
    # Exact answers: input answer
    # Exact ties: input nearest down up
    hardround: inputs 17592186044417, out of range 0, evaluated 188, near misses 2, exact answers 0, exact ties 0

| Argument | Meaning |
|-|-|
| `FUNCTION` | `exp`, `exp2`, `exp10`, `log`, `log2` or `log10` |
| `--from X --to X` | The range, including its ends, in decimal or C's hexadecimal notation |
| `--bits N` | List answers that need at least N extra bits |
| `--format` | `binary16`, `bfloat16`, `binary32` or `binary64` (the default) |
| `--rounding` | Which boundaries count: `nearest` (midpoints between floats), `directed` (the floats themselves) or `any` (the default) |
| `--exhaustive` | Skip nothing. The list is the same, and it takes 2 µs an input on each core |

A near miss has its answer rounded to nearest, down and up. It needs n extra bits if it's at least
2^-n ulp from the boundary, but less than twice that. So a routine whose error is below 2^-n ulp is
sure to be on the right side. Answers that are exactly a float, or exactly a midpoint, have their
own sections. The last line is a summary, on standard error. The exit code is 2 for a bad command
line, and 1 if the list couldn't be written.

Near zero, exp is so close to 1 that every input is a near miss of that float. Use `--rounding
nearest` to leave those out, as in this search of all of binary32:

    $ out/hardround exp --format binary32 --from -1e39 --to 1e39 --bits 28 --rounding nearest

On four cores with AVX-512, that and the first example each take about a hundredth of a second, and
exp's 2^52 binary64 inputs from 1 to 2 take three seconds. With only AVX2, such a search takes twice
as long. Where the function curves more for each input it's slower: exp near 700 covers about a
sixtieth as many inputs a second. A search needs under 3 MB, or up to about 25 MB for a long list,
which comes out at tens of millions of lines a second.

## How it works
1. The range is cut into jobs in which inputs and boundaries are evenly spaced (src/planner.stet).
   They run on all cores, and are printed in order (src/search.stet).
2. A job is cut into blocks (src/examiner.stet). Each is approximated by a 128-bit fixed-point
   cubic, with an error bound (src/taylor.stet).
3. The cubic is approximated by a line on each short stretch, and Euclid's steps rule the stretch
   out or leave a few inputs. Three filters do that:
   - Where near misses are rare, 64 blocks are searched side by side in vector lanes. One of
     Euclid's steps gives the next stretch, whose line has a fraction as its slope. That rules out
     over half of the stretches. The rest leave evenly spaced inputs, which are kept only where the
     curve is at their height (src/farey.stet).
   - Otherwise, Euclid's algorithm finds the gaps between the inputs at which a line is near a
     boundary, and the search hops from one to the next (src/gaps.stet).
   - The plain sieve takes the curves and stretches that suit neither (src/sieve.stet,
     src/euclid.stet). It's also what the other two are tested against.
4. Survivors are evaluated by multiword series, with more bits until both ends of the error bound
   round the same way. The block's cubic is tried first, then a series in two words
   (src/short_series.stet), and then series of any length (src/series.stet).

## What's proved
- The plain sieve loses nothing. For any cubic and tolerance, a list that it returns has exactly the
  steps at which the cubic is within that tolerance of a boundary, in order, once each. That covers
  its lines' error bounds, the fixed-point rounding and every skip by Euclid's test. It may instead
  say that there are too many steps, and the job is then cut in two. **Most inputs are skipped by
  the two faster filters, which are only tested.**
- Each job begins where the last one ended, and the planner stops just at the range's end. Cutting
  a job in two loses no input and repeats none. Resuming after a job that was cut short, and cutting
  a job into blocks, are only tested.
- An answer from step 4's last two series is classed as exact just when it was found to be a float,
  and one that's classed as a near miss has at least the extra bits that were asked for. Answers
  that are read off the cubic, as most of a long list's are, are only tested.

These are about calls that return. Overflow and indexes are checked at run time.

## What's only tested
The two faster filters and their bounds on rounding, the cubic's error bound against the true
function, the skipping of ranges that are flat or out of range, keeping the jobs in order, the
series and their error bounds, rounding, the search for exact answers, and reading and printing
numbers. The tests compare the faster filters with the plain sieve, on curves with a step planted at
the edge of the tolerance, and the two-word series with the long ones. They compare whole listings
with `--exhaustive`, which uses the long series alone, with an independent reference
(test/reference.py, which needs Python 3), and with checksums of the plain sieve's lists. They also
find published hard cases among 2^40 inputs each (test/large.sh).
