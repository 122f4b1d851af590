# hardround

Finds the inputs whose exponential or logarithm is hardest to round, and prints them with their
correct answers, as test cases for a math library. It skips nearly all inputs by Lefèvre's method,
and lists just what checking each one would.

Build it with `stet release -o out/hardround`, and then:

    $ out/hardround exp --from 1 --to 0x1.01p0 --bits 46
    # exp in binary64, from 0x1.0000000000000p+0 to 0x1.0100000000000p+0, any rounding, at least 46 extra bits
    # Near misses: input nearest down up extra_bits boundary
    near 0x1.001e6892695eep+0 0x1.5c19ff7a48046p+1 0x1.5c19ff7a48046p+1 0x1.5c19ff7a48047p+1 46 midpoint
    near 0x1.008eb56314daap+0 0x1.5cb2d4d0a9186p+1 0x1.5cb2d4d0a9185p+1 0x1.5cb2d4d0a9186p+1 46 float
    # Exact answers: input answer
    # Exact ties: input nearest down up
    hardround: inputs 17592186044417, out of range 0, evaluated 188, near misses 2, exact answers 0, exact ties 0

| Argument | Meaning |
|-|-|
| `FUNCTION` | `exp`, `exp2`, `exp10`, `log`, `log2` or `log10` |
| `--from X --to X` | The range, including its ends, in decimal or C's hexadecimal notation |
| `--bits N` | List answers that need at least N extra bits |
| `--format` | `binary16`, `bfloat16`, `binary32` or `binary64` (the default) |
| `--rounding` | Which boundaries count: `nearest` (midpoints between floats), `directed` (the floats themselves) or `any` (the default) |
| `--exhaustive` | Skip nothing. The list is the same, and it takes 2 µs an input on each core |

A near miss has its answer rounded to nearest, down and up. It needs n extra bits if it's at least
2^-n ulp from the boundary, but less than twice that. So a routine whose error is below 2^-n ulp is
sure to be on the right side. Answers that are exactly a float, or exactly a midpoint, have their
own sections. The last line is a summary, on standard error. The exit code is 2 for a bad command
line, and 1 if the list couldn't be written.

Near zero, exp is so close to 1 that every input is a near miss of that float. Use `--rounding
nearest` to leave those out, as in this search of all of binary32:

    $ out/hardround exp --format binary32 --from -1e39 --to 1e39 --bits 28 --rounding nearest

On four cores with AVX-512, that and the first example each take about a hundredth of a second, and
exp's 2^52 binary64 inputs from 1 to 2 take three seconds. With only AVX2, such a search takes twice
as long. Where the function curves more for each input it's slower: exp near 700 covers about a
sixtieth as many inputs a second. A search needs under 3 MB, or up to about 25 MB for a long list,
which comes out at tens of millions of lines a second. Where every answer needs the long series,
as exp's do below about 2^-110, it's one or two million.

## How it works
1. The range is cut into jobs in which inputs and boundaries are evenly spaced (src/planner.stet).
   They run on all cores, and are printed in order (src/search.stet).
2. A job is cut into blocks (src/examiner.stet). Each is approximated by a 128-bit fixed-point
   cubic, with an error bound (src/taylor.stet).
3. The cubic is approximated by a line on each short stretch, and Euclid's steps rule the stretch
   out or leave a few inputs. Three filters do that:
   - Where near misses are rare, 64 blocks are searched side by side in vector lanes. One of
     Euclid's steps gives the next stretch, whose line has a fraction as its slope. That rules out
     over half of the stretches. The rest leave evenly spaced inputs, which are kept only where the
     curve is at their height (src/farey.stet).
   - Otherwise, Euclid's algorithm finds the gaps between the inputs at which a line is near a
     boundary, and the search hops from one to the next (src/gaps.stet).
   - The plain sieve takes the curves and stretches that suit neither (src/sieve.stet,
     src/euclid.stet). It's also what the other two are tested against.
4. Survivors are evaluated by multiword series, with more bits until both ends of the error bound
   round the same way. The block's cubic is tried first, then a series in two words
   (src/short_series.stet), and then series of any length (src/series.stet).

## What's proved
No single proof says that the list is right. These cover its parts, and each says where it stops.
They're about calls that return. Overflow and indexes are checked at run time. The claims and the
code share each format's sizes and the value of each float (src/formats.stet), which are only
tested.

**Skipping inputs**
- The plain sieve and the three-gap filter lose nothing. For any cubic and tolerance, a list that
  either returns has every step at which the cubic is within that tolerance of a boundary, in order,
  once each. The plain sieve's has no others. Either may instead say that there are too many steps,
  and the job is then cut in two.
- **That the vector filter loses nothing is only tested, and it makes most of a large search's
  skips.** Three things about it are proved:
  - Each step that it reports is near a boundary, and they're in order, once each.
  - Its search for a lane's first fraction finds the last one that's at most the slope.
  - When a lane works out a level's height and where its steps are, the lane's error bound covers
    the difference between single and double precision (src/farey/rounding.stet). That takes the
    lane's numbers to be in their usual ranges, and the rest of the bound to cover the tolerance,
    the cubic term and double precision's own error. Those are only tested, and so are the move to
    the next fraction, the last comparison in `misses`, and all the work in double precision.
- If a cubic is within its error bound of an answer, and that answer is a near miss or a tie, then
  its step is within the tolerance. **The error bound itself is only tested.**
- The planner skips a span as out of range only if both its ends are, in the same way. It skips one
  as flat only if no number between its ends' answers would be listed. It has one filtered only if
  its inputs are evenly spaced, within a run whose ends' answers have one sign and one ulp. All
  three rely on each function being increasing, which is taken from mathematics.
- A job, or a part that it's cut into, is skipped whole only if the planner said so, or if its own
  ends show it to be flat in the same way.
- The planner has each input on its list of exact candidates evaluated, and never skipped or
  filtered. That the list has every exact answer and tie is only tested.

**Each input once, in order**
- Jobs, their halves and their blocks each begin where the last one ended. They cover just what they
  were cut from, unless a job says that it was cut short. Even then, the parts whose findings a
  search accepts are consecutive, and make up its range. Handing them on is only tested.
- Within each part, the cases of each kind are for inputs in that part, in rising order, once each.
- Each input that's to be evaluated, and each step that a block's filter leaves, is looked at. If
  the answer that's found for it should be listed, it's added to the right list. Adding a case, or
  joining two parts' lists, loses none. Giving each block's curve to a filter and its steps to that
  code, and printing the lists, are only tested.

**Answers**
- Given an exact number, its roundings and extra bits are the ones that this page defines, and it's
  out of range just when NOTES.md says so. What's read off a two-word estimate is right for every
  number within that estimate's error. **The series and their error bounds are only tested,** and so
  is the loop that adds bits until both ends of the bound agree.
- Such a number is classed as exact, a tie or a near miss just when it is one, so none with enough
  extra bits is left out. A near miss gets the nearest boundary that counts.
- A near miss that's read off the cubic, as most of a long list's are, has the right roundings,
  boundary and extra bits for every answer within the cubic's error bound, and passes the threshold
  just when that answer does. Which boundary the cubic is near is found in floats, and only tested.

## What's only tested
Everything that's named above, and reading and printing numbers.
- The vector filter is compared with the plain sieve, on curves with a step planted at the edge of
  the tolerance. Each of a lane's frames and moves is also compared with the exact cubic, at its
  stretch's ends, to check its error bounds, its fractions and the ranges that the proof assumes.
  That's done on drawn curves, and on the blocks of real searches.
- The cubic is compared with the long series where its error peaks. That's done for each function at
  one place in each binade of binary32 and binary64 whose answers are in range, and where answers
  are subnormal or about to overflow. The two-word series are compared with the long ones too.
- Whole listings are compared with `--exhaustive`, which uses the long series alone, with an
  independent reference (test/reference.py, which needs Python 3), and with checksums of the plain
  sieve's lists. Published hard cases are found among 2^40 inputs each (test/large.sh).
