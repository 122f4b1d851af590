# hardround

Finds the inputs whose exponential or logarithm is hardest to round, and prints them with their
correct answers, as test cases for a math library. It skips nearly all inputs by Lefèvre's method,
and lists just what checking each one would.

Build it with `stet release -o out/hardround`, and then:

    $ out/hardround exp --from 1 --to 0x1.01p0 --bits 46
    # exp in binary64, from 0x1.0000000000000p+0 to 0x1.0100000000000p+0, any rounding, at least 46 extra bits
    # Near misses: input nearest down up extra_bits boundary
    near 0x1.001e6892695eep+0 0x1.5c19ff7a48046p+1 0x1.5c19ff7a48046p+1 0x1.5c19ff7a48047p+1 46 midpoint
    near 0x1.008eb56314daap+0 0x1.5cb2d4d0a9186p+1 0x1.5cb2d4d0a9185p+1 0x1.5cb2d4d0a9186p+1 46 float
    # Exact answers: input answer
    # Exact ties: input nearest down up
    hardround: inputs 17592186044417, out of range 0, evaluated 2865, near misses 2, exact answers 0, exact ties 0

| Argument | Meaning |
|-|-|
| `FUNCTION` | `exp`, `exp2`, `exp10`, `log`, `log2` or `log10` |
| `--from X --to X` | The range, including its ends, in decimal or C's hexadecimal notation |
| `--bits N` | List answers that need at least N extra bits |
| `--format` | `binary16`, `bfloat16`, `binary32` or `binary64` (the default) |
| `--rounding` | Which boundaries count: `nearest` (midpoints between floats), `directed` (the floats themselves) or `any` (the default) |
| `--exhaustive` | Skip nothing. The list is the same, and it takes 2 µs an input on each core |

A near miss has its answer rounded to nearest, down and up. It needs n extra bits if it's at least
2^-n ulp from the boundary, but less than twice that. So a routine whose error is below 2^-n ulp is
sure to be on the right side. Answers that are exactly a float, or exactly a midpoint, have their
own sections. The last line is a summary, on standard error. The exit code is 2 for a bad command
line, and 1 if the list couldn't be written.

Near zero, exp is so close to 1 that every input is a near miss of that float. Use `--rounding
nearest` to leave those out, as in this search of all of binary32:

    $ out/hardround exp --format binary32 --from -1e39 --to 1e39 --bits 28 --rounding nearest

On four cores that takes a quarter of a second, the first example takes one second, and exp's 2^52
binary64 inputs from 1 to 2 take four and a half minutes. Where the function curves more for each
input it's slower: exp near 700 covers about a seventieth as many inputs a second.

## How it works
1. The range is cut into blocks in which inputs and boundaries are evenly spaced (src/search.stet,
   src/examiner.stet).
2. A block is approximated by a 128-bit fixed-point cubic, with an error bound (src/taylor.stet).
3. The cubic is approximated by a 64-bit line on each short stretch (src/sieve.stet).
4. Euclid's algorithm on the line's slope rules the stretch out, or leaves one input. It starts from
   where the last stretch ended, so it usually has nothing to do (src/euclid.stet).
5. Survivors are evaluated by multiword series, with more bits until both ends of the error bound
   round the same way (src/functions.stet, src/series.stet).

## What's proved
- Steps 3 and 4 lose nothing. For any cubic and tolerance, a list that the sieve returns has exactly
  the steps at which the cubic is within that tolerance of a boundary, in order, once each. That
  covers the lines' error bounds, the fixed-point rounding and every skip by Euclid's test. The
  sieve may instead say that there are too many steps, and the block is then cut in two.
- Cutting a range in two loses no input and repeats none.
- An evaluated answer is classed as exact just when it was found to be a float, and one that's
  classed as a near miss has at least the extra bits that were asked for.

These are about calls that return. Overflow and indexes are checked at run time.

## What's only tested
The cubic's error bound against the true function, the skipping of ranges that are flat or out of
range, the queue that keeps the blocks in order, the series and their error bounds, rounding, the
search for exact answers, and reading and printing numbers. The tests compare whole listings with
`--exhaustive` and with an independent reference (test/reference.py, which needs Python 3), and
find published hard cases among 2^40 inputs each (test/large.sh).
