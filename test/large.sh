#!/bin/sh
# Runs the built program on ranges that are too large for the other tests.
set -e

# finds FUNCTION FROM TO "INPUT NEAREST" "EXTRA_BITS BOUNDARY"
finds() {
  "$PROGRAM" "$1" --from "$2" --to "$3" --bits 55 > found
  grep -x "near $4 [^ ]* [^ ]* $5" found
}

# These are Lefèvre and Muller's hard cases, with answers from mpmath. Each is among 2^40 inputs.
finds exp 0x1.83dp+2 0x1.83ep+2 "0x1.83d4bcdebb3f4p+2 0x1.ac50b409c8aeep+8" "59 float"
finds exp 0x1.9e9p-31 0x1.9eap-31 "0x1.9e9cbbfd6080bp-31 0x1.000000033d398p+0" "59 midpoint"
finds exp -0x1.ed4p-27 -0x1.ed3p-27 "-0x1.ed318efb627eap-27 0x1.ffffff84b39c5p-1" "61 float"
finds exp2 0x1.e45p-10 0x1.e46p-10 "0x1.e4596526bf94dp-10 0x1.0053fc2ec2b53p+0" "61 midpoint"
finds exp10 -0x1.142p-1 -0x1.141p-1 "-0x1.1416c72a588a6p-1 0x1.27d838f22d0a0p-2" "67 float"
finds log 0x1.947p-384 0x1.948p-384 "0x1.9476e304cd7c7p-384 -0x1.09b60caf47b36p+8" "62 midpoint"
finds log2 0x1.1bap+2 0x1.1bbp+2 "0x1.1ba39ff28e3eap+2 0x1.12eecf76d63cdp+1" "55 float"
finds log10 0x1.e12p+429 0x1.e13p+429 "0x1.e12d66744ff81p+429 0x1.02d4f53729e45p+7" "70 midpoint"

same_as_exhaustive() {
  "$PROGRAM" "$@" > filtered
  "$PROGRAM" "$@" --exhaustive > exhaustive
  grep -q '^near' filtered
  cmp filtered exhaustive
}

# Each of these has about two million inputs.
same_as_exhaustive exp --from 1 --to 0x1.00000002p+0 --bits 18
same_as_exhaustive log --from 0x1.fffffffep-1 --to 0x1.00000001p+0 --bits 18 --rounding nearest
same_as_exhaustive exp10 --format binary32 --from -1.125 --to -0.9375 --bits 17 --rounding directed
same_as_exhaustive log2 --format binary32 --from 0 --to 0x1p-128 --bits 17

# All of binary32 has 277 powers of two.
"$PROGRAM" log2 --format binary32 --from -1e39 --to 1e39 --bits 30 --rounding nearest > found
test "$(grep -c '^exact' found)" = 277

# Every tiny input of exp is a near miss, so this list is endless. It has to start at once, and stop
# when its reader does.
"$PROGRAM" exp --from 0x1p-100 --to 1 --bits 30 | head -n 100000 > found
test "$(grep -c '^near' found)" = 99998

# Exp is flat between its 27,000 crossings of a midpoint here. This takes under a second, like the
# same search without the tiny inputs in the middle, whose answers are slow to work out.
timeout 20 "$PROGRAM" exp --from -2e-12 --to 2e-12 --bits 60 --rounding nearest > found
test "$(grep -v '^#' found)" = "exact 0x0p+0 0x1.0000000000000p+0"

# These checksums are of the lists that the proved sieve made by itself, before there were faster
# filters.
same_as_sieve() {
  checksum=$1
  shift
  test "$("$PROGRAM" "$@" | cksum | cut -d ' ' -f 1)" = "$checksum"
}

all_of_binary32="--format binary32 --from -1e39 --to 1e39 --bits 20 --rounding nearest"
same_as_sieve 173429412 exp --from 1 --to 0x1.04p0 --bits 44
same_as_sieve 774592876 log --from 1.5 --to 0x1.84p0 --bits 44
same_as_sieve 572324361 exp --from 700 --to 700.125 --bits 44
same_as_sieve 229791912 log --from 0x1.fffp-1 --to 0x1.001p0 --bits 44
same_as_sieve 3488551989 exp2 --from 0.5 --to 0x1.0008p-1 --bits 20
same_as_sieve 1356978790 exp $all_of_binary32
same_as_sieve 1635049529 exp2 $all_of_binary32
same_as_sieve 3571954766 exp10 $all_of_binary32
same_as_sieve 3031965626 log $all_of_binary32
same_as_sieve 864369070 log2 $all_of_binary32
same_as_sieve 1446662150 log10 $all_of_binary32
same_as_sieve 1385381918 exp --from 0x1p-30 --to 0x1.000002p-30 --bits 12
same_as_sieve 3398405133 exp --from 0x1p-4 --to 0x1.1p-4 --bits 44
same_as_sieve 3972537868 exp10 --from 2 --to 0x1.001p1 --bits 27
same_as_sieve 875962180 log10 --from 0 --to 0x1p-1038 --bits 30

# limited LIMIT OUT_OF_RANGE EXACT_ANSWERS TIES ARGUMENT...
limited() {
  limit=$1 counts="out of range $2, .*, near misses $1, exact answers $3, exact ties $4"
  shift 4
  "$PROGRAM" "$@" 2> /dev/null | head -n $((limit + 2)) > expected
  echo '# More near misses were left out' >> expected
  timeout 10 "$PROGRAM" "$@" --limit "$limit" > found 2> message
  head -n $((limit + 3)) found | cmp - expected
  grep -q "$counts\$" message
}

# These lists have trillions of near misses, and with a limit each ends in well under a second.
limited 1000 0 0 0 exp --from 1 --to 2 --bits 12
limited 1000 0 0 0 exp --from 1 --to 2 --bits 12 --exhaustive
limited 1000000 0 0 0 exp --from 1 --to 2 --bits 12
limited 1000 0 1 0 exp --from -1 --to 1 --bits 12

# Here the limit is passed among jobs that are cut short.
limited 20000 0 0 0 exp --from 0x1.7fffffep-30 --to 1 --bits 17

# The floats from 2^10 up overflow exp2, and those up to zero have no logarithm.
limited 1000 $((1014 << 52)) 2024 0 exp2 --from -1000 --to 1e999 --bits 12
limited 1000 $((2047 << 52)) 2098 0 log2 --from -1e999 --to 1e999 --bits 12
limited 1000 0 23 1 exp10 --from -300 --to 300 --bits 12 --rounding nearest

# A reader that stops early gets the same exit code as a full disk.
{ "$PROGRAM" exp --from 1 --to 2 --bits 10 2> message || echo $? > code; } | head -n 9 > found
test "$(cat code)" = 1
grep -q 'the list is incomplete' message
