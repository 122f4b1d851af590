#!/usr/bin/env python3
"""Compares whole listings and verdicts with a reference that shares nothing with the program.

The reference takes each input in turn, gets 120 digits of its answer from Python's decimal module,
and rounds them with exact fractions.
"""
import functools
import math
import os
import random
import re
import struct
import subprocess
from decimal import Decimal, getcontext
from fractions import Fraction

getcontext().prec = 120
LN_2 = Decimal(2).ln()
LN_10 = Decimal(10).ln()
TWO = Fraction(2)

# The precision and the largest exponent.
FORMATS = {"binary16": (11, 15), "bfloat16": (8, 127), "binary32": (24, 127), "binary64": (53, 1023)}


def decode(format, ordinal):
    code, size = {"binary16": ("e", 2), "binary64": ("d", 8)}.get(format, ("f", 4))
    bits = abs(ordinal) << (16 if format == "bfloat16" else 0)
    value = struct.unpack("<" + code, bits.to_bytes(size, "little"))[0]
    return -value if ordinal < 0 else value


@functools.cache
def true_answer(function, x):
    """Returns None where the answer is undefined or is far out of range."""
    if function.startswith("log"):
        if x <= 0:
            return None
        if function == "log2" and math.frexp(x)[0] == 0.5:
            return Fraction(math.frexp(x)[1] - 1)
        if function == "log10":
            return Fraction(Decimal(x).log10())
        return Fraction(Decimal(x).ln() / (LN_2 if function == "log2" else 1))
    if abs(x) > 5000:
        return None
    if function != "exp" and x.is_integer():
        return Fraction(int(function[3:])) ** int(x)
    return Fraction((Decimal(x) * {"exp": 1, "exp2": LN_2, "exp10": LN_10}[function]).exp())


def floor_log2(x):
    guess = x.numerator.bit_length() - x.denominator.bit_length()
    return guess if TWO**guess <= x else guess - 1


def expected_row(function, format, rounding, min_bits, x):
    precision, max_exponent = FORMATS[format]
    smallest, overflow = TWO ** (2 - max_exponent - precision), TWO ** (max_exponent + 1)
    y = true_answer(function, x)
    if y == 0:
        return ["exact", x, 0.0]
    if y is None or not smallest / 4 <= abs(y) < overflow:
        return None

    ulp = max(TWO ** (floor_log2(abs(y)) + 1 - precision), smallest)
    ulps = y / ulp
    roundings = [
        math.inf if n * ulp == overflow else float(n * ulp)
        for n in (round(ulps), math.floor(ulps), math.ceil(ulps))
    ]
    distances = {"float": abs(ulps - round(ulps)), "midpoint": abs(ulps % 1 - Fraction(1, 2))}
    if distances["float"] == 0:
        return ["exact", x, float(y)]

    # An answer that's just a quarter of the way up counts as nearer to the midpoint.
    nearer = min(["midpoint", "float"], key=distances.get)
    boundary = {"nearest": "midpoint", "directed": "float", "any": nearer}[rounding]
    if distances[boundary] == 0:
        return ["tie", x, *roundings]
    extra_bits = -floor_log2(distances[boundary])
    return ["near", x, *roundings, str(extra_bits), boundary] if extra_bits >= min_bits else None


def check(function, format, rounding, min_bits, first, last):
    command = [os.environ["PROGRAM"], function, "--format", format, "--rounding", rounding]
    command += ["--bits", str(min_bits)]
    command += ["--from", decode(format, first).hex(), "--to", decode(format, last).hex()]
    ran = subprocess.run(command, check=True, capture_output=True, text=True)
    found = [
        [float.fromhex(word) if "0x" in word or word == "inf" else word for word in line.split()]
        for line in ran.stdout.splitlines()
        if not line.startswith("#")
    ]

    inputs = (decode(format, ordinal) for ordinal in range(first, last + 1))
    rows = [expected_row(function, format, rounding, min_bits, x) for x in inputs]
    expected = [row for kind in ("near", "exact", "tie") for row in rows if row and row[0] == kind]
    assert expected, f"nothing to compare: {command}"
    for found_row, row in zip(found + [None], expected + [None]):
        assert found_row == row, f"{command}: found {found_row}, expected {row}"
    check_limits(command, ran)


def check_limits(command, whole):
    """A limited list is the whole one, which has been checked, less its later near misses."""
    lines = whole.stdout.splitlines()
    count = sum(line.startswith("near") for line in lines)
    for limit in {n for n in (1, count // 2, count - 1, count, count + 1) if n >= 1}:
        marker = ["# More near misses were left out"] if limit < count else []
        expected = lines[: 2 + min(limit, count)] + marker + lines[2 + count :]
        summary = whole.stderr.replace(f"near misses {count},", f"near misses {min(limit, count)},")
        for method in ([], ["--exhaustive"]):
            limited = command + ["--limit", str(limit)] + method
            ran = subprocess.run(limited, check=True, capture_output=True, text=True)
            assert ran.stdout.splitlines() == expected, limited
            assert without_work(ran.stderr) == without_work(summary), limited


def without_work(summary):
    return re.sub(r"evaluated \d+", "evaluated", summary)


def check_around(function, rounding, min_bits, x, formats=("binary32", "binary64"), radius=1500):
    for format in formats:
        float_code, int_code = {"binary32": ("<f", "<i"), "binary64": ("<d", "<q")}[format]
        magnitude = struct.unpack(int_code, struct.pack(float_code, abs(x)))[0]
        center = -magnitude if x < 0 else magnitude
        check(function, format, rounding, min_bits, center - radius, center + radius)


def encode(format, x):
    code = {"binary16": "e", "binary64": "d"}.get(format, "f")
    bits = int.from_bytes(struct.pack("<" + code, abs(x)), "little")
    return (bits >> (16 if format == "bfloat16" else 0)) * (-1 if x < 0 else 1)


def right_result(function, format, mode, x):
    if function.startswith("log") and x <= 0:
        return -math.inf if x == 0 else math.nan
    precision, max_exponent = FORMATS[format]
    y = true_answer(function, x)
    if y is None:
        y = TWO ** (5000 if x > 0 else -5000)
    if y == 0:
        return 0.0

    ulp = TWO ** (max(floor_log2(abs(y)), 1 - max_exponent) + 1 - precision)
    to_whole = {"nearest": round, "down": math.floor, "up": math.ceil, "zero": math.trunc}[mode]
    rounded = to_whole(y / ulp) * ulp
    if rounded < TWO ** (max_exponent + 1):
        return float(rounded)
    return math.inf if mode in ("nearest", "up") else decode(format, encode(format, math.inf) - 1)


def expected_mistake(function, format, mode, x, result, right):
    # Unlike the floats themselves, their spellings tell the zeros apart, and a nan equals itself.
    if result.hex() == right.hex():
        return None
    has_nan = math.isnan(result) or math.isnan(right)
    off = "-" if has_nan else str(abs(encode(format, result) - encode(format, right)))
    row = expected_row(function, format, "nearest" if mode == "nearest" else "directed", 1, x)
    hardness = "out-of-range" if row is None else row[5] if row[0] == "near" else row[0]
    return ["wrong", (x + 0.0).hex(), result.hex(), right.hex(), off, hardness]


def check_verdict(function, format, mode, rng, limit=None):
    """Judges a faulty routine on part of a search's range, and on inputs from all over."""
    infinity = encode(format, math.inf)
    first = encode(format, rng.choice([-25.0, 1.0, 4.0, 23.0])) - 40
    searched = [decode(format, ordinal) for ordinal in range(first, first + 80)]
    inputs = rng.sample(searched, 60) + [0.0, -0.0, 1.0] + rng.choices(searched, k=5)
    anywhere = (decode(format, rng.randrange(1 - infinity, infinity)) for _ in range(60))
    inputs += [x for x in anywhere if function.startswith("log") or abs(x) > 1e-45]

    # These are where an exponential overflows, rounds to zero and vanishes.
    precision, max_exponent = FORMATS[format]
    log2_of_base = {"exp": math.log2(math.e), "exp10": math.log2(10)}.get(function, 1)
    for exponent in [max_exponent + 1, 1 - max_exponent - precision, -max_exponent - precision]:
        center = encode(format, exponent / log2_of_base)
        inputs += [decode(format, center + step) for step in range(-3, 4)]

    rng.shuffle(inputs)
    lines, expected = [], []
    for x in inputs:
        right = right_result(function, format, mode, x)
        ordinal = 0 if math.isnan(right) else encode(format, right)
        nearby = [decode(format, n) for n in (ordinal - 1, ordinal + 1) if abs(n) <= infinity]
        wild = rng.choice([-right, -0.0, math.nan, -math.inf])
        result = rng.choice([right, right, *nearby, wild])
        in_decimal = rng.random() < 0.5 and math.isfinite(result)
        lines.append(" ".join(str(Decimal(n)) if in_decimal else n.hex() for n in (x, result)))
        expected += filter(None, [expected_mistake(function, format, mode, x, result, right)])

    wrong, listed_count = len(expected), 0
    rounding = rng.choice(["any", "nearest", "directed"])
    rows = [expected_row(function, format, rounding, 3, x) for x in searched]
    for kind in ("near", "exact", "tie"):
        listed = [row[1] for row in rows if row and row[0] == kind]
        listed = listed[:limit] if kind == "near" else listed
        listed_count += len(listed)
        expected += [["missing", x.hex()] for x in listed if x not in inputs]

    command = [os.environ["PROGRAM"], function, "--judge", "-", "--format", format, "--mode", mode]
    command += ["--from", searched[0].hex(), "--to", searched[-1].hex()]
    command += ["--bits", "3", "--rounding", rounding] + (["--limit", str(limit)] if limit else [])
    ran = subprocess.run(command, input="\n".join(lines), capture_output=True, text=True)
    found = [
        [float.fromhex(word).hex() if "0x" in word else word for word in line.split()]
        for line in ran.stdout.splitlines()
    ]
    for found_row, row in zip(found + [None], expected + [None]):
        assert found_row == row, f"{command}: found {found_row}, expected {row}"
    summary = f"hardround: results {len(inputs)}, wrong {wrong}, missing {len(expected) - wrong}"
    summary += f", listed {listed_count}\n"
    if listed_count == 0:
        summary = "hardround: the search lists no input\n" + summary
    assert (ran.returncode, ran.stderr) == (3, summary), f"{command}: {ran.stderr}"


check("exp2", "binary16", "any", 1, -0x7BFF, 0x7BFF)
check("exp10", "binary16", "nearest", 9, -0x7BFF, 0x7BFF)
check("log", "binary16", "directed", 9, -5, 0x7BFF)
check("exp", "bfloat16", "any", 7, -0x7F7F, 0x7F7F)
check("log2", "bfloat16", "nearest", 7, -5, 0x7F7F)
for function in ["exp", "exp2", "exp10", "log", "log2", "log10"]:
    check_around(function, "any", 9, 1.0)
    check_around(function, "nearest", 5, 23.0)
    check_around(function, "directed", 9, 0.0137)
check_around("exp10", "any", 9, -37.9)
check_around("log10", "any", 9, 1e10)

# Where binary64 answers overflow, become subnormal, have few bits and vanish.
for function, log2_of_base in [("exp", math.log2(math.e)), ("exp2", 1), ("exp10", math.log2(10))]:
    for exponent, min_bits in [(1024, 2), (1023.7, 5), (-1022, 2), (-1030.5, 5), (-1076, 2)]:
        check_around(function, "any", min_bits, exponent / log2_of_base, ["binary64"], 400)

# Tiny and huge inputs.
for function in ["log", "log2", "log10"]:
    for x in [1e-318, 2.0**-1022, 1e-150, 1.7e308]:
        check_around(function, "any", 3, x, ["binary64"], 200)
check_around("exp", "nearest", 50, 1.5 * 2.0**-52, ["binary64"], 400)
check_around("exp10", "directed", 5, -1e-60, ["binary64"], 400)

rng = random.Random(1)
for function in ["exp", "exp2", "exp10", "log", "log2", "log10"]:
    for format in FORMATS:
        for mode in ["nearest", "down", "up", "zero"]:
            check_verdict(function, format, mode, rng)

for function in ["exp", "exp2", "exp10", "log", "log2", "log10"]:
    for format in FORMATS:
        for limit in [1, 10, 30]:
            check_verdict(function, format, "nearest", rng, limit)
