#!/usr/bin/env python3
"""Compares whole listings with a reference that shares nothing with the program.

The reference takes each input in turn, gets 120 digits of its answer from Python's decimal module,
and rounds them with exact fractions.
"""
import math
import os
import struct
import subprocess
from decimal import Decimal, getcontext
from fractions import Fraction

getcontext().prec = 120
LN_2 = Decimal(2).ln()
LN_10 = Decimal(10).ln()
TWO = Fraction(2)

# The precision and the largest exponent.
FORMATS = {"binary16": (11, 15), "bfloat16": (8, 127), "binary32": (24, 127), "binary64": (53, 1023)}


def decode(format, ordinal):
    code, size = {"binary16": ("e", 2), "binary64": ("d", 8)}.get(format, ("f", 4))
    bits = abs(ordinal) << (16 if format == "bfloat16" else 0)
    value = struct.unpack("<" + code, bits.to_bytes(size, "little"))[0]
    return -value if ordinal < 0 else value


def true_answer(function, x):
    """Returns None where the answer is undefined or is far out of range."""
    if function.startswith("log"):
        if x <= 0:
            return None
        if function == "log2" and math.frexp(x)[0] == 0.5:
            return Fraction(math.frexp(x)[1] - 1)
        if function == "log10":
            return Fraction(Decimal(x).log10())
        return Fraction(Decimal(x).ln() / (LN_2 if function == "log2" else 1))
    if abs(x) > 5000:
        return None
    if function != "exp" and x.is_integer():
        return Fraction(int(function[3:])) ** int(x)
    return Fraction((Decimal(x) * {"exp": 1, "exp2": LN_2, "exp10": LN_10}[function]).exp())


def floor_log2(x):
    guess = x.numerator.bit_length() - x.denominator.bit_length()
    return guess if TWO**guess <= x else guess - 1


def expected_row(function, format, rounding, min_bits, x):
    precision, max_exponent = FORMATS[format]
    smallest, overflow = TWO ** (2 - max_exponent - precision), TWO ** (max_exponent + 1)
    y = true_answer(function, x)
    if y == 0:
        return ["exact", x, 0.0]
    if y is None or not smallest / 4 <= abs(y) < overflow:
        return None

    ulp = max(TWO ** (floor_log2(abs(y)) + 1 - precision), smallest)
    ulps = y / ulp
    roundings = [
        math.inf if n * ulp == overflow else float(n * ulp)
        for n in (round(ulps), math.floor(ulps), math.ceil(ulps))
    ]
    distances = {"float": abs(ulps - round(ulps)), "midpoint": abs(ulps % 1 - Fraction(1, 2))}
    if distances["float"] == 0:
        return ["exact", x, float(y)]

    # An answer that's just a quarter of the way up counts as nearer to the midpoint.
    nearer = min(["midpoint", "float"], key=distances.get)
    boundary = {"nearest": "midpoint", "directed": "float", "any": nearer}[rounding]
    if distances[boundary] == 0:
        return ["tie", x, *roundings]
    extra_bits = -floor_log2(distances[boundary])
    return ["near", x, *roundings, str(extra_bits), boundary] if extra_bits >= min_bits else None


def check(function, format, rounding, min_bits, first, last):
    command = [os.environ["PROGRAM"], function, "--format", format, "--rounding", rounding]
    command += ["--bits", str(min_bits)]
    command += ["--from", decode(format, first).hex(), "--to", decode(format, last).hex()]
    output = subprocess.run(command, check=True, capture_output=True, text=True).stdout
    found = [
        [float.fromhex(word) if "0x" in word or word == "inf" else word for word in line.split()]
        for line in output.splitlines()
        if not line.startswith("#")
    ]

    inputs = (decode(format, ordinal) for ordinal in range(first, last + 1))
    rows = [expected_row(function, format, rounding, min_bits, x) for x in inputs]
    expected = [row for kind in ("near", "exact", "tie") for row in rows if row and row[0] == kind]
    assert expected, f"nothing to compare: {command}"
    for found_row, row in zip(found + [None], expected + [None]):
        assert found_row == row, f"{command}: found {found_row}, expected {row}"


def check_around(function, rounding, min_bits, x, formats=("binary32", "binary64"), radius=1500):
    for format in formats:
        float_code, int_code = {"binary32": ("<f", "<i"), "binary64": ("<d", "<q")}[format]
        magnitude = struct.unpack(int_code, struct.pack(float_code, abs(x)))[0]
        center = -magnitude if x < 0 else magnitude
        check(function, format, rounding, min_bits, center - radius, center + radius)


check("exp2", "binary16", "any", 1, -0x7BFF, 0x7BFF)
check("exp10", "binary16", "nearest", 9, -0x7BFF, 0x7BFF)
check("log", "binary16", "directed", 9, -5, 0x7BFF)
check("exp", "bfloat16", "any", 7, -0x7F7F, 0x7F7F)
check("log2", "bfloat16", "nearest", 7, -5, 0x7F7F)
for function in ["exp", "exp2", "exp10", "log", "log2", "log10"]:
    check_around(function, "any", 9, 1.0)
    check_around(function, "nearest", 5, 23.0)
    check_around(function, "directed", 9, 0.0137)
check_around("exp10", "any", 9, -37.9)
check_around("log10", "any", 9, 1e10)

# Where binary64 answers overflow, become subnormal, have few bits and vanish.
for function, log2_of_base in [("exp", math.log2(math.e)), ("exp2", 1), ("exp10", math.log2(10))]:
    for exponent, min_bits in [(1024, 2), (1023.7, 5), (-1022, 2), (-1030.5, 5), (-1076, 2)]:
        check_around(function, "any", min_bits, exponent / log2_of_base, ["binary64"], 400)

# Tiny and huge inputs.
for function in ["log", "log2", "log10"]:
    for x in [1e-318, 2.0**-1022, 1e-150, 1.7e308]:
        check_around(function, "any", 3, x, ["binary64"], 200)
check_around("exp", "nearest", 50, 1.5 * 2.0**-52, ["binary64"], 400)
check_around("exp10", "directed", 5, -1e-60, ["binary64"], 400)
