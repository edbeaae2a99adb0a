#!/usr/bin/env python3
"""Compares the built program with README.md's rules for numbers that printing may have cut short,
worked in Python's decimals and fractions."""
import math
import os
import random
import re
import struct
import subprocess
from collections import namedtuple
from decimal import Decimal
from fractions import Fraction

Type = namedtuple("Type", "name digits code max_power")
TYPES = [Type("f32", 9, ">f", 37), Type("f64", 17, ">d", 307)]


def stepped(kind, x, steps=0):
    """Returns the float of this type that's some steps further from zero than the nearest to x."""
    raw = struct.pack(kind.code, x)
    moved = (int.from_bytes(raw, "big") + steps).to_bytes(len(raw), "big")
    return struct.unpack(kind.code, moved)[0]


def printed(kind, x):
    if random.random() < 0.15:
        return x.hex()
    return f"{x:.{random.randint(0, kind.digits + 1)}{random.choice('efg')}}"


def input_digits(word):
    return 0 if "x" in word else len("".join(map(str, Decimal(word).as_tuple().digits)).strip("0"))


def value_and_unit(kind, word, warned_digits):
    """Returns a result's float, and how far another must be from it to differ."""
    value = stepped(kind, float.fromhex(word) if "x" in word else float(word))
    if warned_digits is None:
        return value, 0
    if Decimal(word) == 0:
        return value, math.inf
    return value, Fraction(10) ** (Decimal(word).adjusted() + 1 - int(warned_digits))


def differ(first, second):
    (x, x_unit), (y, y_unit) = first, second
    return x.hex() != y.hex() and abs(Fraction(x) - Fraction(y)) >= max(x_unit, y_unit)


def compare(kind):
    """Weighs four runs of one file. Returns whether its inputs were short, and two runs differed."""
    inputs = [printed(kind, stepped(kind, random.gauss(0, 50))) for _ in range(2)]
    with open("in", "w") as file:
        file.write(random.choice(" \n").join(inputs))

    power = random.randint(*random.choice([(-3, 17), (-kind.max_power - 16, kind.max_power)]))
    center = random.choice([1, -1, random.uniform(-9, 9)]) * 10.0**power
    spread = 10 ** random.randint(0, kind.digits - 3)
    words = [printed(kind, stepped(kind, center, random.randrange(spread))) for _ in range(4)]
    command = [os.environ["PROGRAM"], "--type", kind.name]
    command += [argument for word in words for argument in ("in", word, "none")]
    report = subprocess.run(command, check=True, stdout=subprocess.PIPE, text=True).stdout

    most = max(map(input_digits, inputs))
    is_short = 6 <= most < kind.digits
    warnings = re.findall(r"^Run \d: The inputs have at most (\d+ of \d+) ", report, re.M)
    assert warnings == [f"{most} of {kind.digits}"] * 4 * is_short, (inputs, report)

    warned = dict(re.findall(r"^Run (\d): A has only (\d+) ", report, re.M))
    runs = {n: value_and_unit(kind, word, warned.get(n)) for n, word in zip("1234", words)}
    pairs = [(i, j) for j in runs for i in runs if i < j and differ(runs[i], runs[j])]
    assert re.findall(r"^Runs (\d) and (\d) have", report, re.M) == pairs[:1], (words, report)
    return is_short, bool(pairs)


random.seed(1)
outcomes = {(kind, *compare(kind)) for kind in TYPES for _ in range(300)}
assert len(outcomes) == 8, outcomes
