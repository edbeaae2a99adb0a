#!/usr/bin/env python3
"""Compares the built program with README.md's description of each scheme, worked in Python's own
floats and fractions, and then runs it on a million terms."""
import os
import random
import re
import struct
import subprocess
from collections import namedtuple
from fractions import Fraction
from functools import reduce


def whysum(*arguments):
    command = [os.environ["PROGRAM"], "in", *arguments]
    return subprocess.run(command, check=True, stdout=subprocess.PIPE, text=True).stdout


def write_input(rows):
    with open("in", "w") as file:
        file.writelines(" ".join(map(repr, row)) + "\n" for row in rows)


def listed(report, label):
    """Returns the names that the report lists as matching a result."""
    found = re.search(rf"^{label}: .* bit for bit\..*\n((?:  .*\n)+)", report, re.M)
    return found[1].split() if found else []


def to_f32(exact):
    """Rounds a fraction in the normal range once."""
    ulp = Fraction(2) ** (exact.numerator.bit_length() - exact.denominator.bit_length() - 25)
    while abs(exact) >= ulp * 2**24:
        ulp *= 2
    return float(round(exact / ulp) * ulp)


# A term or a running total, with the numbers of the terms that are in it.
Sum = namedtuple("Sum", "value numbers")
ZERO = Sum(Fraction(0), ())


def place(total):
    """Says which terms are in a total, as the table does."""
    count = len(total.numbers)
    if count <= 1:
        return f"term {total.numbers[0]}" if count else "zero"
    first, last = min(total.numbers), max(total.numbers)
    return ("" if count == last - first + 1 else f"{count} of ") + f"terms {first}-{last}"


def signed(amount):
    return f"{float(amount):+.4g}" if amount else "0"


class Model:
    def __init__(self, name, rounded):
        self.rounded = rounded
        self.is_fused = name.endswith("+fma")
        *self.threads, self.order = name.removesuffix("+fma").split("/")
        self.losses = []

    def add(self, total, addend):
        exact = total.value + addend.value
        result = Fraction(self.rounded(exact))
        if result != exact:
            self.losses.append((exact - result, addend, total, result))
        return Sum(result, total.numbers + addend.numbers)

    def forward(self, terms, total=ZERO):
        if not self.is_fused:
            terms = [Sum(Fraction(self.rounded(term.value)), term.numbers) for term in terms]
        return reduce(self.add, terms, total)

    def halved(self, sums):
        kept = (len(sums) + 1) // 2
        return [self.add(a, b) for a, b in zip(sums, sums[kept:])] + sums[len(sums) - kept : kept]

    def fold(self, sums, how):
        if how == "serial" or len(sums) == 1:
            return reduce(self.add, sums)
        if how == "halves":
            return self.fold(self.halved(sums), how)
        return self.fold([reduce(self.add, sums[i : i + 2]) for i in range(0, len(sums), 2)], how)

    def lanes(self, terms, count, how, leftovers):
        end = len(terms) if leftovers == "masked" else len(terms) // count * count
        sums, rest = [self.forward(terms[lane:end:count]) for lane in range(count)], terms[end:]
        if leftovers == "narrow":
            sums = self.halved(sums)
            if len(rest) >= len(sums):
                sums, rest = [self.forward([t], s) for s, t in zip(sums, rest)], rest[len(sums) :]
        return self.forward(rest, self.fold(sums, how))

    def pairwise(self, terms, tree):
        size = len(terms)
        if tree == "blocked" and size <= 128:
            return self.lanes(terms, 8, "pairs", "scalar")
        if size <= 2:
            return self.forward(terms)
        below = max(2**k for k in range(30) if 2**k < size)
        cut = {"topdown": size // 2, "bottomup": below, "blocked": size // 16 * 8}[tree]
        return self.add(self.pairwise(terms[:cut], tree), self.pairwise(terms[cut:], tree))

    def one_thread(self, terms):
        kind, *details = self.order.split("-")
        if kind == "pairwise":
            return self.pairwise(terms, *details)
        if kind.startswith("lanes"):
            return self.lanes(terms, int(kind.removeprefix("lanes")), *details)
        return self.forward(terms if kind == "sequential" else terms[::-1])

    def run(self, terms):
        if not self.threads:
            return self.one_thread(terms)
        count, split, how = self.threads[0].removeprefix("threads").split("-")
        count, sums = int(count), []
        share, extra = divmod(len(terms), count)
        for thread in range(count):
            size = {
                "even": share + (thread < extra),
                "floor": share + extra * (thread == count - 1),
                "ceil": share + (extra > 0),
            }[split]
            sums.append(self.one_thread(terms[:size]))
            terms = terms[size:]
        return self.fold(sums, how)


def compare_losses(report, model, lost, has_products, digits):
    """Checks the totals that a replay lost, and every cell of its table."""
    in_additions = sum(loss for loss, *_ in model.losses)
    line = f"It lost {signed(lost)} against the exact total: "
    line += f"{signed(in_additions)} in {len(model.losses)} rounded additions"
    if has_products and not model.is_fused:
        line += f", {signed(lost - in_additions)} in products"
    assert f"  {line}.\n" in report, (line, report)

    # The model works through one lane at a time, so it can't say which of two ties came first.
    rows = {
        (signed(loss), place(addend), place(total), f"{float(result):.{digits}g}"): abs(loss)
        for loss, addend, total, result in model.losses
    }
    table = report.split("which gave\n")[1].splitlines()
    shown = [tuple(re.split("  +", line.strip())) for line in table]
    assert len(set(shown)) == len(shown), report
    assert [rows.get(row) for row in shown] == sorted(rows.values(), reverse=True)[:5], report


def compare(type_name, rounded, count, columns, options):
    options = ["--type", type_name, *options]

    # Every scheme adds zeros up to zero, so this lists them all.
    write_input([[0.0] * columns] * count)
    report = whysum("0", "1", *options)
    names = listed(report, "A")
    assert f"under {len(names)} schemes" in report

    draw = lambda: rounded(Fraction(random.gauss(0, 1) * 2 ** random.randint(-8, 8)))
    rows = [[draw() for _ in range(columns)] for _ in range(count)]
    exact = [reduce(lambda a, b: a * b, map(Fraction, row)) for row in rows]
    terms = [Sum(value, (number,)) for number, value in enumerate(exact, 1)]
    write_input(rows)
    models = {name: Model(name, rounded) for name in names}
    results = {name: float(model.run(terms).value) for name, model in models.items()}
    assert len(set(results.values())) > 3

    for value in set(results.values()):
        bits = struct.pack(">f" if type_name == "f32" else ">d", value).hex()
        report = whysum(value.hex(), "0x" + bits, *options)
        matching = [name for name in names if results[name] == value]
        assert listed(report, "A and B") == matching, report

        lost = sum(exact) - Fraction(value)
        digits = 9 if type_name == "f32" else 17
        compare_losses(report, models[matching[0]], lost, columns == 2, digits)


def compare_a_million_terms():
    rows = [(random.gauss(0, 1), random.gauss(0, 1)) for _ in range(1_000_000)]
    write_input(rows)
    forward, lanes = 0.0, [0.0] * 4
    for index, (a, b) in enumerate(rows):
        forward += a * b
        lanes[index % 4] += a * b
    report = whysum(f"{forward:.17g}", f"{(lanes[0] + lanes[2]) + (lanes[1] + lanes[3]):.17g}")
    assert "sequential" in listed(report, "A"), report
    assert "lanes4-halves-scalar" in listed(report, "B"), report


random.seed(1)
compare("f64", float, 151, 2, [])
compare("f32", to_f32, 103, 2, ["--lanes", "5", "--lanes", "8", "--threads", "6"])
compare("f64", float, 301, 1, ["--threads", "7"])
compare_a_million_terms()
