#!/usr/bin/env python3
"""Compares the built program with README.md's description of each scheme, worked in Python's own
floats and fractions, for one run and for several. Then it runs it on large inputs."""
import os
import random
import re
import struct
import subprocess
from collections import namedtuple
from fractions import Fraction
from functools import partial, reduce

CAVEAT = (
    "\nOn one run, a calculation that isn't replayed often matches by luck. "
    "Add runs of other lengths.\n"
)


def whysum(*arguments, file="in"):
    command = [os.environ["PROGRAM"], file, *arguments]
    return subprocess.run(command, check=True, stdout=subprocess.PIPE, text=True).stdout


def write_input(rows, name="in"):
    with open(name, "w") as file:
        file.writelines(" ".join(map(repr, row)) + "\n" for row in rows)


def listed(report, label):
    """Returns the names that the report lists as matching a result."""
    found = re.search(rf"^{label}: .* bit for bit\..*\n((?:  .*\n)+)", report, re.M)
    return found[1].split() if found else []


def compare_match_lines(run_with, names, matching):
    """Explains some schemes, and checks each one's line against each machine's `matching` names."""
    asked = names[:: len(names) // 5] + [name for own in matching.values() for name in own[-1:]]
    plain = run_with()
    report = run_with(*(word for name in asked for word in ("--explain", name)))
    before, caveat, after = plain.partition(CAVEAT)
    assert report.startswith(before) and report.endswith(caveat + after), report
    assert report.count("It matches") == len(asked), report

    machines = lambda name: " and ".join(label for label in "AB" if name in matching[label])
    lines = re.findall(r"^  Replay of (\S+) .*as asked.*\n  It matches (.*)\.$", report, re.M)
    assert lines == [(name, machines(name) or "neither A nor B") for name in asked], report


def to_f32(exact):
    """Rounds a fraction in the normal range once."""
    ulp = Fraction(2) ** (exact.numerator.bit_length() - exact.denominator.bit_length() - 25)
    while abs(exact) >= ulp * 2**24:
        ulp *= 2
    return float(round(exact / ulp) * ulp)


# A term or a running total, with the numbers of the terms that are in it.
Sum = namedtuple("Sum", "value numbers")
ZERO = Sum(Fraction(0), ())


def terms_of(rows):
    exact = [reduce(lambda a, b: a * b, map(Fraction, row)) for row in rows]
    return [Sum(value, (number,)) for number, value in enumerate(exact, 1)]


def place(total):
    """Says which terms are in a total, as the table does."""
    count = len(total.numbers)
    if count <= 1:
        return f"term {total.numbers[0]}" if count else "zero"
    first, last = min(total.numbers), max(total.numbers)
    return ("" if count == last - first + 1 else f"{count} of ") + f"terms {first}-{last}"


def signed(amount):
    return f"{float(amount):+.4g}" if amount else "0"


class Model:
    def __init__(self, name, rounded):
        self.rounded = rounded
        self.is_fused = name.endswith("+fma")
        *self.threads, self.order = name.removesuffix("+fma").split("/")
        self.losses = []

    def add(self, total, addend):
        exact = total.value + addend.value
        result = Fraction(self.rounded(exact))
        if result != exact:
            self.losses.append((exact - result, addend, total, result))
        return Sum(result, total.numbers + addend.numbers)

    def forward(self, terms, total=ZERO):
        if not self.is_fused:
            terms = [Sum(Fraction(self.rounded(term.value)), term.numbers) for term in terms]
        return reduce(self.add, terms, total)

    def halved(self, sums):
        kept = (len(sums) + 1) // 2
        return [self.add(a, b) for a, b in zip(sums, sums[kept:])] + sums[len(sums) - kept : kept]

    def fold(self, sums, how):
        if how == "serial" or len(sums) == 1:
            return reduce(self.add, sums)
        if how == "halves":
            return self.fold(self.halved(sums), how)
        return self.fold([reduce(self.add, sums[i : i + 2]) for i in range(0, len(sums), 2)], how)

    def lanes(self, terms, count, how, leftovers):
        end = len(terms) if leftovers == "masked" else len(terms) // count * count
        sums, rest = [self.forward(terms[lane:end:count]) for lane in range(count)], terms[end:]
        if leftovers == "narrow":
            sums = self.halved(sums)
            if len(rest) >= len(sums):
                sums, rest = [self.forward([t], s) for s, t in zip(sums, rest)], rest[len(sums) :]
        return self.forward(rest, self.fold(sums, how))

    def pairwise(self, terms, tree):
        size = len(terms)
        if tree == "blocked" and size <= 128:
            return self.lanes(terms, 8, "pairs", "scalar")
        if size <= 2:
            return self.forward(terms)
        below = max(2**k for k in range(30) if 2**k < size)
        cut = {"topdown": size // 2, "bottomup": below, "blocked": size // 16 * 8}[tree]
        return self.add(self.pairwise(terms[:cut], tree), self.pairwise(terms[cut:], tree))

    def one_thread(self, terms):
        kind, *details = self.order.split("-")
        if kind == "pairwise":
            return self.pairwise(terms, *details)
        if kind.startswith("lanes"):
            return self.lanes(terms, int(kind.removeprefix("lanes")), *details)
        return self.forward(terms if kind == "sequential" else terms[::-1])

    def run(self, terms):
        if not self.threads:
            return self.one_thread(terms)
        count, split, how = self.threads[0].removeprefix("threads").split("-")
        count, sums = int(count), []
        share, extra = divmod(len(terms), count)
        for thread in range(count):
            size = {
                "even": share + (thread < extra),
                "floor": share + extra * (thread == count - 1),
                "ceil": share + (extra > 0),
            }[split]
            sums.append(self.one_thread(terms[:size]))
            terms = terms[size:]
        return self.fold(sums, how)


def compare_losses(report, model, lost, has_products, digits):
    """Checks the totals that a replay lost, and every cell of its table."""
    in_additions = sum(loss for loss, *_ in model.losses)
    line = f"It lost {signed(lost)} against the exact total: "
    line += f"{signed(in_additions)} in {len(model.losses)} rounded additions"
    if has_products and not model.is_fused:
        line += f", {signed(lost - in_additions)} in products"
    assert f"  {line}.\n" in report, (line, report)

    # The model works through one lane at a time, so it can't say which of two ties came first.
    rows = {
        (signed(loss), place(addend), place(total), f"{float(result):.{digits}g}"): abs(loss)
        for loss, addend, total, result in model.losses
    }
    assert report.endswith(CAVEAT), report
    table = report.removesuffix(CAVEAT).split("which gave\n")[1].splitlines()
    shown = [tuple(re.split("  +", line.strip())) for line in table]
    assert len(set(shown)) == len(shown), report
    assert [rows.get(row) for row in shown] == sorted(rows.values(), reverse=True)[:5], report


def compare(type_name, rounded, count, columns, options):
    options = ["--type", type_name, *options]

    # Every scheme adds zeros up to zero, so this lists them all.
    write_input([[0.0] * columns] * count)
    report = whysum("0", "1", *options)
    names = listed(report, "A")
    assert f"under {len(names)} schemes" in report

    draw = lambda: rounded(Fraction(random.gauss(0, 1) * 2 ** random.randint(-8, 8)))
    rows = [[draw() for _ in range(columns)] for _ in range(count)]
    terms = terms_of(rows)
    write_input(rows)
    models = {name: Model(name, rounded) for name in names}
    results = {name: float(model.run(terms).value) for name, model in models.items()}
    assert len(set(results.values())) > 3

    for value in set(results.values()):
        bits = struct.pack(">f" if type_name == "f32" else ">d", value).hex()
        report = whysum(value.hex(), "0x" + bits, *options)
        matching = [name for name in names if results[name] == value]
        assert listed(report, "A and B") == matching, report

        lost = sum(term.value for term in terms) - Fraction(value)
        digits = 9 if type_name == "f32" else 17
        compare_losses(report, models[matching[0]], lost, columns == 2, digits)

    a, b = results["sequential"], max(results.values())
    giving = lambda value: [name for name in names if results[name] == value]
    run_with = partial(whysum, a.hex(), b.hex(), *options)
    compare_match_lines(run_with, names, {"A": giving(a), "B": giving(b)})


# `results` has a float or None for each machine, and `replays` has each scheme's float.
Run = namedtuple("Run", "file rows results replays")


def weigh(runs, *options):
    """Runs the program on several runs."""
    words = []
    for run in runs:
        words += [run.file, *("none" if x is None else x.hex() for x in run.results.values())]
    return whysum(*words[1:], *options, file=words[0])


def names_tried(sizes, columns):
    """Lists the schemes for runs of these sizes, since every scheme adds zeros up to zero."""
    for size in sizes:
        write_input([[0.0] * columns] * size, f"zeros{size}")
    runs = [Run(f"zeros{size}", None, {"A": 0.0, "B": None}, {}) for size in sizes]
    return listed(weigh(runs), r"A, over \d+ runs")


def matching_all(runs, names, label):
    own = [run for run in runs if run.results[label] is not None]
    agrees = lambda name: all(run.replays[name].hex() == run.results[label].hex() for run in own)
    return [name for name in names if own and agrees(name)]


def check_machine(report, runs, names, label):
    """Checks a machine's columns and its verdict, and returns which kind of verdict that is."""
    own = {number: run for number, run in enumerate(runs, 1) if run.results[label] is not None}
    misses = {
        name: [n for n, run in own.items() if run.replays[name].hex() != run.results[label].hex()]
        for name in names
    }
    for number, line in enumerate(report.split("\n\n")[1].splitlines()[1:], 1):
        matched = sum(number not in missed for missed in misses.values())
        left = sum(all(n > number for n in missed) for missed in misses.values())
        cells = line.split()[2:4] if label == "A" else line.split()[4:6]
        assert cells == ([str(matched), str(left)] if number in own else ["-", "-"]), report

    section = re.search(rf"^{label}[,:] .*?(?=\nB[,:] |\Z)", report, re.M | re.S)[0]
    if not own:
        assert section == f"{label}: no results.\n", report
        return "no results"

    heading = f"{label}, over {len(own)} run{'s' * (len(own) > 1)}"
    matching = [name for name in names if not misses[name]]
    assert listed(section, heading) == matching, report
    if matching:
        assert f"Replay of {matching[0]} on run {min(own)} (" in section, report
        return "match"

    conflicts = [
        f"Runs {i} and {j} have the same inputs and different results, "
        "so no fixed order explains them."
        for j in own
        for i in own
        if i < j and own[i].rows == own[j].rows and own[i].results[label] != own[j].results[label]
    ]
    advice = conflicts + ["Check the inputs, and try the machine's own --lanes and --threads."]
    assert section.startswith(f"{heading}: no scheme matches every run.\n{advice[0]}\n"), report
    assert "Replay" not in section, report

    ranked = sorted(names, key=lambda name: len(misses[name]))
    closest = [
        f"{name} {len(own) - len(misses[name])} of {len(own)} run {misses[name][0]}".split()
        for name in ranked[:5]
        if len(misses[name]) < len(own)
    ]
    table = section.partition("first miss\n")[2]
    assert [line.split() for line in table.splitlines()] == closest, report
    return "conflict" if conflicts else "no match"


def compare_several(columns):
    """Weighs runs that often share inputs, of machines that now and then change their scheme."""
    draw_row = lambda: [random.randint(1, 99) / 10 for _ in range(columns)]
    inputs = [[draw_row() for _ in range(random.randint(1, 14))] for _ in range(3)]
    chosen = random.choices(inputs, k=random.randint(2, 6))
    names = names_tried([len(rows) for rows in chosen], columns)
    usual = {label: random.choice(names) for label in "AB"}
    has_no_b = random.random() < 0.2
    runs = []
    for index, rows in enumerate(chosen):
        write_input(rows, f"run{index}")
        replays = {name: float(Model(name, float).run(terms_of(rows)).value) for name in names}
        results = {label: replays[usual[label]] for label in "AB"}
        if random.random() < 0.4:
            results[random.choice("AB")] = random.choice([1e9, *set(replays.values())])
        if has_no_b:
            results["B"] = None
        elif random.random() < 0.4:
            results[random.choice("AB")] = None
        runs.append(Run(f"run{index}", rows, results, replays))

    # The same names are expected in either order.
    matching = {label: matching_all(runs, names, label) for label in "AB"}
    kinds = set()
    for ordered in runs, random.sample(runs, len(runs)):
        report = weigh(ordered)
        kinds |= {check_machine(report, ordered, names, label) for label in "AB"}
        compare_match_lines(partial(weigh, ordered), names, matching)
    return kinds


def large_run(file, count):
    """Writes a dot product that A adds sequentially, and B in four lanes."""
    rows = [(random.gauss(0, 1), random.gauss(0, 1)) for _ in range(count)]
    write_input(rows, file)
    forward, lanes = 0.0, [0.0] * 4
    for index, (a, b) in enumerate(rows):
        forward += a * b
        lanes[index % 4] += a * b
    return Run(file, None, {"A": forward, "B": (lanes[0] + lanes[2]) + (lanes[1] + lanes[3])}, {})


def compare_large_inputs():
    million = large_run("in", 1_000_000)
    report = whysum(*(f"{x:.17g}" for x in million.results.values()))
    assert "sequential" in listed(report, "A"), report
    assert "lanes4-halves-scalar" in listed(report, "B"), report

    report = weigh([large_run(f"run{index}", 5000) for index in range(100)])
    assert "sequential" in listed(report, "A, over 100 runs"), report
    assert "lanes4-halves-scalar" in listed(report, "B, over 100 runs"), report


random.seed(1)
compare("f64", float, 151, 2, [])
compare("f32", to_f32, 103, 2, ["--lanes", "5", "--lanes", "8", "--threads", "6"])
compare("f64", float, 301, 1, ["--threads", "7"])
verdicts = set().union(*(compare_several(1 + case % 2) for case in range(60)))
assert verdicts == {"no results", "match", "no match", "conflict"}, verdicts
compare_large_inputs()
