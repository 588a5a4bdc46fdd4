#!/usr/bin/env python3
"""Corrupts one reading in records of the example's fault, and counts how often the true theory is
kept. Then it runs long records that would be slow if every pair of readings were compared.

To try more, give it a first seed and how many to draw.
"""
import collections
import random
import sys
import time
from decimal import Decimal

sys.dont_write_bytecode = True
import draws
import simulate
from program import fit, record_of, top_of

GLITCH = {"jump": 0.5, "within": 3}
TRUE_THEORY = "Thruster B1 stuck"


def glitches(rows):
    """Yields the row and column of each, and whether it has neighbours, by the ticket's words and in exact decimals."""
    times = {i: int(row[0]) for i, row in enumerate(rows) if i > 0}
    for i, now in times.items():
        near = [rows[j] for j, then in times.items() if 0 < abs(then - now) <= GLITCH["within"]]
        for column in (1, 2, 3):
            others = [Decimal(row[column]) for row in near if row[column]]
            if rows[i][column] and not any(abs(v - Decimal(rows[i][column])) <= GLITCH["jump"] for v in others):
                yield (i, column), bool(others)


def check(inquiry, rates, seed):
    """Returns a label for each thing that's counted."""
    rng = random.Random(seed)
    rows = [row.split(",") for row in simulate.record(inquiry, rates, 20, blackout=(118, 150), seed=seed).splitlines()]
    index, column = rng.choice([(i, j) for i in range(1, len(rows)) for j in (1, 2, 3) if rows[i][j]])
    row = rows[index]
    row[column] = str(Decimal(row[column]) + rng.choice([-1, 1]))
    record = record_of(rows[1:])
    reports = {"without": fit(inquiry, record), "with": fit({**inquiry, "glitch": GLITCH}, record)}

    # Apart from the names, the report is the one that blanking those cells by hand gives.
    found = dict(glitches(rows))
    for i, j in found:
        rows[i][j] = ""
    expected = fit(inquiry, record_of(rows[1:])).splitlines()
    at = 1 + [line.startswith("The record has") for line in expected].index(True)
    ends = {True: ".", False: ", which has no neighbours."}
    expected[at:at] = [f"Set aside: {rows[0][j]} on line {i + 1}, at {rows[i][0]} s{ends[found[i, j]]}" for i, j in found]
    assert reports["with"].splitlines() == expected, seed

    labels = [f"kept {way} glitch" for way, report in reports.items() if TRUE_THEORY in "\n".join(top_of(report))]
    labels += ["good readings set aside" for cell in found if cell != (index, column)]
    return labels + ([] if (index, column) in found else [f"seed {seed}'s corrupt reading stayed"])


def check_long(label, rows, glitch):
    inquiry = {**simulate.example_inquiry(), "theories": [], "glitch": glitch}
    start = time.monotonic()
    report = fit(inquiry, record_of(rows), "--brief")
    print(f"{label}: {time.monotonic() - start:.2f} s")
    assert report.count("Set aside") == 3 * len(rows) and "The record has no readings" in report


example = simulate.example_inquiry()
truth = list(simulate.true_rates(example, "B1", throttle=0.12, onset=131, duration=300))
seeds = draws.seeds(100)
count = len(seeds)
tally = collections.Counter(label for seed in seeds for label in check(example, truth, seed))
print(f"of {count}: {dict(tally)}")
assert tally["kept with glitch"] >= 0.99 * count and tally["kept without glitch"] <= 0.01 * count

# This corrupt reading is just after a burn, and within `jump` of one from before it.
assert check(example, truth, 427) == ["seed 427's corrupt reading stayed"]

# Each reading is a glitch, so no search among its neighbours ends early.
size = 200_000
shuffled = random.Random(1).sample(range(size), size)
all_different = [[f"{i / 100}"] + [f"{rate / 1000}"] * 3 for i, rate in enumerate(shuffled)]
check_long("200,000 rows that are all neighbours", all_different, {"jump": 0.0005, "within": 10**12})
check_long("200,000 rows at just two times", [[str(i % 2)] * 4 for i in range(size)], GLITCH)
