#!/usr/bin/env python3
"""Draws spacecraft that differ from the example's within an uncertainty, and counts how often the
true theory is kept. The records come from simulate.py, which shares nothing with the program.

To try more, give it a first seed and how many to draw. With "corners" after those, each value is
off by all that it may be.
"""
import collections
import random
import sys
import time

sys.dont_write_bytecode = True
import draws
import simulate
from program import csv_rows, fit, top_of

UNCERTAINTY = {"inertia": [[8.4, 0, 0], [0, 7.2, 0], [0, 0, 5]], "initial_rate": [0.03, 0.03, 0.03]}
TRUE_THEORY, TRUE_CASE = "Thruster B1 stuck", ("0.12", "131")


def cases(found):
    return [row for row in found if row["verdict"] != "survives between cases"]


def expect_only_excuses(exact, uncertain):
    assert len(cases(exact)) == len(cases(uncertain))
    for before, after in zip(cases(exact), cases(uncertain)):
        if before["verdict"] == "survives":
            assert after["verdict"] == "survives", after
        if before["verdict"] == after["verdict"] == "ruled out":
            assert float(before["time"]) <= float(after["time"]), after


def check(job):
    """Returns what was kept of the truth, with the uncertainty and without it."""
    seed, at_corner = job
    rng, entered, real = random.Random(seed), simulate.example_inquiry(), simulate.example_inquiry()
    for i in range(3):
        shares = [rng.choice([-1, 1]) if at_corner else rng.uniform(-1, 1) for _ in range(2)]
        real["inertia"][i][i] += shares[0] * UNCERTAINTY["inertia"][i][i]
        real["initial_rate"][i] += shares[1] * UNCERTAINTY["initial_rate"][i]
    rates = simulate.true_rates(real, "B1", throttle=0.12, onset=131, duration=300)
    record = simulate.record(real, rates, 20, blackout=(118, 150), seed=seed)

    # Fewer cases only make the theory harder to keep.
    [theory] = [each for each in entered["theories"] if each["name"] == TRUE_THEORY]
    theory["size"]["step"], theory["onset"]["step"] = 0.01, 1
    entered["theories"] = [theory]
    exact, uncertain = csv_rows(entered, record), csv_rows({**entered, "uncertainty": UNCERTAINTY}, record)
    expect_only_excuses(exact, uncertain)

    kept = set()
    for label, found in (("taken as exact", exact), ("with the uncertainty", uncertain)):
        survivors = [row for row in found if row["theory"] == TRUE_THEORY and row["verdict"].startswith("survives")]
        if survivors:
            kept.add(f"theory {label}")
        if any((row["size"], row["onset"]) == TRUE_CASE for row in survivors):
            kept.add(f"case {label}")
    return kept


def check_example():
    entered, record = simulate.example_inquiry(), simulate.example_record()
    uncertain = {**entered, "uncertainty": UNCERTAINTY}
    start = time.monotonic()
    report = fit(uncertain, record)
    print(f"the example's report: {time.monotonic() - start:.2f} s")
    assert top_of(report)[1:] == [f"  {TRUE_THEORY}", "  Leak beside B1"]
    expect_only_excuses(csv_rows(entered, record), csv_rows(uncertain, record))

    for theory in entered["theories"]:
        theory["size"]["step"], theory["onset"]["step"] = 0.01, 4
    for options in ([], ["--csv"]):
        assert fit(uncertain, record, *options) == fit(uncertain, record, "--plain", *options)


if __name__ == "__main__":
    check_example()
    jobs = [(seed, sys.argv[3:] == ["corners"]) for seed in draws.seeds(20)]
    count = len(jobs)
    tally = collections.Counter(label for kept in draws.on_all_cores(check, jobs) for label in kept)
    print(f"kept, of {count}: {dict(tally)}")
    assert tally["case with the uncertainty"] >= 0.99 * count > 2 * tally["theory taken as exact"]
