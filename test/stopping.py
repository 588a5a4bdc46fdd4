#!/usr/bin/env python3
"""Draws seized wheels that stop in anything from a nanosecond to seconds, and gives a very fine gyro
exact readings before, during and after the stop. The true case has to survive them.

To try more, give it a first seed and how many to draw.
"""
import random
import sys
from decimal import Decimal

sys.dont_write_bytecode = True
import draws
from exact import true_rates
from program import csv_rows, record_of

MICROSECOND = Decimal("0.000001")


def draw(rng):
    """Returns an inquiry whose one case is the truth, and the times of its readings."""
    momentum = Decimal(rng.randint(100, 2000) * rng.choice([-1, 1])) / 100
    size = Decimal(rng.randint(100, 999)).scaleb(rng.randint(-2, 6))
    onset = rng.randrange(2_000_000) * MICROSECOND
    spin = rng.choice([0, 1])
    inquiry = {
        "inertia": [[420, 6, -4], [6, 360, 3], [-4, 3, 250]], "start": 0, "step": rng.choice([0.1, 0.02, 0.001]),
        "initial_rate": [spin * Decimal(rng.randint(-300, 300)) / 100 for _ in range(3)], "noise": [1e-6] * 3,
        "thrusters": [], "wheels": [{"name": "W", "axis": [rng.randint(-3, 3), 1, 2], "momentum": momentum}],
        "theories": [{"name": "true", "fault": {"seized_wheel": "W"},
                      "size": {"from": size, "to": size}, "onset": {"from": onset, "to": onset}}],
    }
    length = abs(momentum) / size / MICROSECOND
    waits = [int(length) + each for each in (-1, 0, 1, 2, 3_000_000)] + [rng.randint(0, int(length)) for _ in range(3)]
    return inquiry, sorted(onset + max(wait, 0) * MICROSECOND for wait in rng.sample(waits, rng.randint(1, 8)))


def check(seed):
    inquiry, times = draw(random.Random(seed))
    [theory] = inquiry["theories"]
    truth = true_rates(inquiry, theory["fault"], theory["size"]["from"], theory["onset"]["from"], times)
    record = record_of([time, *rates] for time, rates in zip(times, truth))
    return [csv_rows(inquiry, record, *options)[1]["verdict"] for options in ([], ["--plain"])]


seeds = draws.seeds(300)
failed = {seed: found for seed in seeds if (found := check(seed)) != ["survives"] * 2}
print(f"{len(failed)} of {len(seeds)} true cases didn't survive: {failed}")
assert not failed
