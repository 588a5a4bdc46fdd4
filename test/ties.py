#!/usr/bin/env python3
"""Draws spacecraft that are at rest or in a steady spin, and gives them readings that are exactly at
the tolerance, in decimal. The true cases have to survive those, but not one that's a little further.

To try more, give it a first seed and how many to draw.
"""
import random
import sys
from decimal import Decimal

sys.dont_write_bytecode = True
import draws
from exact import ZERO, add
from program import csv_rows, record_of


def number(rng, low, high):
    """Returns one with up to three digits, from 10 to the `low` to 10 to the `high`."""
    return Decimal(rng.randint(100, 999)).scaleb(rng.randint(low, high - 1) - 2)


def draw(rng):
    """Returns an inquiry whose rates are the initial ones at these times, in each of its cases."""
    axes = draws.any_axes(rng)
    moments = rng.choice([[300, 200, 110], [110, 200, 300], [97, 97, 97], [100, 100, 150]])
    inertia = draws.inertia_of(axes, moments)

    # A body with equal moments is steady about any axis between theirs. The others' first is stable.
    axis = axes[0]
    for other, moment in zip(axes[1:], moments[1:]):
        axis = add(axis, other, rng.randint(-2, 2) * (moment == moments[0]))
    spin = rng.choice([0, 1, 1, -1]) * number(rng, -2, 1)

    # Some wheels and thrusters act along the spin, and have undone that by 41 s.
    def there_and_back(field, there, back):
        return [{"from": 1, "to": 31, field: there}, {"from": 31, "to": 41, field: back}]

    push = rng.choice([0, number(rng, -3, -1)])
    wheels, thrusters = [], [{"name": "idle", "torque": [1, 0, 0]}]
    if rng.random() < 0.4 and axis == axes[0]:
        momentum = rng.choice([0, number(rng, -1, 1)]) * (-1 if (spin < 0) == (moments[0] > moments[1]) else 1)
        wheels.append({"name": "W", "axis": axis, "momentum": momentum, "commands": there_and_back("torque", push, -3 * push)})
    elif rng.random() < 0.4:
        there, back = there_and_back("throttle", 1, 1)
        thrusters.append({"name": "there", "torque": add(ZERO, axis, push), "commands": [there]})
        thrusters.append({"name": "back", "torque": add(ZERO, axis, -3 * push), "commands": [back]})

    theory = {"name": "shut", "fault": {"stuck_thruster": "idle"},
              "size": {"from": 0, "to": 0}, "onset": {"from": 0, "to": 0}}
    inquiry = {"inertia": inertia, "start": 0, "initial_rate": add(ZERO, axis, spin), "thrusters": thrusters,
               "noise": [number(rng, -5, 0) for _ in range(3)], "sigmas": rng.choice([3, 5, Decimal("4.7")]),
               "wheels": wheels, "theories": [theory]}
    return inquiry, [0, Decimal("0.35"), 41, 100, rng.choice([200, 3600])]


def verdicts(inquiry, rows, *options):
    return {row["verdict"] for row in csv_rows(inquiry, record_of(rows), *options)}


def check(seed):
    """Returns what was wrong, if anything."""
    rng = random.Random(seed)
    inquiry, times = draw(rng)
    tolerance = add(ZERO, inquiry["noise"], inquiry["sigmas"])
    ties = [[time, *add(inquiry["initial_rate"], tolerance, side)] for time in times for side in (1, -1)]
    if (found := verdicts(inquiry, ties) | verdicts(inquiry, ties, "--plain")) != {"survives"}:
        return f"{found} at the tolerance"
    beyond = [100, *add(inquiry["initial_rate"], tolerance, rng.choice([1, -1]) * Decimal("1.000001"))]
    if (found := verdicts(inquiry, ties + [beyond])) != {"ruled out"}:
        return f"{found} beyond it"


# In these two balls, rounding piles up to over a hundred times its estimate.
seeds = {*draws.seeds(300), 708, 1372}
failed = {seed: fault for seed in seeds if (fault := check(seed))}
print(f"{len(failed)} of {len(seeds)} spacecraft failed: {failed}")
assert not failed
