#!/usr/bin/env python3
"""Draws motions that magnify small errors, and checks the verdicts against the exact motion.

To try more, give it a first seed and how many to draw.
"""
import collections
import copy
import math
import random
import sys
from decimal import Decimal

sys.dont_write_bytecode = True
import draws
from exact import PI, ZERO, add, dot, true_rates
from program import csv_rows, record_of

TOLERANCE = 0.05
TIMES = [10, 90, 170, 250, 330, 410]


def hundredths(rng, low, high):
    return Decimal(rng.randint(low, high)) / 100


def draw(rng):
    """Returns an inquiry with one case, which spins about its middle axis, or very nearly."""
    axes = draws.any_axes(rng)
    moments = [300, rng.randint(180, 240), rng.randint(121, 150)]
    inertia = draws.inertia_of(axes, moments)
    wobble = rng.choice([0, Decimal(10) ** -rng.randint(1, 12), Decimal(10) ** -rng.randint(5, 7)])
    rate = ZERO
    for axis, share in zip(axes, [wobble * rng.randint(-9, 9), rng.randint(15, 25), wobble * rng.randint(-9, 9)]):
        rate = add(rate, axis, share)

    def thruster(name, axis, torque, throttles):
        commands = [{"from": 0, "to": 1000, "throttle": each} for each in throttles]
        return {"name": name, "torque": add(ZERO, axis, torque), "commands": commands}

    # Parts that push across the spin cancel exactly, though their floating-point sums don't.
    thrusters = [thruster("T", axes[1], Decimal("0.02"), [])]
    wheels = [{"name": "W", "axis": axes[1], "momentum": hundredths(rng, 10, 300)}]
    if rng.random() < 0.25:
        throttle = hundredths(rng, 1, 99)
        thrusters += [thruster(f"{each}", axes[0], Decimal(each), [throttle]) for each in ("0.1", "0.2", "-0.3")]
    if rng.random() < 0.25:
        wheels += [{"name": each, "axis": axes[2], "momentum": Decimal(each)} for each in ("1.1", "2.2", "-3.3")]

    fault = rng.choice([{"stuck_thruster": "T"}, {"leak": {"axis": axes[1], "decay": 10}}, {"seized_wheel": "W"}])
    size, onset = hundredths(rng, 1, 30), hundredths(rng, 0, rng.choice([500, 30_000]))
    theory = {"name": "true", "fault": fault, "size": {"from": size, "to": size}, "onset": {"from": onset, "to": onset}}
    step = rng.choice([1, 0.3, 0.1, 0.1, 0.02, 0.005])

    # A wheel across the spin moves the unstable axis. Then the steps' errors are magnified as well.
    if rng.random() < 0.25:
        wheels.append({"name": "across", "axis": axes[0], "momentum": hundredths(rng, 10, 300)})
        stiffness = (moments[1] - moments[0]) * PI / 180 + wheels[0]["momentum"] / dot(rate, axes[1])
        rate = add(rate, axes[0], round(wheels[-1]["momentum"] / stiffness, 9))

    return {"inertia": inertia, "start": 0, "initial_rate": rate, "noise": [TOLERANCE / 5] * 3, "step": step,
            "thrusters": thrusters, "wheels": wheels, "theories": [theory]}


def row_for(inquiry, time, rates, *options):
    """Returns the case's row, for a record with just this sample."""
    return csv_rows(inquiry, record_of([[time, *rates]]), *options)[1]


def check(seed):
    """Returns the true case's verdicts, and what was wrong."""
    inquiry = draw(random.Random(seed))
    [theory] = inquiry["theories"]
    truth = true_rates(inquiry, theory["fault"], theory["size"]["from"], theory["onset"]["from"], TIMES)
    verdicts, faults = [], []
    for time, rates in zip(TIMES, truth):
        row = row_for(inquiry, time, rates)
        verdicts.append(row["verdict"])
        wrong = row_for(inquiry, time, add(rates, [0, 0, 1.5 * TOLERANCE]))["verdict"]
        if row["verdict"] == "ruled out":
            faults.append(f"seed {seed}: the exact rates at {time} s rule it out")
        if wrong == "survives":
            faults.append(f"seed {seed}: it survives a wrong reading at {time} s")
        if time == TIMES[0] and inquiry["step"] < 1 and (row["verdict"], wrong) != ("survives", "ruled out"):
            faults.append(f"seed {seed}: it isn't decided even at {time} s")
        if time == TIMES[seed % len(TIMES)] and row != row_for(inquiry, time, rates, "--plain"):
            faults.append(f"seed {seed}: --plain differs at {time} s")
    return verdicts, faults


def draw_variants(rng, inquiry):
    """Gives the inquiry one uncertain value, and returns its two variants."""
    variants = [copy.deepcopy(inquiry) for _ in range(2)]
    spread, i, j = Decimal(10) ** -rng.randint(1, 9), rng.randrange(3), rng.randrange(3)
    field = rng.choice(["inertia", "initial_rate", "initial_rate", "thrust", "momentum"])
    inquiry["uncertainty"] = {field: {
        "inertia": [[spread * ({i, j} == {row, column}) for column in range(3)] for row in range(3)],
        "initial_rate": [spread * (axis == i) for axis in range(3)],
        "thrust": {inquiry["thrusters"][-1]["name"]: spread},
        "momentum": {inquiry["wheels"][-1]["name"]: spread},
    }[field]}
    for variant, change in zip(variants, (spread, -spread)):
        if field == "inertia":
            variant["inertia"][i][j] = variant["inertia"][j][i] = variant["inertia"][i][j] + change
        elif field == "initial_rate":
            variant["initial_rate"][i] += change
        elif field == "thrust":
            variant["thrusters"][-1]["torque"] = add(ZERO, variant["thrusters"][-1]["torque"], 1 + change)
        else:
            variant["wheels"][-1]["momentum"] += change
    return variants


def check_allowance(seed):
    """The same, for readings that are just within the exact allowance, and just beyond it."""
    rng = random.Random(seed)
    inquiry = draw(rng)
    variants = draw_variants(rng, inquiry)
    [theory] = inquiry["theories"]
    case = theory["fault"], theory["size"]["from"], theory["onset"]["from"]
    verdicts, faults = [], []
    for time, rates, *others in zip(TIMES, *(true_rates(each, *case, TIMES) for each in [inquiry, *variants])):
        allowance = max(math.dist(rates, other) for other in others)
        within, beyond = (
            row_for(inquiry, time, add(rates, [0, 0, allowance + share * TOLERANCE]))["verdict"]
            for share in (0.8, 1.2)
        )
        verdicts.append(within)
        if within == "ruled out" or beyond == "survives":
            faults.append(f"seed {seed}: at {time} s, it's {within} within the allowance, and {beyond} beyond")
    return verdicts, faults


def expect_no_faults(check_one, seeds):
    results = draws.on_all_cores(check_one, seeds)
    tally = collections.Counter(verdict for verdicts, _ in results for verdict in verdicts)
    failed = [faults[0] for _, faults in results if faults]
    print(*failed, f"{len(failed)} of {len(seeds)} motions failed: {dict(tally)}", sep="\n")
    assert not failed
    assert tally["survives"] > tally["undecided"]


if __name__ == "__main__":
    seeds = draws.seeds(40)
    expect_no_faults(check, seeds)
    expect_no_faults(check_allowance, seeds[:len(seeds) // 2])
