#!/usr/bin/env python3
"""Checks that on these draws, the integrator's error loses no true theory in silence. They're records
of B1 sticking that are long, or fine, or have a step that's too long, and counts what the report says.

To try more, give it a first seed, how many to draw, and any of the kinds of record: hour, two-hours,
fine and coarse.
"""
import collections
import random
import sys

sys.dont_write_bytecode = True
import draws
import simulate
from program import fit, run, top_of

TRUE_THEORY = "Thruster B1 stuck"
WARNING = "The integrator's own error could be why no fit was found between the cases of {}."
ADVICE = "A shorter step may or may not help: some motions are too sensitive to predict."
REST_OF_HOURS_REPORT = """
theory              cases  surviving  undecided  ruled out
no fault                1          0          0          1
Thruster A1 stuck   3,111          0          0      3,111
Thruster B1 stuck  24,321          0          0     24,321

The record has 482 readings, from 0 s to 3600 s.
A reading rules a case out if it misses by more than 0.05, 0.05 or 0.05 deg/s on x, y or z.
The chance that normal noise alone rules out the true case is at most 0.03%.
A verdict is about one size and onset. A fault between those that were tried may still fit.
"""


def top_of_report(inquiry, record):
    return top_of(fit(inquiry, record, "--brief"))


def survives(inquiry, record, size, onset):
    output = run("replay", inquiry, record, "--theory", TRUE_THEORY, "--size", str(size), "--onset", str(onset))
    return output.endswith("\nIt survives: no reading contradicts it.\n")


def check_hour():
    """An hour of B1 sticking, with a reading every 20 s."""
    inquiry = simulate.example_inquiry()
    record = simulate.record(inquiry, simulate.true_rates(inquiry, "B1", 0.1234, 131, 3600), 400, (118, 150))
    assert survives(inquiry, record, 0.1234, 131)
    top = top_of_report(inquiry, record)
    assert len(top) == 2 and top[1].startswith(f"  {TRUE_THEORY}, but only between its cases"), top

    # With this step the truth itself is undecided, but the other theories are still plainly false.
    assert top_of_report({**inquiry, "step": 0.3}, record) == [
        "None of the cases that were tried is known to fit the record.", WARNING.format(TRUE_THEORY), ADVICE,
    ]

    # These two reports are whole. The fit's digits show any change in the way that the search goes.
    thrusters = {**inquiry, "theories": inquiry["theories"][:2]}
    assert fit(thrusters, record, "--brief") == (
        f"One explanation survives:\n  {TRUE_THEORY}, but only between its cases, "
        f"as with size 0.123393075 from 130.918037 s. Try finer ranges.\n{REST_OF_HOURS_REPORT}"
    )
    assert fit({**thrusters, "step": 0.3}, record, "--brief") == (
        "None of the cases that were tried is known to fit the record.\n"
        f"{WARNING.format(TRUE_THEORY)}\n{ADVICE}\n{REST_OF_HOURS_REPORT}"
    )


def draw(kind, seed):
    """Returns an inquiry with the example's theories, a record with a reading each second, and the truth."""
    rng, inquiry = random.Random(seed), simulate.example_inquiry()
    size, onset, blackout = round(rng.uniform(0.06, 0.24), 4), rng.randint(2400, 2960) / 20, (118, 150)
    if kind == "fine":
        size, onset, blackout = round(rng.uniform(0.05, 0.95), 4), rng.randint(2040, 3160) / 20, (0, 0)
        inquiry["noise"] = [0.0001] * 3
        for theory in inquiry["theories"]:
            theory["size"], theory["onset"]["step"] = {"from": 0, "to": 1, "step": 0.05}, 5
    if kind == "coarse":
        inquiry["step"] = rng.choice([1, 2, 4])
    duration = {"hour": 3600, "two-hours": 7200, "fine": 300, "coarse": 600}[kind]
    rates = simulate.true_rates(inquiry, "B1", size, onset, duration)
    return inquiry, simulate.record(inquiry, rates, 20, blackout, seed), size, onset


def check(job):
    """Returns whether the truth survives a replay, and what the report says of its theory and of A1's."""
    inquiry, record, size, onset = draw(*job)
    top = top_of_report(inquiry, record)

    def said(name, top):
        is_named, has_warning = any(line.startswith(f"  {name}") for line in top), WARNING.format(name) in top
        assert not has_warning or (not is_named and top[-1] == ADVICE), top
        return "named" if is_named else "warned of" if has_warning else "dismissed"

    # The search can miss for other reasons. This puts a miss down to those if a much shorter step misses too.
    of_truth = said(TRUE_THEORY, top)
    if of_truth == "dismissed" and said(TRUE_THEORY, top_of_report({**inquiry, "step": 0.01}, record)) == "dismissed":
        of_truth = "missed at any step"
    return survives(inquiry, record, size, onset), of_truth, said("Thruster A1 stuck", top)


def check_draws(kind, seeds):
    tally = collections.Counter(draws.on_all_cores(check, [(kind, seed) for seed in seeds]))
    print(f"{kind}: {dict(tally)}")

    # A1 pushes about another axis, so it's plainly false.
    missed = tally.pop((True, "missed at any step", "dismissed"), 0)
    allowed = {(True, "named", "dismissed"), (False, "named", "dismissed"), (False, "warned of", "dismissed")}
    return set(tally) <= allowed and missed <= len(seeds) / 40


if __name__ == "__main__":
    counts = {"hour": 8, "two-hours": 3, "fine": 40, "coarse": 16}
    assert all([check_draws(kind, draws.seeds(counts[kind])) for kind in sys.argv[3:] or counts])
    check_hour()
