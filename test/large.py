#!/usr/bin/env python3
"""Runs the built program on an hour's record, with a million cases and with thousands of survivors."""
import csv
import os
import sys
import time

sys.dont_write_bytecode = True
import program
import simulate


def timed_fit(inquiry, label, *options):
    start = time.monotonic()
    output = program.fit(inquiry, record, *options)
    print(f"{label}: {time.monotonic() - start:.2f} s")
    return output


def with_ranges(inquiry, size, onset):
    ranges = {name: dict(zip(("from", "to", "step"), span)) for name, span in (("size", size), ("onset", onset))}
    return {**inquiry, "theories": [{**theory, **ranges} for theory in inquiry["theories"]]}


def survivors(case_list):
    rows = csv.reader(case_list.splitlines())
    return {tuple(row[:3]) for row in rows if row[3] == "survives"}


# The fault is faint, and the steps of 0.2 s put three samples in four between steps.
inquiry = {**simulate.example_inquiry(), "sigmas": 6, "step": 0.2}
rates = simulate.true_rates(inquiry, "B1", throttle=0.002, onset=600, duration=3600)
record = simulate.record(inquiry, rates, 5, blackout=(500, 800))
truth = ("Thruster B1 stuck", "0.002", "600")

wide = with_ranges(inquiry, size=(0, 0.01, 0.00002), onset=(0, 1000, 2))
assert truth in survivors(timed_fit(wide, "a million cases", "--csv"))
assert "Thruster B1 stuck" in timed_fit(wide, "their report").split("\n\n")[0]

narrow = with_ranges(inquiry, size=(0.001995, 0.002005, 0.0000001), onset=(599, 601, 0.02))
found = survivors(timed_fit(narrow, "40,000 cases that are hard to tell apart", "--csv"))
assert truth in found and len(found) > 5000, len(found)

few = with_ranges(inquiry, size=(0.0018, 0.0022, 0.00004), onset=(550, 650, 12.5))
assert timed_fit(few, "400 cases", "--csv") == timed_fit(few, "the same, plainly", "--csv", "--plain")
assert timed_fit(few, "their report") == timed_fit(few, "the same, plainly", "--plain")

# The cores share out bands, batches and pieces of the CSV, which mustn't show in the output.
if hasattr(os, "sched_setaffinity"):
    many = with_ranges(inquiry, size=(0, 0.01, 0.0001), onset=(500, 700, 2))
    outputs = timed_fit(many, "40,000 cases"), timed_fit(many, "their CSV", "--csv")
    os.sched_setaffinity(0, {min(os.sched_getaffinity(0))})
    assert outputs == (timed_fit(many, "on one core"), timed_fit(many, "their CSV", "--csv"))
