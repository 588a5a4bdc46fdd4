#!/usr/bin/env python3
"""Checks that the example's report names each case exactly once, with the verdict that the CSV has."""
import re
import sys

sys.dont_write_bytecode = True
import simulate
from program import csv_rows, fit


def ends(cell):
    values = [float(value) for value in cell.split(" to ")]
    return values[0], values[-1]


def listed_rows(report):
    """Yields each row of the report's lists, with its section and its theory."""
    for line in report[report.index("SURVIVING"):]:
        if line in ("SURVIVING", "RULED OUT"):
            section = line
        elif line and not line.startswith(" "):
            theory = line
        elif re.match(r"  \d", line) and theory != "no fault":
            yield section, theory, re.split(r"  +", line.strip())


inquiry, record = simulate.example_inquiry(), simulate.example_record()

# The cases that the report hasn't named yet, by theory, onset and size.
unnamed = {}
for case in csv_rows(inquiry, record):
    if case["theory"] != "no fault":
        by_onset = unnamed.setdefault(case["theory"], {})
        by_onset.setdefault(float(case["onset"]), {})[float(case["size"])] = case

for section, theory, cells in listed_rows(fit(inquiry, record).splitlines()):
    (first, last), (smallest, largest) = ends(cells[-3]), ends(cells[-2])
    cases = [
        by_size.pop(size)
        for onset, by_size in unnamed[theory].items() if first <= onset <= last
        for size in list(by_size) if smallest <= size <= largest
    ]
    assert len(cases) == int(cells[-1].replace(",", "")), cells

    if section == "SURVIVING":
        assert all(case["verdict"] == "survives" for case in cases), cells
    else:
        assert all([case["line"], case["time"], case["axis"]] == cells[:3] for case in cases), cells
        assert all(float(case["measured"]) == float(cells[3]) for case in cases), cells
        predicted = [round(float(case["predicted"]), 5) for case in cases]
        assert (min(predicted), max(predicted)) == ends(cells[4]), cells

assert not any(by_size for by_onset in unnamed.values() for by_size in by_onset.values())
