#!/usr/bin/env python3
"""Checks that the integrator's error never loses a true theory in silence."""
import json
import os
import pathlib
import subprocess
import sys

sys.dont_write_bytecode = True
import simulate

TRUE_THEORY = "Thruster B1 stuck"


def run(command, inquiry, record, *options):
    pathlib.Path("inquiry.json").write_text(json.dumps(inquiry))
    pathlib.Path("rates.csv").write_text(record)
    arguments = [os.environ["PROGRAM"], command, "inquiry.json", "rates.csv", *options]
    return subprocess.run(arguments, check=True, stdout=subprocess.PIPE, text=True).stdout


def top_of_report(inquiry, record):
    return run("fit", inquiry, record, "--brief").split("\n\n")[0].splitlines()


def survives(inquiry, record, size, onset):
    output = run("replay", inquiry, record, "--theory", TRUE_THEORY, "--size", str(size), "--onset", str(onset))
    return output.endswith("\nIt survives: no reading contradicts it.\n")


def check_hour():
    """An hour of B1 sticking, with a reading every 20 s."""
    inquiry = simulate.example_inquiry()
    record = simulate.record(inquiry, simulate.true_rates(inquiry, "B1", 0.1234, 131, 3600), 400, (118, 150))
    assert survives(inquiry, record, 0.1234, 131)
    top = top_of_report(inquiry, record)
    assert len(top) == 2 and top[1].startswith(f"  {TRUE_THEORY}, but only between its cases"), top


check_hour()
