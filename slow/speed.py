#!/usr/bin/env python3
"""Times the built program on load.py's inquiries, and checks a part of each against a plain replay."""
import filecmp
import json
import os
import pathlib
import subprocess
import sys
import time

sys.dont_write_bytecode = True
import load


def fit(inquiry, output, *options):
    """Returns the time that it took."""
    with open(output, "wb") as file:
        start = time.monotonic()
        subprocess.run([os.environ["PROGRAM"], "fit", inquiry, "rates.csv", *options], check=True, stdout=file)
        return time.monotonic() - start


load.write()
for name in ("first", "second"):
    report, case_list = fit(f"{name}.json", "report.txt"), fit(f"{name}.json", "cases.csv", "--csv")
    print(f"{name} look: report {report:.2f} s, --csv {case_list:.2f} s")
    survivors = pathlib.Path("report.txt").read_text().split("\n\n")[0].splitlines()[1:]
    assert survivors == ["  T3 stuck", "  Leak beside T3"], survivors

    inquiry = json.loads(pathlib.Path(f"{name}.json").read_text())
    for theory in inquiry["theories"]:
        for span, factor in ((theory["size"], 20), (theory["onset"], 30)):
            span["step"] = round(span["step"] * factor, 9)
    pathlib.Path("part.json").write_text(json.dumps(inquiry))
    for options in ([], ["--csv"]):
        fit("part.json", "fast", *options)
        fit("part.json", "plain", "--plain", *options)
        assert filecmp.cmp("fast", "plain", shallow=False), (name, options)
