"""Runs the built program, $PROGRAM, for the scripts in this folder."""
import csv
import json
import os
import pathlib
import subprocess
import tempfile


def run(command, inquiry, record, *options):
    """Returns what it prints. The inquiry may hold Decimals, and the record is the text of its file.

    Each run has a folder of its own, so several can go at once.
    """
    with tempfile.TemporaryDirectory(dir=".") as folder:
        files = pathlib.Path(folder, "inquiry.json"), pathlib.Path(folder, "rates.csv")
        files[0].write_text(json.dumps(inquiry, default=float))
        files[1].write_text(record)
        arguments = [os.environ["PROGRAM"], command, *files, *options]
        return subprocess.run(arguments, check=True, stdout=subprocess.PIPE, text=True).stdout


def fit(inquiry, record, *options):
    return run("fit", inquiry, record, *options)


def csv_rows(inquiry, record, *options):
    """Returns the rows of `fit --csv`, each with its cells by name. The first is for "no fault"."""
    return list(csv.DictReader(fit(inquiry, record, "--csv", *options).splitlines()))


def top_of(report):
    """Returns the lines of the report's conclusion."""
    return report.split("\n\n")[0].splitlines()


def record_of(rows):
    """Each row has a time and three rates."""
    return "time,x,y,z\n" + "".join(",".join(map(str, row)) + "\n" for row in rows)
