#!/bin/sh
# Runs the example, whose record simulate.py made from thruster B1 sticking at 0.12 from 131 s on.
set -eu
example=$(dirname "$0")/../example

"$PROGRAM" fit "$example/inquiry.json" "$example/rates.csv" --csv > fast.csv
"$PROGRAM" fit "$example/inquiry.json" "$example/rates.csv" --csv --plain > plain.csv
cmp fast.csv plain.csv

grep -q '^Thruster B1 stuck,0.12,131,survives,' fast.csv
grep ',survives,' fast.csv | cut -d, -f1 | uniq > survivors
printf 'Thruster B1 stuck\nLeak beside B1\n' | diff - survivors
