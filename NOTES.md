# Notes

## Rules that must always hold
1. A case that's ruled out cites the first sample that contradicts it, and that's the sample that a plain replay of the case finds. A reading contradicts a case only if it misses by more than its tolerance plus any allowance.
2. A gap is never evidence. A missing reading is never cited, and taking readings out of the file never rules out a case that had survived, with or without `glitch`.
3. Every case that fits within the noise is listed, whichever theory it belongs to. None is dropped because another fits better.
4. A case is ruled out by a measurement, and never by the integrator's own error, in any variant either, or by the program's own rounding. Where the motion magnifies that error, rounding included, enough to decide a verdict, the case is undecided. This rule has two limits:
   - A record's times are rounded to the microsecond. With times that are finer than that, a very fine gyro and a very sudden stop, the true case could be ruled out.
   - Outside rest and a steady spin, an estimated error of under 0.0001 of the tolerance is ignored. So a reading that's within that error of the tolerance can fall on either side.
5. Every case is tried, with both ends of every range, and the report accounts for it exactly once.
6. `fit` prints the same bytes with and without `--plain`, on any processor and any number of cores.
7. Input that makes no sense is refused with its place, and never guessed at.
8. A fit that's named between cases lies within its theory's ranges, and survives `replay` with the size and onset as they're printed. Where the search finds no fit, but finds that the integrator's error may be why, the top of the report says so and names the theory. That doesn't make it a survivor.
9. Uncertainty only ever excuses. A case that survives without it survives with it, and a case that's ruled out either way is never cited at an earlier sample with it. A theory that has a fit between its cases without it is still named with it, though perhaps for another fit.
10. A reading that's within `jump` of a neighbour is never set aside. Every reading that is set aside is named, and then counts as a gap. That never rules out a case that survives without `glitch`, and never gets a refused record accepted.

## Other rules

### The inquiry
- No theory may take the name "no fault". Unknown fields are refused, and so are `"glitch": null` and an unknown name in `uncertainty`, even if its number is 0.
- A time with more than 6 places, or a size with more than 9, is refused. Times are within ±1e12 s and sizes within ±1e9. A time may be in quotes, and so may `within`.
- An onset before `start` is refused. Of a command, only the part after `start` counts. Commands to one part may not overlap.
- An inertia has to be symmetric and positive definite, and no principal moment may exceed the other two together by more than 1%. A variant's only has to be positive definite, which one that's singular to within rounding isn't.
- A leak's decay has to last at least 10 steps, and the leak is empty after 50 decays.
- A value that can't affect a case, such as the thrust of a thruster that never fires, still counts as an uncertain value.

### The record
- The record may be in any order. "First" means earliest, then first in the file, and then x, y and z. Glitches are named in that order. Of the axes that surely contradict a case in one sample, the first is cited.
- Other columns are ignored, even if they share a name or aren't UTF-8. UTF-16 is refused, and so is a reading from before `start`.
- A row with no readings is ignored, whatever its time. So is one whose readings are all set aside: it doesn't count toward the record's period, and `replay` doesn't show it.
- Of the readings that are too many steps after `start`, the refusal names the first in the file, which needn't be the earliest.
- Any last line with no line ending gets the warning that it may be cut short, even if it's the header or has no readings, or the record is then refused.
- Readings that are exactly `jump` apart as they're written, such as 0.6 and 1.1 for 0.5, are within it. To be sure of that, `jump` is stretched by about 4e-16 of itself and of the reading.

### Verdicts
- A fault that begins after the last reading survives if "no fault" does, since nothing speaks against it.
- So that a reading that's exactly at the tolerance is within it, each tolerance is stretched by 1e-11 of itself and about 1e-15 of the initial rate. At rest or in a steady spin, the estimated error is added too, with its margin of 1,000, up to 0.0001 of the tolerance.
- A reading that's beyond its tolerance is excused, or rules the case out, only if 1,000 times the estimated errors is at most a tenth of the tolerance, or couldn't change which it does. Otherwise the case is undecided there, and no later reading is cited in that one's place. The errors are the case's own, and those of both flights in each share of its allowance. So one value's share can excuse a reading even though another's variants can't be predicted.
- A case that gets past every reading is undecided if its estimated error ends above a tenth of the smallest tolerance. The estimate never falls, so a case that has once been too sensitive to predict isn't decided by a later reading that merely looks calm.
- A spin that's exactly about the middle axis is decided as usual if the other axes have only zeros, since then there's no rounding to magnify. If the inertia is tilted, or parts only cancel one another, it's undecided once rounding could have grown.
- A theory with a single case has no search between cases. Any other with no fit gets the line on the integrator's error if all of its cases are undecided. Or else the search has to meet an undecided size and onset, and then find one that no reading misses by more than the tolerance, the allowance, the estimated errors with their margin, and the smallest tolerance again.

### Output
- A fit between cases isn't counted among the cases. It gets an extra row in the CSV.
- The report's line on why no fit was found comes after the line that counts undecided cases. The two share one line of advice, which is the same for every undecided case and doesn't promise that a shorter step will help.
- A record with no readings gets no line on tolerances in the report, and so none on the allowance.
- With an uncertainty, quiet hours before a theory's first onset cost `fit` about what they cost one `replay`, however many cases it has.
- Glitches are named after the report's line that begins "The record has", even with `--brief`, and aren't counted among its readings. One that has no neighbours is named as such. `replay` names them all, even those after the sample that ends it. If the names can't be written to standard error, that's lost output.
- In the CSV, a theory's name that a spreadsheet could run as a formula, such as `-Y leak`, gets a `'` before it.
- Only memory limits the number of cases in a report. If that runs out, the exit code is 102. `--csv` prints its rows as it finds them, so its memory grows with the number of sizes and of onsets, and not with that of their pairs.
