# Notes

## Open questions
**How far does "never by the program's own rounding" reach?** Two roundings can still decide a verdict at a hair's breadth. Both were rules before, and changing either would change other verdicts, so they stay:
- A record's times are rounded to the microsecond. With times that are finer than that, a very fine gyro and a very sudden stop, the true case could be ruled out.
- Outside rest and a steady spin, an estimated error of under 0.0001 of the tolerance is ignored. So a reading that's within that error of the tolerance can fall on either side.

## Rules that must always hold
1. A case that's ruled out cites the first sample that contradicts it, and that's the sample that a plain replay of the case finds.
2. A gap is never evidence. A missing reading is never cited, and taking readings out of the file never rules out a case that had survived, with or without `glitch`.
3. Every case that fits within the noise is listed, whichever theory it belongs to. None is dropped because another fits better.
4. A case is ruled out by a measurement, and never by the integrator's own error or the program's own rounding. Where the motion magnifies that error, rounding included, enough to decide a verdict, the case is undecided.
5. The report accounts for every case, exactly once.
6. `fit` prints the same bytes with and without `--plain`, on any processor and any number of cores.
7. Input that makes no sense is refused with its place, and never guessed at.
8. A fit that's named between cases lies within its theory's ranges, and survives `replay` with the size and onset as they're printed.
9. Uncertainty only ever excuses. A case that survives without it survives with it, and a case that's ruled out either way is never cited at an earlier sample with it.
10. A reading that's within `jump` of a neighbour is never set aside.
11. Every reading that's set aside is named, and none of them is ever cited.
12. Setting glitches aside never rules out a case that survives without `glitch`, and never gets a refused record accepted.
13. Both ends of every range are tried.
14. Where the integrator's error may be why a search between cases found no fit, the top of the report says so, and names the theory. That doesn't make it a survivor.

A cell that's set aside counts as blank, so the other rules up to 9 are about the record that's left. Rule 2 is about the file itself.

All of these hold with an allowance too. A reading then contradicts a case only if it misses by more than its tolerance plus the allowance, and the integrator's error includes that in the variants.

## Other rules
- "no fault" is always tried as well, and no theory may take that name.
- One reading beyond the tolerance and the allowance rules a case out. So one wild reading can rule out the true fault, unless it's set aside as a glitch or the board blanks it.
- At rest or in a steady spin, a reading that's exactly at the tolerance as it's written, such as 1.95 against 2 for 0.05, is within it. To be sure of that, each tolerance is stretched by 1e-11 of itself and about 1e-15 of the initial rate. While the spin is about the momentum, the estimated error is added too, with its margin of 1,000, up to 0.0001 of the tolerance.
- Readings that are exactly `jump` apart as they're written, such as 0.6 and 1.1 for 0.5, are within it, however they round in binary. To be sure of that, `jump` is stretched by about 4e-16 of itself and of the reading.
- `"glitch": null` is refused. `within` is read like the inquiry's other times, so it may be in quotes. A row whose readings are all set aside is like one with none, so it doesn't count toward the record's period, and `replay` doesn't show it. `replay` names every glitch, even those after the sample that ends it. If the names can't be written to standard error, that's lost output.
- The record may be in any order. "First" means earliest, and at the same time, first in the file. If a sample surely misses on several axes, the first of x, y and z is cited.
- The record's other columns are ignored, even if they share a name or aren't UTF-8, and so is a row with no readings. UTF-16 is refused. A reading or an onset from before `start` is refused. Of a command, only the part after `start` counts.
- Of the readings that are too many steps after `start`, the refusal names the first in the file, which needn't be the earliest. A row with no readings doesn't count, whatever its time.
- Any last line with no line ending gets the warning that it may be cut short, even if it's the header or has no readings, or the record is then refused.
- The record's times are rounded to the microsecond. In the inquiry, a time with more than 6 places or a size with more than 9 is refused. Times are within ±1e12 s and sizes within ±1e9, so that their arithmetic is exact.
- A range with a single value needs no step.
- A fault that begins after the last reading survives if "no fault" does, since nothing speaks against it.
- A miss rules a case out if 1,000 times the estimated error is at most a tenth of the tolerance, or is too small to explain the miss. Otherwise the case is undecided. A case that never misses is undecided if the estimate itself ends above a tenth of the smallest tolerance. The estimate never falls, so a case that has once been too sensitive to predict isn't decided by a later reading that merely looks calm.
- A distance from a variant has the estimated errors of both flights, and the allowance has that of each share, with the same margin of 1,000. They only count at a reading that's beyond its tolerance. It's then excused, or rules the case out, if all the errors together are at most a tenth of the tolerance, or couldn't change which it does. So one value's share can excuse a reading even though another's variants can't be predicted. Otherwise the case is undecided there, and no later reading is cited in that one's place.
- Undecided cases all get the same advice, which doesn't promise that a shorter step will help. A step that's too long can hide that the motion is too sensitive as well.
- A spin that's exactly about the middle axis is decided as usual if the other axes have only zeros, since then there's no rounding to magnify. If the inertia is tilted, or parts only cancel one another, it's undecided once rounding could have grown.
- An inertia has to be symmetric and positive definite, and no principal moment may exceed the other two together by more than 1%.
- A variant's inertia that's singular to within rounding isn't taken as positive definite. An unknown name in `uncertainty` is refused even if its number is 0. A value that can't affect a case, such as the thrust of a thruster that never fires, still counts as an uncertain value.
- A record with no readings gets no line on tolerances in the report, and so none on the allowance.
- Commands to one part may not overlap, and unknown fields are refused. Wheels do as they're commanded, with no limit on speed.
- A leak's size may be negative, for the opposite direction. Its decay has to last at least 10 steps, and it's empty after 50 decays.
- A fit that's found between a theory's cases is named at the top of the report, and gets an extra row in the CSV. It isn't counted among the cases. A theory that has such a fit without uncertainty is still named with it, though perhaps for another fit.
- The line that the integrator's error could be why no fit was found is only in the report, after the line that counts undecided cases, and the two share one line of advice. A theory with a single case has no search, so it never gets one. Any other with no fit gets one if all of its cases are undecided. Or else the search has to meet an undecided case, and then find a size and onset that no reading *plainly* contradicts, by more than the tolerance, the allowance, the estimated errors with their margin, and the smallest tolerance again.
- In the CSV, a theory's name that a spreadsheet could run as a formula, such as `-Y leak`, gets a `'` before it.
- Only memory limits the number of cases in a report. If that runs out, the exit code is 102. `--csv` prints its rows as it finds them, so its memory grows with the number of sizes and of onsets, and not with that of their pairs.
