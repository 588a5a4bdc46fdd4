# Notes

## Open questions
None.

## Rules that must always hold
1. A case that's ruled out cites the first sample that contradicts it, and that's the sample that a plain replay of the case finds.
2. A gap is never evidence. A missing reading is never cited, and taking readings away never rules out a case that had survived.
3. Every case that fits within the noise is listed, whichever theory it belongs to. None is dropped because another fits better.
4. A case is ruled out by a measurement, and never by the integrator's own error. Where the motion magnifies that error, rounding included, enough to decide a verdict, the case is undecided.
5. The report accounts for every case, exactly once.
6. `fit` prints the same bytes with and without `--plain`, on any processor and any number of cores.
7. Input that makes no sense is refused with its place, and never guessed at.
8. A fit that's named between cases lies within its theory's ranges, and survives `replay` with the size and onset as they're printed.

## Other rules
- "no fault" is always tried as well, and no theory may take that name.
- One reading beyond the tolerance rules a case out. So one wild reading can rule out the true fault, and the board has to blank the readings that it doesn't trust.
- The record may be in any order. "First" means earliest, and at the same time, first in the file. If a sample surely misses on several axes, the first of x, y and z is cited.
- The record's other columns are ignored, even if they share a name or aren't UTF-8, and so is a row with no readings. UTF-16 is refused. A reading or an onset from before `start` is refused. Of a command, only the part after `start` counts.
- Of the readings that are too many steps after `start`, the refusal names the first in the file, which needn't be the earliest. A row with no readings doesn't count, whatever its time.
- Any last line with no line ending gets the warning that it may be cut short, even if it's the header or has no readings, or the record is then refused.
- The record's times are rounded to the microsecond. In the inquiry, a time with more than 6 places or a size with more than 9 is refused. Times are within ±1e12 s and sizes within ±1e9, so that their arithmetic is exact.
- A range includes `to` only if a step lands on it. One with a single value needs no step.
- A fault that begins after the last reading survives if "no fault" does, since nothing speaks against it.
- A miss rules a case out if 1,000 times the estimated error is at most a tenth of the tolerance, or is too small to explain the miss. Otherwise the case is undecided. A case that never misses is undecided if the estimate itself ends above a tenth of the smallest tolerance. The estimate never falls, so a case that has once been too sensitive to predict isn't decided by a later reading that merely looks calm.
- Undecided cases all get the same advice, which doesn't promise that a shorter step will help. A step that's too long can hide that the motion is too sensitive as well.
- A spin that's exactly about the middle axis is decided as usual if the other axes have only zeros, since then there's no rounding to magnify. If the inertia is tilted, or parts only cancel one another, it's undecided once rounding could have grown.
- An inertia has to be symmetric and positive definite, and no principal moment may exceed the other two together by more than 1%.
- Commands to one part may not overlap, and unknown fields are refused. Wheels do as they're commanded, with no limit on speed.
- A leak's size may be negative, for the opposite direction. Its decay has to last at least 10 steps, and it's empty after 50 decays.
- A fit that's found between a theory's cases is named at the top of the report, and gets an extra row in the CSV. It isn't counted among the cases. The search stays between the first case and the last, so it doesn't reach a `to` that no step lands on.
- In the CSV, a theory's name that a spreadsheet could run as a formula, such as `-Y leak`, gets a `'` before it.
- Only memory limits the number of cases in a report. If that runs out, the exit code is 102. `--csv` prints its rows as it finds them, so its memory grows with the number of sizes and of onsets, and not with that of their pairs.
