# Notes

## Open questions
- **How well are the inertia and the starting rate known?** The spec only speaks of noise in the measurements, so both are taken as exact. A board that doubts them has to widen the tolerance, or run again with other values. It matters: in the example, 428 in place of the inertia's 420 rules out every case, with no warning. The alternative is to enter how well they're known, and to widen each case's tolerance as that error grows.
- **Should a motion that's too sensitive to predict be undecided?** Rule 4 fails for a spin that's almost exactly about the middle axis, where rounding decides when the body flips. With moments of 300, 200 and 110 and an `initial_rate` of `[0.000001, 20, 0]`, the exact rates at 270 s are 0.5872, -19.9727 and -1.0221, yet that reading rules out "no fault", and a shorter step doesn't help. It takes a starting rate that's known far better than a gyro could, so it's left as it is. Following how each case's errors grow would mend this and answer the question above, but would slow every step.
- **Is the search between cases good enough?** If it misses, a true theory is shown with every case ruled out. For a stuck thruster on the example's spacecraft, at a throttle from 0.05 to 0.95, it missed 14 of 150 true faults with steps of 0.01 and 1 s, and 52 with steps of 0.1 and 10 s. The report only warns of that in general. A least-squares search might miss fewer.
- **Should a record that seems cut short be refused?** A last line needs no line ending, as CSV allows. So a file that's cut in the middle of its last number gives a wrong reading, which can rule out the true case. Refusing it would also refuse some whole files.
- **Should a reading long after the others be refused?** It could be a damaged time or a real contact, so it's used. The work grows with the time that the record spans, and nothing shows progress. One more row at 35 days takes the example from 0.01 s to 4 minutes, nearly all in the search between cases.
- **How far is "too far"?** One reading that's more than a fixed number of standard deviations from the prediction, five unless the board says otherwise. So one wild reading can rule out the true fault, and the board has to blank the readings that it doesn't trust.
- **What does a fault's size mean?** For a stuck thruster it's the share of full thrust, for a leak the torque at onset, and for a seized wheel the friction torque. Each case has one fault.
- **What about a case that the integrator can't follow?** The spec has only survivors and eliminated cases. Calling such a case either would be a guess, so it's listed as undecided.

## Rules that must always hold
1. A case that's ruled out cites the first sample that contradicts it, and that's the sample that a plain replay of the case finds.
2. A gap is never evidence. A missing reading is never cited, and taking readings away never rules out a case that had survived.
3. Every case that fits within the noise is listed, whichever theory it belongs to. None is dropped because another fits better.
4. A case is ruled out by a measurement, and never by the integrator's own error. The open questions have the one known exception.
5. The report accounts for every case, exactly once.
6. `fit` prints the same bytes with and without `--plain`, on any processor and any number of cores.
7. Input that makes no sense is refused with its place, and never guessed at.

## Other rules
- "no fault" is always tried as well, and no theory may take that name.
- The record may be in any order. "First" means earliest, and at the same time, first in the file. If a sample surely misses on several axes, the first of x, y and z is cited.
- The record's other columns are ignored, even if they share a name or aren't UTF-8, and so is a row with no readings. UTF-16 is refused. A reading or an onset from before `start` is refused. Of a command, only the part after `start` counts.
- The record's times are rounded to the microsecond. In the inquiry, a time with more than 6 places or a size with more than 9 is refused. Times are within ±1e12 s and sizes within ±1e9, so that their arithmetic is exact.
- A range includes `to` only if a step lands on it. One with a single value needs no step.
- A fault that begins after the last reading survives if "no fault" does, since nothing speaks against it.
- A miss rules a case out if 1,000 times the estimated error is at most a tenth of the tolerance, or is too small to explain the miss. Otherwise the case is undecided. A case that never misses is undecided if the estimate itself ends above a tenth of the smallest tolerance.
- An inertia has to be symmetric and positive definite, and no principal moment may exceed the other two together by more than 1%.
- Commands to one part may not overlap, and unknown fields are refused. Wheels do as they're commanded, with no limit on speed.
- A leak's size may be negative, for the opposite direction. Its decay has to last at least 10 steps, and it's empty after 50 decays.
- A fit that's found between a theory's cases is named at the top of the report, and gets an extra row in the CSV. It isn't counted among the cases.
- In the CSV, a theory's name that a spreadsheet could run as a formula, such as `-Y leak`, gets a `'` before it.
- Only memory limits the number of cases in a report. If that runs out, the exit code is 102. `--csv` prints its rows as it finds them, so its memory grows with the number of sizes and of onsets, and not with that of their pairs.
