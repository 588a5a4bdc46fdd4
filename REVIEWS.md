# Reviews

## 2027-01-07, at cfbb2c9

One bug, of speed. I found no wrong verdict, beyond the gaps that are listed for the owner below.

### What I tried
- 4,450 drawn inquiries, with every kind of fault, bodies from rods to plates, clocks far from 0, unsorted records, `uncertainty` and `glitch`. The report and the CSV were always the same as with `--plain`. About 15,000 of the verdicts were checked against an integrator of my own, and every "Set aside" line against the ticket's rule in exact decimals. All agreed.
- 3,200 more with extreme sizes, onsets, rates and noise, fill values and many readings at one time. None panicked, hung or differed from `--plain`.
- Odd records and inquiries: line endings, byte order marks, quotes, a file twice over or cut short, repeated keys, bad `glitch` values and odd names. Also pipes, a link, one core, and full or closed outputs.

### Bug: with `uncertainty`, a quiet day before the fault turns seconds into minutes
The inquiry:

    {"inertia": [[420,0,0],[0,360,0],[0,0,250]], "start": -86400,
     "initial_rate": [0,0,0], "noise": [0.01,0.01,0.01],
     "thrusters": [{"name": "A", "torque": [1,0,0]}],
     "uncertainty": {"inertia": [[8.4,0,0],[0,7.2,0],[0,0,5]]},
     "theories": [{"name": "A stuck", "fault": {"stuck_thruster": "A"},
       "size": {"from": 0, "to": 1, "step": 0.0005},
       "onset": {"from": 100, "to": 160, "step": 0.5}}]}

The record:

    time,x,y,z
    100,0,0,0
    150,0.311,0,0
    200,1.130,0,0

**It should take about 5 s.** Every onset is in the last 100 s, so the day before is the same for all the cases, and README.md says that the flight before an onset "is worked out once for each theory". `replay` flies one case through the whole day, with all its variants, in 2.3 s. With `"start": 0`, `fit --brief` takes 2.7 s, and finds the same 590 survivors.

**`fit --brief` took 178 s** on four cores, and 88 s with half as many sizes. Without `uncertainty`, that half takes 0.13 s, day and all.

A board would meet this by loading the day's telemetry up to the tumble. The example's spacecraft and theories, at rest for a day with a reading each minute, took 109 s with README.md's six uncertain values. That was 13 s after two quiet hours, 1.6 s after none, and 0.45 s for the day without `uncertainty`.

### For the owner to decide
These are named gaps, or could fairly be meant. Each one gave a misleading answer with exit code 0.

The *small inquiry* has moments of 100, 120 and 150, starts at rest at 0 s, and has a noise of 0.01. Its thruster has a torque of `[1,0,0]`, and its one theory is that this stuck at 1 s, at a size from 0 to 1 by 0.1. In its record the thruster is fully open: x is 0, 0, 0.573, 1.146 and 1.719 at 0 to 4 s, and y and z are 0. *With `glitch`* means the ticket's 0.5 and 3.

1. **Should `glitch` be able to set aside the tumble itself?** With `glitch`, the small inquiry loses all three readings that show the fault. The report opens "2 explanations survive", and "no fault" is the first. The readings are named further down, but nothing says that the conclusion rests on them.
2. **Is the search between cases good enough?** It also loses true theories when there's a reading every second and no gap, which README.md's table and its "mostly when" don't suggest. These are for B1 stuck on the example's spacecraft, with sizes from 0 to 1 by 0.05, and count only truths that survive `replay`:
   - With a noise of 0.0001, and onsets from 100 to 160 s by 5, it missed 34 of 209. One is a throttle of 0.94 from 103 s, in `record(q, true_rates(q, "B1", 0.94, 103, 300), 20, (0, 0))` from test/simulate.py.
   - With the example's noise, and onsets from 0 to 3,600 s by 60, it missed 16 of 235.
3. **Should a range be refused if no step lands on its `to`?** Give the small inquiry's sizes a step of 0.3. Nothing above 0.9 is then tried or searched, so no theory survives, though size 1 is in the range and survives `replay`. There's no warning.
4. **Should the report say when a cited reading is one that `glitch` couldn't judge, or let through?** With `glitch`, each of these changes to the example loses both true explanations, and nothing is set aside:
   - One more row, `135,9,,`, alone in the gap. This is the open question in NOTES.md.
   - A fill value of -9999 for x at both 10 s and 13 s, which vouch for each other across the good readings between them.
   - An x of 0.7 in place of 0.5328 at 21 s, during a burn.
   - A `within` of 0.9, and one -9999. No reading then has a neighbour, so `glitch` does nothing, and doesn't say so.
5. **Should a quoted cell that runs over several lines get a warning?** Add a `note` column, and put a ditto mark, `"`, in it on two rows. That's valid CSV for one long cell, so the second row and any between them vanish. With the small inquiry and the rows `1,0,0,0,"` and `2,0.573,0,0,"`, "no fault" survives.
6. **Is an allowance that can fall short acceptable?** README.md's case does rule out the truth: the small inquiry at size 1, with 50% on the thrust and 20 on the first moment, and x readings of 1.074 and 2.149 at 2 and 3 s. The report gives no hint that the allowance is only an estimate.

## 2027-01-07, second review, at e31d551

Three bugs: one of speed, and two wrong verdicts at narrow edges. Question 7 below is a named gap, but is more likely to mislead a board than any of them.

### What I tried
I looked where the first review didn't: at the edge of the tolerance, at long tumbles and long gaps, and at the report's text.
- The scout's margin, on 16,000 drawn inquiries, with a reading a few bits to each side of the tolerance. The report was always the same as with `--plain`.
- 20,000 drawn true cases, with coarse steps and tight tolerances, against a model of my own. 140 were ruled out, and all were seized wheels (bug 3).
- 2,000 reports against their CSVs, for every listed range, count, citation and prediction. Every fit between cases was also replayed. All agreed.
- The example without AVX-512, under valgrind, which gave the same bytes. Odd numbers in cells, and negative values for `replay`.
- Large inputs, with the example's spacecraft: 259,000 wheel commands, 400 theories, 600,000 onsets, a million sizes, and 1,000 rows a second. Each took under a second. With six uncertain values, the commands took 3.5 s and 0.9 GB, and the rows took 79 s.

### Bug 1: after a day's gap, the search between 121 cases takes minutes
The inquiry:

    {"inertia": [[420,6,-4],[6,360,3],[-4,3,250]], "start": 0,
     "initial_rate": [0,0,0], "noise": [0.01,0.01,0.01],
     "uncertainty": {"inertia": [[8.4,0,0],[0,7.2,0],[0,0,5]]},
     "theories": [{"name": "Leak", "fault": {"leak": {"axis": [1,0,0]}},
       "size": {"from": 0, "to": 0.001, "step": 0.0001},
       "onset": {"from": 0, "to": 600, "step": 60}}]}

The record is of a slow leak about z, so the theory is false:

    time,x,y,z
    0,0,0,0
    86400,0.0609,-0.1004,2.9633

**It should take seconds.** README.md says that a late reading is slow because each case has to be flown to it, but `--csv` has printed every case's verdict after 5.5 s. `replay` flies one case in 1.1 s.

**`fit --brief` took 218 s.** `--csv` spent 210 s after its last row, mostly on one of the four cores, and printed nothing more. Without `uncertainty`, `fit --brief` takes 12 s. This isn't the first review's bug, since here the day comes after the onsets. A board would meet it when the spacecraft is lost for a day.

### Bug 2: a reading that's exactly at the tolerance can rule a case out
The inquiry, with a record whose one row is `1,0,0,1.95`:

    {"inertia": [[100,0,0],[0,120,0],[0,0,150]], "start": 0,
     "initial_rate": [0,0,2], "noise": [0.01,0.01,0.01], "theories": []}

**"no fault" should survive.** The spin is steady at 2 deg/s, and the report itself says that a reading has to miss by "more than 0.05". With 2.05 in place of 1.95, it does survive.

**It's ruled out,** and `replay` says that "it misses z by 0.05000 deg/s". The same happens at rest, with a noise of 0.15, `"sigmas": 3` and a reading of 0.45. It takes a steady spin or rest, and readings with few digits. NOTES.md settles such a tie for `jump`, but not for the tolerance.

### Bug 3: a true seized wheel can be ruled out by a reading taken while it stops
The inquiry:

    {"inertia": [[100,0,0],[0,120,0],[0,0,150]], "start": 0,
     "initial_rate": [0,0,0], "noise": [0.00001,0.00001,0.00001],
     "wheels": [{"name": "W", "axis": [1,0,0], "momentum": 10}],
     "theories": [{"name": "W seized", "fault": {"seized_wheel": "W"},
       "size": {"from": 3000, "to": 3000}, "onset": {"from": 1, "to": 1}}]}

The record:

    time,x,y,z
    1,0,0,0
    1.003,5.156620,0,0
    1.01,5.729578,0,0

**The case should survive,** or at worst be undecided, by rules 3 and 4 in NOTES.md. In 0.003 s, 3,000 N m gives the body 9 N m s. That's 0.09 rad/s, or 5.156620 deg/s, just as recorded.

**It's ruled out by line 3,** with a prediction of 5.157136, which is ten tolerances off. Few boards would meet this, since it takes a very sudden stop or a very fine gyro. In the 30 drawn cases that I tried again, a step 300 times shorter didn't help.

### For the owner to decide
These follow on from the first review's six. Each gave a misleading answer with exit code 0.

7. **Should the report say when the search between cases may need a shorter `step`?** With the example's own inquiry and gap, a longer record loses the true theory. The report mostly shows no undecided case, and so gives no advice on the step. README.md's table has no misses for this gap, and its only advice is finer ranges. These are for B1 stuck, with throttles from 0.06 to 0.24 and onsets from 120 to 148 s, and 100 draws in each row:

   | The record ends at | Theory lost | Of those, with nothing undecided | Lost with `"step": 0.02` |
   |-|-|-|-|
   | 1,800 s | 0 | 0 | 0 |
   | 3,600 s | 45 | 35 | 2 |
   | 7,200 s | 95 | 71 | 61 |

   At 3,600 s, all 100 truths survive `replay` at the default step. One such record is `record(q, true_rates(q, "B1", 0.1234, 131, 3600), 20, (118, 150))` from test/simulate.py. The report says "None of the cases that were tried is known to fit", with every case ruled out. It names B1 if the step is 0.02, or if the record is cut to its first half.
8. **Should the report say that `initial_rate` was taken as exact?** A board is likely to copy it from the first reading, noise and all. Done that way, the example's true theory was lost for 25 of 200 drawn records. The report puts the chance that noise alone rules out the true case at under 0.1%.
9. **Should the report itself warn of a last line that's cut short?** Take the last 6 bytes off example/rates.csv, so that its last z reads 0. Both true explanations are lost. The warning goes only to standard error, so a board that's handed the report doesn't see it.
