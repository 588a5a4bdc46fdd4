# Reviews

## 2027-01-07, at cfbb2c9

One bug, of speed. I found no wrong verdict, beyond the gaps that are listed for the owner below.

### What I tried
- 4,450 drawn inquiries, with every kind of fault, bodies from rods to plates, clocks far from 0, unsorted records, `uncertainty` and `glitch`. The report and the CSV were always the same as with `--plain`. About 15,000 of the verdicts were checked against an integrator of my own, and every "Set aside" line against the ticket's rule in exact decimals. All agreed.
- 3,200 more with extreme sizes, onsets, rates and noise, fill values and many readings at one time. None panicked, hung or differed from `--plain`.
- Odd records and inquiries: line endings, byte order marks, quotes, a file twice over or cut short, repeated keys, bad `glitch` values and odd names. Also pipes, a link, one core, and full or closed outputs.

### Bug: with `uncertainty`, a quiet day before the fault turns seconds into minutes
The inquiry:

    {"inertia": [[420,0,0],[0,360,0],[0,0,250]], "start": -86400,
     "initial_rate": [0,0,0], "noise": [0.01,0.01,0.01],
     "thrusters": [{"name": "A", "torque": [1,0,0]}],
     "uncertainty": {"inertia": [[8.4,0,0],[0,7.2,0],[0,0,5]]},
     "theories": [{"name": "A stuck", "fault": {"stuck_thruster": "A"},
       "size": {"from": 0, "to": 1, "step": 0.0005},
       "onset": {"from": 100, "to": 160, "step": 0.5}}]}

The record:

    time,x,y,z
    100,0,0,0
    150,0.311,0,0
    200,1.130,0,0

**It should take about 5 s.** Every onset is in the last 100 s, so the day before is the same for all the cases, and README.md says that the flight before an onset "is worked out once for each theory". `replay` flies one case through the whole day, with all its variants, in 2.3 s. With `"start": 0`, `fit --brief` takes 2.7 s, and finds the same 590 survivors.

**`fit --brief` took 178 s** on four cores, and 88 s with half as many sizes. Without `uncertainty`, that half takes 0.13 s, day and all.

A board would meet this by loading the day's telemetry up to the tumble. The example's spacecraft and theories, at rest for a day with a reading each minute, took 109 s with README.md's six uncertain values. That was 13 s after two quiet hours, 1.6 s after none, and 0.45 s for the day without `uncertainty`.

### For the owner to decide
These are named gaps, or could fairly be meant. Each one gave a misleading answer with exit code 0.

The *small inquiry* has moments of 100, 120 and 150, starts at rest at 0 s, and has a noise of 0.01. Its thruster has a torque of `[1,0,0]`, and its one theory is that this stuck at 1 s, at a size from 0 to 1 by 0.1. In its record the thruster is fully open: x is 0, 0, 0.573, 1.146 and 1.719 at 0 to 4 s, and y and z are 0. *With `glitch`* means the ticket's 0.5 and 3.

1. **Should `glitch` be able to set aside the tumble itself?** With `glitch`, the small inquiry loses all three readings that show the fault. The report opens "2 explanations survive", and "no fault" is the first. The readings are named further down, but nothing says that the conclusion rests on them.
2. **Is the search between cases good enough?** It also loses true theories when there's a reading every second and no gap, which README.md's table and its "mostly when" don't suggest. These are for B1 stuck on the example's spacecraft, with sizes from 0 to 1 by 0.05, and count only truths that survive `replay`:
   - With a noise of 0.0001, and onsets from 100 to 160 s by 5, it missed 34 of 209. One is a throttle of 0.94 from 103 s, in `record(q, true_rates(q, "B1", 0.94, 103, 300), 20, (0, 0))` from test/simulate.py.
   - With the example's noise, and onsets from 0 to 3,600 s by 60, it missed 16 of 235.
3. **Should a range be refused if no step lands on its `to`?** Give the small inquiry's sizes a step of 0.3. Nothing above 0.9 is then tried or searched, so no theory survives, though size 1 is in the range and survives `replay`. There's no warning.
4. **Should the report say when a cited reading is one that `glitch` couldn't judge, or let through?** With `glitch`, each of these changes to the example loses both true explanations, and nothing is set aside:
   - One more row, `135,9,,`, alone in the gap. This is the open question in NOTES.md.
   - A fill value of -9999 for x at both 10 s and 13 s, which vouch for each other across the good readings between them.
   - An x of 0.7 in place of 0.5328 at 21 s, during a burn.
   - A `within` of 0.9, and one -9999. No reading then has a neighbour, so `glitch` does nothing, and doesn't say so.
5. **Should a quoted cell that runs over several lines get a warning?** Add a `note` column, and put a ditto mark, `"`, in it on two rows. That's valid CSV for one long cell, so the second row and any between them vanish. With the small inquiry and the rows `1,0,0,0,"` and `2,0.573,0,0,"`, "no fault" survives.
6. **Is an allowance that can fall short acceptable?** README.md's case does rule out the truth: the small inquiry at size 1, with 50% on the thrust and 20 on the first moment, and x readings of 1.074 and 2.149 at 2 and 3 s. The report gives no hint that the allowance is only an estimate.
