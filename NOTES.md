# Notes

## Open questions
- **How well are the inertia and the starting rate known?** The spec only speaks of noise in the measurements, so both are taken as exact. A board that doubts them has to widen the tolerance, or run again with other values.
- **How far is "too far"?** One reading that's more than a fixed number of standard deviations from the prediction, five unless the board says otherwise. So one wild reading can rule out the true fault, and the board has to blank the readings that it doesn't trust.
- **What does a fault's size mean?** For a stuck thruster it's the share of full thrust, for a leak the torque at onset, and for a seized wheel the friction torque. Each case has one fault.

## Rules that must always hold
1. A case that's ruled out cites the first sample that contradicts it, and that's the sample that a plain replay of the case finds.
2. A gap is never evidence. A missing reading is never cited, and taking readings away never rules out a case that had survived.
3. Every case that fits within the noise is listed, whichever theory it belongs to. None is dropped because another fits better.
4. A case is ruled out by a measurement, and never by the integrator's own error.
5. The report accounts for every case, exactly once.
6. Input that makes no sense is refused with its place, and never guessed at.
