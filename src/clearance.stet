// What the scout can tell of a sample and the plain replay's prediction, from a rate that's only
// near to that prediction. Each answer is proved, rounding included, given that it's as near as the
// margin says.
import ./allowance { no_allowance }
import ./margin { rounding }
import ./motion { Motion }
import ./record { Record, Sample, degrees_per_radian }
import ./replay { Citation }
import ./rules { in_degrees, misses_nothing, misses, surely_contradicts }
import ./series { is_stray }
import ./vector { Axis, Vector }

part proofs/clearance

// What the margin says of one leap. All but the doubt are in degrees a second.
pub data Clearance {
  tolerance: Vector,
  error: F64,  // How far a lane's rate can be from the plain prediction.
  slack: F64,  // How much further the cubic of its first four terms can be.
  doubt: F64,  // No plain replay's is greater.
}

// The margin was wide enough for a lane with this rate and cubic, whose plain replay has this
// motion. Nothing proves this.
pub spec fn Clearance.holds(self, rate: Vector, cubic: Vector, motion: Motion) -> Bool {
  @is_near(rate, motion) and every axis: Axis {
    (cubic.along(axis) - in_degrees(motion, axis)).abs() <= @error + @slack
  }
}

pub spec fn Clearance.is_near(self, rate: Vector, motion: Motion) -> Bool {
  0.0 <= motion.doubt <= @doubt and rate.is_within(1e8) and every axis: Axis {
    in_degrees(motion, axis).abs() <= 1e8
      and (rate.along(axis) - in_degrees(motion, axis)).abs() <= @error
  }
}

// The numbers are of a size for which the rounding has been proved.
pub spec fn Clearance.is_ordinary(self, sample: Sample) -> Bool {
  0.0 <= @slack <= 1e8 and @doubt <= 1e8 and every axis: Axis {
    (measured, tolerance) = (sample.readings.along(axis), @tolerance.along(axis))
    (measured.is_nan() or measured.abs() <= 1e8)
      and 1e-12 <= tolerance <= 1e8
      and 0.0 <= @error <= tolerance
  }
}

// A lane that's at most this far from each reading misses none of them.
pub inline fn Clearance.limit(self) -> Vector {
  @tolerance.scaled(1.0 - rounding).minus(Vector(@error, @error, @error))
}

pub proof fn Clearance.clears_lane(self, sample: Sample, rate: Vector, motion: Motion) {
  require @is_ordinary(sample),
    @is_near(rate, motion),
    not is_stray(rate, sample.readings, @limit())

  claim misses_nothing(sample, motion, @tolerance)

  clears_axis(self, sample, rate, motion, :x)
  clears_axis(self, sample, rate, motion, :y)
  clears_axis(self, sample, rate, motion, :z)
}

// True means that every lane whose cubic is between `low` and `high` misses nothing.
pub inline fn Clearance.clears_all(self, sample: Sample, low: Vector, high: Vector) -> Bool {
  limit = @limit().minus(Vector(@slack, @slack, @slack))
  not high.minus(sample.readings).greater(sample.readings.minus(low)).exceeds(limit)
}

pub proof fn Clearance.clears_envelope(
  self,
  sample: Sample,
  low: Vector,
  high: Vector,
  rate: Vector,
  cubic: Vector,
  motion: Motion,
) {
  require @is_ordinary(sample), @holds(rate, cubic, motion), @clears_all(sample, low, high)
  require cubic.is_between(low, high), low.is_within(1e9), high.is_within(1e9)

  claim misses_nothing(sample, motion, @tolerance)

  envelope_clears_axis(self, sample, low, high, cubic, motion, :x)
  envelope_clears_axis(self, sample, low, high, cubic, motion, :y)
  envelope_clears_axis(self, sample, low, high, cubic, motion, :z)
}

// Returns the axis that `replay.judge` would cite with no allowance, if that's the same for any
// prediction within the error of this rate, and any doubt up to the margin's.
pub fn Clearance.cited_axis(self, sample: Sample, rate: Vector) -> Axis? {
  // A gap is never cited, whatever the margin.
  claim if result is some(axis) { sample.reading(axis) is not none }

  claim every motion: Motion {
    if result is some(axis) and @is_ordinary(sample) and @is_near(rate, motion) {
      surely_contradicts(sample, axis, motion, no_allowance, @tolerance) and every earlier: Axis {
        Int(earlier) >= Int(axis) or not misses(sample, earlier, motion, @tolerance.along(earlier))
      }
    }
  }

  for at, axis in Axis.all {
    invariant every motion: Motion, earlier: Axis {
      if Int(earlier) < at and @is_ordinary(sample) and @is_near(rate, motion) {
        not misses(sample, earlier, motion, @tolerance.along(earlier))
      }
    }

    prove every motion: Motion {
      if @is_ordinary(sample) and @is_near(rate, motion) {
        (not @is_clear(sample, rate, axis)
            or not misses(sample, axis, motion, @tolerance.along(axis)))
          and (not @is_sure_to_contradict(sample, rate, axis)
            or surely_contradicts(sample, axis, motion, no_allowance, @tolerance))
      }
    } by {
      if @is_clear(sample, rate, axis) { clears_axis(self, sample, rate, motion, axis) }
      if @is_sure_to_contradict(sample, rate, axis) {
        contradicts_on_axis(self, sample, rate, motion, axis)
      }
    }

    if @is_clear(sample, rate, axis) { continue }
    return if @is_sure_to_contradict(sample, rate, axis) { axis } else { none }
  }

  none
}

fn Clearance.is_clear(self, sample: Sample, rate: Vector, axis: Axis) -> Bool {
  measured = sample.reading(axis) else return true
  (rate.along(axis) - measured).abs() <= @limit().along(axis)
}

fn Clearance.is_sure_to_contradict(self, sample: Sample, rate: Vector, axis: Axis) -> Bool {
  measured = sample.reading(axis) else return false
  needed = @tolerance.along(axis) + leeway(@doubt, @tolerance.along(axis))
  (rate.along(axis) - measured).abs() > needed * (1.0 + rounding) + @error
}

// How far beyond the tolerance a miss has to be, to be the case's own and not the integrator's.
fn leeway(doubt: F64, tolerance: F64) -> F64 {
  error = replay.possible_error(doubt)
  if replay.is_negligible(error, tolerance) {
    replay.excusable_rounding(error, tolerance)
  } else {
    error
  }
}
