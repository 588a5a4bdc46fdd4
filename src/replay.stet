// The plain replay: one case, from the start, against each sample in turn. It defines the verdicts.
import ./allowance { Allowance, VariantFlights }
import ./course { flight_at, flown, is_on_course, is_on_way, prediction }
import ./model { Case, Model, Step }
import ./motion { Motion }
import ./record { Record, Sample, degrees_per_radian }
import ./rules {
  agrees_before, contradicts, in_degrees, is_allowed, is_ended_by, is_verdict, motion_at,
}
import ./seconds { Seconds }
import ./vector { Axis, Vector }

// An error in the integration doesn't matter if it's at most this share of the tolerance.
const negligible_share = 0.1

// The doubt is an estimate and not a bound, so ruling a case out allows for an error that's this
// many times larger.
const doubt_margin = 1000.0

// Two hairs keep rounding from deciding a reading that's exactly at the tolerance. The one in
// `Inquiry.tolerance` is for reading the numbers, and is always given. This one is for the rounding
// that builds up in flight, which is the only error in a steady spin. It's at most this share of
// the tolerance.
const steady_spin_hair = 0.0001

pub type Verdict =
  | fits
  | undecided(sample: Size)  // At this sample, the integrator's error was too large to tell.
  | ruled_out(Citation)

// A step that's too long can hide that the motion is too sensitive as well, so this is the same for
// every undecided case.
pub const advice_if_undecided =
  "A shorter step may or may not help: some motions are too sensitive to predict."

// `sample` is a position in the record's samples, and the last two are in degrees a second.
pub data Citation { sample: Size, axis: Axis, predicted: F64, allowance: F64 = 0.0 }

// Returns how many samples it took to reach the verdict.
pub fn Verdict.samples_used(self, record: Record) -> Size {
  match self {
    :fits => record.samples.size
    :undecided(sample) => sample + 1
    :ruled_out(cited) => cited.sample + 1
  }
}

pub fn Citation.measured(self, record: Record) -> F64 {
  record.samples[@sample].reading(@axis) else panic("a gap is never cited")
}

pub spec fn Citation.is_a_reading(self, record: Record) -> Bool {
  @sample < record.samples.size and record.samples[@sample].reading(@axis) is not none
}

// A case's motion at the beginning of a step.
pub data Flight { step: Step, motion: Motion }

pub fn Flight.new(model: Model) -> Flight {
  Flight { step: model.first_step, motion: model.initial }
}

// Takes whole steps, up to the one that `time` falls in.
pub fn Flight.fly_to(edit self, model: Model, case: Case, time: Seconds) {
  claim identical(self, flown(model, case, old self, time))
  claim time < @step.to
  claim if is_on_course(model, case, old self) { is_on_course(model, case, self) }
  claim if is_on_way(model, case, old self, time) { identical(self, flight_at(model, case, time)) }

  proof if is_on_course(model, case, self) { course.resumes(model, case, self, time) }

  while @step.to <= time {
    // Flying on from here ends where flying on from the old flight would.
    invariant identical(flown(model, case, self, time), flown(model, case, old self, time))
    decreases time.units - @step.to.units

    motion = model.carry(case, @step, @motion, @step.to)
    self = Flight { step: model.step_after(@step), motion }
  }
}

// Times have to be asked for in order. The last part of the way is a side trip, which the flight
// doesn't keep, so that one sample has no effect on the prediction for the next.
pub fn Flight.predict(edit self, model: Model, case: Case, time: Seconds) -> Motion {
  claim if is_on_way(model, case, old self, time) {
    is_on_way(model, case, self, time) and identical(result, prediction(model, case, time))
  }

  @fly_to(model, case, time)
  model.carry(case, @step, @motion, time)
}

pub fn replay(model: Model, case: Case, record: Record) -> Verdict {
  claim is_verdict(result, model, case, record)

  // The cited reading exists and contradicts the case, and each earlier sample agrees with it.
  claim if result is :ruled_out(cited) {
    cited.is_a_reading(record)
      and contradicts(record, cited.sample, cited.axis, model, case)
      and agrees_before(record, cited.sample, model, case)
  }

  claim if result is :fits { agrees_before(record, record.samples.size, model, case) }

  // A case that's within the noise and its allowance at every reading is never ruled out. It
  // survives, unless the integrator's error has grown large.
  claim if agrees_before(record, record.samples.size, model, case) {
    last = motion_at(record, record.samples.size - 1, model, case)
    result is not :ruled_out(_)
      and (result is :fits or not rules.has_small_error(last, record.tolerance))
  }

  // If the first sample that doesn't agree surely contradicts the case, it rules the case out.
  claim every index, sample in record.samples {
    every axis: Axis {
      motion = motion_at(record, index, model, case)
      allowance = rules.allowance_at(record, index, model, case)
      if agrees_before(record, index, model, case)
          and rules.surely_contradicts(sample, axis, motion, allowance, record.tolerance) {
        result is :ruled_out(cited) and cited.sample == index
      }
    }
  }

  var flight = Flight(model), others = VariantFlights(model)
  for index, sample in record.samples {
    invariant index == 0 or index < record.samples.size
    invariant if record.samples.get(index) is some(next) {
      is_on_way(model, case, flight, next.time) and others.are_on_way(model, case, next.time)
    }

    invariant agrees_before(record, index, model, case)

    motion = flight.predict(model, case, sample.time)
    allowance = others.allowance(model, case, sample.time, motion)
    if judge(record, index, motion, allowance) is some(verdict) { return verdict }
  }

  :fits  // The record is empty.
}

// Returns the verdict on a case that has got as far as this sample, or none if it goes on. The
// first sample that doesn't agree always ends a case, so a later one is never cited in its place.
pub fn judge(record: Record, index: Size, motion: Motion, allowance: Allowance) -> Verdict? {
  require index < record.samples.size

  claim match result {
    some(verdict) => is_ended_by(record, index, motion, allowance, verdict)
    none => index + 1 < record.samples.size
      and is_allowed(record.samples[index], motion, allowance, record.tolerance)
  }

  claim if result is some(:ruled_out(cited)) {
    identical(cited.predicted, in_degrees(motion, cited.axis))
      and identical(cited.allowance, allowance.size)
  }

  (sample, tolerance) = (record.samples[index], record.tolerance)
  var is_unclear = false
  for axis in Axis.all {
    match weigh(sample, axis, motion, allowance, tolerance) {
      :excused => {}
      :unclear => is_unclear = true
      :surely_contradicts => {
        predicted = motion.rate.along(axis) * degrees_per_radian
        return :ruled_out(Citation { sample: index, axis, predicted, allowance: allowance.size })
      }
    }
  }

  if is_unclear { return :undecided(index) }
  if index + 1 < record.samples.size { return none }
  if is_trustworthy(motion.doubt, tolerance) { :fits } else { :undecided(index) }
}

// What one reading says of a case. It's unclear if the integrator's error could change that.
type Weight = excused | unclear | surely_contradicts

fn weigh(
  sample: Sample,
  axis: Axis,
  motion: Motion,
  allowance: Allowance,
  tolerance: Vector,
) -> Weight {
  claim (result is :excused)
    == rules.is_excused(sample, axis, motion, allowance, tolerance.along(axis))
  claim (result is :surely_contradicts)
    == rules.surely_contradicts(sample, axis, motion, allowance, tolerance)

  (rate, limit) = (motion.rate, tolerance.along(axis))
  if not sample.misses(axis, rate, limit) { return :excused }

  // A steady rate is a number that was entered, so a reading can be exactly at the tolerance.
  // `limit` has the hair from `Inquiry.tolerance`, and this adds the one for a steady spin.
  own_error = possible_error(motion.doubt)
  if is_negligible(own_error, limit)
      and is_steady_spin(motion)
      and not sample.misses(axis, rate, limit + excusable_rounding(own_error, limit)) {
    return :excused
  }

  (widest, error) = (limit + allowance.size, own_error + allowance.error)
  if sample.misses(axis, rate, widest) {
    is_sure = is_negligible(error, limit) or sample.misses(axis, rate, widest + error)
    return if is_sure { :surely_contradicts } else { :unclear }
  }

  // A variant that strays tends to widen the allowance, so an excuse needs the margin as well.
  miss = (rate.along(axis) * degrees_per_radian - sample.readings.along(axis)).abs()
  is_sure = is_negligible(error, limit) or miss + own_error <= limit + allowance.least
  if is_sure { :excused } else { :unclear }
}

// In degrees a second, with the margin.
pub inline fn possible_error(doubt: F64) -> F64 { doubt_margin * doubt * degrees_per_radian }

pub inline fn excusable_rounding(error: F64, tolerance: F64) -> F64 {
  min(error, steady_spin_hair * tolerance)
}

// Any spin is about the momentum, to within the error, so nothing turns it.
fn is_steady_spin(motion: Motion) -> Bool {
  turning = vector.zero.plus_cross(motion.momentum, motion.rate)
  turning.norm() <= doubt_margin * motion.doubt * motion.momentum.norm()
}

pub inline fn is_negligible(error: F64, tolerance: F64) -> Bool {
  error <= negligible_share * tolerance
}

// This needs no margin, since a stray prediction wouldn't have met the readings.
pub fn is_trustworthy(doubt: F64, tolerance: Vector) -> Bool {
  tightest = min(tolerance.x, min(tolerance.y, tolerance.z))
  doubt * degrees_per_radian <= negligible_share * tightest
}
