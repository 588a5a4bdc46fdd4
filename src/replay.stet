// The plain replay: one case, from the start, against each sample in turn. It defines the verdicts.
import ./course { flight_at, flown, is_on_course, is_on_way, prediction }
import ./model { Case, Model, Step }
import ./motion { Motion }
import ./record { Record, degrees_per_radian }
import ./rules {
  agrees_before, contradicts, in_degrees, is_ended_by, is_met, is_verdict, motion_at,
}
import ./seconds { Seconds }
import ./vector { Axis, Vector }

// An error in the integration doesn't matter if it's at most this share of the tolerance.
const negligible_share = 0.1

// The doubt is an estimate and not a bound, so ruling a case out allows for an error that's this
// many times larger.
pub const doubt_margin = 1000.0

pub type Verdict =
  | fits
  | undecided(sample: Size)  // At this sample, the integrator's error was too large to tell.
  | ruled_out(Citation)

// A step that's too long can hide that the motion is too sensitive as well, so this is the same for
// every undecided case.
pub const advice_if_undecided =
  "A shorter step may or may not help: some motions are too sensitive to predict."

// `sample` is a position in the record's samples, and `predicted` is in degrees a second.
pub data Citation { sample: Size, axis: Axis, predicted: F64 }

// Returns how many samples it took to reach the verdict.
pub fn Verdict.samples_used(self, record: Record) -> Size {
  match self {
    :fits => record.samples.size
    :undecided(sample) => sample + 1
    :ruled_out(cited) => cited.sample + 1
  }
}

pub fn Citation.measured(self, record: Record) -> F64 {
  record.samples[@sample].reading(@axis) else panic("a gap is never cited")
}

pub spec fn Citation.is_a_reading(self, record: Record) -> Bool {
  @sample < record.samples.size and record.samples[@sample].reading(@axis) is not none
}

// A case's motion at the beginning of a step.
pub data Flight { step: Step, motion: Motion }

pub fn Flight.new(model: Model) -> Flight {
  Flight { step: model.first_step, motion: model.initial }
}

// Takes whole steps, up to the one that `time` falls in.
pub fn Flight.fly_to(edit self, model: Model, case: Case, time: Seconds) {
  claim identical(self, flown(model, case, old self, time))
  claim time < @step.to
  claim if is_on_course(model, case, old self) { is_on_course(model, case, self) }
  claim if is_on_way(model, case, old self, time) { identical(self, flight_at(model, case, time)) }

  proof if is_on_course(model, case, self) { course.resumes(model, case, self, time) }

  while @step.to <= time {
    // Flying on from here ends where flying on from the old flight would.
    invariant identical(flown(model, case, self, time), flown(model, case, old self, time))
    decreases time.units - @step.to.units

    motion = model.carry(case, @step, @motion, @step.to)
    self = Flight { step: model.step_after(@step), motion }
  }
}

// Times have to be asked for in order. The last part of the way is a side trip, which the flight
// doesn't keep, so that one sample has no effect on the prediction for the next.
pub fn Flight.predict(edit self, model: Model, case: Case, time: Seconds) -> Motion {
  claim if is_on_way(model, case, old self, time) {
    is_on_way(model, case, self, time) and identical(result, prediction(model, case, time))
  }

  @fly_to(model, case, time)
  model.carry(case, @step, @motion, time)
}

pub fn replay(model: Model, case: Case, record: Record) -> Verdict {
  claim is_verdict(result, model, case, record)

  // The cited reading exists and contradicts the case, and no earlier sample does.
  claim if result is :ruled_out(cited) {
    cited.is_a_reading(record)
      and contradicts(record, cited.sample, cited.axis, model, case)
      and agrees_before(record, cited.sample, model, case)
  }

  claim if result is :fits { agrees_before(record, record.samples.size, model, case) }

  // A case that's within the noise at every reading is never ruled out. It survives, unless the
  // integrator's error has grown large.
  claim if agrees_before(record, record.samples.size, model, case) {
    last = motion_at(record, record.samples.size - 1, model, case)
    result is not :ruled_out(_)
      and (result is :fits or not rules.has_small_error(last, record.tolerance))
  }

  // If a case's first miss is a sure one, that sample rules it out.
  claim every index, sample in record.samples {
    every axis: Axis {
      motion = motion_at(record, index, model, case)
      if agrees_before(record, index, model, case)
          and rules.is_sure_miss(sample, axis, motion, record.tolerance) {
        result is :ruled_out(cited) and cited.sample == index
      }
    }
  }

  var flight = Flight(model)
  for index, sample in record.samples {
    invariant index == 0 or index < record.samples.size
    invariant if record.samples.get(index) is some(next) {
      is_on_way(model, case, flight, next.time)
    }

    invariant agrees_before(record, index, model, case)

    motion = flight.predict(model, case, sample.time)
    if judge(record, index, motion) is some(verdict) { return verdict }
  }

  :fits  // The record is empty.
}

// Returns the verdict on a case that has got as far as this sample, or none if it goes on. The
// first miss always ends a case, so a later sample is never cited in its place.
pub fn judge(record: Record, index: Size, motion: Motion) -> Verdict? {
  require index < record.samples.size

  claim match result {
    some(verdict) => is_ended_by(record, index, motion, verdict)
    none =>
      index + 1 < record.samples.size and is_met(record.samples[index], motion, record.tolerance)
  }

  claim if result is some(:ruled_out(cited)) {
    identical(cited.predicted, in_degrees(motion, cited.axis))
  }

  (sample, tolerance) = (record.samples[index], record.tolerance)
  var has_missed = false
  for axis in Axis.all {
    if not sample.misses(axis, motion.rate, tolerance.along(axis)) { continue }

    has_missed = true
    limit = tolerance.along(axis) + leeway(motion.doubt, tolerance.along(axis))
    if sample.misses(axis, motion.rate, limit) {
      predicted = motion.rate.along(axis) * degrees_per_radian
      return :ruled_out(Citation { sample: index, axis, predicted })
    }
  }

  if has_missed { return :undecided(index) }
  if index + 1 < record.samples.size { return none }
  if is_trustworthy(motion.doubt, tolerance) { :fits } else { :undecided(index) }
}

// How far beyond the tolerance a miss has to be, to be the case's own and not the integrator's.
pub fn leeway(doubt: F64, tolerance: F64) -> F64 {
  error = doubt_margin * doubt * degrees_per_radian
  if error <= negligible_share * tolerance { 0.0 } else { error }
}

// This needs no margin, since a stray prediction wouldn't have met the readings.
pub fn is_trustworthy(doubt: F64, tolerance: Vector) -> Bool {
  tightest = min(tolerance.x, min(tolerance.y, tolerance.z))
  doubt * degrees_per_radian <= negligible_share * tightest
}
