// The plain replay: one case, from the start, against each sample in turn. It defines the verdicts.
import ./model { Case, Model, Step }
import ./motion { Motion }
import ./record { Record, degrees_per_radian }
import ./seconds { Seconds }
import ./vector { Axis, Vector }

// A case can only be said to fit if the integrator's error is at most this share of the tolerance.
const max_doubt_share = 0.1

pub type Verdict =
  | fits
  | undecided  // No sample rules it out, but the step was too long to trust its predictions.
  | ruled_out(Citation)

// `sample` is a position in the record's samples, and `predicted` is in degrees a second.
pub data Citation { sample: Size, axis: Axis, predicted: F64 }

pub fn Citation.measured(self, record: Record) -> F64 {
  record.samples[@sample].reading(@axis) else panic("a gap is never cited")
}

spec fn Citation.is_a_reading(self, record: Record) -> Bool {
  @sample < record.samples.size and record.samples[@sample].reading(@axis) is not none
}

// A case's motion at the beginning of a step.
pub data Flight { step: Step, motion: Motion }

pub fn Flight.new(model: Model) -> Flight {
  Flight { step: model.first_step(), motion: model.initial }
}

// Takes whole steps, up to the one that `time` falls in.
pub fn Flight.fly_to(edit self, model: Model, case: Case, time: Seconds) {
  while @step.to <= time {
    @motion = model.carry(case, @step, @motion, @step.to)
    @step = model.step_after(@step)
  }
}

// Times have to be asked for in order. The last part of the way is a side trip, which the flight
// doesn't keep, so that one sample has no effect on the prediction for the next.
pub fn Flight.predict(edit self, model: Model, case: Case, time: Seconds) -> Motion {
  @fly_to(model, case, time)
  model.carry(case, @step, @motion, time)
}

pub fn replay(model: Model, case: Case, record: Record) -> Verdict {
  claim if result is :ruled_out(cited) { cited.is_a_reading(record) }

  var flight = Flight(model)
  for index, sample in record.samples {
    motion = flight.predict(model, case, sample.time)
    if judge(record, index, motion) is some(verdict) { return verdict }
  }

  :fits  // The record is empty.
}

// Returns the verdict on a case that has got as far as this sample, or none if it goes on.
pub fn judge(record: Record, index: Size, motion: Motion) -> Verdict? {
  require index < record.samples.size

  claim (result is some(:ruled_out(_))) == any axis: Axis {
    record.samples[index].is_missed(axis, motion, record.tolerance)
  }

  claim if result is some(:ruled_out(cited)) {
    cited.sample == index and cited.is_a_reading(record)
  }

  claim if result is some(:ruled_out(cited)) {
    record.samples[index].is_missed(cited.axis, motion, record.tolerance)
  }

  // No case survives before the last sample.
  claim if result is some(:fits) { index == record.samples.size - 1 }

  if record.samples[index].contradiction(motion, record.tolerance) is some(axis) {
    predicted = motion.rate.along(axis) * degrees_per_radian
    return :ruled_out(Citation { sample: index, axis, predicted })
  }

  if index + 1 < record.samples.size { return none }
  if is_trustworthy(motion, record.tolerance) { :fits } else { :undecided }
}

fn is_trustworthy(motion: Motion, tolerance: Vector) -> Bool {
  tightest = min(tolerance.x, min(tolerance.y, tolerance.z))
  motion.doubt * degrees_per_radian <= max_doubt_share * tightest
}
