// What a verdict means, in the terms that claims use. None of this is run, and it shares no test
// with the code that judges a case. Every road to a verdict is proved against it.
//
// These words, from the weakest up, say how far a reading is from a case's prediction:
// - It *misses* if it's further than a limit, which is its tolerance unless another is given.
// - It misses *beyond rounding* if the hair for a steady spin doesn't cover that.
// - It *contradicts* the case if it misses by more than its tolerance and the allowance together.
// - It *surely contradicts* the case if neither rounding nor the integrator's error could be why.
//   Only that rules a case out.
//
// A reading is *excused* if it doesn't miss beyond rounding, or is surely within the allowance. A
// sample whose readings are all excused *agrees* with the case, and the case has then *met* it.
import ./allowance { Allowance, no_allowance }
import ./course { prediction }
import ./model { Case, Model, healthy }
import ./motion { Motion }
import ./record { Record, Sample, degrees_per_radian }
import ./replay { Citation, Verdict }
import ./seconds { Seconds }
import ./vector { Axis, Vector }

// The verdict is the one that the record gives the case, with the very prediction that missed,
// and its very allowance.
pub spec fn is_verdict(verdict: Verdict, model: Model, case: Case, record: Record) -> Bool {
  is_due(verdict, model, case, record)
    and if verdict is :ruled_out(cited) {
      identical(
        cited.predicted,
        in_degrees(motion_at(record, cited.sample, model, case), cited.axis),
      ) and identical(cited.allowance, allowance_at(record, cited.sample, model, case).size)
    } else {
      true
    }
}

// The same, whatever a citation says was predicted and allowed.
pub spec fn is_due(verdict: Verdict, model: Model, case: Case, record: Record) -> Bool {
  index = last_used(verdict, record)
  if record.samples.is_empty() { return verdict is :fits }
  (motion, allowance) =
    (motion_at(record, index, model, case), allowance_at(record, index, model, case))
  agrees_before(record, index, model, case)
    and is_ended_by(record, index, motion, allowance, verdict)
}

pub spec fn last_used(verdict: Verdict, record: Record) -> Int {
  match verdict {
    :fits => record.samples.size - 1
    :undecided(sample) => sample
    :ruled_out(cited) => cited.sample
  }
}

// This sample gives that verdict to a case that has got so far, and has this motion and allowance.
pub spec fn is_ended_by(
  record: Record,
  index: Int,
  motion: Motion,
  allowance: Allowance,
  verdict: Verdict,
) -> Bool {
  sample = record.samples.get(index) else return false
  tolerance = record.tolerance
  (on_x, on_y, on_z) = (
    surely_contradicts(sample, :x, motion, allowance, tolerance),
    surely_contradicts(sample, :y, motion, allowance, tolerance),
    surely_contradicts(sample, :z, motion, allowance, tolerance),
  )

  is_last = index == record.samples.size - 1
  last_used(verdict, record) == index and match verdict {
    :fits => is_allowed(sample, motion, allowance, tolerance) and has_small_error(motion, tolerance)
    :undecided(_) => not (on_x or on_y or on_z)
      and (not is_allowed(sample, motion, allowance, tolerance)
        or (is_last and not has_small_error(motion, tolerance)))
    :ruled_out(cited) => match cited.axis {
      :x => on_x
      :y => on_y and not on_x
      :z => on_z and not on_x and not on_y
    }
  }
}

// Each sample before `end` agrees with the case.
pub spec fn agrees_before(record: Record, end: Int, model: Model, case: Case) -> Bool {
  every i in 0..end { agrees(record, i, model, case) }
}

pub spec fn agrees(record: Record, index: Int, model: Model, case: Case) -> Bool {
  sample = record.samples.get(index) else return true
  motion = prediction(model, case, sample.time)
  is_allowed(sample, motion, allowance_at(record, index, model, case), record.tolerance)
}

pub spec fn contradicts(record: Record, index: Int, axis: Axis, model: Model, case: Case) -> Bool {
  sample = record.samples.get(index) else return false
  limit = record.tolerance.along(axis) + allowance_at(record, index, model, case).size
  misses(sample, axis, prediction(model, case, sample.time), limit)
}

pub spec fn motion_at(record: Record, index: Int, model: Model, case: Case) -> Motion {
  sample = record.samples.get(index) else return model.initial
  prediction(model, case, sample.time)
}

pub spec fn allowance_at(record: Record, index: Int, model: Model, case: Case) -> Allowance {
  sample = record.samples.get(index) else return no_allowance
  shares(model, case, sample.time, prediction(model, case, sample.time), model.variants.size / 2)
}

// The sample agrees with a case that has this motion and allowance.
pub spec fn is_allowed(
  sample: Sample,
  motion: Motion,
  allowance: Allowance,
  tolerance: Vector,
) -> Bool {
  is_excused(sample, :x, motion, allowance, tolerance.x)
    and is_excused(sample, :y, motion, allowance, tolerance.y)
    and is_excused(sample, :z, motion, allowance, tolerance.z)
}

// The errors are at most a tenth of the tolerance, or can't take away as much as the reading needs.
pub spec fn is_excused(
  sample: Sample,
  axis: Axis,
  motion: Motion,
  allowance: Allowance,
  limit: F64,
) -> Bool {
  if not misses_beyond_rounding(sample, axis, motion, limit) { return true }
  miss = (in_degrees(motion, axis) - sample.readings.along(axis)).abs()
  error = 1000.0 * motion.doubt * degrees_per_radian
  not misses(sample, axis, motion, limit + allowance.size)
    and (error + allowance.error <= 0.1 * limit or miss + error <= limit + allowance.least)
}

// No reading misses its tolerance, with no help from an allowance or the hair for a steady spin.
pub spec fn misses_nothing(sample: Sample, motion: Motion, tolerance: Vector) -> Bool {
  not misses(sample, :x, motion, tolerance.x)
    and not misses(sample, :y, motion, tolerance.y)
    and not misses(sample, :z, motion, tolerance.z)
}

// Only a reading can be missed, and never a gap.
pub spec fn misses(sample: Sample, axis: Axis, motion: Motion, limit: F64) -> Bool {
  measured = sample.readings.along(axis)
  not measured.is_nan() and (in_degrees(motion, axis) - measured).abs() > limit
}

// At rest or in a steady spin, where the error is all rounding, a negligible one is added to the
// tolerance, up to a ten-thousandth of it. The tolerance has a hair of its own already, from
// `Inquiry.tolerance`.
pub spec fn misses_beyond_rounding(sample: Sample, axis: Axis, motion: Motion, limit: F64) -> Bool {
  error = 1000.0 * motion.doubt * degrees_per_radian
  is_steady_spin = vector.zero.plus_cross(motion.momentum, motion.rate).norm()
    <= 1000.0 * motion.doubt * motion.momentum.norm()
  misses(sample, axis, motion, limit)
    and (not (is_steady_spin and error <= 0.1 * limit)
      or misses(sample, axis, motion, limit + min(error, 0.0001 * limit)))
}

// A thousand times the estimated errors is at most a tenth of the tolerance, or is too small to
// explain the miss.
pub spec fn surely_contradicts(
  sample: Sample,
  axis: Axis,
  motion: Motion,
  allowance: Allowance,
  tolerance: Vector,
) -> Bool {
  limit = tolerance.along(axis)
  error = 1000.0 * motion.doubt * degrees_per_radian + allowance.error
  misses_beyond_rounding(sample, axis, motion, limit)
    and misses(sample, axis, motion, limit + allowance.size)
    and (error <= 0.1 * limit or misses(sample, axis, motion, limit + allowance.size + error))
}

// The estimated error is at most a tenth of the smallest tolerance.
pub spec fn has_small_error(motion: Motion, tolerance: Vector) -> Bool {
  motion.doubt * degrees_per_radian <= 0.1 * min(tolerance.x, min(tolerance.y, tolerance.z))
}

pub spec fn in_degrees(motion: Motion, axis: Axis) -> F64 {
  motion.rate.along(axis) * degrees_per_radian
}

// The sum of the first `count` uncertain values' shares, for a case whose prediction is `own`.
pub spec fn shares(model: Model, case: Case, time: Seconds, own: Motion, count: Int) -> Allowance {
  if count <= 0 { return no_allowance }
  with_share(
    shares(model, case, time, own, count - 1),
    own,
    in_variant(model, 2 * count - 2, case, time),
    in_variant(model, 2 * count - 1, case, time),
  )
}

pub spec fn in_variant(model: Model, index: Int, case: Case, time: Seconds) -> Motion {
  variant = model.variants.get(index) else return model.initial
  prediction(variant, course.case_in(variant, case), time)
}

// A share is the larger of two distances.
pub spec fn with_share(sum: Allowance, own: Motion, raised: Motion, lowered: Motion) -> Allowance {
  Allowance {
    size: sum.size + max(distance(own, raised), distance(own, lowered)),
    error: sum.error + max(distance_error(own, raised), distance_error(own, lowered)),
    least: sum.least + max(least_distance(own, raised), least_distance(own, lowered)),
  }
}

spec fn distance(own: Motion, other: Motion) -> F64 {
  other.rate.minus(own.rate).norm() * degrees_per_radian
}

spec fn distance_error(own: Motion, other: Motion) -> F64 {
  1000.0 * (own.doubt + other.doubt) * degrees_per_radian
}

spec fn least_distance(own: Motion, other: Motion) -> F64 {
  left = distance(own, other) - distance_error(own, other)
  if left > 0.0 { left } else { 0.0 }
}

// The rules leave no choice, so any code that follows them gives the plain replay's verdicts.
pub proof fn only_one_verdict(a: Verdict, b: Verdict, model: Model, case: Case, record: Record) {
  require is_verdict(a, model, case, record), is_verdict(b, model, case, record)

  claim identical(a, b)
}

// Each of the sample's readings is also one of the other's, at the same time.
pub spec fn is_part_of(sample: Sample, whole: Sample) -> Bool {
  sample.time == whole.time and every axis: Axis {
    measured = sample.readings.along(axis)
    measured.is_nan() or identical(measured, whole.readings.along(axis))
  }
}

// Taking readings or whole samples away never rules out a case that had survived.
pub proof fn gaps_rule_nothing_out(model: Model, case: Case, full: Record, patchy: Record) {
  require identical(patchy.tolerance, full.tolerance)
  require every sample in patchy.samples {
    any whole in full.samples { is_part_of(sample, whole) }
  }

  require is_due(:fits, model, case, full)

  claim every cited: Citation { not is_due(:ruled_out(cited), model, case, patchy) }

  prove every i, sample in patchy.samples {
    every j, whole in full.samples {
      if is_part_of(sample, whole) { agrees(patchy, i, model, case) }
    }
  } by {
    part_is_allowed(
      sample,
      whole,
      motion_at(full, j, model, case),
      allowance_at(full, j, model, case),
      full.tolerance,
    )
  }
}

proof fn part_is_allowed(
  sample: Sample,
  whole: Sample,
  motion: Motion,
  allowance: Allowance,
  tolerance: Vector,
) {
  claim if is_part_of(sample, whole) and is_allowed(whole, motion, allowance, tolerance) {
    is_allowed(sample, motion, allowance, tolerance)
  }
}

// Uncertainty only ever excuses. The verdicts are one case's, without it and with it.
pub proof fn only_excuses(
  model: Model,
  case: Case,
  record: Record,
  without: Verdict,
  with_it: Verdict,
) {
  require is_due(without, model.taken_as_exact(), case, record),
    is_due(with_it, model, case, record)

  claim if without is :fits { with_it is :fits }
  claim if without is :ruled_out(before) and with_it is :ruled_out(after) {
    before.sample <= after.sample
  }

  // With no uncertain value, a sample only agrees if it needs no allowance.
  exact = model.taken_as_exact()
  prove every i, sample in record.samples {
    if agrees(record, i, exact, case) {
      misses_nothing_beyond_rounding(sample, motion_at(record, i, model, case), record.tolerance)
    }
  } by {
    needs_no_allowance(sample, motion_at(record, i, model, case), record.tolerance)
  }
}

proof fn needs_no_allowance(sample: Sample, motion: Motion, tolerance: Vector) {
  claim is_allowed(sample, motion, no_allowance, tolerance)
    == misses_nothing_beyond_rounding(sample, motion, tolerance)
}

spec fn misses_nothing_beyond_rounding(sample: Sample, motion: Motion, tolerance: Vector) -> Bool {
  not misses_beyond_rounding(sample, :x, motion, tolerance.x)
    and not misses_beyond_rounding(sample, :y, motion, tolerance.y)
    and not misses_beyond_rounding(sample, :z, motion, tolerance.z)
}

// Up to its onset, a case has the healthy spacecraft's shares.
pub proof fn has_healthy_shares(model: Model, case: Case, time: Seconds, own: Motion, count: Int) {
  require time <= case.onset, time <= seconds.end_of_time

  claim identical(shares(model, case, time, own, count), shares(model, healthy, time, own, count))

  if count > 0 {
    has_healthy_shares(model, case, time, own, count - 1)
    is_healthy_in_variant(model, 2 * count - 2, case, time)
    is_healthy_in_variant(model, 2 * count - 1, case, time)
  }
}

proof fn is_healthy_in_variant(model: Model, index: Int, case: Case, time: Seconds) {
  require time <= case.onset, time <= seconds.end_of_time

  claim identical(in_variant(model, index, case, time), in_variant(model, index, healthy, time))

  if model.variants.get(index) is some(variant) {
    course.is_healthy_until_onset(variant, course.case_in(variant, case), time)
  }
}
