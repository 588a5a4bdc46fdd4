import random
import ./allowance { no_allowance }
import ./fixtures { edited, inquiry_text }
import ./inquiry { Amount, Fault, Leak }
import ./model { healthy }
import ./record { Sample }
import ./reference
import ./seconds { Time }
import ./trials { any_trial, uncertain_trial }
import ./vector { zero }

const tolerance = Vector(0.05, 0.05, 0.1)

// Half of these fall between steps.
fn sample_times() -> List<Seconds> { List.filled_by(60, i => Seconds.units(250_000 * i)) }

fn expect_true_to_reference(fault: Fault?, size: Amount, onset: Time) {
  spacecraft = inquiry.read(inquiry_text)
  model = Model(spacecraft, fault)
  case = if fault is none { healthy } else { model.case(size, onset) }
  times = sample_times()
  var flight = Flight(model)
  for i, truth in reference.true_rates(spacecraft, fault, F64(size.units) / 1e9, onset, times) {
    predicted = flight.predict(model, case, times[i]).rate.scaled(degrees_per_radian)
    expect predicted.minus(inquiry.to_vector(truth)).length() < 1e-6
  }
}

test "a healthy spacecraft follows the reference" { expect_true_to_reference(none, 0, 0) }

test "a stuck thruster follows the reference, open or shut, and ignores later commands" {
  expect_true_to_reference(:stuck_thruster("B"), each(0, 0.7), each(0, 4.43))
}

test "a leak follows the reference, steady or fading" {
  leak = Leak { axis: [1.0, -2.0, 2.0], decay: each(none, some(3)) }
  expect_true_to_reference(:leak(leak), -0.8, each(2, 6.57))
}

test "a seized wheel follows the reference, even if it stops within one step" {
  expect_true_to_reference(:seized_wheel(each("X", "S")), each(0, 0.4, 100), 5.01)
}

// Judges a spacecraft at rest by its only sample. The doubt is in degrees a second.
fn verdict_at_rest(
  x: F64?,
  y: F64?,
  z: F64?,
  doubt: F64,
  allowance: Allowance = no_allowance,
) -> Verdict? {
  record = Record { samples: [Sample(2, 0, x, y, z)], tolerance: Vector(1.0, 2.0, 3.0) }

  motion = Motion {
    momentum: zero,
    rate: zero,
    level: 0.0,
    slope: 0.0,
    doubt: doubt / degrees_per_radian,
  }

  judge(record, 0, motion, allowance)
}

fn cites(axis: Axis, allowance: F64 = 0.0) -> Verdict {
  :ruled_out(Citation { sample: 0, axis, predicted: 0.0, allowance })
}

test "a reading contradicts only beyond its own axis's tolerance" {
  expect verdict_at_rest(1.0, -2.0, 3.0, 0.0) == :fits
  expect verdict_at_rest(1.0, -2.001, 3.0, 0.0) == cites(:y)
  expect verdict_at_rest(none, none, 3.001, 0.0) == cites(:z)
  expect verdict_at_rest(9.0, 9.0, 9.0, 0.0) == cites(:x)
}

test "a miss that could be the integrator's leaves the case undecided" {
  expect verdict_at_rest(1.001, none, none, 0.00009) == cites(:x)
  expect verdict_at_rest(1.001, none, none, 0.00011) == :undecided(0)
  expect verdict_at_rest(50.0, none, none, 0.048) == cites(:x)
  expect verdict_at_rest(50.0, none, none, each(0.05, F64.nan())) == :undecided(0)
  expect verdict_at_rest(1.001, 50.0, none, 0.01) == cites(:y)
}

test "a case fits only if the integrator's error is small" {
  expect verdict_at_rest(0.0, none, none, 0.09) == :fits
  expect verdict_at_rest(0.0, none, none, each(0.11, F64.nan())) == :undecided(0)
}

// An allowance of 4 deg/s, which could be out by this much.
fn four(error: F64) -> Allowance { Allowance { size: 4.0, error, least: 4.0 - error } }

test "the allowance is added to each axis's tolerance" {
  expect verdict_at_rest(5.0, -6.0, 7.0, 0.0, four(0.0)) == :fits
  expect verdict_at_rest(5.0, -6.001, 9.0, 0.0, four(0.0)) == cites(:y, 4.0)
}

test "a reading that a variant's error could excuse, or fail to, leaves the case undecided" {
  expect verdict_at_rest(5.001, none, none, 0.0, four(0.09)) == cites(:x, 4.0)
  expect verdict_at_rest(4.999, none, none, 0.0, four(0.09)) == :fits
  expect verdict_at_rest(each(4.6, 5.4), none, none, 0.0, four(0.5)) == :undecided(0)
  expect verdict_at_rest(4.4, none, none, 0.0, four(0.5)) == :fits
  expect verdict_at_rest(5.6, none, none, 0.0, four(0.5)) == cites(:x, 4.0)
}

test "the case's own error counts together with the variants'" {
  expect verdict_at_rest(each(4.999, 5.001), none, none, 0.00006, four(0.06)) == :undecided(0)
  expect verdict_at_rest(each(4.4, 5.6), none, none, 0.0002, four(0.5)) == :undecided(0)
}

test "a variant that blows up only matters to a reading that needs its share" {
  wild = Allowance { size: F64.nan(), error: F64.nan(), least: 0.5 }
  expect verdict_at_rest(each(1.0, 1.5), none, none, 0.0, wild) == :fits
  expect verdict_at_rest(each(1.6, 1e9), none, none, 0.0, wild) == :undecided(0)
}

test "uncertainty only ever excuses" (seed: u64) {
  (exact, uncertain) = (any_trial(seed), uncertain_trial(seed))
  case = exact.grid.case(exact.model, each(exact.truth, 0, exact.grid.case_count() - 1))
  with_it = replay(uncertain.model, case, exact.record)
  match replay(exact.model, case, exact.record) {
    :fits => expect with_it == :fits
    :undecided(sample) => expect with_it.samples_used(exact.record) > sample
    :ruled_out(cited) => expect with_it.samples_used(exact.record) > cited.sample
  }
}

// Thruster B stuck at half thrust from 6 s on.
fn stuck_record() -> Record {
  times = sample_times()
  rates = reference.true_rates(inquiry.read(inquiry_text), :stuck_thruster("B"), 0.5, 6, times)
  samples = List.filled_by(times.size, i => {
    Sample(i + 2, times[i], rates[i][0], rates[i][1], rates[i][2])
  })

  Record { samples, tolerance }
}

fn stuck_verdict(size: Amount, onset: Time, record: Record) -> Verdict {
  model = Model(inquiry.read(inquiry_text), :stuck_thruster("B"))
  replay(model, model.case(size, onset), record)
}

// The fault adds 0.6 × 0.5 / 100 rad/s², or 0.043 deg/s at each sample, so the second one after 6 s
// is the first to be more than 0.05 from a spacecraft that's still healthy.
test "the true case fits, and a later onset is ruled out by the first sample that shows the fault" {
  record = stuck_record()
  expect stuck_verdict(0.5, 6, record) == :fits
  expect stuck_verdict(0.5, 9, record) is :ruled_out(Citation { sample: 26, axis: :y, .. })
}

test "when the reading that would be cited is a gap, the next one is cited" {
  var record = stuck_record()
  record.samples[26].readings.y = F64.nan()
  expect stuck_verdict(0.5, 9, record) is :ruled_out(Citation { sample: 27, axis: :y, .. })
}

test "the very first and last samples count" {
  var record = stuck_record()
  index = each(0, 59)
  record.samples[index].readings.z = 40.0
  expect stuck_verdict(0.5, 6, record) is :ruled_out(citation) and citation.sample == index
}

test "an empty record rules nothing out" {
  expect stuck_verdict(1, 0, Record { samples: [], tolerance }) == :fits
}

// By the end of this gap, a stuck B has spun the spacecraft up to 262 deg/s. A stuck A gets it to
// over 1,000 deg/s, and with steps of 2 s the integration blows up.
test "a case that outruns the integrator during a gap is undecided, until the step is shorter" {
  var spacecraft = inquiry.read(edited(`"noise"`, `"step": 2, "noise"`))
  record = Record { samples: [Sample(2, 5000, 0.0, 0.0, 0.0)], tolerance }
  coarse = Model(spacecraft, :stuck_thruster(each("A", "B")))
  expect replay(coarse, coarse.case(1, 6), record) == :undecided(0)

  spacecraft.step = 0.04
  fine = Model(spacecraft, :stuck_thruster("B"))
  expect replay(fine, fine.case(1, 6), record) is :ruled_out(cited)
    and cited.predicted.is_near(-262.3, 0.1)
}

test "no step is so long that it rules out the true case" {
  fast = edited("[0.5, -0.3, 2]", "[20, -30, 60]")
  times = sample_times()
  rates = reference.true_rates(inquiry.read(fast), :stuck_thruster("B"), 0.5, 6, times)
  samples = List.filled_by(times.size, i => {
    Sample(i + 2, times[i], rates[i][0], rates[i][1], rates[i][2])
  })

  step: Time = each(0.1, 0.5, 1, 2, 5, 100)
  model = Model(inquiry.Inquiry { ..inquiry.read(fast), step }, :stuck_thruster("B"))
  verdict = replay(model, model.case(0.5, 6), Record { samples, tolerance })
  if step == 0.1 { expect verdict == :fits } else { expect verdict is :undecided(_) }
}

test "no step rules out the true case in a long tumble, from any spin" (seed: u64) {
  expect_truth_to_stand(seed)
}

test "no step rules out the true case in the tumbles that were found to amplify the error most" {
  expect_truth_to_stand(each(148, 815, 10_970, 25_435, 31_069, 39_973))
}

// Spin about y is unstable, so a small error there grows quickly.
fn expect_truth_to_stand(seed: u64) {
  var rng = random.new(seed)
  wobble = 10.0.powi(-rng.below(4))
  initial_rate = [wobble * 20.0 * rng.normal(), 20.0 * rng.normal(), wobble * 20.0 * rng.normal()]
  var spacecraft = inquiry.Inquiry { ..inquiry.read(inquiry_text), initial_rate, step: 0.02 }
  if rng.chance(0.5) {
    (spacecraft.wheels, spacecraft.thrusters[0].commands) = ([], [])
  }

  size = Amount.units(rng.below(10.pow(rng.between(4, 9))))

  fine = Model(spacecraft, :stuck_thruster("B"))
  var flight = Flight(fine), samples = List<Sample>()
  for line in 1..=40 {
    time = Time.units(line * 7_300_000)
    rate = flight.predict(fine, fine.case(size, 0), time).rate.scaled(degrees_per_radian)
    samples.push(Sample(line, time, rate.x, rate.y, rate.z))
  }

  spacecraft.step = Time.units(100_000 * rng.between(1, 40))
  coarse = Model(spacecraft, :stuck_thruster("B"))
  expect replay(coarse, coarse.case(size, 0), Record { samples, tolerance }) is not :ruled_out(_)
}
