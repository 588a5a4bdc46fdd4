import random { Rng }
import ./fixtures { inquiry_text }
import ./inquiry { Fault, Inquiry, Leak }
import ./record { Sample, degrees_per_radian }
import ./vector { Axis, Vector }

// A theory, and a noisy, patchy record of one of its cases.
data Trial { model: Model, grid: Grid, record: Record, truth: Size }

fn any_fault(edit rng: Rng) -> Fault {
  match rng.below(5) {
    0 => :stuck_thruster("B")
    1 => :leak(Leak { axis: [1.0, -2.0, 0.5], decay: none })
    2 => :leak(Leak { axis: [0.0, 1.0, 1.0], decay: 0.3 })  // This one runs out within the record.
    3 => :seized_wheel("X")
    else => :seized_wheel("S")
  }
}

// Most gaps between times are round, so that onsets, samples, commands and steps often coincide.
fn any_gap(edit rng: Rng) -> Seconds {
  if rng.chance(0.2) { return Seconds.units(rng.below(900_000)) }
  gaps: List<Seconds> = [0, 0.01, 0.05, 0.25, 0.5, 1, 2]
  gaps[rng.below(gaps.size)]
}

fn any_trial(seed: u64) -> Trial {
  var rng = random.new(seed)
  fault = any_fault(edit rng)
  steps: List<Time> = [0.05, 0.25, 0.33, 1]
  step: Time = if fault is :leak(leak) and leak.decay is not none {
    0.03
  } else {
    steps[rng.below(4)]
  }

  initial_rate = if rng.chance(0.2) { [20.0, -30.0, 60.0] } else { [0.5, -0.3, 2.0] }
  model = Model(Inquiry { ..inquiry.read(inquiry_text), step, initial_rate }, fault)

  largest = if fault is :seized_wheel(_) and rng.chance(0.5) {
    8_000_000_000
  } else {
    1_000_000_000
  }

  size_count = rng.between(1, 9)
  sizes: List<Amount> = List.filled_by(size_count, i => Amount.units(largest / 8 * (8 - i)))
  var onsets: List<Time> = [any_gap(edit rng) * 3]
  for i in 0..rng.below(6) { onsets.push(onsets[i] + any_gap(edit rng)) }
  grid = Grid { sizes, onsets }

  truth = rng.below(grid.case_count())
  Trial { model, grid, record: any_record(edit rng, model, grid.case(model, truth)), truth }
}

// The noise is always within the tolerance.
fn any_record(edit rng: Rng, model: Model, truth: Case) -> Record {
  tolerance = Vector(1.0, 1.0, 2.0).scaled(10.0.powi(-rng.below(4)))
  var flight = Flight(model), time: Seconds = 0, samples = List<Sample>()
  for line in 0..rng.below(40) {
    time += any_gap(edit rng)
    rate = flight.predict(model, truth, time).rate.scaled(degrees_per_radian)
    var readings = List<F64?>()
    for axis in Axis.all {
      noise = (rng.float() - 0.5) * 1.9 * tolerance.along(axis)
      readings.push(if rng.chance(0.3) { none } else { rate.along(axis) + noise })
    }

    sample = Sample { line, time, x: readings[0], y: readings[1], z: readings[2] }
    if sample.reading_count() > 0 { samples.push(sample) }
  }

  Record { samples, tolerance }
}

fn Trial.verdicts(self) -> List<Verdict> { sweep(@model, @grid, @record) }

fn expect_plain_verdicts(trial: Trial, batch_size: Size) -> List<Verdict> {
  verdicts = sweep(trial.model, trial.grid, trial.record, batch_size)
  expect verdicts == plain_sweep(trial.model, trial.grid, trial.record)
  verdicts
}

test "the sweep gives a plain replay's verdicts, to the last bit" (seed: u64, batch_size: u8) {
  _ = expect_plain_verdicts(any_trial(seed), 1 + batch_size % 60)
}

test "it does so when the healthy spacecraft is undecided partway through the record" {
  _ = expect_plain_verdicts(any_trial(16_367_925_033_681_455_070), 1)
}

test "it does so for every kind of verdict" {
  var verdicts = List<Verdict>()
  for seed in 0..60 {
    verdicts.append(expect_plain_verdicts(any_trial(u64(seed)), 20))
  }

  expect verdicts.has(:fits) and verdicts.any(verdict => verdict is :undecided(_))
  for axis in Axis.all {
    expect verdicts.any(verdict => verdict is :ruled_out(cited) and cited.axis == axis)
  }
}

test "the case that made the record is never ruled out" (seed: u64) {
  trial = any_trial(seed)
  expect trial.verdicts()[trial.truth] is not :ruled_out(_)
}

test "losing readings rules nothing out, and moves only the citations that were lost" (seed: u64) {
  trial = any_trial(seed)
  var rng = random.stream(seed, 1), patchy = copy trial
  for edit sample in patchy.record.samples {
    if rng.chance(0.4) { sample.x = none }
    if rng.chance(0.4) { sample.y = none }
    if rng.chance(0.4) { sample.z = none }
  }

  patchy.record.samples.retain(sample => sample.reading_count() > 0)
  after = patchy.verdicts()
  for number, verdict in trial.verdicts() {
    :ruled_out(before) = verdict else {
      if verdict is :fits { expect after[number] is not :ruled_out(_) }
      continue
    }

    line = trial.record.samples[before.sample].line
    if patchy.record.samples.any(
      each => each.line == line and each.reading(before.axis) is not none
    ) {
      expect after[number] is :ruled_out(now)
        and patchy.record.samples[now.sample].line == line
        and now.axis == before.axis
        and now.predicted == before.predicted
    } else if after[number] is :ruled_out(now) {
      expect patchy.record.samples[now.sample].line >= line
      expect patchy.record.samples[now.sample].reading(now.axis) is not none
    }
  }
}
