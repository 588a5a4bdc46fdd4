// Generates theories and records, for the tests that compare fast code with the plain replay.
import random { Rng }
import ./baseline { Baseline, Plan }
import ./findings { Candidate }
import ./fixtures { inquiry_text }
import ./grid { Grid }
import ./inquiry { Amount, Fault, Inertia, Inquiry, Leak, Onsets, Sizes, Thruster, Wheel }
import ./model { Case, Model }
import ./record { Record, Sample, degrees_per_radian }
import ./replay { Flight }
import ./seconds { Seconds, Time }
import ./uncertainty { Uncertainty }
import ./vector { Axis, Matrix, Vector }

// A theory, and a noisy, patchy record of one of its cases.
pub data Trial { model: Model, grid: Grid, record: Record, baseline: Baseline, truth: Size }

fn any_fault(edit rng: Rng) -> Fault {
  match rng.below(5) {
    0 => :stuck_thruster("B")
    1 => :leak(Leak { axis: [1.0, -2.0, 0.5], decay: none })
    2 => :leak(Leak { axis: [0.0, 1.0, 1.0], decay: 0.3 })  // This one runs out within the record.
    3 => :seized_wheel("X")
    else => :seized_wheel("S")
  }
}

// Most gaps between times are round, so that onsets, samples, commands and steps often coincide.
pub fn any_gap(edit rng: Rng) -> Seconds {
  if rng.chance(0.2) { return Seconds.units(rng.below(900_000)) }
  gaps: List<Seconds> = [0, 0.01, 0.05, 0.25, 0.5, 1, 2]
  gaps[rng.below(gaps.size)]
}

// A few values of the fixture's spacecraft, which are known well or badly beside the noise.
fn any_uncertainty(edit rng: Rng) -> Uncertainty {
  var uncertainty = Uncertainty {}
  for _ in 0..rng.between(1, 3) {
    (spread, i, j) = ((1.0 - rng.float()) * 0.1.powi(rng.below(3)), rng.below(3), rng.below(3))
    match rng.below(4) {
      0 => (uncertainty.inertia[i][j], uncertainty.inertia[j][i]) = (30.0 * spread, 30.0 * spread)
      1 => uncertainty.initial_rate[i] = spread
      2 => uncertainty.thrust[if i == 0 { "A" } else { "B" }] = spread
      else => uncertainty.momentum[if i == 0 { "S" } else { "X" }] = 3.0 * spread
    }
  }

  uncertainty
}

// The same trial as `any_trial`, but for its uncertainty.
pub fn uncertain_trial(seed: u64) -> Trial {
  var rng = random.stream(seed, 3)
  any_trial(seed, any_uncertainty(edit rng))
}

pub fn any_trial(seed: u64, uncertainty: Uncertainty = Uncertainty {}) -> Trial {
  var rng = random.new(seed)
  fault = any_fault(edit rng)
  steps: List<Time> = [0.05, 0.25, 0.33, 1]
  step: Time = if fault is :leak(leak) and leak.decay is not none {
    0.03
  } else {
    steps[rng.below(4)]
  }

  initial_rate = if rng.chance(0.2) { [20.0, -30.0, 60.0] } else { [0.5, -0.3, 2.0] }
  model = Model(Inquiry { ..inquiry.read(inquiry_text), step, initial_rate, uncertainty }, fault)

  largest = if fault is :seized_wheel(_) and rng.chance(0.5) {
    8_000_000_000
  } else {
    1_000_000_000
  }

  size_count = rng.between(1, 9)
  sizes: List<Amount> = List.filled_by(size_count, i => Amount.units(largest / 8 * (8 - i)))
  var onsets: List<Time> = [any_gap(edit rng) * 3]
  for i in 0..rng.below(6) { onsets.push(onsets[i] + any_gap(edit rng)) }
  grid = Grid { sizes, onsets }

  truth = rng.below(grid.case_count())
  record = any_record(edit rng, model, grid.case(model, truth))
  Trial { model, grid, record, baseline: Baseline(model, record, grid.onsets), truth }
}

// A few cases that are close together, and a gap of minutes after their onsets. The spin is often
// near the unstable axis, and the step is short or long beside it.
pub fn long_trial(seed: u64) -> Trial {
  var rng = random.new(seed), spacecraft = inquiry.read(inquiry_text)
  wobble = 0.1.powi(rng.below(4))
  spin = 8.0 * 0.1.powi(rng.below(3))
  spacecraft.initial_rate = [wobble * spin * rng.normal(), spin, wobble * spin * rng.normal()]
  spacecraft.step = Time.units(100_000 * rng.between(2, 10))
  if rng.chance(0.5) { spacecraft.thrusters[0].commands = [] }
  for edit wheel in spacecraft.wheels { wheel.momentum *= 0.1.powi(rng.below(3)) }

  var fault = any_fault(edit rng)
  if edit fault is :leak(leak) and leak.decay is not none {
    leak.decay = Time.units(10_000_000 * rng.between(1, 30))
  }

  model = Model(spacecraft, fault)
  size = rng.below(10.pow(rng.between(5, 8)))
  sizes: List<Amount> = [Amount.units(size), Amount.units(size + size / 10.pow(rng.below(4)))]
  grid = Grid { sizes, onsets: [any_gap(edit rng), 2 + any_gap(edit rng)] }

  // The last reading rules out every case, and so shows its prediction.
  var record =
    any_record(edit rng, model, grid.case(model, 0), Seconds.units(20_000_000 * rng.between(1, 20)))
  end = record.samples.last()?.time else 100
  record.samples.push(Sample(99, end, none, none, 1000.0))
  Trial { model, grid, record, baseline: Baseline(model, record, grid.onsets), truth: 0 }
}

// A spin that's very nearly about the middle axis, with a fault that leaves it so. The motion
// magnifies its errors, both before the onsets and after them.
pub fn poised_trial(seed: u64) -> Trial {
  var rng = random.new(seed), spacecraft = inquiry.read(inquiry_text)
  spacecraft.inertia = [[300.0, 0.0, 0.0], [0.0, 200.0, 0.0], [0.0, 0.0, 110.0]]
  spacecraft.initial_rate = [0.1.powi(rng.below(9)) * rng.normal(), 20.0, 0.0]
  spacecraft.step = Time.units(50_000 * rng.between(2, 6))
  spacecraft.thrusters = [Thruster { name: "B", torque: [0.0, 0.05, 0.0] }]
  spacecraft.wheels = [Wheel { name: "X", axis: [0.0, 1.0, 0.0], momentum: rng.float() }]
  faults: List<Fault> = [
    :stuck_thruster("B"),
    :leak(Leak { axis: [0.0, 1.0, 0.0], decay: 5 }),
    :seized_wheel("X"),
  ]
  model = Model(spacecraft, faults[rng.below(faults.size)])

  onset = Time.units(rng.below(280_000_000))
  grid = Grid { sizes: [0, 0.1], onsets: [onset, onset + any_gap(edit rng)] }
  record = any_record(edit rng, model, grid.case(model, 1), onset + any_gap(edit rng) * 30)
  Trial { model, grid, record, baseline: Baseline(model, record, grid.onsets), truth: 1 }
}

// The other trials' spacecraft are all much alike. This one's may be a ball, a rod or a plate, at
// any tilt and from a few grams to many tonnes, with parts that are weak or strong beside it.
pub fn odd_trial(seed: u64) -> Trial {
  var rng = random.new(seed), spacecraft = inquiry.read(inquiry_text)
  mass = 10.0.powi(rng.between(-6, 5))
  spacecraft.inertia = any_inertia(edit rng, 100.0 * mass)
  spin = 10.0.powi(rng.between(-3, 1))
  spacecraft.initial_rate = [spin * rng.normal(), spin * rng.normal(), spin * rng.normal()]
  spacecraft.step = Time.units(10_000 * rng.between(3, 60))
  for edit thruster in spacecraft.thrusters {
    torque = mass * 0.1.powi(rng.below(4))
    thruster.torque = [torque * rng.normal(), torque * rng.normal(), torque * rng.normal()]
  }

  for edit wheel in spacecraft.wheels {
    wheel.momentum *= mass * 10.0.powi(rng.between(-2, 1))
    for edit drive in wheel.commands { drive.torque *= mass * 10.0.powi(rng.between(-2, 1)) }
  }

  var fault = any_fault(edit rng)
  if edit fault is :leak(leak) and leak.decay is not none {
    leak.decay = Time.units(spacecraft.step.units * 10 * rng.between(1, 4))
  }

  model = Model(spacecraft, fault)
  largest = (if fault is :stuck_thruster(_) { 1e9 } else { 1e9 * mass }) * 0.1.powi(rng.below(3))
  sizes: List<Amount> =
    List.filled_by(3, i => Amount.units((largest * F64(i) / 2.0).to_int_clamped()))
  grid = Grid { sizes, onsets: [any_gap(edit rng), 2 + any_gap(edit rng)] }
  truth = rng.below(grid.case_count())
  record = any_record(edit rng, model, grid.case(model, truth), any_gap(edit rng) * 20)
  Trial { model, grid, record, baseline: Baseline(model, record, grid.onsets), truth }
}

// A ball's motion is so simple that neither method leaves anything out, and only rounding is left.
// That's worst when two wheels hold far more than the body does, or one slows for many steps.
pub fn ball_trial(seed: u64) -> Trial {
  var rng = random.new(seed), spacecraft = inquiry.read(inquiry_text)
  spacecraft.inertia = [[97.0, 0.0, 0.0], [0.0, 97.0, 0.0], [0.0, 0.0, 97.0]]
  spacecraft.initial_rate = [rng.normal() * 0.1.powi(rng.below(8)), 0.0, 0.0]
  spacecraft.step = Time.units(10_000 * rng.between(3, 60))
  spacecraft.thrusters = [Thruster { name: "B", torque: [0.1.powi(rng.below(6)), 0.0, 0.0] }]
  momentum = rng.float() * 0.1.powi(rng.below(5))
  spacecraft.wheels = [
    Wheel { name: "X", axis: [1.0, 0.0, 0.0], momentum },
    Wheel { name: "S", axis: [-1.0, 0.0, 0.0], momentum },
  ]

  model = Model(spacecraft, if rng.chance(0.5) { :stuck_thruster("B") } else { :seized_wheel("X") })
  size = Amount.units(1 + rng.below(10.pow(rng.between(1, 6))))
  grid = Grid { sizes: [size], onsets: [any_gap(edit rng)] }
  record = any_record(edit rng, model, grid.case(model, 0), 100)
  Trial { model, grid, record, baseline: Baseline(model, record, grid.onsets), truth: 0 }
}

// That of three pairs of masses, which are often alike or next to nothing.
fn any_inertia(edit rng: Rng, scale: F64) -> Inertia {
  weights = [1.0, 1.0, 0.999, 0.5, 0.1, 0.01]
  moments = List.filled_by(3, _ => weights[rng.below(weights.size)] * scale)
  upright =
    Matrix.diagonal(moments[1] + moments[2], moments[0] + moments[2], moments[0] + moments[1])

  // A reflection tilts the axes as well as a rotation would.
  var normal = Vector(rng.normal(), rng.normal(), rng.normal())
  normal = normal.scaled(if rng.chance(0.2) { 0.0 } else { 1.0 / normal.length() })
  outer = Matrix {
    x: normal.scaled(normal.x),
    y: normal.scaled(normal.y),
    z: normal.scaled(normal.z),
  }

  mirror = Matrix.identity().plus_scaled(outer, -2.0)
  Matrix { x, y, z } = mirror.after(upright).after(mirror)
  [[x.x, x.y, x.z], [x.y, y.y, y.z], [x.z, y.z, z.z]]
}

// The fixture's theories with a few cases each, and a short record of a fault that's one of those,
// or is between them.
pub fn any_board(seed: u64, is_uncertain: Bool = false) -> (List<Candidate>, Record) {
  var rng = random.new(seed), spacecraft = inquiry.read(inquiry_text)
  spacecraft.step = if rng.chance(0.2) { 2 } else { 0.5 }
  if rng.chance(0.2) { spacecraft.initial_rate = [2.0, -3.0, 9.0] }
  for edit theory in spacecraft.theories {
    if rng.chance(0.5) {
      theory.size = Sizes { from: theory.size.to, to: theory.size.to, step: none }
    }

    if rng.chance(0.7) { theory.onset = Onsets { from: 6, to: 6, step: none } }
  }

  if is_uncertain { spacecraft.uncertainty = any_uncertainty(edit rng) }

  candidates = findings.candidates(spacecraft) catch _ { panic("the theories make sense") }
  Candidate { model, grid, .. } = candidates[rng.between(1, 3)]
  number = rng.below(grid.case_count())
  size = Amount.units(grid.size_of(number).units * rng.between(9, 10) / 10)
  var record = any_record(edit rng, model, model.case(size, grid.onset_of(number)), 5)
  record.samples.truncate(10)
  (candidates, record)
}

pub fn Trial.plan(self) -> Plan { Plan(@model, @record, @baseline) }

// The noise is always within the tolerance.
fn any_record(edit rng: Rng, model: Model, truth: Case, start: Seconds = 0) -> Record {
  tolerance = Vector(1.0, 1.0, 2.0).scaled(10.0.powi(-rng.below(4)))
  var flight = Flight(model), time = start, samples = List<Sample>()
  for line in 0..rng.below(40) {
    time += any_gap(edit rng)
    rate = flight.predict(model, truth, time).rate.scaled(degrees_per_radian)
    var readings = List<F64?>()
    for axis in Axis.all {
      noise = (rng.float() - 0.5) * 1.9 * tolerance.along(axis)
      readings.push(if rng.chance(0.3) { none } else { rate.along(axis) + noise })
    }

    sample = Sample(line, time, readings[0], readings[1], readings[2])
    if sample.reading_count() > 0 { samples.push(sample) }
  }

  Record { samples, tolerance }
}
