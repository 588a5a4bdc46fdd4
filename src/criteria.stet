// What a descent looks for. A strict one looks for a fit. If it finds none but some points are
// undecided, the integrator's error could be why. A false theory has those too, though, wherever
// its misses pass through the tolerance. So a lenient descent then looks for a point that would fit
// if every error were forgiven, which a false theory seldom has.
import ./allowance { Allowance }
import ./baseline { Plan }
import ./convoy { Convoy }
import ./escort { Escort }
import ./grid { Point }
import ./model { Case, healthy }
import ./motion { Motion }
import ./outcomes { fits_key, undecided_key }
import ./record { Sample }
import ./replay { Flight }
import ./seconds { Seconds }
import ./vector { Axis }

// A sample that keeps a point from passing.
pub data Objection { sample: Sample, is_undecided: Bool = false }

pub trait Criterion {
  // The sample that settles the healthy spacecraft, and with it any later onset.
  first_clue(self, plan: Plan) -> Sample

  // The earliest one, or none if the point passes.
  objection(self, plan: Plan, point: Point) -> Objection?

  // How far beyond the tolerance a prediction may be, in degrees a second. There's a row for each
  // clue, with a slack for each point.
  slacks(self, plan: Plan, points: [Point], clues: [Sample]) -> List<List<F64>>

  // Whether a miss of this size counts against a guess.
  counts(self, miss: F64) -> Bool
}

// A point passes if it survives.
pub data Strict {}

pub Strict is Criterion {
  fn first_clue(self, plan: Plan) -> Sample { deciding_sample(plan) }

  fn objection(self, plan: Plan, point: Point) -> Objection? {
    key = outcomes.key_at(plan, point)
    if key == fits_key { return none }
    if key != undecided_key {
      return Objection { sample: plan.record.samples[outcomes.sample_of(key)] }
    }

    // Near a fit the misses are small, so they're often undecided, but they still show the way.
    case = plan.model.case(point.size, point.onset)
    sample = try first_sample_where(plan, case, point.onset, (index, own, allowance) => {
      replay.judge(plan.record, index, own, allowance) is some(verdict) and verdict is not :fits
    })

    Objection { sample, is_undecided: true }
  }

  fn slacks(self, plan: Plan, points: [Point], clues: [Sample]) -> List<List<F64>> {
    if not plan.model.is_uncertain() { return zeros(points, clues) }
    at_each_clue(plan, points, clues, (_, allowance) => allowance.size)
  }

  fn counts(self, _miss: F64) -> Bool { true }
}

// A point passes if it misses no reading by more than the tolerance and the leniency.
pub data Lenient {}

pub Lenient is Criterion {
  fn first_clue(self, plan: Plan) -> Sample {
    samples = plan.record.samples
    first_beyond_leniency(plan, healthy, deciding_sample(plan).time) else samples[samples.size - 1]
  }

  fn objection(self, plan: Plan, point: Point) -> Objection? {
    case = plan.model.case(point.size, point.onset)
    Objection { sample: try first_beyond_leniency(plan, case, point.onset) }
  }

  fn slacks(self, plan: Plan, points: [Point], clues: [Sample]) -> List<List<F64>> {
    at_each_clue(plan, points, clues, (own, allowance) => leniency(plan, own, allowance))
  }

  // An integration that has blown up could be out by anything.
  fn counts(self, miss: F64) -> Bool { miss.is_finite() }
}

// This is more than the errors could explain, since a search that they've misled may not get any
// nearer.
fn leniency(plan: Plan, own: Motion, allowance: Allowance) -> F64 {
  errors = replay.possible_error(own.doubt) + allowance.error
  allowance.size + errors + plan.record.tolerance.smallest()
}

fn first_beyond_leniency(plan: Plan, case: Case, from: Seconds) -> Sample? {
  first_sample_where(plan, case, from, (index, own, allowance) => {
    (sample, slack) = (plan.record.samples[index], leniency(plan, own, allowance))
    Axis.all.any(axis => sample.misses(axis, own.rate, plan.record.tolerance.along(axis) + slack))
  })
}

// The sample that gives the healthy spacecraft its verdict.
fn deciding_sample(plan: Plan) -> Sample {
  plan.record.samples[plan.baseline.verdict.samples_used(plan.record) - 1]
}

// Flies the case from a time that isn't after its onset. `is_wanted` gets each sample's position in
// the record, with the case's prediction and allowance there.
fn first_sample_where(
  plan: Plan,
  case: Case,
  from: Seconds,
  is_wanted: fn(Size, Motion, Allowance) -> Bool,
) -> Sample? {
  (model, samples, cases) = (plan.model, plan.record.samples, [case])
  var flight = Flight(model), escort = Escort(plan, cases, from)
  plan.seek(edit flight, from)
  for index in samples.partition_point(each => each.time < from)..samples.size {
    time = samples[index].time
    own = flight.predict(model, case, time)
    if is_wanted(index, own, escort.allowance(0, time, own)) { return samples[index] }
  }

  none
}

// Flies the points side by side, and works out a slack from each prediction and its allowance.
fn at_each_clue(
  plan: Plan,
  points: [Point],
  clues: [Sample],
  slack: fn(Motion, Allowance) -> F64,
) -> List<List<F64>> {
  var rows = zeros(points, clues)
  cases = points.map(point => plan.model.case(point.size, point.onset))
  in_order = List.filled_by(clues.size, i => i).sorted_by(i => clues[i].time)
  start = min(cases.map(case => case.onset).min() else return rows, clues[in_order[0]].time)
  var departure = Flight(plan.model)
  plan.seek(edit departure, start)
  var convoy = Convoy(plan.model, cases, departure, start), escort = Escort(plan, cases, start)
  for clue in in_order {
    time = clues[clue].time
    for slot in 0..cases.size {
      own = convoy.predict(slot, time)
      rows[clue][slot] = slack(own, escort.allowance(slot, time, own))
    }
  }

  rows
}

fn zeros(points: [Point], clues: [Sample]) -> List<List<F64>> {
  List.filled(clues.size, List.filled(points.size, 0.0))
}
