import random
import ./baseline { Baseline }
import ./fixtures
import ./inquiry
import ./trials { Trial, any_trial, long_trial }

fn frame_of(trial: Trial) -> Frame {
  principal.frame(trial.model.body.inverse_inertia) else panic("an inertia has principal axes")
}

fn open_cases(trial: Trial) -> List<Case> {
  all = List.filled_by(trial.grid.case_count(), number => trial.grid.case(trial.model, number))
  all.filter(case => not trial.baseline.decides(case.onset))
}

// Returns how many of the cases got an estimate, and how many there were.
fn expect_plain_verdicts(trial: Trial) -> (Int, Int) {
  cases = open_cases(trial)
  var lanes = SeriesLanes()
  found = estimates(trial.plan(), frame_of(trial), cases, edit lanes)
  for i, estimate in found {
    Estimate { verdict, error, .. } = estimate else continue
    plain = replay.replay(trial.model, cases[i], trial.record)
    if verdict is :ruled_out(cited) {
      expect plain is :ruled_out(truth)
        and (truth.sample, truth.axis) == (cited.sample, cited.axis)
        and (truth.predicted - cited.predicted).abs() <= error
    } else {
      expect verdict == plain
    }
  }

  (found.count(estimate => estimate is not none), found.size)
}

test "an estimate has the plain replay's verdict, and is within its error" (seed: u64) {
  _ = expect_plain_verdicts(any_trial(seed))
}

test "most cases get one" {
  counts = List.filled_by(60, seed => expect_plain_verdicts(any_trial(u64(seed))))
  expect 2 * counts.sum(each => each.0) > counts.sum(each => each.1)
}

test "that holds through a long tumble" (seed: u64) { _ = expect_plain_verdicts(long_trial(seed)) }

test "and when a reading is as near to a case's tolerance as it can be" (seed: u64) {
  var trial = any_trial(seed), rng = random.stream(seed, 1), flight = Flight(trial.model)
  truth = trial.grid.case(trial.model, trial.truth)
  for edit sample in trial.record.samples {
    if rng.chance(0.7) { continue }

    predicted = flight.predict(trial.model, truth, sample.time).rate.y * degrees_per_radian
    offset = (rng.float() - 0.8) * 0.1.powi(rng.between(4, 17))
    sample.readings.y =
      predicted + (trial.record.tolerance.y * (1.0 + offset)).copysign(rng.normal())
  }

  trial.baseline = Baseline(trial.model, trial.record, trial.grid.onsets)
  _ = expect_plain_verdicts(trial)
}

test "after every leap, each case's doubt is within the margin" (seed: u64) {
  trial = long_trial(seed)
  cases = open_cases(trial)
  var scout = Scout(trial.plan(), frame_of(trial), cases)
  var flights = List.filled(cases.size, Flight(trial.model))
  while scout.gather() and scout.leap() {
    for member in scout.members {
      motion = flights[member].predict(trial.model, cases[member], scout.now)
      expect motion.doubt <= scout.margin.doubt
    }
  }
}

// The real errors are mostly far inside the margin, so this plants one that isn't. It returns how
// many times larger that became.
fn expect_nudge_within_margin(seed: u64) -> F64 {
  trial = long_trial(seed)
  twins = List.filled(2, open_cases(trial).first() else return 0.0)
  var scout = Scout(trial.plan(), frame_of(trial), twins), rng = random.stream(seed, 1)
  if not (scout.gather() and scout.leap() and scout.lanes.size == 2) { return 0.0 }

  (state, nudge) = (scout.lanes.get(1), 0.9 * scout.margin.region.radius)
  direction = Vector(rng.normal(), rng.normal(), rng.normal())
  momentum = state.momentum.plus_scaled(direction, nudge / direction.length())
  scout.lanes.set(1, State { ..state, momentum })
  scout.extent = none

  var distance = 0.0
  while scout.gather() and scout.leap() and scout.lanes.size == 2 {
    distance = scout.lanes.get(1).momentum.minus(scout.lanes.get(0).momentum).length()
    expect distance <= scout.margin.region.radius
  }

  distance / nudge
}

test "the margin grows at least as fast as an error does" (seed: u64) {
  _ = expect_nudge_within_margin(seed)
}

test "it does in the tumbles that were found to amplify an error most" {
  expect expect_nudge_within_margin(each(234, 245, 279, 416, 1085)) > 50.0
}

test "a spacecraft whose numbers overflow gets no estimates" {
  var trial = any_trial(3)
  text = fixtures.edited("[0.5, 0, 0.1]", each("[1e308, 0, 1e308]", "[1e160, 0, 1e160]"))
  trial.model = model.Model(inquiry.read(text), :stuck_thruster("A"))
  trial.record.samples = [Sample(2, 30, 0.0, 0.0, 0.0)]
  trial.baseline = Baseline(trial.model, trial.record, trial.grid.onsets)
  expect expect_plain_verdicts(trial).0 == 0
}
