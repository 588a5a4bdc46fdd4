import random
import ./baseline { Baseline }
import ./fixtures
import ./inquiry
import ./trials { Trial, any_gap, any_trial, ball_trial, long_trial, odd_trial, poised_trial }

fn frame_of(trial: Trial) -> Frame {
  principal.frame(trial.model.body.inverse_inertia) else panic("an inertia has principal axes")
}

fn open_cases(trial: Trial) -> List<Case> {
  all = List.filled_by(trial.grid.case_count(), number => trial.grid.case(trial.model, number))
  all.filter(case => not trial.baseline.decides(case.onset))
}

// Returns how many of the cases got an estimate, and how many there were.
fn expect_plain_verdicts(trial: Trial) -> (Int, Int) {
  cases = open_cases(trial)
  var lanes = SeriesLanes()
  found = estimates(trial.plan(), frame_of(trial), cases, edit lanes)
  for i, estimate in found {
    Estimate { verdict, error, .. } = estimate else continue
    plain = replay.replay(trial.model, cases[i], trial.record)
    if verdict is :ruled_out(cited) {
      expect plain is :ruled_out(truth)
        and (truth.sample, truth.axis) == (cited.sample, cited.axis)
        and (truth.predicted - cited.predicted).abs() <= error
    } else {
      expect verdict == plain
    }
  }

  (found.count(estimate => estimate is not none), found.size)
}

test "an estimate has the plain replay's verdict, and is within its error" (seed: u64) {
  _ = expect_plain_verdicts(any_trial(seed))
}

test "most cases get an estimate" {
  counts = List.filled_by(60, seed => expect_plain_verdicts(any_trial(u64(seed))))
  expect 2 * counts.sum(each => each.0) > counts.sum(each => each.1)
}

test "an estimate has the plain verdict through a long tumble" (seed: u64) {
  _ = expect_plain_verdicts(long_trial(seed))
}

test "an estimate has the plain verdict for any shape and size of spacecraft" (seed: u64) {
  _ = expect_plain_verdicts(odd_trial(seed))
}

test "an estimate has the plain verdict when the motion magnifies its errors" (seed: u64) {
  _ = expect_plain_verdicts(poised_trial(seed))
}

test "an estimate has the plain verdict when a reading is all but at the tolerance" (seed: u64) {
  var trial = any_trial(seed), rng = random.stream(seed, 1), flight = Flight(trial.model)
  truth = trial.grid.case(trial.model, trial.truth)
  for edit sample in trial.record.samples {
    if rng.chance(0.7) { continue }

    predicted = flight.predict(trial.model, truth, sample.time).rate.y * degrees_per_radian
    offset = (rng.float() - 0.8) * 0.1.powi(rng.between(4, 17))
    sample.readings.y =
      predicted + (trial.record.tolerance.y * (1.0 + offset)).copysign(rng.normal())
  }

  trial.baseline = Baseline(trial.model, trial.record, trial.grid.onsets)
  _ = expect_plain_verdicts(trial)
}

fn expect_doubts_within_margin(trial: Trial) {
  cases = open_cases(trial)
  var scout = Scout(trial.plan(), frame_of(trial), cases)
  var flights = List.filled(cases.size, Flight(trial.model))
  while scout.gather() and scout.leap() {
    for member in scout.members {
      motion = flights[member].predict(trial.model, cases[member], scout.now)
      expect motion.doubt <= scout.margin.doubt
      expect motion.drift.length() <= scout.margin.drift.radius
    }
  }
}

test "after every leap, each case's doubt and drift are within the margin" (seed: u64) {
  expect_doubts_within_margin(long_trial(seed))
}

test "the doubt and drift are within the margin, whether or not errors are magnified" (seed: u64) {
  for trial in [any_trial(seed), odd_trial(seed), ball_trial(seed), poised_trial(seed)] {
    expect_doubts_within_margin(trial)
  }
}

// Tries `Scout.margin_holds`, which is what the proofs take on trust. The samples are all gaps, so
// that no case leaves. This returns the largest share of the margin that an error took up.
fn expect_margin_to_hold(take trial: Trial, seed: u64) -> F64 {
  var rng = random.stream(seed, 2), time: Seconds = 0, largest = 0.0
  pause = Seconds.units(1 + (trial.record.samples.last()?.time else 0).units / 5)
  trial.record.samples = List.filled_by(12, line => {
    time += if rng.chance(0.5) { any_gap(edit rng) } else { Seconds.units(rng.below(pause.units)) }
    Sample(line, time, none, none, none)
  })

  trial.baseline = Baseline(trial.model, trial.record, trial.grid.onsets)

  // A case by itself has the narrowest margin, and its envelope is its own cubic.
  all = open_cases(trial)
  cases = if rng.chance(0.5) { all[..] } else { all.last_items(1) }
  var scout = Scout(trial.plan(), frame_of(trial), cases)
  var flights = List.filled(cases.size, Flight(trial.model))
  while scout.gather() {
    var ahead = copy scout
    if ahead.fly() is :leapt(leap, to) {
      for sample in trial.record.samples.filter(each => scout.now < each.time <= to) {
        largest = max(largest, ahead.expect_margin_at(ahead.view(leap, to), sample, edit flights))
      }
    }

    if not scout.leap() { break }
  }

  largest
}

fn Scout.expect_margin_at(self, view: View, sample: Sample, edit flights: [Flight]) -> F64 {
  Clearance { tolerance, error, slack, doubt } = view.clearance
  expect 0.0 <= error <= tolerance.smallest() and 0.0 <= slack <= 1e8 and doubt <= 1e8

  // Every lane strays beyond a limit that's below zero, and so shows its rate.
  var watch = Watch(), rates = List<(Size, Vector)>(), largest = 0.0
  watch.reset(@lanes.size)
  share = view.share(sample.time)
  @lanes.find_strays(
    view.to_rate,
    share,
    vector.zero,
    Vector(-1.0, -1.0, -1.0),
    edit watch,
    edit rates,
  )
  expect rates.size == @members.size

  (low, high) = @lanes.envelope(view.to_rate).at(share)
  for (lane, rate) in rates {
    motion = flights[@members[lane]].predict(@plan.model, @cases[@members[lane]], sample.time)
    expect 0.0 <= motion.doubt <= doubt
    for axis in Axis.all {
      predicted = motion.rate.along(axis) * degrees_per_radian
      expect (rate.along(axis) - predicted).abs() <= error
      expect max(low.along(axis) - predicted, predicted - high.along(axis)) <= error + slack
      largest = max(largest, (rate.along(axis) - predicted).abs() / error)
    }
  }

  largest
}

test "at each sample, every lane is within the margin of its plain replay" (seed: u64) {
  _ = expect_margin_to_hold(any_trial(seed), seed)
}

test "every lane is within the margin through a long tumble" (seed: u64) {
  _ = expect_margin_to_hold(long_trial(seed), seed)
}

test "every lane is within the margin for any shape and size of spacecraft" (seed: u64) {
  _ = expect_margin_to_hold(odd_trial(seed), seed)
}

test "every lane is within the margin when the motion magnifies its errors" (seed: u64) {
  _ = expect_margin_to_hold(poised_trial(seed), seed)
}

test "every lane is within the margin when rounding is the only error" (seed: u64) {
  _ = expect_margin_to_hold(ball_trial(seed), seed)
}

test "every lane is within the margin when a wheel stops between two microseconds" (seed: u64) {
  var trial = any_trial(seed)
  trial.model = model.Model(inquiry.read(fixtures.inquiry_text), :seized_wheel("X"))
  trial.grid.sizes = trial.grid.sizes.map(size => size * 7 * 10.pow(Int(seed % 6)))
  _ = expect_margin_to_hold(trial, seed)
}

test "every lane is within the margin when a seized wheel's level drifts by rounding" {
  expect expect_margin_to_hold(ball_trial(325), 325) > 0.0
}

// Of 600,000 trials, none took up more than 98%.
test "every lane is within the margin in the trials that were found to take up most of it" {
  seed: u64 = each(3497, 489_027, 508_812)
  expect expect_margin_to_hold(odd_trial(seed), seed) > 0.9
}

// The real errors are mostly far inside the margin, so this plants one that isn't. It returns how
// many times larger that became.
fn expect_nudge_within_margin(seed: u64) -> F64 {
  trial = long_trial(seed)
  twins = List.filled(2, open_cases(trial).first() else return 0.0)
  var scout = Scout(trial.plan(), frame_of(trial), twins), rng = random.stream(seed, 1)
  if not (scout.gather() and scout.leap() and scout.lanes.size == 2) { return 0.0 }

  (state, nudge) = (scout.lanes.get(1), 0.9 * scout.margin.region.radius)
  direction = Vector(rng.normal(), rng.normal(), rng.normal())
  momentum = state.momentum.plus_scaled(direction, nudge / direction.length())
  scout.lanes.set(1, State { ..state, momentum })
  scout.extent = none

  var distance = 0.0
  while scout.gather() and scout.leap() and scout.lanes.size == 2 {
    distance = scout.lanes.get(1).momentum.minus(scout.lanes.get(0).momentum).length()
    expect distance <= scout.margin.region.radius
  }

  distance / nudge
}

test "the margin grows at least as fast as an error does" (seed: u64) {
  _ = expect_nudge_within_margin(seed)
}

test "the margin keeps up in the tumbles that were found to amplify an error most" {
  expect expect_nudge_within_margin(each(234, 245, 279, 416, 1085)) > 50.0
}

test "a spacecraft whose numbers overflow gets no estimates" {
  var trial = any_trial(3)
  text = fixtures.edited("[0.5, 0, 0.1]", each("[1e308, 0, 1e308]", "[1e160, 0, 1e160]"))
  trial.model = model.Model(inquiry.read(text), :stuck_thruster("A"))
  trial.record.samples = [Sample(2, 30, 0.0, 0.0, 0.0)]
  trial.baseline = Baseline(trial.model, trial.record, trial.grid.onsets)
  expect expect_plain_verdicts(trial).0 == 0
}
