import random
import ./plain { plain_verdicts }
import ./trials { Trial, any_trial, uncertain_trial }
import ./vector { Axis }

fn sweep_grid(plan: Plan, grid: Grid, batch_size: Size = cases_per_batch) -> List<Verdict> {
  var verdicts = sweep(plan, grid, List.filled_by(plan.open_count(grid), i => i), batch_size)
  verdicts.grow_to(grid.case_count(), plan.baseline.verdict)
  verdicts
}

fn verdicts_of(trial: Trial) -> List<Verdict> { sweep_grid(trial.plan(), trial.grid) }

fn expect_plain_verdicts(trial: Trial, batch_size: Size) -> List<Verdict> {
  verdicts = sweep_grid(trial.plan(), trial.grid, batch_size)
  expect verdicts == plain_verdicts(trial.model, trial.grid, trial.record)
  verdicts
}

test "the sweep gives a plain replay's verdicts, to the last bit" (seed: u64, batch_size: u8) {
  _ = expect_plain_verdicts(any_trial(seed), 1 + batch_size % 60)
}

test "the sweep gives the plain verdicts when the healthy spacecraft is undecided partway" {
  _ = expect_plain_verdicts(any_trial(16_367_925_033_681_455_070), 1)
}

test "the sweep gives the plain verdicts of every kind" {
  var verdicts = List<Verdict>()
  for seed in 0..60 {
    verdicts.append(expect_plain_verdicts(any_trial(u64(seed)), 20))
  }

  expect verdicts.has(:fits) and verdicts.any(verdict => verdict is :undecided(_))
  for axis in Axis.all {
    expect verdicts.any(verdict => verdict is :ruled_out(cited) and cited.axis == axis)
  }
}

test "the sweep gives the plain verdicts with an allowance" (seed: u64, batch_size: u8) {
  _ = expect_plain_verdicts(uncertain_trial(seed), 1 + batch_size % 60)
}

test "the case that made the record is never ruled out" (seed: u64) {
  trial = any_trial(seed)
  expect verdicts_of(trial)[trial.truth] is not :ruled_out(_)
}

test "losing readings rules nothing out, and moves only the citations that were lost" (seed: u64) {
  expect_gaps_to_be_no_evidence(any_trial(seed), seed)
}

test "with an allowance too, losing readings rules nothing out" (seed: u64) {
  expect_gaps_to_be_no_evidence(uncertain_trial(seed), seed)
}

fn expect_gaps_to_be_no_evidence(trial: Trial, seed: u64) {
  var rng = random.stream(seed, 1), patchy = copy trial
  for edit sample in patchy.record.samples {
    if rng.chance(0.4) { sample.readings.x = F64.nan() }
    if rng.chance(0.4) { sample.readings.y = F64.nan() }
    if rng.chance(0.4) { sample.readings.z = F64.nan() }
  }

  patchy.record.samples.retain(sample => sample.reading_count() > 0)
  patchy.baseline = Baseline(patchy.model, patchy.record, patchy.grid.onsets)
  after = verdicts_of(patchy)
  for number, verdict in verdicts_of(trial) {
    :ruled_out(before) = verdict else {
      if verdict is :fits { expect after[number] is not :ruled_out(_) }
      continue
    }

    line = trial.record.samples[before.sample].line
    if patchy.record.samples.any(
      each => each.line == line and each.reading(before.axis) is not none
    ) {
      expect after[number] is :ruled_out(now)
        and patchy.record.samples[now.sample].line == line
        and now.axis == before.axis
        and now.predicted == before.predicted
        and now.allowance == before.allowance
    } else if after[number] is :ruled_out(now) {
      expect patchy.record.samples[now.sample].line >= line
      expect patchy.record.samples[now.sample].reading(now.axis) is not none
    }
  }
}
