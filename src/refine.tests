import ./plain
import ./trials { any_trial, uncertain_trial }

test "the lead is the case that lasts longest in a plain replay" (
  seed: u64,
  has_twins: Bool,
  is_uncertain: Bool,
) {
  var trial = if is_uncertain { uncertain_trial(seed) } else { any_trial(seed) }
  if has_twins { trial.grid.sizes = [0, 0, 0.000000001] }

  var found = outcomes.fast(trial.plan(), trial.grid, 0, trial.grid.case_count())
  verdicts = plain.plain_verdicts(trial.model, trial.grid, trial.record)
  expect lead(trial.plan(), trial.grid, edit found)?.number
    == plain.longest_lasting(verdicts, trial.record)
}
