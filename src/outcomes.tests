import random
import ./figures
import ./groups { Group }
import ./inquiry { Amount }
import ./refine
import ./trials { Trial, any_trial, long_trial, odd_trial, poised_trial, uncertain_trial }

fn expect_plain_outcomes(trial: Trial, skipped: Size) {
  (plan, grid) = (trial.plan(), trial.grid)
  first = skipped % grid.case_count()
  count = grid.case_count() - first
  expected = plain(plan, grid, first, count)
  var found = fast(plan, grid, first, count)
  expect found.keys == expected.keys and found.allowances == expected.allowances
  for i in 0..count {
    expect (found.predictions[i] - expected.predictions[i]).abs() <= found.error(i)
  }

  found.sharpen(plan, grid, List.filled_by(count, i => i))
  expect found.predictions.map(F64.bits) == expected.predictions.map(F64.bits)
  expect found.errors == expected.errors
}

test "the outcomes are the plain replay's, and sharpen to its last bit" (seed: u64, skipped: u8) {
  expect_plain_outcomes(any_trial(seed), skipped)
}

test "the outcomes are the plain replay's with an allowance" (seed: u64, skipped: u8) {
  expect_plain_outcomes(uncertain_trial(seed), skipped)
}

test "the outcomes are the plain replay's after a long tumble" (seed: u64) {
  expect_plain_outcomes(long_trial(seed), 0)
}

test "the outcomes are the plain replay's when the motion magnifies its errors" (seed: u64) {
  expect_plain_outcomes(poised_trial(seed), 0)
}

test "the outcomes are the plain replay's for any shape and size of spacecraft" (seed: u64) {
  expect_plain_outcomes(odd_trial(seed), 0)
}

test "the outcomes are the plain replay's when the cases take several batches" {
  var trial = any_trial(each(3, 4, 5, 7))
  trial.grid.sizes = List.filled_by(1100 / trial.grid.onsets.size, i => Amount.units(i * 900_000))
  expect_plain_outcomes(trial, 5)
}

// The scout's real errors seldom reach a digit that's printed. So this plants errors that do, and
// often puts a prediction as far out as its error allows.
fn Outcomes.blur(edit self, plan: Plan, grid: Grid, seed: u64) {
  var rng = random.stream(seed, 1)
  for i, key in @keys {
    if key < 0 or plan.record.samples[sample_of(key)].time <= grid.onset_of(i) { continue }
    if not (@predictions[i].abs() < 1e6) { continue }  // The scout never gets this far.

    @errors[i] = F32(plan.record.tolerance.along(axis_of(key)) * 0.1.powi(rng.between(2, 5)))
    @predictions[i] += 0.999 * @error(i) * (2.0 * rng.normal()).clamp(-1.0, 1.0)
  }
}

fn written(all: [Group], record: Record) -> List<(Text, Text)> {
  all.map(group => {
    tolerance = record.tolerance.along(axis_of(max(group.patch.key, 0)))
    (figures.rate(group.lowest, tolerance), figures.rate(group.highest, tolerance))
  })
}

// The sizes are so close that a group's predictions are often within their errors of one another.
fn expect_blur_to_change_nothing(seed: u64) {
  var trial = any_trial(seed)
  spacing = 10.pow(2 + Int(seed % 5))
  trial.grid.sizes = List.filled_by(5, i => Amount.units(500_000_000 + i * spacing))
  (plan, grid) = (trial.plan(), trial.grid)
  var exact = plain(plan, grid, 0, grid.case_count())
  var for_report = copy exact, for_search = copy exact
  for_report.blur(plan, grid, seed)
  for_search.blur(plan, grid, seed)

  expect written(groups.of(plan, grid, edit for_report, true), plan.record)
    == written(groups.of(plan, grid, edit exact, true), plan.record)
  expect refine.lead(plan, grid, edit for_search)?.number
    == refine.lead(plan, grid, edit exact)?.number
}

test "no error within its bound changes a digit of the report, or where the search starts" (
  seed: u64,
) {
  expect_blur_to_change_nothing(seed)
}
