import ./inquiry { Amount }
import ./trials { Trial, any_trial, long_trial }

fn expect_plain_outcomes(trial: Trial, skipped: Size) {
  (plan, grid) = (trial.plan(), trial.grid)
  first = skipped % grid.case_count()
  count = grid.case_count() - first
  expected = plain(plan, grid, first, count)
  var found = fast(plan, grid, first, count)
  expect found.keys == expected.keys
  for i in 0..count {
    expect (found.predictions[i] - expected.predictions[i]).abs() <= found.error(i)
  }

  found.sharpen(plan, grid, List.filled_by(count, i => i))
  expect found.predictions.map(F64.bits) == expected.predictions.map(F64.bits)
  expect found.errors == expected.errors
}

test "the outcomes are the plain replay's, and sharpen to its last bit" (seed: u64, skipped: u8) {
  expect_plain_outcomes(any_trial(seed), skipped)
}

test "they are after a long tumble" (seed: u64) { expect_plain_outcomes(long_trial(seed), 0) }

test "they are when the cases take several batches" {
  var trial = any_trial(each(3, 4, 5, 7))
  trial.grid.sizes = List.filled_by(1100 / trial.grid.onsets.size, i => Amount.units(i * 900_000))
  expect_plain_outcomes(trial, 5)
}
