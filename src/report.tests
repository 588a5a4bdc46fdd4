import system { FakeStdout }
import ./plain
import ./trials { any_board }

with Stdout = FakeStdout.new()

fn expect_plain_report(seed: u64, is_brief: Bool, is_uncertain: Bool = false) {
  (candidates, record) = any_board(seed, is_uncertain)
  found = findings.investigate(findings.studies(candidates, record, is_plain: false), is_brief)
  expected = candidates.map(each => plain.finding(each, record))
  for i, finding in found {
    expect finding.between == expected[i].between
    expect finding.surviving == expected[i].verdicts.count(verdict => verdict is :fits)
    expect finding.undecided == expected[i].verdicts.count(verdict => verdict is :undecided(_))
  }

  write(found, record, 5.0, set_aside: [])
  expect Stdout.out.utf8_lossy()
    == opening(found, record, 5.0, set_aside: []) + plain.lists(expected, record, is_brief)
}

test "the report's counts and lists are the plain ones" (seed: u64, is_brief: Bool) {
  expect_plain_report(seed, is_brief)
}

test "the report's counts and lists are the plain ones with an allowance" (seed: u64) {
  expect_plain_report(seed, false, is_uncertain: true)
}

test "the report's counts and lists are the plain ones when a fit is found between cases" {
  expect_plain_report(13, false)
}
