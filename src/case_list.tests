import system { FakeStdout }
import ./plain
import ./trials { any_board }

with Stdout = FakeStdout.new()

fn expect_plain_rows(seed: u64, piece_size: Size, is_uncertain: Bool = false) -> Text {
  (candidates, record) = any_board(seed, is_uncertain)
  write_pieces(findings.studies(candidates, record, is_plain: false), piece_size)
  expected = plain.case_list(candidates.map(each => plain.finding(each, record)), record)
  expect Stdout.out.utf8_lossy() == expected
  expected
}

test "the CSV's rows are the plain ones, whatever the size of a piece" (seed: u64, size: u8) {
  _ = expect_plain_rows(seed, 1 + size % 20)
}

test "the CSV's rows are the plain ones with an allowance" (seed: u64, size: u8) {
  _ = expect_plain_rows(seed, 1 + size % 20, is_uncertain: true)
}

test "the CSV's rows are the plain ones when a fit is found between cases" {
  expect expect_plain_rows(each(13, 17), 2).contains("survives between cases")
}
