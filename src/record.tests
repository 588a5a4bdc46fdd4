import random { Rng }
import ./quick_rows { QuickRows }
import ./vector { zero }

fn rows(text: Str) -> List<Sample> { read_samples("time,x,y,z\n{text}", 0) }

// A NaN isn't equal to itself, so samples are compared by these.
fn cells(samples: [Sample]) -> List<(Size, Time, List<u64?>)> {
  samples.map(sample => {
    (sample.line, sample.time, Axis.all.map(axis => sample.reading(axis).map(F64.bits)))
  })
}

test "a blank or NaN cell is a gap, and a row of gaps is no sample" {
  expect cells(rows("1,0.5,,-2\n2,,,\n,,,\n3, NaN ,0,nan\n"))
    == cells([Sample(2, 1, 0.5, none, -2.0), Sample(5, 3, none, 0.0, none)])
}

test "a NaN with either sign is a gap, in any case" {
  cell = each("", "-", "+") + each("nan", "NaN", "NAN")
  expect cells(rows("1,{cell},0,0\n")) == cells([Sample(2, 1, none, 0.0, 0.0)])
}

test "a cell that only resembles a NaN is refused" {
  cell = each("-", "--nan", "- nan", "nan-", "-nan0", "-inf", "+infinity")
  expect rows("1,{cell},0,0\n") fails BadRecord { line: 2, .. }
}

test "columns are found by name, and others are ignored" {
  expect read_samples("Z, note ,y,x, Time\r\n3,ok,2,1,7.5\r\n", 0)
    == [Sample(2, 7.5, 1.0, 2.0, 3.0)]
}

test "samples are sorted by time, and keep their lines" {
  expect rows("5,1,,\n\n-0,1,,\n5,,1,\n2,1,,\n").map(sample => sample.line) == [4, 6, 2, 5]
  expect read_samples("time,x,y,z\n1,1,,\n-2,1,,\n", -5).map(sample => sample.line) == [3, 2]
}

test "times are rounded to the microsecond" {
  expect rows("0.30000000000000004,1,,")[0].time == 0.3
  expect rows("1.5e2,1,,")[0].time == 150
  expect rows("999999999999.000001,1,,")[0].time == 999_999_999_999.000001
}

test "a bad row is refused by its line" {
  row = each("2,fast,,", "2,inf,,", "2,1e999,,", ",1,1,1", "1e13,1,,", "-1,1,,", "2,1,1", "2,\"1,,")
  expect rows("1,0,0,0\n{row}\n") fails BadRecord { line: 3, .. }
}

test "a bad header is refused" {
  expect read_samples(each("", "time,x,y\n", "1,2,3,4\n", "time,x,y,z,X\n"), 0) fails BadRecord {
    line: 1,
    ..,
  }

  expect read_samples("\n\ntime,x,y\n", 0) fails BadRecord { line: 3, .. }
}

test "a reading misses only beyond the tolerance, and a gap isn't read as zero" {
  sample = Sample(2, 0, 1.0, -2.001, none)
  expect not sample.misses(:x, zero, 1.0) and sample.misses(:y, zero, 2.0)
  expect not sample.misses(:x, Vector(0.0175, 0.0, 0.0), 0.01)
  expect not sample.misses(:z, Vector(5.0, 5.0, 5.0), 1.0)
}

const usual_cells: List<Text> = ["", "NaN", "0", "-0", "-0.0", "007.50", "999999999999.999", "0.1"]

const odd_cells: List<Text> = [
  " 1", "1 ", "+1", "1.", ".5", "-", "1e3", "nAn", "NaNa", "\"1\"", "1\r", "1,", "0.1234567", "-3",
  "1000000000001", "0.1234567890123456", "123456789012345678901234567890", "é",
]

fn any_cell(edit rng: Rng, oddness: F64) -> Text {
  if rng.chance(oddness) { return odd_cells[rng.below(odd_cells.size)] }
  if rng.chance(0.3) { return usual_cells[rng.below(usual_cells.size)] }
  places = rng.between(1, 6)
  "{rng.below(10.pow(rng.below(10)))}.{rng.below(10.pow(places)).zero_pad(places)}"
}

fn any_text(seed: u64) -> Text {
  var rng = random.new(seed)
  headers = [
    "time,x,y,z",
    "Z, other ,y,note,x,TIME",
    "time,x,y,z,,",
    "\ntime,x,y,z",
    "x,y,z,time,X",
  ]
  header = headers[if rng.chance(0.7) { rng.below(2) } else { rng.below(5) }]
  line_end = if rng.chance(0.3) { "\r\n" } else { "\n" }
  oddness = if rng.chance(0.5) { 0.0 } else { 0.05 }
  var text = "{header}"
  for _ in 0..rng.below(5) {
    if rng.chance(0.1) { text += line_end }
    text += line_end
      + List.filled_by(header.count(",") + 1, _ => any_cell(edit rng, oddness)).join(",")
  }

  if rng.chance(0.5) { text + line_end } else { text }
}

// Returns whether the quick reader took the text.
fn expect_same_rows(text: Str) -> Bool {
  var quick = QuickRows(-1)
  for line in text.lines() {
    quick.add(line) catch _ { return false }
  }

  expect cells(in_order(quick.samples)) == cells(read_samples(text, -1))
  true
}

test "what the quick reader takes, it reads as the general one does" (seed: u64) {
  _ = expect_same_rows(any_text(seed))
}

test "the quick reader takes many records, and leaves many" {
  expect 100 < List.filled_by(400, seed => any_text(u64(seed))).count(expect_same_rows) < 300
  expect expect_same_rows("time,x,y,z\n0.1246,-0.02741,,NaN\n")
}

test "the two readers agree on every short cell, as a time, a rate or a column that's ignored" {
  var cells: List<Text> = [""], taken = 0
  for _ in 0..4 {
    cells = [""] + cells.flat_map(cell => "07-.,N\"\r ".char_list().map(char => "{cell}{char}"))
  }

  (before, after) = each(("", ",1,1,,1"), ("1,", ",1,,1"), ("1,1,1,", ",1"), ("1,,,,", ""))
  for cell in cells {
    taken += Int(expect_same_rows("time,x,y,note,z\n{before}{cell}{after}\n"))
  }

  expect taken > 40
}

// The quick reader's one division has to round just as `to_float` does.
test "the two readers agree on a number of any length, wherever its point is" (
  digits: u64,
  is_negative: Bool,
) {
  all = Int(digits % 1_000_000_000_000_000_000).zero_pad(18)
  for size in 1..=18 {
    for places in 0..size {
      (whole, fraction) = (all[18 - size..18 - places], all[18 - places..])
      number =
        "{if is_negative { "-" } else { "" }}{whole}{if places > 0 { "." } else { "" }}{fraction}"
      expect expect_same_rows("time,x,y,z\n0,,{number},\n") == (size <= 15)
      _ = expect_same_rows("time,x,y,z\n{number},0,,\n")
    }
  }
}

test "the longest step and the widest span don't overflow the limit on steps" {
  check_span([Sample(2, 1_000_000_000_000, 0.0, 0.0, 0.0)], -1_000_000_000_000, 1_000_000_000_000)
}
