import random
import ./seconds { Seconds }

fn samples_in(rows: Str) -> List<Sample> { record.read_samples("time,x,y,z\n{rows}", 0) }

fn lines_set_aside(rows: Str, rule: GlitchRule = GlitchRule { jump: 0.5, within: 2 }) -> List<Int> {
  set_aside(samples_in(rows), rule).glitches.map(glitch => Int(glitch.line))
}

test "a reading needs a neighbour on its own axis, at another time, to be kept" {
  expect lines_set_aside("") == []
  expect lines_set_aside("1,9,,\n") == [2]
  expect lines_set_aside("1,0,,\n1,0,,\n2,,0,0\n3.000001,0,,\n") == [2, 3, 4, 4, 5]
  expect lines_set_aside("1,9,,\n3,0,,\n4,0,,\n") == [2]
}

test "two wild readings that agree both stay, unless they're at the same time" {
  expect lines_set_aside("0,0,,\n1,0,,\n2,9,,\n4,9.2,,\n5,0,,\n6,0,,\n") == []
  expect lines_set_aside("0,0,,\n1,0,,\n2,9,,\n2,9.2,,\n3,0,,\n") == [4, 5]
}

test "the largest rates, jumps and times don't overflow" {
  rows = "0,1.7e308,,\n1,-1.7e308,,\n1000000000000,-1.7e308,,\n"
  expect lines_set_aside(rows, GlitchRule { jump: 1.7e308, within: 1_000_000_000_000 }) == [2]
  expect lines_set_aside(rows, GlitchRule { jump: 1e-300, within: 1_000_000_000_000 }) == [2]
}

test "readings that are just `jump` apart as they're written stay, and no others" (
  first: i32,
  gap: u32,
  places: u8,
) {
  exponent = "e-{places % 12}"
  jump = Int(gap) + 1
  rule = GlitchRule { jump: "{jump}{exponent}".to_float() else panic("it's a number"), within: 1 }
  for beyond in 0..=1 {
    rows = "1,{first}{exponent},,\n2,{first + jump + beyond}{exponent},,\n"
    expect lines_set_aside(rows, rule).size == 2 * beyond
  }
}

expect lines_set_aside("1,0.6,,\n2,1.1,,\n") == []
expect lines_set_aside("1,0.6,,\n2,1.10000000000001,,\n") == [2, 3]

// A time and three rates, all in tenths, so that the model's arithmetic is exact.
data Row { time: Int, rates: List<Int?> }

fn any_rows(edit rng: random.Rng, count: Int, times: Int, rates: Int) -> List<Row> {
  List.filled_by(count, _ => Row {
    time: rng.below(times),
    rates: List.filled_by(3, _ => if rng.below(4) == 0 { none } else { rng.below(rates) - 9 }),
  })
}

fn as_csv(rows: [Row]) -> Text {
  rows
    .map(row => {
      cells = row.rates.map(rate => rate.map(tenths => "{tenths}e-1") else "")
      "{row.time}e-1,{cells.join(",")}\n"
    })
    .join("")
}

// This compares every pair of rows.
fn neighbours_of(rows: [Row], row: Row, axis: Axis, within: Int) -> List<Int> {
  rows
    .filter(other => other.time != row.time and (other.time - row.time).abs() <= within)
    .filter_map(other => other.rates[Int(axis)])
}

// Samples can't be compared, since a gap is a NaN.
fn cells_of(sample: Sample) -> (Int, Time, List<F64?>) {
  (sample.line, sample.time, Axis.all.map(axis => sample.reading(axis)))
}

fn expect_plain_screening(rows: [Row], jump: Int, within: Int) {
  var blanked = copy rows, glitches = List<Glitch>()
  for i, row in rows {
    for axis in Axis.all {
      // In the ticket's words, a reading counts only if a neighbour is within `jump` of it.
      rate = row.rates[Int(axis)] else continue
      neighbours = neighbours_of(rows, row, axis, within)
      if neighbours.any(other => (other - rate).abs() <= jump) { continue }

      blanked[i].rates[Int(axis)] = none
      time = Seconds.units(row.time * 100_000)
      glitches.push(Glitch { line: i + 2, time, axis, has_neighbours: not neighbours.is_empty() })
    }
  }

  rule = GlitchRule { jump: F64(jump) / 10.0, within: Seconds.units(within * 100_000) }
  found = set_aside(samples_in(as_csv(rows)), rule)
  expect found.glitches
    == glitches.sorted_by(glitch => (glitch.time, glitch.line, Int(glitch.axis)))
  expect found.samples.map(cells_of) == samples_in(as_csv(blanked)).map(cells_of)
}

test "the record is the one that blanking each glitch by hand would give" (seed: u64) {
  var rng = random.new(seed)
  rows = any_rows(edit rng, count: rng.below(30), times: 1 + rng.below(40), rates: 30)
  expect_plain_screening(rows, jump: 1 + rng.below(8), within: 1 + rng.below(8))
}

test "just the glitches are blanked when each reading has hundreds of neighbours" {
  var rng = random.new(each(1, 2))
  rows = any_rows(edit rng, count: 500, times: each(3, 1000), rates: 1000)
  expect_plain_screening(rows, jump: 1, within: 400)
}
