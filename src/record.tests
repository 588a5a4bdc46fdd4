import ./vector { zero }

fn rows(text: Str) -> List<Sample> { read_samples("time,x,y,z\n{text}", 0) }

test "a blank or NaN cell is a gap, and a row of gaps is no sample" {
  expect rows("1,0.5,,-2\n2,,,\n,,,\n3, NaN ,0,nan\n") == [
    Sample { line: 2, time: 1, x: 0.5, y: none, z: -2.0 },
    Sample { line: 5, time: 3, x: none, y: 0.0, z: none },
  ]
}

test "columns are found by name, and others are ignored" {
  expect read_samples("Z, note ,y,x, Time\r\n3,ok,2,1,7.5\r\n", 0)
    == [Sample { line: 2, time: 7.5, x: 1.0, y: 2.0, z: 3.0 }]
}

test "samples are sorted by time, and keep their lines" {
  expect rows("5,1,,\n\n-0,1,,\n5,,1,\n2,1,,\n").map(sample => sample.line) == [4, 6, 2, 5]
  expect read_samples("time,x,y,z\n1,1,,\n-2,1,,\n", -5).map(sample => sample.line) == [3, 2]
}

test "times are rounded to the microsecond" {
  expect rows("0.30000000000000004,1,,")[0].time == 0.3
  expect rows("1.5e2,1,,")[0].time == 150
  expect rows("999999999999.000001,1,,")[0].time == 999_999_999_999.000001
}

test "a bad row is refused by its line" {
  row = each("2,fast,,", "2,inf,,", "2,1e999,,", ",1,1,1", "1e13,1,,", "-1,1,,", "2,1,1", "2,\"1,,")
  expect rows("1,0,0,0\n{row}\n") fails BadRecord { line: 3, .. }
}

test "a bad header is refused" {
  expect read_samples(each("", "time,x,y\n", "1,2,3,4\n", "time,x,y,z,X\n"), 0) fails BadRecord {
    line: 1,
    ..,
  }
}

const still = Motion { momentum: zero, rate: zero, level: 0.0, slope: 0.0, doubt: 0.0 }
const tolerance = Vector(1.0, 2.0, 3.0)

fn sample(x: F64?, y: F64?, z: F64?) -> Sample { Sample { line: 2, time: 0, x, y, z } }

test "a reading contradicts only beyond its own axis's tolerance" {
  expect sample(1.0, -2.0, 3.0).contradiction(still, tolerance) is none
  expect sample(1.0, -2.001, 3.0).contradiction(still, tolerance) == :y
  expect sample(none, none, 3.001).contradiction(still, tolerance) == :z
  expect sample(9.0, 9.0, 9.0).contradiction(still, tolerance) == :x
}

test "a gap isn't read as zero" {
  tumbling = Motion { ..still, rate: Vector(5.0, 0.0, 5.0) }
  expect sample(none, 0.0, none).contradiction(tumbling, tolerance) is none
}

test "the integrator's error doesn't contradict" {
  far = sample(50.0, none, none)
  expect far.contradiction(Motion { ..still, doubt: 0.8 }, tolerance) == :x
  expect far.contradiction(Motion { ..still, doubt: each(0.9, F64.nan()) }, tolerance) is none
}
