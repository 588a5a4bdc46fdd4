// These tests run the real main on a simulated machine.
import random
import server/scenarios { CommandResult, run_command, start_command, write_file }

// A ball of 180/pi kg m² at rest, so that a torque of 1 N m adds 1 deg/s each second. That makes
// the predictions easy to work out by hand.
const ball = """
  \{
    "inertia": [[57.29577951308232, 0, 0], [0, 57.29577951308232, 0], [0, 0, 57.29577951308232]],
    "start": 0, "initial_rate": [0, 0, 0], "noise": [0.02, 0.02, 0.02],
    "thrusters": [\{"name": "A", "torque": [2, 0, 0]}],
    "wheels": [\{"name": "X", "axis": [1, 0, 0], "momentum": 2}],
    "theories": [
      \{"name": "A stuck", "fault": \{"stuck_thruster": "A"},
        "size": \{"from": 0.5, "to": 1, "step": 0.5}, "onset": \{"from": 2, "to": 4, "step": 1}},
      \{"name": "leak", "fault": \{"leak": \{"axis": [1, 0, 0]}},
        "size": \{"from": 1, "to": 1}, "onset": \{"from": 2, "to": 2}},
      \{"name": "X seized", "fault": \{"seized_wheel": "X"},
        "size": \{"from": 1, "to": 2, "step": 1}, "onset": \{"from": 2, "to": 2}}
    ]
  }
  """

// 1 N m about x from 2 s on, with a gap over the onset.
const rates = "time,x,y,z\n0,0,0,0\n1,0.03,0,0\n2,,,\n3,,0.01,0\n4,2.04,0,\n5,2.98,0,0\n"

fn with_tool(scene: fn()) {
  scenarios.run(main, autostart: false, files: [("ball.json", ball), ("rates.csv", rates)], scene)
}

// Rounds the last cell of each row, whose final digits come from the integrator's rounding.
fn rounded(case_list: Str) -> List<Text> {
  case_list.lines().map(row => {
    (rest, some(last)) = row.cut_last(',') else panic("a row has several cells")
    if last.to_float() is some(number) {
      "{rest},{number.to_fixed(9).without_trailing_zeros()}"
    } else {
      "{row}"
    }
  })
}

test "each case gets a verdict, and the same one from a plain replay" with scenarios {
  with_tool(() => {
    result = run_command("fit ball.json rates.csv --csv")
    expect rounded(result.stdout) == [
      "theory,size,onset,verdict,line,time,axis,measured,predicted",
      "no fault,,,ruled out,6,4,x,2.04,0",
      "A stuck,0.5,2,survives,,,,,",
      "A stuck,1,2,ruled out,6,4,x,2.04,4",
      "A stuck,0.5,3,ruled out,6,4,x,2.04,1",
      "A stuck,1,3,ruled out,7,5,x,2.98,4",
      "A stuck,0.5,4,ruled out,6,4,x,2.04,0",
      "A stuck,1,4,ruled out,6,4,x,2.04,0",
      "leak,1,2,survives,,,,,",
      "X seized,1,2,ruled out,7,5,x,2.98,2",
      "X seized,2,2,ruled out,7,5,x,2.98,2",
    ]
    expect run_command("fit ball.json rates.csv --csv --plain")
      == CommandResult { stdout: result.stdout }
  })
}

const ball_report = """
  2 explanations survive, and this record can't tell them apart:
    A stuck
    leak

  theory    cases  surviving  undecided  ruled out
  no fault      1          0          0          1
  A stuck       6          1          0          5
  leak          1          1          0          0
  X seized      2          0          0          2

  The record has 13 readings, from 0 s to 5 s.
  A reading rules a case out if it misses by more than 0.1, 0.1 or 0.1 deg/s on x, y or z.
  The chance that normal noise alone rules out the true case is at most 0.01%.
  A verdict is about one size and onset. A fault between those that were tried may still fit.

  SURVIVING

  A stuck
    onset (s)  throttle  cases
    2          0.5       1

  leak
    onset (s)  torque (N m)  cases
    2          1             1

  RULED OUT

  no fault
    line  time (s)  axis  measured  predicted
    6     4         x     2.0400    0.0000

  A stuck
    line  time (s)  axis  measured  predicted  onset (s)  throttle  cases
    6     4         x     2.0400    4.0000     2          1         1
    6     4         x     2.0400    1.0000     3          0.5       1
    6     4         x     2.0400    0.0000     4          0.5 to 1  2
    7     5         x     2.9800    4.0000     3          1         1

  X seized
    line  time (s)  axis  measured  predicted  onset (s)  friction (N m)  cases
    7     5         x     2.9800    2.0000     2          1 to 2          2

  """

test "the report lists all that survives, and what ruled out the rest" with scenarios {
  with_tool(() => {
    expect run_command("fit ball.json rates.csv") == CommandResult { stdout: ball_report }
    expect run_command("fit ball.json rates.csv --brief").stdout
      == ball_report.cut_text("\nRULED").0
  })
}

fn report_on(readings: Str) -> Text {
  write_file("other.csv", "time,x,y,z\n{readings}")
  run_command("fit ball.json other.csv").stdout
}

test "the report says when all, one or none of the explanations survive" with scenarios {
  with_tool(() => {
    only_gaps = report_on("1,,,\n9,,,\n")
    expect only_gaps.starts_with("4 explanations survive") and not only_gaps.contains("RULED OUT")
    expect only_gaps.contains("The record has no readings") and only_gaps.contains("\n\nno fault\n")
    expect only_gaps.contains("  2 to 4     0.5 to 1  6\n")
    expect report_on("9,0,0,0\n").starts_with("One explanation survives:\n  no fault\n\n")
    expect report_on("9,0,5,0\n").starts_with("None of the cases")
  })
}

// The leak would have to be 1 N m from 2 s on, and neither is among its cases.
test "a theory isn't dismissed because its ranges are coarse" with scenarios {
  coarse = ball.replace(
    `{"from": 1, "to": 1}, "onset": {"from": 2, "to": 2}`,
    `{"from": 0.3, "to": 3.3, "step": 1}, "onset": {"from": 0.3, "to": 3.3, "step": 1.5}`,
  )
  with_tool(() => {
    write_file("coarse.json", coarse)
    report = run_command("fit coarse.json rates.csv").stdout
    expect report.starts_with("2 explanations survive")
    expect report.contains("\n  leak, but only between its cases, as with size ")
    expect report.contains("\nleak         12          0          0         12\n")

    rows = run_command("fit coarse.json rates.csv --csv").stdout
    [row] = rows.lines().filter(line => line.contains("between")) else panic("there's one such row")
    ["leak", size, onset, ..] = row.split(',').list() else panic("it's the leak's")
    check = run_command("replay coarse.json rates.csv --theory leak --size {size} --onset {onset}")
    expect check.stdout.contains("\nIt survives")
  })
}

// Neither fault is among its theory's cases, and both begin while the signal is lost.
const stuck_theory = """
  \{"name": "B1 stuck", "fault": \{"stuck_thruster": "B1"},
    "size": \{"from": 0, "to": 1, "step": 0.01}, "onset": \{"from": 100, "to": 160, "step": 1}}
  """

const stuck_rates = """
  time,x,y,z
  0,0.020,-0.060,0.500
  100,-0.367,0.028,-0.174
  150,0.086,0.002,0.506
  160,0.281,2.063,0.997
  170,0.618,4.103,1.421
  180,1.147,6.094,1.796
  190,1.915,7.991,2.158
  200,3.000,9.718,2.561
  210,4.521,11.136,3.055
  220,6.621,12.000,3.628
  230,9.318,11.990,4.074
  240,12.217,11.081,3.881
  250,14.453,10.250,2.618
  260,15.350,11.038,0.970
  270,15.182,13.332,0.503
  280,15.359,15.128,1.706
  290,17.252,14.673,3.366
  300,20.151,12.179,3.329

  """

const leak_theory = """
  \{"name": "Leak", "fault": \{"leak": \{"axis": [1, 0.3, 0.2], "decay": 200}},
    "size": \{"from": 0, "to": 1, "step": 0.1}, "onset": \{"from": 100, "to": 160, "step": 10}}
  """

const leak_rates = """
  time,x,y,z
  0,0.020,-0.060,0.500
  50,0.314,0.039,-0.289
  100,-0.367,0.028,-0.174
  160,0.810,0.136,0.520
  180,2.894,1.186,-0.805
  200,2.807,3.378,-2.982
  220,0.296,5.371,-3.440
  240,-2.141,5.462,-1.955
  260,-2.380,5.224,0.352
  280,-0.379,5.615,2.005
  300,2.544,5.724,1.956

  """

fn expect_fit_between(name: Str, theory: Str, readings: Str, truth: Str) {
  write_file("r.csv", readings)
  write_file(
    "q.json",
    """
      \{"inertia": [[420, 6, -4], [6, 360, 3], [-4, 3, 250]], "start": 0,
        "initial_rate": [0.02, -0.06, 0.5], "noise": [0.01, 0.01, 0.01],
        "thrusters": [\{"name": "B1", "torque": [0, 1.5, 0.3]}],
        "wheels": [\{"name": "pitch", "axis": [0, 1, 0.2], "momentum": 14}], "theories": [{theory}]}
      """,
  )

  rows = run_command("fit q.json r.csv --csv").stdout.lines()
  expect rows[rows.size - 1].ends_with(",survives between cases,,,,,")
  [_, size, onset, ..] = rows[rows.size - 1].split(',').list() else panic("a row has nine cells")

  line = "{name}, but only between its cases, as with size {size} from {onset} s. Try finer ranges."
  expect run_command("fit q.json r.csv").stdout.starts_with("One explanation survives:\n  {line}\n")
  for case in [truth, "--size {size} --onset {onset}"] {
    expect run_command("replay q.json r.csv --theory '{name}' {case}").stdout
      .ends_with("\nIt survives: no reading contradicts it.\n")
  }
}

test "a strongly stuck thruster is found between its cases" with scenarios {
  with_tool(() => {
    expect_fit_between("B1 stuck", stuck_theory, stuck_rates, "--size 0.866 --onset 149.7")
  })
}

test "a strong leak is found between its cases" with scenarios {
  with_tool(() => expect_fit_between("Leak", leak_theory, leak_rates, "--size 0.91 --onset 155.1"))
}

test "cases that the step can't decide are listed as such" with scenarios {
  with_tool(() => {
    write_file(
      "fast.json",
      ball.replace("[0, 0, 0]", "[0, 3000, 0]").replace("um\": 2", "um\": 900"),
    )
    write_file("late.csv", "time,x,y,z\n60,0,3000,0\n")
    report = run_command("fit fast.json late.csv").stdout
    expect report.contains("The integrator's own error could be what decides 10 cases.")
    expect report.contains("\nUNDECIDED\n") and not report.contains("RULED OUT")
  })
}

// Writes free.json and free.csv, for a body that nothing acts on. Its middle axis is y.
fn write_free_spin(initial_rate: Str, step: Str, readings: Str) {
  write_file("free.csv", "time,x,y,z\n{readings}")
  write_file(
    "free.json",
    """
      \{"inertia": [[300, 0, 0], [0, 200, 0], [0, 0, 110]], "start": 0, "step": {step},
        "initial_rate": [{initial_rate}], "noise": [0.01, 0.01, 0.01], "theories": []}
      """,
  )
}

fn free_spin_row(initial_rate: Str, step: Str, readings: Str) -> Text {
  write_free_spin(initial_rate, step, readings)
  run_command("fit free.json free.csv --csv").stdout.lines()[1]
}

// A spin that's almost exactly about the middle axis, and its exact rates at 270 s.
const poised = "0.000001, 20, 0"
const poised_reading = "270,0.5872,-19.9727,-1.0221\n"

test "a spin that magnifies rounding is undecided, however short the step" with scenarios {
  step = each("0.1", "0.05", "0.01", "0.001")
  with_tool(() => {
    expect free_spin_row(poised, step, poised_reading) == "no fault,,,undecided,,,,,"
  })
}

test "a spin that's too sensitive gets no promise that a shorter step will do" with scenarios {
  step = each("0.1", "5")
  advice = "A shorter step may or may not help: some motions are too sensitive to predict."
  with_tool(() => {
    write_free_spin(poised, step, poised_reading)
    expect run_command("fit free.json free.csv").stdout.lines()[1..4]
      == ["The integrator's own error could be what decides 1 case.", advice, ""]
    expect run_command("replay free.json free.csv --theory 'no fault'").stdout.lines()[2..]
      == ["", "It's undecided: the integrator's own error could be what decides it.", advice]
  })
}

test "a spin that magnifies rounding is still ruled out before it has done so" with scenarios {
  expected = """
    None of the cases that were tried is known to fit the record.

    theory    cases  surviving  undecided  ruled out
    no fault      1          0          0          1

    The record has 6 readings, from 10 s to 270 s.
    A reading rules a case out if it misses by more than 0.05, 0.05 or 0.05 deg/s on x, y or z.
    The chance that normal noise alone rules out the true case is at most 0.01%.
    A verdict is about one size and onset. A fault between those that were tried may still fit.

    """
  with_tool(() => {
    write_free_spin(poised, "0.1", "10,1,20,0\n{poised_reading}")
    expect run_command("fit free.json free.csv --brief") == CommandResult { stdout: expected }
  })
}

test "a spin survives if it's stable, or so exact that it has no error to magnify" with scenarios {
  (initial_rate, rates_later) = each(("20, 0.000001, 0", "20,0,0"), ("0, 20, 0", "0,20,0"))
  with_tool(() => {
    expect free_spin_row(initial_rate, "0.1", "270,{rates_later}\n3600,{rates_later}\n")
      == "no fault,,,survives,,,,,"
  })
}

fn refusal(message: Str) -> CommandResult {
  CommandResult { exit_code: 2, stderr: "tumble: {message}\n" }
}

fn fit_edited(before: Str, after: Str) -> CommandResult {
  write_file("bad.json", ball.replace(before, after))
  run_command("fit bad.json rates.csv")
}

test "bad input is refused with its place" with scenarios {
  with_tool(() => {
    expect run_command("fit ball.json x") == refusal("x: no such file or folder")
    write_file("bad.csv", "time,x,y,z\n1,0,0,0\n2,0,?,0\n")
    expect run_command("fit ball.json bad.csv")
      == refusal("bad.csv: line 3: y must be a number, or blank for a gap")
    expect fit_edited("0.02]", "-1]") == refusal(`bad.json: "noise[2]": must be above 0`)
    expect fit_edited(`"name": "A",`, `"name": "B",`)
      == refusal(`bad.json: theory "A stuck": no thruster is named A`)
    expect fit_edited(`"to": 1, "step"`, `"to": 2, "step"`)
      == refusal(`bad.json: theory "A stuck": a stuck thruster's size is its throttle, from 0 to 1`)
    expect fit_edited(`"start": 0`, `"start": 3`)
      == refusal(`bad.json: theory "A stuck": an onset is before the start, at 3 s`)
    expect fit_edited(`"name": "leak"`, `"name": "no fault"`)
      == refusal(`bad.json: theory "no fault": that name is taken, since it's always tried`)
    expect fit_edited(`"to": 4, "step": 1`, `"to": 1e12, "step": 1e-6`)
      == refusal(`bad.json: theory "A stuck": it has too many cases to hold in memory`)
  })
}

test "so is a bad uncertainty" with scenarios {
  with_tool(() => {
    expect fit_edited(`"theories"`, `"uncertainty": {"thrust": {"A 1": 0.1}}, "theories"`)
      == refusal(`bad.json: "uncertainty.thrust.A 1": no thruster has that name`)
  })
}

fn too_late(line: Int) -> CommandResult {
  late = "the reading is more than 100,000,000 steps after the start"
  refusal("late.csv: line {line}: {late}: check its time, and the inquiry's start and step")
}

// The quotes leave the record to the general reader.
test "a reading too many steps after the start is refused, by the first such line" with scenarios {
  header = each("time,x,y,z", "\"time\",x,y,z")
  command = each("fit ball.json late.csv", "replay ball.json late.csv --theory 'no fault'")
  with_tool(() => {
    rows = "1,0,0,0\n1700000000,,,\n10000000.000001,0,0,0\n1700000001,0,0,0\n"
    write_file("late.csv", "{header}\n{rows}")
    expect run_command(command) == too_late(4)

    write_file("late.csv", "{header}\n1,0,0,0\n1700000000,,0,\n20000000,0,0,0\n")
    expect run_command(command) == too_late(3)
  })
}

// The first reading rules the case out, so the steps are never taken.
test "exactly that many steps are allowed, from any start and of any length" with scenarios {
  (start, step, last) = each((0, "0.1", 10_000_000), (-50, "0.000001", 50), (1, "2", 200_000_001))
  with_tool(() => {
    spacecraft = ball.replace(`"start": 0`, "\"start\": {start}, \"step\": {step}")
    write_file("late.json", spacecraft.cut_text(`"theories"`).0 + `"theories": []}`)
    write_file("late.csv", "time,x,y,z\n{start},1,0,0\n{last},1,0,0\n1700000000,,,\n")
    expect run_command("fit late.json late.csv --csv").stdout
      .ends_with("\nno fault,,,ruled out,2,{start},x,1,0\n")

    write_file("late.csv", "time,x,y,z\n{start},1,0,0\n{last}.000001,1,0,0\n")
    expect run_command("fit late.json late.csv --csv") == too_late(3)
  })
}

test "a record reads the same in any dress, and odd ones are still refused" with scenarios {
  with_tool(() => {
    expected = report_on(rates.cut('\n').1 else "")
    for text in [
      "\u{feff}{rates}",
      rates.replace("\n", "\r\n"),
      rates.replace("2.04", "\"204e-2\""),
    ] {
      write_file("other.csv", text)
      expect run_command("fit ball.json other.csv").stdout == expected
    }

    for text in ["", "\u{feff}x,time,x,y,z\n1,1,1,1,1\n", "time,x,y,z\n1,0,0,0\r"] {
      write_file("other.csv", text)
      expect run_command("fit ball.json other.csv").exit_code == 2
    }
  })
}

fn cut_warning(line: Int) -> Text {
  "tumble: warning: cut.csv: line {line} has no line ending, so it may be cut short\n"
}

test "a last line with no ending is used, with a warning that names it" with scenarios {
  header = each("time,x,y,z", "\"time\",x,y,z")
  command = each("fit ball.json cut.csv", "replay ball.json cut.csv --theory 'no fault'")
  (rows, line) = each(("\n1,0,0,0\n2,0,0,0.4", 3), ("\r\n\r\n2,0,0,0\r\n1,,,", 4), ("", 1))
  with_tool(() => {
    write_file("cut.csv", "{header}{rows}\n")
    whole = run_command(command)
    expect whole.exit_code == 0 and whole.stderr.is_empty()

    write_file("cut.csv", "{header}{rows}")
    expect run_command(command) == CommandResult { stdout: whole.stdout, stderr: cut_warning(line) }
  })
}

test "wherever the record is cut within a line, that line is warned of" (position: u8)
    with scenarios {
  kept = rates[..position % rates.size]
  with_tool(() => {
    write_file("cut.csv", kept)
    stderr = run_command("fit ball.json cut.csv --csv").stderr
    if kept.is_empty() or kept.ends_with("\n") {
      expect not stderr.contains("warning")
    } else {
      expect stderr.starts_with(cut_warning(kept.lines().size)) and stderr.count("warning") == 1
    }
  })
}

// The second is as Excel saves a degree sign on Windows.
test "other columns are ignored, even if they share a name or aren't UTF-8" with scenarios {
  headings = each(concat(["flag,flag"]), concat(["flag,", [u8(0xB0)], "C"]))
  with_tool(() => {
    expected = report_on("4,2.04,0,\n")
    write_file("other.csv", concat(["time,x,y,z,", headings, "\n4,2.04,0,,ok,1\n"]))
    expect run_command("fit ball.json other.csv") == CommandResult { stdout: expected }
  })
}

data OtherColumn { place: u8, copies: u8, heading: List<u8>, cell: List<u8> }

fn as_cell(bytes: [u8]) -> List<u8> {
  concat(["#", bytes.filter(byte => byte is not ',' | '"' | '\r' | '\n')])
}

test "no other column changes the output, wherever it is and whatever it holds" (
  others: List<OtherColumn>,
) with scenarios {
  var file = List<u8>()
  for i, line in rates.lines() {
    var cells = line.split(',').map(cell => copy cell.bytes)
    for other in others.first_items(4) {
      cell = as_cell(if i == 0 { other.heading } else { other.cell })
      for _ in 0..=other.copies % 2 { cells.insert(other.place % (cells.size + 1), cell) }
    }

    file += cells.join(",") + ['\n']
  }

  with_tool(() => {
    write_file("other.csv", file)
    expect run_command("fit ball.json other.csv") == CommandResult { stdout: ball_report }
  })
}

test "a stray byte anywhere in the record is refused by its line" (position: u8, byte: u8)
    with scenarios {
  at = position % rates.size
  with_tool(() => {
    write_file("bad.csv", concat([rates[..at], [byte | 0x80], rates[at..]]))
    result = run_command("fit ball.json bad.csv")
    line = 1 + rates[..at].count("\n")
    is_in_time_of_gaps = line == 4 and not rates[..at].ends_with(",")
    if is_in_time_of_gaps {
      expect result == CommandResult { stdout: ball_report }
    } else {
      expect result.exit_code == 2 and result.stderr.starts_with("tumble: bad.csv: line {line}: ")
    }
  })
}

test "a byte that isn't UTF-8 is refused with its place" with scenarios {
  with_tool(() => {
    write_file("bad.csv", concat(["time,x,y,z\n1,0,0,0\n2,0,3", [u8(0xB0)], ",0\n"]))
    expect run_command("fit ball.json bad.csv")
      == refusal("bad.csv: line 3: y must be a number, or blank for a gap")

    write_file("bad.csv", concat([[u8(0xFF), 0xFE], "t\0i\0m\0e\0\r\0\n\0"]))
    expect run_command("fit ball.json bad.csv")
      == refusal("bad.csv: line 1: it's in UTF-16, so save it as UTF-8")
  })
}

type Piece = row | gaps | short_row | lf | cr | space | mark

// A quote in the header leaves the record to the general reader. The two find their lines in
// different ways, which only a real file shows.
test "a record reads the same by either reader, whatever is between its rows" (pieces: List<Piece>)
    with scenarios {
  body = pieces.first_items(8)
    .map(piece => match piece {
      :row => "4,2.04,0,"
      :gaps => ",,,\n"
      :short_row => "5,2.98\n"
      :lf => "\n"
      :cr => "\r"
      :space => " "
      :mark => "\u{feff}"
    })
    .join("")

  with_tool(() => {
    write_file("other.csv", "time,x,y,z\n{body}5,2.98,0,0")
    quick = run_command("fit ball.json other.csv --csv")
    write_file("other.csv", "\"time\",x,y,z\n{body}5,2.98,0,0")
    expect run_command("fit ball.json other.csv --csv") == quick
  })
}

fn replay_of(options: Str) -> CommandResult { run_command("replay ball.json rates.csv {options}") }

test "a replay shows each sample, up to the one that rules the case out" with scenarios {
  expected = """
    line  time (s)  x measured  predicted  y measured  predicted  z measured  predicted
       2         0      0.0000     0.0000      0.0000     0.0000      0.0000     0.0000
       3         1      0.0300     0.0000      0.0000     0.0000      0.0000     0.0000
       5         3           -     0.7500      0.0100     0.0000      0.0000     0.0000
       6         4      2.0400     2.2500      0.0000     0.0000           -     0.0000

    It's ruled out by line 6, at 4 s, where it misses x by 0.2100 deg/s.

    """
  with_tool(() => {
    expect replay_of("--theory leak --size 1.5 --onset 2.5") == CommandResult { stdout: expected }
    expect replay_of("--theory leak --size 1 --onset 2").stdout.contains("\nIt survives")
    expect replay_of("--theory 'no fault'").stdout.ends_with("misses x by 2.0400 deg/s.\n")
  })
}

test "a replay of a case that makes no sense is refused" with scenarios {
  with_tool(() => {
    expect replay_of("--theory ghost") == refusal("ball.json: no theory is named ghost")
    expect replay_of("--theory leak --size 1") == refusal("a fault needs a --size and an --onset")
    expect replay_of("--theory 'no fault' --size 1")
      == refusal("with no fault, there's no --size or --onset")
    expect replay_of("--theory leak --size 1 --onset=-1")
      == refusal("an onset is before the start, at 0 s")
  })
}

test "damaged input is read or refused, and never panics" (position: u16, new_byte: u8?) {
  var input = concat([ball, rates])
  index = Int(position) % input.size
  if new_byte is some(byte) { input[index] = byte } else { _ = input.remove(index) }
  _ = findings.candidates(inquiry.read(input[..ball.size])) catch _ { [] }
  _ = record.read_samples(input[ball.size..].utf8_lossy(), 0) catch _ { [] }
}

test "a reader that goes away ends the tool with 141" with scenarios {
  with_tool(() => {
    process = start_command(each("fit ball.json rates.csv", "fit ball.json rates.csv --csv"))
    process.close_output()
    expect process.wait_for_exit(1m) == 141
  })
}

fn run_on(inquiry_text: Str, readings: Str, command: Str, options: Str = "") -> CommandResult {
  write_file("q.json", inquiry_text)
  write_file("r.csv", "time,x,y,z\n{readings}")
  run_command("{command} q.json r.csv {options}")
}

// The example's spacecraft, and a record of B1 sticking on one that's a little different.
const inexact = """
  \{"inertia": [[420, 6, -4], [6, 360, 3], [-4, 3, 250]], "start": 0,
    "initial_rate": [0.02, -0.06, 0.5], "noise": [0.01, 0.01, 0.01],
    "thrusters": [
      \{"name": "A1", "torque": [1.6, 0, 0.2], "commands": [\{"from": 20, "to": 22}]},
      \{"name": "A2", "torque": [-1.6, 0, -0.2], "commands": [\{"from": 60, "to": 62}]},
      \{"name": "B1", "torque": [0, 1.5, 0.3],
        "commands": [\{"from": 90, "to": 91, "throttle": 0.5}]}],
    "wheels": [\{"name": "pitch", "axis": [0, 1, 0.2], "momentum": 14,
      "commands": [\{"from": 30, "to": 70, "torque": 0.02}]}],
    "uncertainty": \{"inertia": [[8.4, 0, 0], [0, 7.2, 0], [0, 0, 5]],
      "initial_rate": [0.03, 0.03, 0.03]},
    "theories": [
      \{"name": "A1 stuck", "fault": \{"stuck_thruster": "A1"},
        "size": \{"from": 0.1, "to": 0.3, "step": 0.1}, "onset": \{"from": 131, "to": 131}},
      \{"name": "B1 stuck", "fault": \{"stuck_thruster": "B1"},
        "size": \{"from": 0.04, "to": 0.2, "step": 0.08}, "onset": \{"from": 131, "to": 131}}]}
  """

const inexact_rates = """
  0,0.030,-0.070,0.510
  50,0.516,0.089,-0.808
  100,-0.800,-0.093,0.536
  150,0.856,0.433,0.644
  180,0.642,1.526,-0.524
  210,-0.538,2.453,-0.337
  240,-0.716,3.173,0.988
  270,0.560,3.983,1.548
  300,1.514,4.766,0.728

  """

test "a replay shows the allowance at each sample" with scenarios {
  expected = """
    line  time (s)  x measured  predicted  y measured  predicted  z measured  predicted  allowance
       2         0     0.03000    0.02000    -0.07000   -0.06000     0.51000    0.50000    0.09000
       3        50     0.51600    0.50458     0.08900    0.09470    -0.80800   -0.81100    0.13463
       4       100    -0.80000   -0.78758    -0.09300   -0.08723     0.53600    0.58937    0.19296
       5       150     0.85600    0.89076     0.43300    0.44001     0.64400    0.56897    0.23718
       6       180     0.64200    0.56211     1.52600    1.53318    -0.52400   -0.60266    0.30153
       7       210    -0.53800   -0.64161     2.45300    2.40631    -0.33700   -0.24773    0.35364
       8       240    -0.71600   -0.58774     3.17300    3.13003     0.98800    1.15230    0.45313
       9       270     0.56000    0.83105     3.98300    3.91371     1.54800    1.42341    0.58186
      10       300     1.51400    1.36567     4.76600    4.79090     0.72800    0.33715    0.77318

    It survives: no reading contradicts it.

    """
  with_tool(() => {
    expect run_on(inexact, inexact_rates, "replay", "--theory 'B1 stuck' --size 0.12 --onset 131")
      == CommandResult { stdout: expected }
  })
}

test "the allowance keeps the true theory, and the report says that there is one" with scenarios {
  expected = """
    One explanation survives:
      B1 stuck

    theory    cases  surviving  undecided  ruled out
    no fault      1          0          0          1
    A1 stuck      3          0          0          3
    B1 stuck      3          1          0          2

    The record has 27 readings, from 0 s to 300 s.
    A reading rules a case out if it misses by more than 0.05, 0.05 or 0.05 deg/s on x, y or z.
    Each case also gets an allowance for 6 uncertain values.
    The chance that normal noise alone rules out the true case is at most 0.01%.
    A verdict is about one size and onset. A fault between those that were tried may still fit.

    SURVIVING

    B1 stuck
      onset (s)  throttle  cases
      131        0.12      1

    """
  with_tool(() => {
    expect run_on(inexact, inexact_rates, "fit", "--brief") == CommandResult { stdout: expected }
  })
}

// A flat body at rest, which one thruster may have turned about x.
fn plate(uncertainty: Str) -> Text {
  """
    \{"inertia": [[300, 0, 0], [0, 200, 0], [0, 0, 100]], "start": 0, "initial_rate": [0, 0, 0],
      "noise": [0.01, 0.01, 0.01], "uncertainty": {uncertainty},
      "thrusters": [\{"name": "A", "torque": [1.5, 0, 0]}, \{"name": "B", "torque": [0, 1, 0]}],
      "theories": [\{"name": "A stuck", "fault": \{"stuck_thruster": "A"},
        "size": \{"from": 0.2, "to": 0.6, "step": 0.05}, "onset": \{"from": 10, "to": 10}}]}
    """
}

const two_values = `{"inertia": [[6, 0, 0], [0, 0, 0], [0, 0, 0]], "thrust": {"A": 0.1, "B": 0}}`
const plate_rates = "5,0,0,0\n12,0.248,0,\n30,,0,0\n50,4.9,0,0\n"

test "the report gives each group's range of allowances" with scenarios {
  expected = """
    One explanation survives:
      A stuck

    theory    cases  surviving  undecided  ruled out
    no fault      1          0          0          1
    A stuck       9          2          0          7

    The record has 10 readings, from 5 s to 50 s.
    A reading rules a case out if it misses by more than 0.05, 0.05 or 0.05 deg/s on x, y or z.
    Each case also gets an allowance for 2 uncertain values.
    The chance that normal noise alone rules out the true case is at most 0.01%.
    A verdict is about one size and onset. A fault between those that were tried may still fit.

    SURVIVING

    A stuck
      onset (s)  throttle     cases
      10         0.4 to 0.45  2

    RULED OUT

    no fault
      line  time (s)  axis  measured  predicted  allowance
      3     12        x     0.24800   0.00000    0.00000

    A stuck
      line  time (s)  axis  measured  predicted           allowance           onset (s)  throttle     cases
      3     12        x     0.24800   0.11459 to 0.17189  0.01380 to 0.02070  10         0.2 to 0.3   3
      3     12        x     0.24800   0.34377             0.04139             10         0.6          1
      5     50        x     4.90000   4.01070             0.48292             10         0.35         1
      5     50        x     4.90000   5.72958 to 6.30254  0.68989 to 0.75888  10         0.5 to 0.55  2

    """
  with_tool(() => {
    expect run_on(plate(two_values), plate_rates, "fit", each("", "--plain"))
      == CommandResult { stdout: expected }
  })
}

test "the CSV gives the allowance of each case that's ruled out" with scenarios {
  expected = """
    theory,size,onset,verdict,line,time,axis,measured,predicted,allowance
    no fault,,,ruled out,3,12,x,0.248,0,0.00000
    A stuck,0.2,10,ruled out,3,12,x,0.248,0.11459155902616472,0.01380
    A stuck,0.25,10,ruled out,3,12,x,0.248,0.14323944878270578,0.01725
    A stuck,0.3,10,ruled out,3,12,x,0.248,0.171887338539247,0.02070
    A stuck,0.35,10,ruled out,5,50,x,4.9,4.010704565915741,0.48292
    A stuck,0.4,10,survives,,,,,,
    A stuck,0.45,10,survives,,,,,,
    A stuck,0.5,10,ruled out,5,50,x,4.9,5.729577951308195,0.68989
    A stuck,0.55,10,ruled out,5,50,x,4.9,6.302535746439036,0.75888
    A stuck,0.6,10,ruled out,3,12,x,0.248,0.343774677078494,0.04139

    """
  with_tool(() => {
    expect run_on(plate(two_values), plate_rates, "fit", each("--csv", "--csv --plain"))
      == CommandResult { stdout: expected }
  })
}

test "a variant with no inertia about an axis is refused" with scenarios {
  problem = "gives a variant whose inertia isn't positive definite"
  with_tool(() => {
    expect run_on(plate(`{"inertia": [[0, 0, 0], [0, 0, 0], [0, 0, 100]]}`), plate_rates, "fit")
      == refusal("q.json: \"uncertainty.inertia[2][2]\": {problem}")
  })
}

test "an uncertainty with only zeros changes nothing" with scenarios {
  text = plate(`{"initial_rate": [0, 0, 0], "thrust": {"A": 0}}`).cut_text(`"theories"`).0
  expected = """
    theory,size,onset,verdict,line,time,axis,measured,predicted
    no fault,,,ruled out,3,12,x,0.248,0

    """
  with_tool(() => {
    expect run_on(text + `"theories": []}`, plate_rates, "fit", "--csv")
      == CommandResult { stdout: expected }
    write_file(
      "zeros.json",
      ball.replace(`"theories"`, `"uncertainty": {"momentum": {"X": 0}}, "theories"`),
    )
    expect run_command("fit zeros.json rates.csv") == CommandResult { stdout: ball_report }
  })
}

test "a seized wheel stops in each variant from that one's own momentum" with scenarios {
  text = """
    \{"inertia": [[420, 6, -4], [6, 360, 3], [-4, 3, 250]], "start": 0,
      "initial_rate": [0.5, -0.2, 1], "noise": [0.01, 0.01, 0.001],
      "wheels": [\{"name": "pitch", "axis": [0, 1, 0.2], "momentum": 14,
        "commands": [\{"from": 30, "to": 70, "torque": 0.02}]}],
      "uncertainty": \{"inertia": [[0, 2, 0], [2, 0, 0], [0, 0, 0]], "momentum": \{"pitch": 0.2}},
      "theories": [\{"name": "Seized", "fault": \{"seized_wheel": "pitch"},
        "size": \{"from": 0.5, "to": 0.5}, "onset": \{"from": 40, "to": 40}}]}
    """
  readings = """
    10,0.779,-0.194,0.637
    30,,-0.073,-0.364
    50,0.390,,
    65,0.100,2.073,-0.585
    80,0.001,2.370,-0.469
    100,-0.111,2.373,-0.436
    120,-0.218,2.367,-0.426

    """
  expected = """
    line  time (s)  x measured  predicted  y measured  predicted  z measured  predicted  allowance
       2        10     0.77900    0.77637    -0.19400   -0.19519    0.637000   0.640879   0.008462
       3        30           -    0.88438    -0.07300   -0.07776   -0.364000  -0.349388   0.025538
       4        50     0.39000    0.40298           -    0.81177           -  -0.858198   0.039003
       5        65     0.10000    0.09904     2.07300    1.95705   -0.585000  -0.616497   0.053711

    It's ruled out by line 5, at 65 s, where it misses y by 0.11595 deg/s.

    """
  with_tool(() => {
    expect run_on(text, readings, "replay", "--theory Seized --size 0.47 --onset 40")
      == CommandResult { stdout: expected }
  })
}

// The spin is exactly about the middle axis, so only a variant that wobbles has any error.
fn upright_spin_row(spreads: Str, readings: Str) -> Text {
  text = """
    \{"inertia": [[300, 0, 0], [0, 200, 0], [0, 0, 110]], "start": 0, "initial_rate": [0, 20, 0],
      "noise": [0.01, 0.01, 0.01], "uncertainty": \{"initial_rate": [{spreads}]}, "theories": []}
    """
  run_on(text, readings, "fit", "--csv").stdout.lines()[1]
}

test "a variant's error leaves a case undecided only where it could decide it" with scenarios {
  with_tool(() => {
    expect upright_spin_row("1e-06, 0, 0", poised_reading) == "no fault,,,undecided,,,,,,"
    expect upright_spin_row("1e-06, 0, 0", "270,0,20,0\n") == "no fault,,,survives,,,,,,"
    expect upright_spin_row("1e-06, 0.1, 0", "270,0,20.14,0\n") == "no fault,,,survives,,,,,,"

    // By 10 s, the wobble's share has only grown to about 0.000006 deg/s.
    expect upright_spin_row("1e-06, 0.1, 0", "10,0,20.16,0\n{poised_reading}")
      == "no fault,,,ruled out,2,10,y,20.16,20,0.10001"
  })
}

// The thruster speeds up a spin that's exactly about the middle axis. Both cases miss, and since
// the variants are too sensitive to predict, the search has no case that's ruled out to start from.
test "a theory that fits between its cases isn't lost for an uncertainty" with scenarios {
  text = """
    \{"inertia": [[300, 0, 0], [0, 200, 0], [0, 0, 110]], "start": 0, "initial_rate": [0, 20, 0],
      "noise": [0.01, 0.01, 0.01], "uncertainty": \{"initial_rate": [1e-6, 0, 0]},
      "thrusters": [\{"name": "B", "torque": [0, 0.05, 0]}],
      "theories": [\{"name": "B stuck", "fault": \{"stuck_thruster": "B"},
        "size": \{"from": 0, "to": 1, "step": 1}, "onset": \{"from": 10, "to": 10}}]}
    """
  expected = """
    theory,size,onset,verdict,line,time,axis,measured,predicted,allowance
    no fault,,,undecided,,,,,,
    B stuck,0,10,undecided,,,,,,
    B stuck,1,10,undecided,,,,,,
    B stuck,0.5,10,survives between cases,,,,,,

    """
  with_tool(() => {
    expect run_on(text, "270,0,21.86,0\n", "fit", "--csv") == CommandResult { stdout: expected }
    expect run_command("fit q.json r.csv").stdout.starts_with(
      "One explanation survives:\n  B stuck, but only between its cases, as with size 0.5"
    )
  })
}

// The thruster's cases are all too sensitive to predict, and the leak's all miss long before that.
test "a theory that the integrator's error may have lost is named, but not as a survivor"
    with scenarios {
  text = """
    \{"inertia": [[300, 0, 0], [0, 200, 0], [0, 0, 110]], "start": 0,
      "initial_rate": [{poised}], "noise": [0.01, 0.01, 0.01],
      "thrusters": [\{"name": "B", "torque": [0, 0.001, 0]}],
      "theories": [
        \{"name": "B stuck", "fault": \{"stuck_thruster": "B"},
          "size": \{"from": 0, "to": 1, "step": 1}, "onset": \{"from": 1, "to": 1}},
        \{"name": "Leak", "fault": \{"leak": \{"axis": [1, 0, 0]}},
          "size": \{"from": 1, "to": 2, "step": 1}, "onset": \{"from": 1, "to": 1}}]}
    """
  expected = """
    None of the cases that were tried is known to fit the record.
    The integrator's own error could be what decides 3 cases.
    The integrator's own error could be why no fit was found between the cases of B stuck.
    A shorter step may or may not help: some motions are too sensitive to predict.

    theory    cases  surviving  undecided  ruled out
    no fault      1          0          1          0
    B stuck       2          0          2          0
    Leak          2          0          0          2

    The record has 6 readings, from 10 s to 270 s.
    A reading rules a case out if it misses by more than 0.05, 0.05 or 0.05 deg/s on x, y or z.
    The chance that normal noise alone rules out the true case is at most 0.01%.
    A verdict is about one size and onset. A fault between those that were tried may still fit.

    UNDECIDED

    no fault

    B stuck
      onset (s)  throttle  cases
      1          0 to 1    2

    RULED OUT

    Leak
      line  time (s)  axis  measured  predicted           onset (s)  torque (N m)  cases
      2     10        x     0.00000   2.59468 to 5.15394  1          1 to 2        2

    """
  with_tool(() => {
    expect run_on(text, "10,0,20,0\n{poised_reading}", "fit") == CommandResult { stdout: expected }
    expect not run_command("fit q.json r.csv --csv").stdout.contains("between")
    expect run_command("replay q.json r.csv --theory Leak --size 1")
      == refusal("a fault needs a --size and an --onset")
  })
}

fn with_glitch_rule(fields: Str = `"theories": []`) -> Text {
  """
    \{"inertia": [[100, 0, 0], [0, 120, 0], [0, 0, 150]], "start": 0, "initial_rate": [0, 0, 0],
      "noise": [0.01, 0.01, 0.01], "glitch": \{"jump": 0.5, "within": 2}, {fields}}
    """
}

const a1_stuck = """
  "thrusters": [\{"name": "A1", "torque": [1, 0, 0], "commands": []}],
  "theories": [\{"name": "A1 stuck", "fault": \{"stuck_thruster": "A1"},
    "size": \{"from": 0.1, "to": 0.3, "step": 0.1}, "onset": \{"from": 1, "to": 1}}]
  """

test "a glitch doesn't rule out the true fault, and the report names it" with scenarios {
  readings = "0,0,0,0\n1,0,0,0\n2,0.115,0,0\n3,7.5,0,0\n4,0.344,0,0\n5,0.458,0,0\n6,0.573,0,0\n"
  expected = """
    One explanation survives:
      A1 stuck

    theory    cases  surviving  undecided  ruled out
    no fault      1          0          0          1
    A1 stuck      3          1          0          2

    The record has 20 readings, from 0 s to 6 s.
    Set aside: x on line 5, at 3 s.
    A reading rules a case out if it misses by more than 0.05, 0.05 or 0.05 deg/s on x, y or z.
    The chance that normal noise alone rules out the true case is at most 0.01%.
    A verdict is about one size and onset. A fault between those that were tried may still fit.

    SURVIVING

    A1 stuck
      onset (s)  throttle  cases
      1          0.2       1

    RULED OUT

    no fault
      line  time (s)  axis  measured  predicted
      4     2         x     0.11500   0.00000

    A1 stuck
      line  time (s)  axis  measured  predicted  onset (s)  throttle  cases
      4     2         x     0.11500   0.05730    1          0.1       1
      4     2         x     0.11500   0.17189    1          0.3       1

    """
  with_tool(() => {
    expect run_on(with_glitch_rule(a1_stuck), readings, "fit") == CommandResult { stdout: expected }
  })
}

test "a replay shows a glitch as a gap, and names it on standard error" with scenarios {
  text = with_glitch_rule(a1_stuck + `, "uncertainty": {"thrust": {"A1": 0.1}}`)
  readings = "0,0,0,0\n1,0,0,0\n2,0.115,0,0\n2.5,-3,4,9\n3,7.5,0,0\n4,0.344,0,0\n5,0.52,0,0\n"
  stdout = """
    line  time (s)  x measured  predicted  y measured  predicted  z measured  predicted  allowance
       2         0     0.00000    0.00000     0.00000    0.00000     0.00000    0.00000    0.00000
       3         1     0.00000    0.00000     0.00000    0.00000     0.00000    0.00000    0.00000
       4         2     0.11500    0.11459     0.00000    0.00000     0.00000    0.00000    0.01146
       6         3           -    0.22918     0.00000    0.00000     0.00000    0.00000    0.02292
       7         4     0.34400    0.34377     0.00000    0.00000     0.00000    0.00000    0.03438
       8         5     0.52000    0.45837     0.00000    0.00000     0.00000    0.00000    0.04584

    It survives: no reading contradicts it.

    """
  stderr = """
    Set aside: x on line 5, at 2.5 s.
    Set aside: y on line 5, at 2.5 s.
    Set aside: z on line 5, at 2.5 s.
    Set aside: x on line 6, at 3 s.

    """
  with_tool(() => {
    expect run_on(text, readings, "replay", "--theory 'A1 stuck' --size 0.2 --onset 1")
      == CommandResult { stdout, stderr }
  })
}

fn only_row(row: Str, stderr: Str = "") -> CommandResult {
  CommandResult {
    stdout: "theory,size,onset,verdict,line,time,axis,measured,predicted\n{row}\n",
    stderr,
  }
}

fn csv_with_glitch_rule(readings: Str) -> CommandResult {
  run_on(with_glitch_rule(), readings, "fit", "--csv")
}

test "the rest of a glitch's row is still evidence" with scenarios {
  with_tool(() => {
    expect csv_with_glitch_rule("0,0,0,0\n1,0,0,0\n2,9,0,0.25\n3,0,0,0\n4,0,0,0\n")
      == only_row("no fault,,,ruled out,4,2,z,0.25,0", "Set aside: x on line 4, at 2 s.\n")
  })
}

// The brief report on a record that "no fault" survives, with these lines about that record.
fn no_fault_survives(about_record: Str) -> CommandResult {
  stdout = """
    One explanation survives:
      no fault

    theory    cases  surviving  undecided  ruled out
    no fault      1          1          0          0

    {about_record}

    SURVIVING

    no fault

    """
  CommandResult { stdout }
}

const about_tolerance = """
  A reading rules a case out if it misses by more than 0.05, 0.05 or 0.05 deg/s on x, y or z.
  The chance that normal noise alone rules out the true case is at most 0.01%.
  A verdict is about one size and onset. A fault between those that were tried may still fit.
  """

test "a neighbour may be just `jump` and `within` away, but not a microsecond more" with scenarios {
  readings = "0,0,,\n1,0,,\n2,1,,\n3,0,,\n4,1.5,,\n5,0,,\n6,0,,\n"
  about = """
    The record has 5 readings, from 0 s to 6 s.
    Set aside: x on line 4, at 2 s.
    Set aside: x on line 6, at 4.000001 s.
    {about_tolerance}
    """
  with_tool(() => {
    expect csv_with_glitch_rule(readings) == only_row("no fault,,,ruled out,4,2,x,1,0")
    expect run_on(with_glitch_rule(), readings.replace("4,", "4.000001,"), "fit", "--brief")
      == no_fault_survives(about)
  })
}

test "glitches are named by time, line and axis, even in a row that was sent twice" with scenarios {
  readings = "4,0,0,-2\n2,0,3,0\n0,5,0,5\n1,0,0,0\n3,0,0,0\n2,0,3,0\n1.5,0,0,0\n"
  about = """
    The record has 16 readings, from 0 s to 4 s.
    Set aside: x on line 4, at 0 s.
    Set aside: z on line 4, at 0 s.
    Set aside: y on line 3, at 2 s.
    Set aside: y on line 7, at 2 s.
    Set aside: z on line 2, at 4 s.
    {about_tolerance}
    """
  with_tool(() => {
    expect run_on(with_glitch_rule(), readings, "fit", each("--brief", "--brief --plain"))
      == no_fault_survives(about)
  })
}

test "glitches are named even if no reading is left" with scenarios {
  about = """
    The record has no readings, so it rules nothing out.
    Set aside: x on line 2, at 1 s.
    Set aside: x on line 3, at 2 s.
    """
  with_tool(() => {
    expect run_on(with_glitch_rule(), "1,0,,\n2,1,,\n", "fit", "--brief")
      == no_fault_survives(about)
  })
}

test "blanking a glitch's neighbours doesn't put it back in use" with scenarios {
  survives = "no fault,,,survives,,,,,"
  with_tool(() => {
    expect csv_with_glitch_rule("1,0,,\n2,9,,\n3,0,,\n")
      == only_row(survives, "Set aside: x on line 3, at 2 s.\n")
    expect csv_with_glitch_rule("1,,,\n2,9,,\n3,,,\n")
      == only_row(survives, "Set aside: x on line 3, at 2 s, which has no neighbours.\n")
  })
}

test "a reading with no neighbours is named in order among the glitches" with scenarios {
  text = with_glitch_rule().replace(`"within": 2`, `"within": 3`)
  about = """
    The record has 6 readings, from 1 s to 6 s.
    Set aside: x on line 3, at 2 s, which has no neighbours.
    Set aside: y on line 3, at 2 s.
    Set aside: z on line 6, at 9.000001 s, which has no neighbours.
    {about_tolerance}
    """
  with_tool(() => {
    expect run_on(text, "1,,0,0\n2,9,9,0\n3,,0,0\n6,,,0\n9.000001,,,0\n", "fit", "--brief")
      == no_fault_survives(about)
  })
}

test "a row that was sent twice is no neighbour of its own" with scenarios {
  stderr = """
    Set aside: x on line 2, at 2 s, which has no neighbours.
    Set aside: x on line 3, at 2 s, which has no neighbours.

    """
  with_tool(() => {
    expect csv_with_glitch_rule("2,9,,\n2,9,,\n10,0.25,,\n11,0.5,,\n")
      == only_row("no fault,,,ruled out,4,10,x,0.25,0", stderr)
  })
}

// The prediction is 0, so most of these readings are right, and the rest are wrong or wild.
test "taking readings out of the file never rules out a survivor" (seed: u64) with scenarios {
  text = each(with_glitch_rule(), small_inquiry())
  var rng = random.new(seed), full = "", patchy = ""
  for _ in 0..6 {
    row = "{rng.below(8)},{["0", "0", "0", "0", "0.4", "9"][rng.below(6)]},,\n"
    full += row
    if rng.chance(0.4) { patchy += row }
  }

  with_tool(() => {
    if run_on(text, full, "fit", "--csv").stdout.contains(",survives,") {
      expect run_on(text, patchy, "fit", "--csv").stdout.contains(",survives,")
    }
  })
}

test "a bad rule is refused, and so is a record whose only mistake is a glitch's" with scenarios {
  with_tool(() => {
    expect run_on(with_glitch_rule().replace("0.5", "0"), "1,0,0,0\n2,0,0,0\n", "fit")
      == refusal(`q.json: "glitch.jump": must be above 0`)
    expect run_on(with_glitch_rule(), "-1,9,,\n0,0,,\n1,0,,\n", "fit")
      == refusal("r.csv: line 2: the sample is from before the start, at 0 s")

    write_file("late.csv", "time,x,y,z\n9999999,0,,\n10000000,0,,\n10000001,9,,\n")
    expect run_command(each("fit q.json late.csv", "replay q.json late.csv --theory 'no fault'"))
      == too_late(4)
  })
}

// The same spacecraft, with no rule for glitches.
fn small_inquiry(fields: Str = `"theories": []`) -> Text {
  with_glitch_rule(fields).replace(`"glitch": {"jump": 0.5, "within": 2},`, "")
}

test "a record whose gaps are NaNs with signs is read" with scenarios {
  with_tool(() => {
    expect run_on(small_inquiry(), "1,-nan,0,0\n2,0,+NaN,-NAN\n", "fit", "--brief")
      == no_fault_survives("The record has 3 readings, from 1 s to 2 s.\n{about_tolerance}")
  })
}

const uneven_ranges = """
  "thrusters": [\{"name": "A", "torque": [1, 0, 0]}],
  "theories": [\{"name": "A stuck", "fault": \{"stuck_thruster": "A"},
    "size": \{"from": 0, "to": 1, "step": 0.3}, "onset": \{"from": 0.5, "to": 1, "step": 0.4}}]
  """

test "the end of a range is tried, even if no step lands on it" with scenarios {
  readings = "0,0,0,0\n1,0,0,0\n2,0.573,0,0\n3,1.146,0,0\n4,1.719,0,0\n"
  expected = """
    One explanation survives:
      A stuck

    theory    cases  surviving  undecided  ruled out
    no fault      1          0          0          1
    A stuck      15          1          0         14

    The record has 15 readings, from 0 s to 4 s.
    {about_tolerance}

    SURVIVING

    A stuck
      onset (s)  throttle  cases
      1          1         1

    """
  with_tool(() => {
    expect run_on(small_inquiry(uneven_ranges), readings, "fit", "--brief")
      == CommandResult { stdout: expected }
  })
}

// The truth is 0.96 from 0.95 s on.
test "the search between cases reaches past the last whole step" with scenarios {
  with_tool(() => {
    expect run_on(small_inquiry(uneven_ranges), "2,0.578,0,0\n100,54.482,0,0\n", "fit").stdout
      .starts_with("One explanation survives:\n  A stuck, but only between its cases")
  })
}

// In 0.003 s, 3,000 N m gives the body 9 N m s, which is 5.156620 deg/s.
test "a true seized wheel survives a reading that's taken while it stops" with scenarios {
  seized = """
    "wheels": [\{"name": "W", "axis": [1, 0, 0], "momentum": 10}],
    "theories": [\{"name": "W seized", "fault": \{"seized_wheel": "W"},
      "size": \{"from": 3000, "to": 3000}, "onset": \{"from": 1, "to": 1}}]
    """
  text = small_inquiry(seized).replace("0.01", "1e-05")
  readings = "1,0,0,0\n1.003,5.156620,0,0\n1.01,5.729578,0,0\n"
  with_tool(() => {
    expect run_on(text, readings, "fit", each("--csv", "--csv --plain"))
      == only_row("no fault,,,ruled out,3,1.003,x,5.15662,0\nW seized,3000,1,survives,,,,,")
  })
}

test "a reading that's exactly at the tolerance is within it, on either side" with scenarios {
  text = small_inquiry().replace(`"initial_rate": [0, 0, 0]`, `"initial_rate": [0, 0, 2]`)
  readings = "1,0,0,1.95\n2,0,0,2.05\n3,0.05,-0.05,2\n4,0,0,1.9499\n"
  expected = """
    line  time (s)  x measured  predicted  y measured  predicted  z measured  predicted
       2         1     0.00000    0.00000     0.00000    0.00000     1.95000    2.00000
       3         2     0.00000    0.00000     0.00000    0.00000     2.05000    2.00000
       4         3     0.05000    0.00000    -0.05000    0.00000     2.00000    2.00000
       5         4     0.00000    0.00000     0.00000    0.00000     1.94990    2.00000

    It's ruled out by line 5, at 4 s, where it misses z by 0.05010 deg/s.

    """
  with_tool(() => {
    expect run_on(text, readings, "replay", "--theory 'no fault'")
      == CommandResult { stdout: expected }
  })
}

test "so it is at rest, where the tolerance itself is rounded down" with scenarios {
  text = small_inquiry(`"sigmas": 3, "theories": []`).replace("0.01", "0.15")
  with_tool(() => {
    expect run_on(text, "1,0.45,-0.45,0\n", "fit", "--csv") == only_row("no fault,,,survives,,,,,")
  })
}

test "a wheel that spins backward, and a leak of negative size, are reported" with scenarios {
  fields = """
    "wheels": [\{"name": "W", "axis": [0, 0, 1], "momentum": -3}],
    "theories": [
      \{"name": "W seized", "fault": \{"seized_wheel": "W"},
        "size": \{"from": 0.25, "to": 0.75, "step": 0.25}, "onset": \{"from": 1, "to": 2, "step": 1}},
      \{"name": "Fading leak", "fault": \{"leak": \{"axis": [0, 0, 2], "decay": 100}},
        "size": \{"from": -1, "to": 0.5, "step": 0.5}, "onset": \{"from": 2, "to": 2}}]
    """
  expected = """
    2 explanations survive, and this record can't tell them apart:
      W seized
      Fading leak

    theory       cases  surviving  undecided  ruled out
    no fault         1          0          0          1
    W seized         6          1          0          5
    Fading leak      4          1          0          3

    The record has 7 readings, from 1 s to 5 s.
    A reading rules a case out if it misses by more than 0.05, 0.05 or 0.05 deg/s on x, y or z.
    The chance that normal noise alone rules out the true case is at most 0.01%.
    A verdict is about one size and onset. A fault between those that were tried may still fit.

    SURVIVING

    W seized
      onset (s)  friction (N m)  cases
      2          0.5             1

    Fading leak
      onset (s)  torque (N m)  cases
      2          -0.5          1

    RULED OUT

    no fault
      line  time (s)  axis  measured  predicted
      3     3         z     -0.19000  0.00000

    W seized
      line  time (s)  axis  measured  predicted             onset (s)  friction (N m)  cases
      3     3         z     -0.19000  -0.57296 to -0.38197  1          0.5 to 0.75     2
      3     3         z     -0.19000  -0.09549              2          0.25            1
      3     3         z     -0.19000  -0.28648              2          0.75            1
      4     5         z     -0.57000  -0.38197              1          0.25            1

    Fading leak
      line  time (s)  axis  measured  predicted           onset (s)  torque (N m)  cases
      3     3         z     -0.19000  -0.38007            2          -1            1
      3     3         z     -0.19000  0.00000 to 0.19003  2          0 to 0.5      2

    """
  with_tool(() => {
    expect run_on(small_inquiry(fields), "1,0,0,0\n3,0,,-0.19\n5,,0,-0.57\n", "fit")
      == CommandResult { stdout: expected }
  })
}

test "the CSV quotes awkward names, and cites an untidy record by its own lines" with scenarios {
  theories = """
    "theories": [
      \{"name": "-Y leak", "fault": \{"leak": \{"axis": [0, -1, 0]}},
        "size": \{"from": 0, "to": 0.5, "step": 0.5}, "onset": \{"from": 2, "to": 6, "step": 4}},
      \{"name": "Leak, \\"aft\\"", "fault": \{"leak": \{"axis": [1, 0, 0]}},
        "size": \{"from": 1, "to": 1}, "onset": \{"from": 6, "to": 6}}]
    """
  untidy = """
    z,note,y,x,time
    0,"late, and sure",-7.2e-1,0,5
    ,lost,,,4
    0,,-2.4e-1,,3.0000000000000004
    0,ok,0,0,1

    """
  expected = """
    theory,size,onset,verdict,line,time,axis,measured,predicted
    no fault,,,ruled out,4,3,y,-0.24,0
    "'-Y leak",0,2,ruled out,4,3,y,-0.24,0
    "'-Y leak",0.5,2,survives,,,,,
    "'-Y leak",0,6,ruled out,4,3,y,-0.24,0
    "'-Y leak",0.5,6,ruled out,4,3,y,-0.24,0
    "Leak, ""aft\"\"\",1,6,ruled out,4,3,y,-0.24,0

    """
  with_tool(() => {
    write_file("q.json", small_inquiry(theories))
    write_file("r.csv", untidy.replace("\n", "\r\n"))
    expect run_command("fit q.json r.csv --csv") == CommandResult { stdout: expected }
  })
}

test "each axis has its own tolerance, and the report warns of too few sigmas" with scenarios {
  text =
    small_inquiry(`"sigmas": 1, "theories": []`).replace("0.01, 0.01, 0.01", "0.01, 0.02, 0.04")
  expected = """
    None of the cases that were tried is known to fit the record.

    theory    cases  surviving  undecided  ruled out
    no fault      1          0          0          1

    The record has 6 readings, from 1 s to 2 s.
    A reading rules a case out if it misses by more than 0.01, 0.02 or 0.04 deg/s on x, y or z.
    Noise alone is likely to rule out the true case. Allow more sigmas.
    A verdict is about one size and onset. A fault between those that were tried may still fit.

    RULED OUT

    no fault
      line  time (s)  axis  measured  predicted
      3     2         y     0.02100   0.00000

    """
  with_tool(() => {
    expect run_on(text, "1,0.01,0.02,-0.04\n2,0,0.021,0.05\n", "fit")
      == CommandResult { stdout: expected }
  })
}
