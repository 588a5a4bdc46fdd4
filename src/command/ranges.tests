// The cases that a theory's ranges give, and the search between them.
import server/scenarios { CommandResult }
import ../main {
  about_tolerance, ball, poised, poised_reading, refusal, small_inquiry, spinner, tumble,
  with_header, with_tool,
}

const uneven_ranges = """
  "thrusters": [\{"name": "A", "torque": [1, 0, 0]}],
  "theories": [\{"name": "A stuck", "fault": \{"stuck_thruster": "A"},
    "size": \{"from": 0, "to": 1, "step": 0.3}, "onset": \{"from": 0.5, "to": 1, "step": 0.4}}]
  """

test "the end of a range is tried, even if no step lands on it" with scenarios {
  readings = "0,0,0,0\n1,0,0,0\n2,0.573,0,0\n3,1.146,0,0\n4,1.719,0,0\n"
  expected = """
    One explanation survives:
      A stuck

    theory    cases  surviving  undecided  ruled out
    no fault      1          0          0          1
    A stuck      15          1          0         14

    The record has 15 readings, from 0 s to 4 s.
    {about_tolerance}

    SURVIVING

    A stuck
      onset (s)  throttle  cases
      1          1         1

    """
  with_tool(() => {
    expect tumble("fit --brief", small_inquiry(uneven_ranges), with_header(readings))
      == CommandResult { stdout: expected }
  })
}

// The truth is 0.96 from 0.95 s on.
test "the search between cases reaches past the last whole step" with scenarios {
  with_tool(() => {
    expect tumble(
      "fit",
      small_inquiry(uneven_ranges),
      with_header("2,0.578,0,0\n100,54.482,0,0\n"),
    ).stdout.starts_with("One explanation survives:\n  A stuck, but only between its cases")
  })
}

// The leak would have to be 1 N m from 2 s on, and neither is among its cases.
test "a theory isn't dismissed because its ranges are coarse" with scenarios {
  coarse = ball.replace(
    `{"from": 1, "to": 1}, "onset": {"from": 2, "to": 2}`,
    `{"from": 0.3, "to": 3.3, "step": 1}, "onset": {"from": 0.3, "to": 3.3, "step": 1.5}`,
  )
  with_tool(() => {
    report = tumble("fit", coarse).stdout
    expect report.starts_with("2 explanations survive")
    expect report.contains("\n  leak, but only between its cases, as with size ")
    expect report.contains("\nleak         12          0          0         12\n")

    rows = tumble("fit --csv", coarse).stdout
    [row] = rows.lines().filter(line => line.contains("between")) else panic("there's one such row")
    ["leak", size, onset, ..] = row.split(',').list() else panic("it's the leak's")
    check = tumble("replay --theory leak --size {size} --onset {onset}", coarse)
    expect check.stdout.contains("\nIt survives")
  })
}

// Neither fault is among its theory's cases, and both begin while the signal is lost.
const stuck_theory = """
  \{"name": "B1 stuck", "fault": \{"stuck_thruster": "B1"},
    "size": \{"from": 0, "to": 1, "step": 0.01}, "onset": \{"from": 100, "to": 160, "step": 1}}
  """

const stuck_rates = """
  time,x,y,z
  0,0.020,-0.060,0.500
  100,-0.367,0.028,-0.174
  150,0.086,0.002,0.506
  160,0.281,2.063,0.997
  170,0.618,4.103,1.421
  180,1.147,6.094,1.796
  190,1.915,7.991,2.158
  200,3.000,9.718,2.561
  210,4.521,11.136,3.055
  220,6.621,12.000,3.628
  230,9.318,11.990,4.074
  240,12.217,11.081,3.881
  250,14.453,10.250,2.618
  260,15.350,11.038,0.970
  270,15.182,13.332,0.503
  280,15.359,15.128,1.706
  290,17.252,14.673,3.366
  300,20.151,12.179,3.329

  """

const leak_theory = """
  \{"name": "Leak", "fault": \{"leak": \{"axis": [1, 0.3, 0.2], "decay": 200}},
    "size": \{"from": 0, "to": 1, "step": 0.1}, "onset": \{"from": 100, "to": 160, "step": 10}}
  """

const leak_rates = """
  time,x,y,z
  0,0.020,-0.060,0.500
  50,0.314,0.039,-0.289
  100,-0.367,0.028,-0.174
  160,0.810,0.136,0.520
  180,2.894,1.186,-0.805
  200,2.807,3.378,-2.982
  220,0.296,5.371,-3.440
  240,-2.141,5.462,-1.955
  260,-2.380,5.224,0.352
  280,-0.379,5.615,2.005
  300,2.544,5.724,1.956

  """

fn expect_fit_between(name: Str, theory: Str, record: Str, truth: Str) {
  text = """
    \{"inertia": [[420, 6, -4], [6, 360, 3], [-4, 3, 250]], "start": 0,
      "initial_rate": [0.02, -0.06, 0.5], "noise": [0.01, 0.01, 0.01],
      "thrusters": [\{"name": "B1", "torque": [0, 1.5, 0.3]}],
      "wheels": [\{"name": "pitch", "axis": [0, 1, 0.2], "momentum": 14}], "theories": [{theory}]}
    """

  rows = tumble("fit --csv", text, record).stdout.lines()
  expect rows[rows.size - 1].ends_with(",survives between cases,,,,,")
  [_, size, onset, ..] = rows[rows.size - 1].split(',').list() else panic("a row has nine cells")

  line = "{name}, but only between its cases, as with size {size} from {onset} s. Try finer ranges."
  expect tumble("fit", text, record).stdout.starts_with("One explanation survives:\n  {line}\n")
  for case in [truth, "--size {size} --onset {onset}"] {
    expect tumble("replay --theory '{name}' {case}", text, record).stdout
      .ends_with("\nIt survives: no reading contradicts it.\n")
  }
}

test "a strongly stuck thruster is found between its cases" with scenarios {
  with_tool(() => {
    expect_fit_between("B1 stuck", stuck_theory, stuck_rates, "--size 0.866 --onset 149.7")
  })
}

test "a strong leak is found between its cases" with scenarios {
  with_tool(() => expect_fit_between("Leak", leak_theory, leak_rates, "--size 0.91 --onset 155.1"))
}

// The thruster speeds up a spin that's exactly about the middle axis. Both cases miss, and since
// the variants are too sensitive to predict, the search has no case that's ruled out to start from.
test "a theory that fits between its cases isn't lost for an uncertainty" with scenarios {
  fields = """
    "uncertainty": \{"initial_rate": [1e-6, 0, 0]},
    "thrusters": [\{"name": "B", "torque": [0, 0.05, 0]}],
    "theories": [\{"name": "B stuck", "fault": \{"stuck_thruster": "B"},
      "size": \{"from": 0, "to": 1, "step": 1}, "onset": \{"from": 10, "to": 10}}]
    """
  (text, record) = (spinner("0, 20, 0", fields), with_header("270,0,21.86,0\n"))
  expected = """
    theory,size,onset,verdict,line,time,axis,measured,predicted,allowance
    no fault,,,undecided,,,,,,
    B stuck,0,10,undecided,,,,,,
    B stuck,1,10,undecided,,,,,,
    B stuck,0.5,10,survives between cases,,,,,,

    """
  with_tool(() => {
    expect tumble("fit --csv", text, record) == CommandResult { stdout: expected }
    expect tumble("fit", text, record).stdout.starts_with(
      "One explanation survives:\n  B stuck, but only between its cases, as with size 0.5"
    )
  })
}

// The thruster's cases are all too sensitive to predict, and the leak's all miss long before that.
test "a theory that the integrator's error may have lost is named, but not as a survivor"
    with scenarios {
  fields = """
    "thrusters": [\{"name": "B", "torque": [0, 0.001, 0]}],
    "theories": [
      \{"name": "B stuck", "fault": \{"stuck_thruster": "B"},
        "size": \{"from": 0, "to": 1, "step": 1}, "onset": \{"from": 1, "to": 1}},
      \{"name": "Leak", "fault": \{"leak": \{"axis": [1, 0, 0]}},
        "size": \{"from": 1, "to": 2, "step": 1}, "onset": \{"from": 1, "to": 1}}]
    """
  (text, record) = (spinner(poised, fields), with_header("10,0,20,0\n{poised_reading}"))
  expected = """
    None of the cases that were tried is known to fit the record.
    The integrator's own error could be what decides 3 cases.
    The integrator's own error could be why no fit was found between the cases of B stuck.
    A shorter step may or may not help: some motions are too sensitive to predict.

    theory    cases  surviving  undecided  ruled out
    no fault      1          0          1          0
    B stuck       2          0          2          0
    Leak          2          0          0          2

    The record has 6 readings, from 10 s to 270 s.
    A reading rules a case out if it misses by more than 0.05, 0.05 or 0.05 deg/s on x, y or z.
    The chance that normal noise alone rules out the true case is at most 0.01%.
    A verdict is about one size and onset. A fault between those that were tried may still fit.

    UNDECIDED

    no fault

    B stuck
      onset (s)  throttle  cases
      1          0 to 1    2

    RULED OUT

    Leak
      line  time (s)  axis  measured  predicted           onset (s)  torque (N m)  cases
      2     10        x     0.00000   2.59468 to 5.15394  1          1 to 2        2

    """
  with_tool(() => {
    expect tumble("fit", text, record) == CommandResult { stdout: expected }
    expect not tumble("fit --csv", text, record).stdout.contains("between")
    expect tumble("replay --theory Leak --size 1", text, record)
      == refusal("a fault needs a --size and an --onset")
  })
}
