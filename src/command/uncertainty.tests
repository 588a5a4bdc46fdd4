// A spacecraft that isn't known exactly, and the allowance for that.
import server/scenarios { CommandResult }
import ../main { ball, ball_report, refusal, tumble, with_header, with_tool }

// The example's spacecraft, and a record of B1 sticking on one that's a little different.
const inexact = """
  \{"inertia": [[420, 6, -4], [6, 360, 3], [-4, 3, 250]], "start": 0,
    "initial_rate": [0.02, -0.06, 0.5], "noise": [0.01, 0.01, 0.01],
    "thrusters": [
      \{"name": "A1", "torque": [1.6, 0, 0.2], "commands": [\{"from": 20, "to": 22}]},
      \{"name": "A2", "torque": [-1.6, 0, -0.2], "commands": [\{"from": 60, "to": 62}]},
      \{"name": "B1", "torque": [0, 1.5, 0.3],
        "commands": [\{"from": 90, "to": 91, "throttle": 0.5}]}],
    "wheels": [\{"name": "pitch", "axis": [0, 1, 0.2], "momentum": 14,
      "commands": [\{"from": 30, "to": 70, "torque": 0.02}]}],
    "uncertainty": \{"inertia": [[8.4, 0, 0], [0, 7.2, 0], [0, 0, 5]],
      "initial_rate": [0.03, 0.03, 0.03]},
    "theories": [
      \{"name": "A1 stuck", "fault": \{"stuck_thruster": "A1"},
        "size": \{"from": 0.1, "to": 0.3, "step": 0.1}, "onset": \{"from": 131, "to": 131}},
      \{"name": "B1 stuck", "fault": \{"stuck_thruster": "B1"},
        "size": \{"from": 0.04, "to": 0.2, "step": 0.08}, "onset": \{"from": 131, "to": 131}}]}
  """

const inexact_rates = """
  0,0.030,-0.070,0.510
  50,0.516,0.089,-0.808
  100,-0.800,-0.093,0.536
  150,0.856,0.433,0.644
  180,0.642,1.526,-0.524
  210,-0.538,2.453,-0.337
  240,-0.716,3.173,0.988
  270,0.560,3.983,1.548
  300,1.514,4.766,0.728

  """

test "a replay shows the allowance at each sample" with scenarios {
  expected = """
    line  time (s)  x measured  predicted  y measured  predicted  z measured  predicted  allowance
       2         0     0.03000    0.02000    -0.07000   -0.06000     0.51000    0.50000    0.09000
       3        50     0.51600    0.50458     0.08900    0.09470    -0.80800   -0.81100    0.13463
       4       100    -0.80000   -0.78758    -0.09300   -0.08723     0.53600    0.58937    0.19296
       5       150     0.85600    0.89076     0.43300    0.44001     0.64400    0.56897    0.23718
       6       180     0.64200    0.56211     1.52600    1.53318    -0.52400   -0.60266    0.30153
       7       210    -0.53800   -0.64161     2.45300    2.40631    -0.33700   -0.24773    0.35364
       8       240    -0.71600   -0.58774     3.17300    3.13003     0.98800    1.15230    0.45313
       9       270     0.56000    0.83105     3.98300    3.91371     1.54800    1.42341    0.58186
      10       300     1.51400    1.36567     4.76600    4.79090     0.72800    0.33715    0.77318

    It survives: no reading contradicts it.

    """
  with_tool(() => {
    expect tumble(
      "replay --theory 'B1 stuck' --size 0.12 --onset 131",
      inexact,
      with_header(inexact_rates),
    ) == CommandResult { stdout: expected }
  })
}

test "the allowance keeps the true theory, and the report says that there is one" with scenarios {
  expected = """
    One explanation survives:
      B1 stuck

    theory    cases  surviving  undecided  ruled out
    no fault      1          0          0          1
    A1 stuck      3          0          0          3
    B1 stuck      3          1          0          2

    The record has 27 readings, from 0 s to 300 s.
    A reading rules a case out if it misses by more than 0.05, 0.05 or 0.05 deg/s on x, y or z.
    Each case also gets an allowance for 6 uncertain values.
    The chance that normal noise alone rules out the true case is at most 0.01%.
    A verdict is about one size and onset. A fault between those that were tried may still fit.

    SURVIVING

    B1 stuck
      onset (s)  throttle  cases
      131        0.12      1

    """
  with_tool(() => {
    expect tumble("fit --brief", inexact, with_header(inexact_rates))
      == CommandResult { stdout: expected }
  })
}

// A flat body at rest, which one thruster may have turned about x.
fn plate(uncertainty: Str) -> Text {
  """
    \{"inertia": [[300, 0, 0], [0, 200, 0], [0, 0, 100]], "start": 0, "initial_rate": [0, 0, 0],
      "noise": [0.01, 0.01, 0.01], "uncertainty": {uncertainty},
      "thrusters": [\{"name": "A", "torque": [1.5, 0, 0]}, \{"name": "B", "torque": [0, 1, 0]}],
      "theories": [\{"name": "A stuck", "fault": \{"stuck_thruster": "A"},
        "size": \{"from": 0.2, "to": 0.6, "step": 0.05}, "onset": \{"from": 10, "to": 10}}]}
    """
}

const two_values = `{"inertia": [[6, 0, 0], [0, 0, 0], [0, 0, 0]], "thrust": {"A": 0.1, "B": 0}}`
const plate_rates = "5,0,0,0\n12,0.248,0,\n30,,0,0\n50,4.9,0,0\n"

test "the report gives each group's range of allowances" with scenarios {
  expected = """
    One explanation survives:
      A stuck

    theory    cases  surviving  undecided  ruled out
    no fault      1          0          0          1
    A stuck       9          2          0          7

    The record has 10 readings, from 5 s to 50 s.
    A reading rules a case out if it misses by more than 0.05, 0.05 or 0.05 deg/s on x, y or z.
    Each case also gets an allowance for 2 uncertain values.
    The chance that normal noise alone rules out the true case is at most 0.01%.
    A verdict is about one size and onset. A fault between those that were tried may still fit.

    SURVIVING

    A stuck
      onset (s)  throttle     cases
      10         0.4 to 0.45  2

    RULED OUT

    no fault
      line  time (s)  axis  measured  predicted  allowance
      3     12        x     0.24800   0.00000    0.00000

    A stuck
      line  time (s)  axis  measured  predicted           allowance           onset (s)  throttle     cases
      3     12        x     0.24800   0.11459 to 0.17189  0.01380 to 0.02070  10         0.2 to 0.3   3
      3     12        x     0.24800   0.34377             0.04139             10         0.6          1
      5     50        x     4.90000   4.01070             0.48292             10         0.35         1
      5     50        x     4.90000   5.72958 to 6.30254  0.68989 to 0.75888  10         0.5 to 0.55  2

    """
  with_tool(() => {
    expect tumble(each("fit", "fit --plain"), plate(two_values), with_header(plate_rates))
      == CommandResult { stdout: expected }
  })
}

test "the CSV gives the allowance of each case that's ruled out" with scenarios {
  expected = """
    theory,size,onset,verdict,line,time,axis,measured,predicted,allowance
    no fault,,,ruled out,3,12,x,0.248,0,0.00000
    A stuck,0.2,10,ruled out,3,12,x,0.248,0.11459155902616472,0.01380
    A stuck,0.25,10,ruled out,3,12,x,0.248,0.14323944878270578,0.01725
    A stuck,0.3,10,ruled out,3,12,x,0.248,0.171887338539247,0.02070
    A stuck,0.35,10,ruled out,5,50,x,4.9,4.010704565915741,0.48292
    A stuck,0.4,10,survives,,,,,,
    A stuck,0.45,10,survives,,,,,,
    A stuck,0.5,10,ruled out,5,50,x,4.9,5.729577951308195,0.68989
    A stuck,0.55,10,ruled out,5,50,x,4.9,6.302535746439036,0.75888
    A stuck,0.6,10,ruled out,3,12,x,0.248,0.343774677078494,0.04139

    """
  with_tool(() => {
    expect tumble(
      each("fit --csv", "fit --csv --plain"),
      plate(two_values),
      with_header(plate_rates),
    ) == CommandResult { stdout: expected }
  })
}

test "an uncertainty with only zeros changes nothing" with scenarios {
  text = plate(`{"initial_rate": [0, 0, 0], "thrust": {"A": 0}}`).cut_text(`"theories"`).0
  expected = """
    theory,size,onset,verdict,line,time,axis,measured,predicted
    no fault,,,ruled out,3,12,x,0.248,0

    """
  with_tool(() => {
    expect tumble("fit --csv", text + `"theories": []}`, with_header(plate_rates))
      == CommandResult { stdout: expected }
    zeros = ball.replace(`"theories"`, `"uncertainty": {"momentum": {"X": 0}}, "theories"`)
    expect tumble("fit", zeros) == CommandResult { stdout: ball_report }
  })
}

test "a seized wheel stops in each variant from that one's own momentum" with scenarios {
  text = """
    \{"inertia": [[420, 6, -4], [6, 360, 3], [-4, 3, 250]], "start": 0,
      "initial_rate": [0.5, -0.2, 1], "noise": [0.01, 0.01, 0.001],
      "wheels": [\{"name": "pitch", "axis": [0, 1, 0.2], "momentum": 14,
        "commands": [\{"from": 30, "to": 70, "torque": 0.02}]}],
      "uncertainty": \{"inertia": [[0, 2, 0], [2, 0, 0], [0, 0, 0]], "momentum": \{"pitch": 0.2}},
      "theories": [\{"name": "Seized", "fault": \{"seized_wheel": "pitch"},
        "size": \{"from": 0.5, "to": 0.5}, "onset": \{"from": 40, "to": 40}}]}
    """
  readings = """
    10,0.779,-0.194,0.637
    30,,-0.073,-0.364
    50,0.390,,
    65,0.100,2.073,-0.585
    80,0.001,2.370,-0.469
    100,-0.111,2.373,-0.436
    120,-0.218,2.367,-0.426

    """
  expected = """
    line  time (s)  x measured  predicted  y measured  predicted  z measured  predicted  allowance
       2        10     0.77900    0.77637    -0.19400   -0.19519    0.637000   0.640879   0.008462
       3        30           -    0.88438    -0.07300   -0.07776   -0.364000  -0.349388   0.025538
       4        50     0.39000    0.40298           -    0.81177           -  -0.858198   0.039003
       5        65     0.10000    0.09904     2.07300    1.95705   -0.585000  -0.616497   0.053711

    It's ruled out by line 5, at 65 s, where it misses y by 0.11595 deg/s.

    """
  with_tool(() => {
    expect tumble("replay --theory Seized --size 0.47 --onset 40", text, with_header(readings))
      == CommandResult { stdout: expected }
  })
}

test "a bad uncertainty is refused with its place" with scenarios {
  with_tool(() => {
    expect tumble(
      "fit",
      ball.replace(`"theories"`, `"uncertainty": {"thrust": {"A 1": 0.1}}, "theories"`),
    ) == refusal(`q.json: "uncertainty.thrust.A 1": no thruster has that name`)
  })
}

test "a variant with no inertia about an axis is refused" with scenarios {
  problem = "gives a variant whose inertia isn't positive definite"
  with_tool(() => {
    expect tumble(
      "fit",
      plate(`{"inertia": [[0, 0, 0], [0, 0, 0], [0, 0, 100]]}`),
      with_header(plate_rates),
    ) == refusal("q.json: \"uncertainty.inertia[2][2]\": {problem}")
  })
}
