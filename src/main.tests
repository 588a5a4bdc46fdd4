// What the tests in command/ share: a way to run the real main on a simulated machine, the
// spacecraft that several subjects use, and the results that several expect.
import server/scenarios { CommandResult, run_command, write_file }

pub fn with_tool(scene: fn()) { scenarios.run(main, autostart: false, scene) }

// Runs a command, such as "fit --csv", on this inquiry and this record.
pub fn tumble(command: Str, inquiry_text: Str = ball, record: [u8] = rates) -> CommandResult {
  write_inputs(inquiry_text, record)
  (name, options) = command.cut(' ')
  run_command("{name} q.json r.csv {options else ""}")
}

pub fn write_inputs(inquiry_text: Str = ball, record: [u8] = rates) {
  write_file("q.json", inquiry_text)
  write_file("r.csv", record)
}

pub fn with_header(rows: Str) -> Text { "time,x,y,z\n{rows}" }

// A ball of 180/pi kg m² at rest, so that a torque of 1 N m adds 1 deg/s each second. That makes
// the predictions easy to work out by hand.
pub const ball = """
  \{
    "inertia": [[57.29577951308232, 0, 0], [0, 57.29577951308232, 0], [0, 0, 57.29577951308232]],
    "start": 0, "initial_rate": [0, 0, 0], "noise": [0.02, 0.02, 0.02],
    "thrusters": [\{"name": "A", "torque": [2, 0, 0]}],
    "wheels": [\{"name": "X", "axis": [1, 0, 0], "momentum": 2}],
    "theories": [
      \{"name": "A stuck", "fault": \{"stuck_thruster": "A"},
        "size": \{"from": 0.5, "to": 1, "step": 0.5}, "onset": \{"from": 2, "to": 4, "step": 1}},
      \{"name": "leak", "fault": \{"leak": \{"axis": [1, 0, 0]}},
        "size": \{"from": 1, "to": 1}, "onset": \{"from": 2, "to": 2}},
      \{"name": "X seized", "fault": \{"seized_wheel": "X"},
        "size": \{"from": 1, "to": 2, "step": 1}, "onset": \{"from": 2, "to": 2}}
    ]
  }
  """

// 1 N m about x from 2 s on, with a gap over the onset.
pub const rates = "time,x,y,z\n0,0,0,0\n1,0.03,0,0\n2,,,\n3,,0.01,0\n4,2.04,0,\n5,2.98,0,0\n"

pub const ball_report = """
  2 explanations survive, and this record can't tell them apart:
    A stuck
    leak

  theory    cases  surviving  undecided  ruled out
  no fault      1          0          0          1
  A stuck       6          1          0          5
  leak          1          1          0          0
  X seized      2          0          0          2

  The record has 13 readings, from 0 s to 5 s.
  A reading rules a case out if it misses by more than 0.1, 0.1 or 0.1 deg/s on x, y or z.
  The chance that normal noise alone rules out the true case is at most 0.01%.
  A verdict is about one size and onset. A fault between those that were tried may still fit.

  SURVIVING

  A stuck
    onset (s)  throttle  cases
    2          0.5       1

  leak
    onset (s)  torque (N m)  cases
    2          1             1

  RULED OUT

  no fault
    line  time (s)  axis  measured  predicted
    6     4         x     2.0400    0.0000

  A stuck
    line  time (s)  axis  measured  predicted  onset (s)  throttle  cases
    6     4         x     2.0400    4.0000     2          1         1
    6     4         x     2.0400    1.0000     3          0.5       1
    6     4         x     2.0400    0.0000     4          0.5 to 1  2
    7     5         x     2.9800    4.0000     3          1         1

  X seized
    line  time (s)  axis  measured  predicted  onset (s)  friction (N m)  cases
    7     5         x     2.9800    2.0000     2          1 to 2          2

  """

pub const no_theories = `"theories": []`

// A small body with three different moments, which nothing acts on unless `fields` say so.
pub fn small_inquiry(
  fields: Str = no_theories,
  noise: Str = "0.01, 0.01, 0.01",
  initial_rate: Str = "0, 0, 0",
) -> Text {
  """
    \{"inertia": [[100, 0, 0], [0, 120, 0], [0, 0, 150]], "start": 0,
      "initial_rate": [{initial_rate}], "noise": [{noise}], {fields}}
    """
}

// A body whose middle axis is y, so that a spin about that is unstable.
pub fn spinner(initial_rate: Str, fields: Str = no_theories) -> Text {
  """
    \{"inertia": [[300, 0, 0], [0, 200, 0], [0, 0, 110]], "start": 0,
      "initial_rate": [{initial_rate}], "noise": [0.01, 0.01, 0.01], {fields}}
    """
}

// A spin that's almost exactly about the middle axis, and its exact rates at 270 s.
pub const poised = "0.000001, 20, 0"
pub const poised_reading = "270,0.5872,-19.9727,-1.0221\n"

pub fn refusal(message: Str) -> CommandResult {
  CommandResult { exit_code: 2, stderr: "tumble: {message}\n" }
}

pub fn too_late(line: Int) -> CommandResult {
  late = "the reading is more than 100,000,000 steps after the start"
  refusal("r.csv: line {line}: {late}: check its time, and the inquiry's start and step")
}

pub fn only_row(row: Str, stderr: Str = "") -> CommandResult {
  CommandResult {
    stdout: "theory,size,onset,verdict,line,time,axis,measured,predicted\n{row}\n",
    stderr,
  }
}

// The brief report on a record that "no fault" survives, with these lines about that record.
pub fn no_fault_survives(about_record: Str) -> CommandResult {
  stdout = """
    One explanation survives:
      no fault

    theory    cases  surviving  undecided  ruled out
    no fault      1          1          0          0

    {about_record}

    SURVIVING

    no fault

    """
  CommandResult { stdout }
}

pub const about_tolerance = """
  A reading rules a case out if it misses by more than 0.05, 0.05 or 0.05 deg/s on x, y or z.
  The chance that normal noise alone rules out the true case is at most 0.01%.
  A verdict is about one size and onset. A fault between those that were tried may still fit.
  """
