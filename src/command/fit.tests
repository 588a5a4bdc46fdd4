// What `fit` prints: the report and the CSV.
import server/scenarios { CommandResult, start_command }
import ../main { ball, ball_report, small_inquiry, tumble, with_header, with_tool, write_inputs }

// Rounds the last cell of each row, whose final digits come from the integrator's rounding.
fn rounded(case_list: Str) -> List<Text> {
  case_list.lines().map(row => {
    (rest, some(last)) = row.cut_last(',') else panic("a row has several cells")
    if last.to_float() is some(number) {
      "{rest},{number.to_fixed(9).without_trailing_zeros()}"
    } else {
      "{row}"
    }
  })
}

test "each case gets a verdict, and the same one from a plain replay" with scenarios {
  with_tool(() => {
    result = tumble("fit --csv")
    expect rounded(result.stdout) == [
      "theory,size,onset,verdict,line,time,axis,measured,predicted",
      "no fault,,,ruled out,6,4,x,2.04,0",
      "A stuck,0.5,2,survives,,,,,",
      "A stuck,1,2,ruled out,6,4,x,2.04,4",
      "A stuck,0.5,3,ruled out,6,4,x,2.04,1",
      "A stuck,1,3,ruled out,7,5,x,2.98,4",
      "A stuck,0.5,4,ruled out,6,4,x,2.04,0",
      "A stuck,1,4,ruled out,6,4,x,2.04,0",
      "leak,1,2,survives,,,,,",
      "X seized,1,2,ruled out,7,5,x,2.98,2",
      "X seized,2,2,ruled out,7,5,x,2.98,2",
    ]
    expect tumble("fit --csv --plain") == CommandResult { stdout: result.stdout }
  })
}

test "the report lists all that survives, and what ruled out the rest" with scenarios {
  with_tool(() => {
    expect tumble("fit") == CommandResult { stdout: ball_report }
    expect tumble("fit --brief").stdout == ball_report.cut_text("\nRULED").0
  })
}

test "the report says when all, one or none of the explanations survive" with scenarios {
  with_tool(() => {
    only_gaps = tumble("fit", ball, with_header("1,,,\n9,,,\n")).stdout
    expect only_gaps.starts_with("4 explanations survive") and not only_gaps.contains("RULED OUT")
    expect only_gaps.contains("The record has no readings") and only_gaps.contains("\n\nno fault\n")
    expect only_gaps.contains("  2 to 4     0.5 to 1  6\n")
    expect tumble("fit", ball, with_header("9,0,0,0\n")).stdout
      .starts_with("One explanation survives:\n  no fault\n\n")
    expect tumble("fit", ball, with_header("9,0,5,0\n")).stdout.starts_with("None of the cases")
  })
}

test "a wheel that spins backward, and a leak of negative size, are reported" with scenarios {
  fields = """
    "wheels": [\{"name": "W", "axis": [0, 0, 1], "momentum": -3}],
    "theories": [
      \{"name": "W seized", "fault": \{"seized_wheel": "W"},
        "size": \{"from": 0.25, "to": 0.75, "step": 0.25}, "onset": \{"from": 1, "to": 2, "step": 1}},
      \{"name": "Fading leak", "fault": \{"leak": \{"axis": [0, 0, 2], "decay": 100}},
        "size": \{"from": -1, "to": 0.5, "step": 0.5}, "onset": \{"from": 2, "to": 2}}]
    """
  expected = """
    2 explanations survive, and this record can't tell them apart:
      W seized
      Fading leak

    theory       cases  surviving  undecided  ruled out
    no fault         1          0          0          1
    W seized         6          1          0          5
    Fading leak      4          1          0          3

    The record has 7 readings, from 1 s to 5 s.
    A reading rules a case out if it misses by more than 0.05, 0.05 or 0.05 deg/s on x, y or z.
    The chance that normal noise alone rules out the true case is at most 0.01%.
    A verdict is about one size and onset. A fault between those that were tried may still fit.

    SURVIVING

    W seized
      onset (s)  friction (N m)  cases
      2          0.5             1

    Fading leak
      onset (s)  torque (N m)  cases
      2          -0.5          1

    RULED OUT

    no fault
      line  time (s)  axis  measured  predicted
      3     3         z     -0.19000  0.00000

    W seized
      line  time (s)  axis  measured  predicted             onset (s)  friction (N m)  cases
      3     3         z     -0.19000  -0.57296 to -0.38197  1          0.5 to 0.75     2
      3     3         z     -0.19000  -0.09549              2          0.25            1
      3     3         z     -0.19000  -0.28648              2          0.75            1
      4     5         z     -0.57000  -0.38197              1          0.25            1

    Fading leak
      line  time (s)  axis  measured  predicted           onset (s)  torque (N m)  cases
      3     3         z     -0.19000  -0.38007            2          -1            1
      3     3         z     -0.19000  0.00000 to 0.19003  2          0 to 0.5      2

    """
  with_tool(() => {
    expect tumble("fit", small_inquiry(fields), with_header("1,0,0,0\n3,0,,-0.19\n5,,0,-0.57\n"))
      == CommandResult { stdout: expected }
  })
}

test "the CSV quotes awkward names, and cites an untidy record by its own lines" with scenarios {
  theories = """
    "theories": [
      \{"name": "-Y leak", "fault": \{"leak": \{"axis": [0, -1, 0]}},
        "size": \{"from": 0, "to": 0.5, "step": 0.5}, "onset": \{"from": 2, "to": 6, "step": 4}},
      \{"name": "Leak, \\"aft\\"", "fault": \{"leak": \{"axis": [1, 0, 0]}},
        "size": \{"from": 1, "to": 1}, "onset": \{"from": 6, "to": 6}}]
    """
  untidy = """
    z,note,y,x,time
    0,"late, and sure",-7.2e-1,0,5
    ,lost,,,4
    0,,-2.4e-1,,3.0000000000000004
    0,ok,0,0,1

    """
  expected = """
    theory,size,onset,verdict,line,time,axis,measured,predicted
    no fault,,,ruled out,4,3,y,-0.24,0
    "'-Y leak",0,2,ruled out,4,3,y,-0.24,0
    "'-Y leak",0.5,2,survives,,,,,
    "'-Y leak",0,6,ruled out,4,3,y,-0.24,0
    "'-Y leak",0.5,6,ruled out,4,3,y,-0.24,0
    "Leak, ""aft\"\"\",1,6,ruled out,4,3,y,-0.24,0

    """
  with_tool(() => {
    expect tumble("fit --csv", small_inquiry(theories), untidy.replace("\n", "\r\n"))
      == CommandResult { stdout: expected }
  })
}

test "a reader that goes away ends the tool with 141" with scenarios {
  with_tool(() => {
    write_inputs()
    process = start_command(each("fit q.json r.csv", "fit q.json r.csv --csv"))
    process.close_output()
    expect process.wait_for_exit(1m) == 141
  })
}
