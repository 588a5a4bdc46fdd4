// Readings at the edge of the tolerance, and tolerances that are very fine.
import server/scenarios { CommandResult }
import ../main { only_row, small_inquiry, tumble, with_header, with_tool }

test "each axis has its own tolerance, and the report warns of too few sigmas" with scenarios {
  text = small_inquiry(`"sigmas": 1, "theories": []`, noise: "0.01, 0.02, 0.04")
  expected = """
    None of the cases that were tried is known to fit the record.

    theory    cases  surviving  undecided  ruled out
    no fault      1          0          0          1

    The record has 6 readings, from 1 s to 2 s.
    A reading rules a case out if it misses by more than 0.01, 0.02 or 0.04 deg/s on x, y or z.
    Noise alone is likely to rule out the true case. Allow more sigmas.
    A verdict is about one size and onset. A fault between those that were tried may still fit.

    RULED OUT

    no fault
      line  time (s)  axis  measured  predicted
      3     2         y     0.02100   0.00000

    """
  with_tool(() => {
    expect tumble("fit", text, with_header("1,0.01,0.02,-0.04\n2,0,0.021,0.05\n"))
      == CommandResult { stdout: expected }
  })
}

test "a reading that's exactly at the tolerance is within it, on either side" with scenarios {
  text = small_inquiry(initial_rate: "0, 0, 2")
  readings = "1,0,0,1.95\n2,0,0,2.05\n3,0.05,-0.05,2\n4,0,0,1.9499\n"
  expected = """
    line  time (s)  x measured  predicted  y measured  predicted  z measured  predicted
       2         1     0.00000    0.00000     0.00000    0.00000     1.95000    2.00000
       3         2     0.00000    0.00000     0.00000    0.00000     2.05000    2.00000
       4         3     0.05000    0.00000    -0.05000    0.00000     2.00000    2.00000
       5         4     0.00000    0.00000     0.00000    0.00000     1.94990    2.00000

    It's ruled out by line 5, at 4 s, where it misses z by 0.05010 deg/s.

    """
  with_tool(() => {
    expect tumble("replay --theory 'no fault'", text, with_header(readings))
      == CommandResult { stdout: expected }
  })
}

test "a reading at the tolerance is within it at rest, where the tolerance is rounded down"
    with scenarios {
  text = small_inquiry(`"sigmas": 3, "theories": []`, noise: "0.15, 0.15, 0.15")
  with_tool(() => {
    expect tumble("fit --csv", text, with_header("1,0.45,-0.45,0\n"))
      == only_row("no fault,,,survives,,,,,")
  })
}

// In 0.003 s, 3,000 N m gives the body 9 N m s, which is 5.156620 deg/s.
test "a true seized wheel survives a reading that's taken while it stops" with scenarios {
  seized = """
    "wheels": [\{"name": "W", "axis": [1, 0, 0], "momentum": 10}],
    "theories": [\{"name": "W seized", "fault": \{"seized_wheel": "W"},
      "size": \{"from": 3000, "to": 3000}, "onset": \{"from": 1, "to": 1}}]
    """
  text = small_inquiry(seized, noise: "1e-05, 1e-05, 1e-05")
  readings = "1,0,0,0\n1.003,5.156620,0,0\n1.01,5.729578,0,0\n"
  with_tool(() => {
    expect tumble(each("fit --csv", "fit --csv --plain"), text, with_header(readings))
      == only_row("no fault,,,ruled out,3,1.003,x,5.15662,0\nW seized,3000,1,survives,,,,,")
  })
}
