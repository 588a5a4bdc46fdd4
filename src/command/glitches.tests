// Readings that are set aside as glitches.
import random
import server/scenarios { CommandResult }
import ../main {
  about_tolerance, no_fault_survives, no_theories, only_row, refusal, small_inquiry, too_late,
  tumble, with_header, with_tool,
}

fn with_glitch_rule(fields: Str = no_theories, jump: F64 = 0.5, within: Int = 2) -> Text {
  small_inquiry("\"glitch\": \{\"jump\": {jump}, \"within\": {within}}, {fields}")
}

const a1_stuck = """
  "thrusters": [\{"name": "A1", "torque": [1, 0, 0], "commands": []}],
  "theories": [\{"name": "A1 stuck", "fault": \{"stuck_thruster": "A1"},
    "size": \{"from": 0.1, "to": 0.3, "step": 0.1}, "onset": \{"from": 1, "to": 1}}]
  """

test "a glitch doesn't rule out the true fault, and the report names it" with scenarios {
  readings = "0,0,0,0\n1,0,0,0\n2,0.115,0,0\n3,7.5,0,0\n4,0.344,0,0\n5,0.458,0,0\n6,0.573,0,0\n"
  expected = """
    One explanation survives:
      A1 stuck

    theory    cases  surviving  undecided  ruled out
    no fault      1          0          0          1
    A1 stuck      3          1          0          2

    The record has 20 readings, from 0 s to 6 s.
    Set aside: x on line 5, at 3 s.
    A reading rules a case out if it misses by more than 0.05, 0.05 or 0.05 deg/s on x, y or z.
    The chance that normal noise alone rules out the true case is at most 0.01%.
    A verdict is about one size and onset. A fault between those that were tried may still fit.

    SURVIVING

    A1 stuck
      onset (s)  throttle  cases
      1          0.2       1

    RULED OUT

    no fault
      line  time (s)  axis  measured  predicted
      4     2         x     0.11500   0.00000

    A1 stuck
      line  time (s)  axis  measured  predicted  onset (s)  throttle  cases
      4     2         x     0.11500   0.05730    1          0.1       1
      4     2         x     0.11500   0.17189    1          0.3       1

    """
  with_tool(() => {
    expect tumble("fit", with_glitch_rule(a1_stuck), with_header(readings))
      == CommandResult { stdout: expected }
  })
}

test "a replay shows a glitch as a gap, and names it on standard error" with scenarios {
  text = with_glitch_rule(a1_stuck + `, "uncertainty": {"thrust": {"A1": 0.1}}`)
  readings = "0,0,0,0\n1,0,0,0\n2,0.115,0,0\n2.5,-3,4,9\n3,7.5,0,0\n4,0.344,0,0\n5,0.52,0,0\n"
  stdout = """
    line  time (s)  x measured  predicted  y measured  predicted  z measured  predicted  allowance
       2         0     0.00000    0.00000     0.00000    0.00000     0.00000    0.00000    0.00000
       3         1     0.00000    0.00000     0.00000    0.00000     0.00000    0.00000    0.00000
       4         2     0.11500    0.11459     0.00000    0.00000     0.00000    0.00000    0.01146
       6         3           -    0.22918     0.00000    0.00000     0.00000    0.00000    0.02292
       7         4     0.34400    0.34377     0.00000    0.00000     0.00000    0.00000    0.03438
       8         5     0.52000    0.45837     0.00000    0.00000     0.00000    0.00000    0.04584

    It survives: no reading contradicts it.

    """
  stderr = """
    Set aside: x on line 5, at 2.5 s.
    Set aside: y on line 5, at 2.5 s.
    Set aside: z on line 5, at 2.5 s.
    Set aside: x on line 6, at 3 s.

    """
  with_tool(() => {
    expect tumble("replay --theory 'A1 stuck' --size 0.2 --onset 1", text, with_header(readings))
      == CommandResult { stdout, stderr }
  })
}

test "the rest of a glitch's row is still evidence" with scenarios {
  with_tool(() => {
    expect tumble(
      "fit --csv",
      with_glitch_rule(),
      with_header("0,0,0,0\n1,0,0,0\n2,9,0,0.25\n3,0,0,0\n4,0,0,0\n"),
    ) == only_row("no fault,,,ruled out,4,2,z,0.25,0", "Set aside: x on line 4, at 2 s.\n")
  })
}

test "a neighbour may be just `jump` and `within` away, but not a microsecond more" with scenarios {
  readings = "0,0,,\n1,0,,\n2,1,,\n3,0,,\n4,1.5,,\n5,0,,\n6,0,,\n"
  about = """
    The record has 5 readings, from 0 s to 6 s.
    Set aside: x on line 4, at 2 s.
    Set aside: x on line 6, at 4.000001 s.
    {about_tolerance}
    """
  with_tool(() => {
    expect tumble("fit --csv", with_glitch_rule(), with_header(readings))
      == only_row("no fault,,,ruled out,4,2,x,1,0")
    expect tumble(
      "fit --brief",
      with_glitch_rule(),
      with_header(readings.replace("4,", "4.000001,")),
    ) == no_fault_survives(about)
  })
}

test "glitches are named by time, line and axis, even in a row that was sent twice" with scenarios {
  readings = "4,0,0,-2\n2,0,3,0\n0,5,0,5\n1,0,0,0\n3,0,0,0\n2,0,3,0\n1.5,0,0,0\n"
  about = """
    The record has 16 readings, from 0 s to 4 s.
    Set aside: x on line 4, at 0 s.
    Set aside: z on line 4, at 0 s.
    Set aside: y on line 3, at 2 s.
    Set aside: y on line 7, at 2 s.
    Set aside: z on line 2, at 4 s.
    {about_tolerance}
    """
  with_tool(() => {
    expect tumble(
      each("fit --brief", "fit --brief --plain"),
      with_glitch_rule(),
      with_header(readings),
    ) == no_fault_survives(about)
  })
}

test "glitches are named even if no reading is left" with scenarios {
  about = """
    The record has no readings, so it rules nothing out.
    Set aside: x on line 2, at 1 s.
    Set aside: x on line 3, at 2 s.
    """
  with_tool(() => {
    expect tumble("fit --brief", with_glitch_rule(), with_header("1,0,,\n2,1,,\n"))
      == no_fault_survives(about)
  })
}

test "blanking a glitch's neighbours doesn't put it back in use" with scenarios {
  survives = "no fault,,,survives,,,,,"
  with_tool(() => {
    expect tumble("fit --csv", with_glitch_rule(), with_header("1,0,,\n2,9,,\n3,0,,\n"))
      == only_row(survives, "Set aside: x on line 3, at 2 s.\n")
    expect tumble("fit --csv", with_glitch_rule(), with_header("1,,,\n2,9,,\n3,,,\n"))
      == only_row(survives, "Set aside: x on line 3, at 2 s, which has no neighbours.\n")
  })
}

test "a reading with no neighbours is named in order among the glitches" with scenarios {
  text = with_glitch_rule(within: 3)
  about = """
    The record has 6 readings, from 1 s to 6 s.
    Set aside: x on line 3, at 2 s, which has no neighbours.
    Set aside: y on line 3, at 2 s.
    Set aside: z on line 6, at 9.000001 s, which has no neighbours.
    {about_tolerance}
    """
  with_tool(() => {
    expect tumble(
      "fit --brief",
      text,
      with_header("1,,0,0\n2,9,9,0\n3,,0,0\n6,,,0\n9.000001,,,0\n"),
    ) == no_fault_survives(about)
  })
}

test "a row that was sent twice is no neighbour of its own" with scenarios {
  stderr = """
    Set aside: x on line 2, at 2 s, which has no neighbours.
    Set aside: x on line 3, at 2 s, which has no neighbours.

    """
  with_tool(() => {
    expect tumble(
      "fit --csv",
      with_glitch_rule(),
      with_header("2,9,,\n2,9,,\n10,0.25,,\n11,0.5,,\n"),
    ) == only_row("no fault,,,ruled out,4,10,x,0.25,0", stderr)
  })
}

// The prediction is 0, so most of these readings are right, and the rest are wrong or wild.
test "taking readings out of the file never rules out a survivor" (seed: u64) with scenarios {
  text = each(with_glitch_rule(), small_inquiry())
  var rng = random.new(seed), full = "", patchy = ""
  for _ in 0..6 {
    row = "{rng.below(8)},{["0", "0", "0", "0", "0.4", "9"][rng.below(6)]},,\n"
    full += row
    if rng.chance(0.4) { patchy += row }
  }

  with_tool(() => {
    if tumble("fit --csv", text, with_header(full)).stdout.contains(",survives,") {
      expect tumble("fit --csv", text, with_header(patchy)).stdout.contains(",survives,")
    }
  })
}

test "a bad `glitch` is refused, and so is a record whose only mistake is a glitch's"
    with scenarios {
  with_tool(() => {
    expect tumble("fit", with_glitch_rule(jump: 0.0), with_header("1,0,0,0\n2,0,0,0\n"))
      == refusal(`q.json: "glitch.jump": must be above 0`)
    expect tumble("fit", with_glitch_rule(), with_header("-1,9,,\n0,0,,\n1,0,,\n"))
      == refusal("r.csv: line 2: the sample is from before the start, at 0 s")

    late = with_header("9999999,0,,\n10000000,0,,\n10000001,9,,\n")
    expect tumble(each("fit", "replay --theory 'no fault'"), with_glitch_rule(), late)
      == too_late(4)
  })
}
