// Cases that the integrator's own error could decide.
import server/scenarios { CommandResult }
import ../main {
  ball, no_theories, only_row, poised, poised_reading, spinner, tumble, with_header, with_tool,
}

test "cases that the step can't decide are listed as undecided" with scenarios {
  fast = ball.replace("[0, 0, 0]", "[0, 3000, 0]").replace(`"momentum": 2`, `"momentum": 900`)
  with_tool(() => {
    report = tumble("fit", fast, with_header("60,0,3000,0\n")).stdout
    expect report.contains("The integrator's own error could be what decides 10 cases.")
    expect report.contains("\nUNDECIDED\n") and not report.contains("RULED OUT")
  })
}

fn with_step(step: Str) -> Text { "\"step\": {step}, {no_theories}" }

test "a spin that magnifies rounding is undecided, however short the step" with scenarios {
  step = each("0.1", "0.05", "0.01", "0.001")
  with_tool(() => {
    expect tumble("fit --csv", spinner(poised, with_step(step)), with_header(poised_reading))
      == only_row("no fault,,,undecided,,,,,")
  })
}

test "a spin that's too sensitive gets no promise that a shorter step will do" with scenarios {
  step = each("0.1", "5")
  advice = "A shorter step may or may not help: some motions are too sensitive to predict."
  (text, record) = (spinner(poised, with_step(step)), with_header(poised_reading))
  with_tool(() => {
    expect tumble("fit", text, record).stdout.lines()[1..4]
      == ["The integrator's own error could be what decides 1 case.", advice, ""]
    expect tumble("replay --theory 'no fault'", text, record).stdout.lines()[2..]
      == ["", "It's undecided: the integrator's own error could be what decides it.", advice]
  })
}

test "a spin that magnifies rounding is still ruled out before it has done so" with scenarios {
  expected = """
    None of the cases that were tried is known to fit the record.

    theory    cases  surviving  undecided  ruled out
    no fault      1          0          0          1

    The record has 6 readings, from 10 s to 270 s.
    A reading rules a case out if it misses by more than 0.05, 0.05 or 0.05 deg/s on x, y or z.
    The chance that normal noise alone rules out the true case is at most 0.01%.
    A verdict is about one size and onset. A fault between those that were tried may still fit.

    """
  with_tool(() => {
    expect tumble("fit --brief", spinner(poised), with_header("10,1,20,0\n{poised_reading}"))
      == CommandResult { stdout: expected }
  })
}

test "a spin survives if it's stable, or so exact that it has no error to magnify" with scenarios {
  (initial_rate, rates_later) = each(("20, 0.000001, 0", "20,0,0"), ("0, 20, 0", "0,20,0"))
  record = with_header("270,{rates_later}\n3600,{rates_later}\n")
  with_tool(() => {
    expect tumble("fit --csv", spinner(initial_rate), record)
      == only_row("no fault,,,survives,,,,,")
  })
}

// The spin is exactly about the middle axis, so only a variant that wobbles has any error. By 10 s,
// the wobble's share has only grown to about 0.000006 deg/s.
test "a variant's error leaves a case undecided only where it could decide it" with scenarios {
  (spreads, readings, verdict) = each(
    ("1e-06, 0, 0", "{poised_reading}", "undecided,,,,,,"),
    ("1e-06, 0, 0", "270,0,20,0\n", "survives,,,,,,"),
    ("1e-06, 0.1, 0", "270,0,20.14,0\n", "survives,,,,,,"),
    ("1e-06, 0.1, 0", "10,0,20.16,0\n{poised_reading}", "ruled out,2,10,y,20.16,20,0.10001"),
  )
  text = spinner("0, 20, 0", "\"uncertainty\": \{\"initial_rate\": [{spreads}]}, {no_theories}")
  with_tool(() => {
    expect tumble("fit --csv", text, with_header(readings)).stdout.lines()[1]
      == "no fault,,,{verdict}"
  })
}
