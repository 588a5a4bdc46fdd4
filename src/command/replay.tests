// What `replay` prints for one case.
import server/scenarios { CommandResult }
import ../main { refusal, tumble, with_tool }

test "a replay shows each sample, up to the one that rules the case out" with scenarios {
  expected = """
    line  time (s)  x measured  predicted  y measured  predicted  z measured  predicted
       2         0      0.0000     0.0000      0.0000     0.0000      0.0000     0.0000
       3         1      0.0300     0.0000      0.0000     0.0000      0.0000     0.0000
       5         3           -     0.7500      0.0100     0.0000      0.0000     0.0000
       6         4      2.0400     2.2500      0.0000     0.0000           -     0.0000

    It's ruled out by line 6, at 4 s, where it misses x by 0.2100 deg/s.

    """
  with_tool(() => {
    expect tumble("replay --theory leak --size 1.5 --onset 2.5")
      == CommandResult { stdout: expected }
    expect tumble("replay --theory leak --size 1 --onset 2").stdout.contains("\nIt survives")
    expect tumble("replay --theory 'no fault'").stdout.ends_with("misses x by 2.0400 deg/s.\n")
  })
}

test "a replay of a case that makes no sense is refused" with scenarios {
  with_tool(() => {
    expect tumble("replay --theory ghost") == refusal("q.json: no theory is named ghost")
    expect tumble("replay --theory leak --size 1")
      == refusal("a fault needs a --size and an --onset")
    expect tumble("replay --theory 'no fault' --size 1")
      == refusal("with no fault, there's no --size or --onset")
    expect tumble("replay --theory leak --size 1 --onset=-1")
      == refusal("an onset is before the start, at 0 s")
  })
}
