// Input that makes no sense, and how it's refused.
import server/scenarios { CommandResult, run_command }
import ../findings
import ../inquiry
import ../main {
  ball, ball_report, no_theories, only_row, rates, refusal, too_late, tumble, with_header,
  with_tool, write_inputs,
}
import ../record

test "bad input is refused with its place" with scenarios {
  with_tool(() => {
    write_inputs()
    expect run_command("fit q.json x") == refusal("x: no such file or folder")
    expect tumble("fit", ball, "time,x,y,z\n1,0,0,0\n2,0,?,0\n")
      == refusal("r.csv: line 3: y must be a number, or blank for a gap")
    expect tumble("fit", ball.replace("0.02]", "-1]"))
      == refusal(`q.json: "noise[2]": must be above 0`)
    expect tumble("fit", ball.replace(`"name": "A",`, `"name": "B",`))
      == refusal(`q.json: theory "A stuck": no thruster is named A`)
    expect tumble("fit", ball.replace(`"to": 1, "step"`, `"to": 2, "step"`))
      == refusal(`q.json: theory "A stuck": a stuck thruster's size is its throttle, from 0 to 1`)
    expect tumble("fit", ball.replace(`"start": 0`, `"start": 3`))
      == refusal(`q.json: theory "A stuck": an onset is before the start, at 3 s`)
    expect tumble("fit", ball.replace(`"name": "leak"`, `"name": "no fault"`))
      == refusal(`q.json: theory "no fault": that name is taken, since it's always tried`)
    expect tumble("fit", ball.replace(`"to": 4, "step": 1`, `"to": 1e12, "step": 1e-6`))
      == refusal(`q.json: theory "A stuck": it has too many cases to hold in memory`)
  })
}

// The quotes leave the record to the general reader.
test "a reading too many steps after the start is refused, by the first such line" with scenarios {
  header = each("time,x,y,z", "\"time\",x,y,z")
  command = each("fit", "replay --theory 'no fault'")
  with_tool(() => {
    rows = "1,0,0,0\n1700000000,,,\n10000000.000001,0,0,0\n1700000001,0,0,0\n"
    expect tumble(command, ball, "{header}\n{rows}") == too_late(4)
    expect tumble(command, ball, "{header}\n1,0,0,0\n1700000000,,0,\n20000000,0,0,0\n")
      == too_late(3)
  })
}

// The first reading rules the case out, so the steps are never taken.
test "a reading may be exactly 100,000,000 steps after any start, whatever the step"
    with scenarios {
  (start, step, last) = each((0, "0.1", 10_000_000), (-50, "0.000001", 50), (1, "2", 200_000_001))
  spacecraft = ball.replace(`"start": 0`, "\"start\": {start}, \"step\": {step}")
  text = "{spacecraft.cut_text(`"theories"`).0}{no_theories}}"
  with_tool(() => {
    expect tumble("fit --csv", text, with_header("{start},1,0,0\n{last},1,0,0\n1700000000,,,\n"))
      == only_row("no fault,,,ruled out,2,{start},x,1,0")
    expect tumble("fit --csv", text, with_header("{start},1,0,0\n{last}.000001,1,0,0\n"))
      == too_late(3)
  })
}

test "a stray byte anywhere in the record is refused by its line" (position: u8, byte: u8)
    with scenarios {
  at = position % rates.size
  with_tool(() => {
    result = tumble("fit", ball, concat([rates[..at], [byte | 0x80], rates[at..]]))
    line = 1 + rates[..at].count("\n")
    is_in_time_of_gaps = line == 4 and not rates[..at].ends_with(",")
    if is_in_time_of_gaps {
      expect result == CommandResult { stdout: ball_report }
    } else {
      expect result.exit_code == 2 and result.stderr.starts_with("tumble: r.csv: line {line}: ")
    }
  })
}

test "a byte that isn't UTF-8 is refused with its place" with scenarios {
  with_tool(() => {
    expect tumble("fit", ball, concat(["time,x,y,z\n1,0,0,0\n2,0,3", [u8(0xB0)], ",0\n"]))
      == refusal("r.csv: line 3: y must be a number, or blank for a gap")

    expect tumble("fit", ball, concat([[u8(0xFF), 0xFE], "t\0i\0m\0e\0\r\0\n\0"]))
      == refusal("r.csv: line 1: it's in UTF-16, so save it as UTF-8")
  })
}

test "damaged input is read or refused, and never panics" (position: u16, new_byte: u8?) {
  var input = concat([ball, rates])
  index = Int(position) % input.size
  if new_byte is some(byte) { input[index] = byte } else { _ = input.remove(index) }
  _ = findings.candidates(inquiry.read(input[..ball.size])) catch _ { [] }
  _ = record.read_samples(input[ball.size..].utf8_lossy(), 0) catch _ { [] }
}
