// The forms that a record may take, and the warning that it may be cut short.
import server/scenarios { CommandResult }
import ../main {
  about_tolerance, ball, ball_report, no_fault_survives, rates, small_inquiry, tumble, with_header,
  with_tool,
}

test "a record reads the same in any dress, and odd ones are still refused" with scenarios {
  with_tool(() => {
    expected = tumble("fit").stdout
    for text in [
      "\u{feff}{rates}",
      rates.replace("\n", "\r\n"),
      rates.replace("2.04", "\"204e-2\""),
    ] {
      expect tumble("fit", ball, text).stdout == expected
    }

    for text in ["", "\u{feff}x,time,x,y,z\n1,1,1,1,1\n", "time,x,y,z\n1,0,0,0\r"] {
      expect tumble("fit", ball, text).exit_code == 2
    }
  })
}

test "a record whose gaps are NaNs with signs is read" with scenarios {
  with_tool(() => {
    expect tumble("fit --brief", small_inquiry(), with_header("1,-nan,0,0\n2,0,+NaN,-NAN\n"))
      == no_fault_survives("The record has 3 readings, from 1 s to 2 s.\n{about_tolerance}")
  })
}

type Piece = row | gaps | short_row | lf | cr | space | mark

// A quote in the header leaves the record to the general reader. The two find their lines in
// different ways, which only a real file shows.
test "a record reads the same by either reader, whatever is between its rows" (pieces: List<Piece>)
    with scenarios {
  body = pieces.first_items(8)
    .map(piece => match piece {
      :row => "4,2.04,0,"
      :gaps => ",,,\n"
      :short_row => "5,2.98\n"
      :lf => "\n"
      :cr => "\r"
      :space => " "
      :mark => "\u{feff}"
    })
    .join("")

  with_tool(() => {
    quick = tumble("fit --csv", ball, "time,x,y,z\n{body}5,2.98,0,0")
    expect tumble("fit --csv", ball, "\"time\",x,y,z\n{body}5,2.98,0,0") == quick
  })
}

// The second is as Excel saves a degree sign on Windows.
test "other columns are ignored, even if they share a name or aren't UTF-8" with scenarios {
  headings = each(concat(["flag,flag"]), concat(["flag,", [u8(0xB0)], "C"]))
  with_tool(() => {
    expected = tumble("fit", ball, with_header("4,2.04,0,\n")).stdout
    expect tumble("fit", ball, concat(["time,x,y,z,", headings, "\n4,2.04,0,,ok,1\n"]))
      == CommandResult { stdout: expected }
  })
}

data OtherColumn { place: u8, copies: u8, heading: List<u8>, cell: List<u8> }

fn as_cell(bytes: [u8]) -> List<u8> {
  concat(["#", bytes.filter(byte => byte is not ',' | '"' | '\r' | '\n')])
}

test "no other column changes the output, wherever it is and whatever it holds" (
  others: List<OtherColumn>,
) with scenarios {
  var file = List<u8>()
  for i, line in rates.lines() {
    var cells = line.split(',').map(cell => copy cell.bytes)
    for other in others.first_items(4) {
      cell = as_cell(if i == 0 { other.heading } else { other.cell })
      for _ in 0..=other.copies % 2 { cells.insert(other.place % (cells.size + 1), cell) }
    }

    file += cells.join(",") + ['\n']
  }

  with_tool(() => {
    expect tumble("fit", ball, file) == CommandResult { stdout: ball_report }
  })
}

fn cut_warning(line: Int) -> Text {
  "tumble: warning: r.csv: line {line} has no line ending, so it may be cut short\n"
}

test "a last line with no ending is used, with a warning that names it" with scenarios {
  header = each("time,x,y,z", "\"time\",x,y,z")
  command = each("fit", "replay --theory 'no fault'")
  (rows, line) = each(("\n1,0,0,0\n2,0,0,0.4", 3), ("\r\n\r\n2,0,0,0\r\n1,,,", 4), ("", 1))
  with_tool(() => {
    whole = tumble(command, ball, "{header}{rows}\n")
    expect whole.exit_code == 0 and whole.stderr.is_empty()

    expect tumble(command, ball, "{header}{rows}")
      == CommandResult { stdout: whole.stdout, stderr: cut_warning(line) }
  })
}

test "wherever the record is cut within a line, that line is warned of" (position: u8)
    with scenarios {
  kept = rates[..position % rates.size]
  with_tool(() => {
    stderr = tumble("fit --csv", ball, kept).stderr
    if kept.is_empty() or kept.ends_with("\n") {
      expect not stderr.contains("warning")
    } else {
      expect stderr.starts_with(cut_warning(kept.lines().size)) and stderr.count("warning") == 1
    }
  })
}
