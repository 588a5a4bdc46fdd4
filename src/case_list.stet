// The verdicts as CSV, with a row for each case.
import csv
import ./figures
import ./findings { Finding }
import ./record { Record }
import ./replay { Verdict }
import ./seconds

// Passes the text to `add`, a row at a time.
pub fn write<E>(findings: [Finding], record: Record, add: fn([u8]) fails E) {
  add("theory,size,onset,verdict,line,time,axis,measured,predicted\n")
  for finding in findings {
    candidate = finding.candidate
    name = quoted(candidate.name)
    for number, verdict in finding.verdicts {
      (size, onset) = (candidate.grid.size_of(number), candidate.grid.onset_of(number))
      case = if candidate.fault is none {
        ","
      } else {
        "{figures.size(size)},{seconds.show(onset)}"
      }

      add("{name},{case},{verdict_cells(verdict, record)}\n")
    }

    if finding.fit_between is some(fit) {
      add("{name},{figures.size(fit.size)},{seconds.show(fit.onset)},survives between cases,,,,,\n")
    }
  }
}

// A name is the only cell that could need quotes, or run as a formula in a spreadsheet.
fn quoted(name: Str) -> Text {
  var writer = csv.Writer.for_people(',', line_ending: :lf)
  writer.write_cell(name)
  writer.take_text().trim_suffix("\n")
}

fn verdict_cells(verdict: Verdict, record: Record) -> Text {
  match verdict {
    :fits => "survives,,,,,"
    :undecided(_) => "undecided,,,,,"
    :ruled_out(cited) => {
      sample = record.samples[cited.sample]
      place = "{sample.line},{seconds.show(sample.time)},{cited.axis.name}"
      "ruled out,{place},{cited.measured(record)},{cited.predicted}"
    }
  }
}

expect quoted(`A, "stuck"`) == `"A, ""stuck"""` and quoted("=1+1") == `"'=1+1"`
