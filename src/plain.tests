// The whole of `fit`, in the slow and obvious way: each case is replayed by itself, and all of the
// verdicts are kept. The fast code's tests compare with this.
import csv
import ./figures
import ./findings { Candidate }
import ./inquiry { Amount }
import ./record { Record }
import ./refine { Fit }
import ./replay { Verdict }
import ./seconds { Time }
import ./sweep { Grid }

pub data Finding { candidate: Candidate, verdicts: List<Verdict>, fit_between: Fit? }

pub fn finding(candidate: Candidate, record: Record) -> Finding {
  verdicts = sweep.plain_sweep(candidate.model, candidate.grid, record)
  if verdicts.has(:fits) { return Finding { candidate, verdicts, fit_between: none } }
  Finding { candidate, verdicts, fit_between: fit_between(candidate, verdicts, record) }
}

fn fit_between(candidate: Candidate, verdicts: [Verdict], record: Record) -> Fit? {
  grid = candidate.grid
  sizes = grid.sizes.map(size => size.units)
  onsets = grid.onsets.map(onset => onset.units)
  var best = case_of(grid, try longest_lasting(verdicts, record))
  for round in 0..12 {
    finer = Grid {
      sizes: window(sizes, best.size.units, round).map(units => Amount.units(units)),
      onsets: window(onsets, best.onset.units, round).map(units => Time.units(units)),
    }

    results = sweep.plain_sweep(candidate.model, finer, record)
    if results.find(:fits) is some(number) { return case_of(finer, number) }
    best = case_of(finer, try longest_lasting(results, record))
  }

  none
}

fn case_of(grid: Grid, number: Size) -> Fit {
  Fit { size: grid.size_of(number), onset: grid.onset_of(number) }
}

pub fn longest_lasting(verdicts: [Verdict], record: Record) -> Size? {
  best = try verdicts.find_max_by(verdict => {
    :ruled_out(cited) = verdict else return (-1, 0, 0.0)
    (Int(cited.sample), Int(cited.axis), -(cited.predicted - cited.measured(record)).abs())
  })

  if verdicts[best] is :ruled_out(_) { best } else { none }
}

fn window(range: [Int], center: Int, round: Int) -> List<Int> {
  [first, second, ..] = range else return [center]
  reach = (i128(second - first) * 4) >> round
  var values = List<Int>()
  for point in -8..=8 {
    value = center + reach * point / 8
    if first <= value <= range[range.size - 1] { values.push_unique(Int(value)) }
  }

  values
}

pub fn case_list(findings: [Finding], record: Record) -> Text {
  var text = "theory,size,onset,verdict,line,time,axis,measured,predicted\n"
  for Finding { candidate, verdicts, fit_between } in findings {
    var writer = csv.Writer.for_people(',', line_ending: :lf)
    writer.write_cell(candidate.name)
    cell = writer.take_text()
    name = cell.trim_suffix("\n")
    for number, verdict in verdicts {
      (size, onset) = (candidate.grid.size_of(number), candidate.grid.onset_of(number))
      case = if candidate.fault is none {
        ","
      } else {
        "{figures.size(size)},{seconds.show(onset)}"
      }

      text += "{name},{case},{verdict_cells(verdict, record)}\n"
    }

    if fit_between is some(fit) {
      text += "{name},{figures.size(fit.size)},{seconds.show(fit.onset)},survives between cases,,,,,\n"
    }
  }

  text
}

fn verdict_cells(verdict: Verdict, record: Record) -> Text {
  match verdict {
    :fits => "survives,,,,,"
    :undecided(_) => "undecided,,,,,"
    :ruled_out(cited) => {
      sample = record.samples[cited.sample]
      place = "{sample.line},{seconds.show(sample.time)},{cited.axis.name}"
      "ruled out,{place},{cited.measured(record)},{cited.predicted}"
    }
  }
}
