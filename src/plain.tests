// The whole of `fit`, in the slow and obvious way: each case is replayed by itself, and all of the
// verdicts are kept. The fast code's tests compare with this.
import csv
import unicode
import ./baseline { Baseline, Plan }
import ./figures
import ./findings { Candidate }
import ./grid { Grid, Point }
import ./inquiry { Amount }
import ./model { Model }
import ./patches { Patch }
import ./record { Record }
import ./refine { Found }
import ./replay { Citation, Verdict }
import ./seconds { Time }
import ./vector { Axis }

pub data Finding { candidate: Candidate, verdicts: List<Verdict>, between: Found }

pub fn plain_verdicts(model: Model, grid: Grid, record: Record) -> List<Verdict> {
  List.filled_by(
    grid.case_count(),
    number => replay.replay(model, grid.case(model, number), record),
  )
}

pub fn finding(candidate: Candidate, record: Record) -> Finding {
  verdicts = plain_verdicts(candidate.model, candidate.grid, record)
  if verdicts.has(:fits) { return Finding { candidate, verdicts, between: :nothing } }
  var undecided = List<Point>()
  var between = zoom(candidate, verdicts, record, edit undecided).map(fit => Found.fit(fit))
    else descend(candidate, verdicts, record, undecided)
  if between is not :fit(_) and candidate.model.variants.size > 0 {
    exact = finding(Candidate { ..candidate, model: candidate.model.taken_as_exact() }, record)
    if exact.between is not :nothing { between = exact.between }
  }

  Finding { candidate, verdicts, between }
}

// Any fit will do, so the descent has no plain version. This only says when it runs, and from which
// case. What it finds is tested in findings.tests and descent.tests.
fn descend(candidate: Candidate, verdicts: [Verdict], record: Record, undecided: [Point]) -> Found {
  Candidate { model, grid, .. } = candidate
  if verdicts.size == 1 { return :nothing }

  lead = case_of(grid, longest_lasting(verdicts, record) else return :unclear)
  baseline = Baseline(model, record, grid.onsets)
  refine.descend(Plan(model, record, baseline), grid, lead, undecided)
}

fn zoom(
  candidate: Candidate,
  verdicts: [Verdict],
  record: Record,
  edit undecided: List<Point>,
) -> Point? {
  grid = candidate.grid
  sizes = grid.sizes.map(size => size.units)
  onsets = grid.onsets.map(onset => onset.units)
  var best = case_of(grid, try longest_lasting(verdicts, record))
  for round in 0..12 {
    finer = Grid {
      sizes: window(sizes, best.size.units, round).map(units => Amount.units(units)),
      onsets: window(onsets, best.onset.units, round).map(units => Time.units(units)),
    }

    results = plain_verdicts(candidate.model, finer, record)
    if results.find(:fits) is some(number) { return case_of(finer, number) }
    if results.find_where(verdict => verdict is :undecided(_)) is some(number) {
      undecided.push_unique(case_of(finer, number))
    }

    best = case_of(finer, try longest_lasting(results, record))
  }

  none
}

fn case_of(grid: Grid, number: Size) -> Point {
  Point { size: grid.size_of(number), onset: grid.onset_of(number) }
}

pub fn longest_lasting(verdicts: [Verdict], record: Record) -> Size? {
  best = try verdicts.find_max_by(verdict => {
    :ruled_out(cited) = verdict else return (-1, 0, 0.0)
    miss = (cited.predicted - cited.measured(record)).abs()
    (Int(cited.sample), Int(cited.axis), cited.allowance - miss)
  })

  if verdicts[best] is :ruled_out(_) { best } else { none }
}

fn window(range: [Int], center: Int, round: Int) -> List<Int> {
  [first, second, ..] = range else return [center]
  reach = (i128(second - first) * 4) >> round
  var values = List<Int>()
  for point in -8..=8 {
    value = center + reach * point / 8
    if first <= value <= range[range.size - 1] { values.push_unique(Int(value)) }
  }

  values
}

pub fn case_list(findings: [Finding], record: Record) -> Text {
  is_uncertain = findings[0].candidate.model.variants.size > 0
  var text = "theory,size,onset,verdict,line,time,axis,measured,predicted"
  text += if is_uncertain { ",allowance\n" } else { "\n" }
  for Finding { candidate, verdicts, between } in findings {
    var writer = csv.Writer.for_people(',', line_ending: :lf)
    writer.write_cell(candidate.name)
    cell = writer.take_text()
    name = cell.trim_suffix("\n")
    for number, verdict in verdicts {
      (size, onset) = (candidate.grid.size_of(number), candidate.grid.onset_of(number))
      case = if candidate.fault is none {
        ","
      } else {
        "{figures.size(size)},{seconds.show(onset)}"
      }

      text += "{name},{case},{verdict_cells(verdict, record)}"
      if is_uncertain {
        text += if verdict is :ruled_out(cited) {
          ",{allowance_cell(cited.allowance, record)}"
        } else {
          ","
        }
      }

      text += "\n"
    }

    if between is :fit(fit) {
      text += "{name},{figures.size(fit.size)},{seconds.show(fit.onset)},survives between cases,,,,,"
      text += if is_uncertain { ",\n" } else { "\n" }
    }
  }

  text
}

fn allowance_cell(allowance: F64, record: Record) -> Text {
  figures.rate(allowance, min(record.tolerance.x, min(record.tolerance.y, record.tolerance.z)))
}

fn verdict_cells(verdict: Verdict, record: Record) -> Text {
  match verdict {
    :fits => "survives,,,,,"
    :undecided(_) => "undecided,,,,,"
    :ruled_out(cited) => {
      sample = record.samples[cited.sample]
      place = "{sample.line},{seconds.show(sample.time)},{cited.axis.name}"
      "ruled out,{place},{cited.measured(record)},{cited.predicted}"
    }
  }
}

// Cases are listed together if their verdicts have the same key. A citation's is 0 or more, and
// rises with the sample.
const fits_key = -1
const undecided_key = -2

fn key(verdict: Verdict) -> Int {
  match verdict {
    :fits => fits_key
    :undecided(_) => undecided_key
    :ruled_out(cited) => cited.sample * Axis.all.size + Int(cited.axis)
  }
}

// The part of the report that lists cases.
pub fn lists(findings: [Finding], record: Record, is_brief: Bool) -> Text {
  var survivors = "", undecided = "", ruled_out = ""
  for finding in findings {
    all = patches.cover(finding.verdicts.map(key), finding.candidate.grid.sizes.size)
    survivors += case_table(finding, all.filter(patch => patch.key == fits_key))
    undecided += case_table(finding, all.filter(patch => patch.key == undecided_key))
    if not is_brief {
      ruled_out += citation_table(finding, record, all.filter(patch => patch.key >= 0))
    }
  }

  var report = ""
  for (title, body) in [
    ("SURVIVING", survivors),
    ("UNDECIDED", undecided),
    ("RULED OUT", ruled_out),
  ] {
    if not body.is_empty() { report += "\n{title}\n{body}" }
  }

  report
}

fn case_table(finding: Finding, patches: [Patch]) -> Text {
  if patches.is_empty() { return "" }
  if finding.candidate.fault is none { return "\n{finding.candidate.name}\n" }

  var rows: List<List<Text>> = [case_headings(finding)]
  for patch in patches { rows.push(case_cells(finding, patch)) }
  titled(finding, unicode.format_table(rows, []))
}

fn citation_table(finding: Finding, record: Record, patches: [Patch]) -> Text {
  if patches.is_empty() { return "" }

  var rows: List<List<Text>> = [["line", "time (s)", "axis", "measured", "predicted"]]
  if finding.candidate.model.variants.size > 0 { rows[0].push("allowance") }
  rows[0].append(case_headings(finding))
  for patch in patches.sorted_by(each => each.key) {
    rows.push(citation_cells(finding, record, patch) + case_cells(finding, patch))
  }

  titled(finding, unicode.format_table(rows, []))
}

fn titled(finding: Finding, table: Str) -> Text {
  var text = "\n{finding.candidate.name}\n"
  for line in table.lines() { text += "  {line}\n" }
  text
}

fn case_headings(finding: Finding) -> List<Text> {
  size: Text = match finding.candidate.fault {
    none => return []
    some(:stuck_thruster(_)) => "throttle"
    some(:leak(_)) => "torque (N m)"
    some(:seized_wheel(_)) => "friction (N m)"
  }

  ["onset (s)", size, "cases"]
}

fn case_cells(finding: Finding, patch: Patch) -> List<Text> {
  if finding.candidate.fault is none { return [] }

  grid = finding.candidate.grid
  [
    range(seconds.show(grid.onsets[patch.first_row]), seconds.show(grid.onsets[patch.last_row])),
    range(
      figures.size(grid.sizes[patch.first_column]),
      figures.size(grid.sizes[patch.last_column]),
    ),
    patch.cell_count().with_commas(),
  ]
}

fn citation_cells(finding: Finding, record: Record, patch: Patch) -> List<Text> {
  cited = citation_at(finding, patch.first_row, patch.first_column)
  var lowest = cited.predicted, highest = cited.predicted
  var least = cited.allowance, most = cited.allowance
  for row in patch.first_row..=patch.last_row {
    for column in patch.first_column..=patch.last_column {
      Citation { predicted, allowance, .. } = citation_at(finding, row, column)
      (least, most) = (min(least, allowance), max(most, allowance))
      (lowest, highest) = (min(lowest, predicted), max(highest, predicted))
    }
  }

  sample = record.samples[cited.sample]
  tolerance = record.tolerance.along(cited.axis)
  var cells: List<Text> = [
    "{sample.line}",
    seconds.show(sample.time),
    cited.axis.name,
    figures.rate(cited.measured(record), tolerance),
    range(figures.rate(lowest, tolerance), figures.rate(highest, tolerance)),
  ]

  if finding.candidate.model.variants.size > 0 {
    cells.push(range(allowance_cell(least, record), allowance_cell(most, record)))
  }

  cells
}

fn citation_at(finding: Finding, row: Size, column: Size) -> Citation {
  :ruled_out(cited) = finding.verdicts[row * finding.candidate.grid.sizes.size + column]
    else panic("the cases of a patch have the same kind of verdict")
  cited
}

fn range(low: Str, high: Str) -> Text {
  if low == high { low } else { "{low} to {high}" }
}
