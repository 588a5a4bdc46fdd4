// The report for the board: what survives, and what ruled out the rest.
import unicode
import ./figures
import ./findings { Finding }
import ./patches { Patch }
import ./record { Record }
import ./replay { Citation, Verdict }
import ./seconds
import ./vector { Axis }

// Cases are listed together if their verdicts have the same key. A citation's is 0 or more, and
// rises with the sample.
const fits_key = -1
const undecided_key = -2

fn key(verdict: Verdict) -> Int {
  match verdict {
    :fits => fits_key
    :undecided(_) => undecided_key
    :ruled_out(cited) => cited.sample * Axis.all.size + Int(cited.axis)
  }
}

// A brief report leaves out the list of cases that were ruled out.
pub fn text(findings: [Finding], record: Record, sigmas: F64, is_brief: Bool) -> Text {
  var survivors = "", undecided = "", ruled_out = ""
  for finding in findings {
    all = patches.cover(finding.verdicts.map(key), finding.candidate.grid.sizes.size)
    survivors += case_table(finding, all.filter(patch => patch.key == fits_key))
    undecided += case_table(finding, all.filter(patch => patch.key == undecided_key))
    if not is_brief {
      ruled_out += citation_table(finding, record, all.filter(patch => patch.key >= 0))
    }
  }

  var report = "{conclusion(findings)}\n{tally_table(findings)}\n{about_record(record, sigmas)}"
  for (title, body) in [
    ("SURVIVING", survivors),
    ("UNDECIDED", undecided),
    ("RULED OUT", ruled_out),
  ] {
    if not body.is_empty() { report += "\n{title}\n{body}" }
  }

  report
}

fn conclusion(findings: [Finding]) -> Text {
  names = findings.filter_map(as_survivor)
  var text: Text = match names.size {
    0 => "None of the cases that were tried is known to fit the record.\n"
    1 => "One explanation survives:\n"
    else => "{names.size} explanations survive, and this record can't tell them apart:\n"
  }

  for name in names { text += "  {name}\n" }

  undecided = findings.sum(each => each.verdicts.count(verdict => verdict is :undecided(_)))
  if undecided > 0 {
    text += "The step was too long to decide {undecided.with_noun("case", "cases")}. "
    text += "Run again with a shorter one.\n"
  }

  text
}

// Returns the theory's line in the list of those that survive.
fn as_survivor(finding: Finding) -> Text? {
  name = finding.candidate.name
  if finding.verdicts.has(:fits) { return name }

  fit = try finding.fit_between
  case = "size {figures.size(fit.size)} from {seconds.show(fit.onset)} s"
  "{name}, but only between its cases, as with {case}. Try finer ranges."
}

fn tally_table(findings: [Finding]) -> Text {
  var rows: List<List<Text>> = [["theory", "cases", "surviving", "undecided", "ruled out"]]
  for finding in findings {
    verdicts = finding.verdicts
    counts = [
      verdicts.size,
      verdicts.count(verdict => verdict is :fits),
      verdicts.count(verdict => verdict is :undecided(_)),
      verdicts.count(verdict => verdict is :ruled_out(_)),
    ]
    rows.push([finding.candidate.name] + counts.map(count => count.with_commas()))
  }

  unicode.format_table(rows, [:left, :right, :right, :right, :right])
}

fn about_record(record: Record, sigmas: F64) -> Text {
  [first, ..] = record.samples else return "The record has no readings, so it rules nothing out.\n"
  last = record.samples[record.samples.size - 1]
  readings = record.samples.sum(sample => sample.reading_count())
  period = "from {seconds.show(first.time)} s to {seconds.show(last.time)} s"
  limits = "{limit(record, :x)}, {limit(record, :y)} or {limit(record, :z)} deg/s"
  """
    The record has {readings.with_noun("reading", "readings")}, {period}.
    A reading rules a case out if it misses by more than {limits} on x, y or z.
    {false_alarm_risk(readings, sigmas)}
    A verdict is about one size and onset. A fault between those that were tried may still fit.

    """
}

// The tolerance doesn't adapt to the number of readings, or a gap would tighten it. So a long
// record can need more sigmas, and the board should know.
fn false_alarm_risk(readings: Int, sigmas: F64) -> Text {
  chance = F64(readings) * (sigmas / 2.0.sqrt()).erfc()
  if chance >= 1.0 {
    return "Noise alone is likely to rule out the true case. Allow more sigmas."
  }

  percent = max((chance * 10_000.0).ceil() / 100.0, 0.01)
  "The chance that normal noise alone rules out the true case is at most {percent}%."
}

// A reading is over 3 sigmas out 0.26998% of the time.
expect false_alarm_risk(10, 3.0).ends_with("at most 2.7%.")
expect false_alarm_risk(400, 3.0).ends_with("Allow more sigmas.")

fn limit(record: Record, axis: Axis) -> Text {
  tolerance = record.tolerance.along(axis)
  figures.rate(tolerance, tolerance).without_trailing_zeros()
}

fn case_table(finding: Finding, patches: [Patch]) -> Text {
  if patches.is_empty() { return "" }
  if finding.candidate.fault is none { return "\n{finding.candidate.name}\n" }

  var rows: List<List<Text>> = [case_headings(finding)]
  for patch in patches { rows.push(case_cells(finding, patch)) }
  titled(finding, unicode.format_table(rows, []))
}

fn citation_table(finding: Finding, record: Record, patches: [Patch]) -> Text {
  if patches.is_empty() { return "" }

  var rows: List<List<Text>> = [["line", "time (s)", "axis", "measured", "predicted"]]
  rows[0].append(case_headings(finding))
  for patch in patches.sorted_by(each => each.key) {
    rows.push(citation_cells(finding, record, patch) + case_cells(finding, patch))
  }

  titled(finding, unicode.format_table(rows, []))
}

fn titled(finding: Finding, table: Str) -> Text {
  var text = "\n{finding.candidate.name}\n"
  for line in table.lines() { text += "  {line}\n" }
  text
}

fn case_headings(finding: Finding) -> List<Text> {
  size: Text = match finding.candidate.fault {
    none => return []
    some(:stuck_thruster(_)) => "throttle"
    some(:leak(_)) => "torque (N m)"
    some(:seized_wheel(_)) => "friction (N m)"
  }

  ["onset (s)", size, "cases"]
}

fn case_cells(finding: Finding, patch: Patch) -> List<Text> {
  if finding.candidate.fault is none { return [] }

  grid = finding.candidate.grid
  [
    range(seconds.show(grid.onsets[patch.first_row]), seconds.show(grid.onsets[patch.last_row])),
    range(
      figures.size(grid.sizes[patch.first_column]),
      figures.size(grid.sizes[patch.last_column]),
    ),
    patch.cell_count().with_commas(),
  ]
}

fn citation_cells(finding: Finding, record: Record, patch: Patch) -> List<Text> {
  cited = citation_at(finding, patch.first_row, patch.first_column)
  var lowest = cited.predicted, highest = cited.predicted
  for row in patch.first_row..=patch.last_row {
    for column in patch.first_column..=patch.last_column {
      predicted = citation_at(finding, row, column).predicted
      (lowest, highest) = (min(lowest, predicted), max(highest, predicted))
    }
  }

  sample = record.samples[cited.sample]
  tolerance = record.tolerance.along(cited.axis)
  [
    "{sample.line}",
    seconds.show(sample.time),
    cited.axis.name,
    figures.rate(cited.measured(record), tolerance),
    range(figures.rate(lowest, tolerance), figures.rate(highest, tolerance)),
  ]
}

fn citation_at(finding: Finding, row: Size, column: Size) -> Citation {
  :ruled_out(cited) = finding.verdicts[row * finding.candidate.grid.sizes.size + column]
    else panic("the cases of a patch have the same kind of verdict")
  cited
}

fn range(low: Str, high: Str) -> Text {
  if low == high { low } else { "{low} to {high}" }
}
