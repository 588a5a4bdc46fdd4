// The report for the board: what survives, and what ruled out the rest.
import cores
import io
import unicode
import ./columns { Columns }
import ./figures { Precision }
import ./findings { Finding }
import ./glitches { Glitch }
import ./grid { Grid }
import ./groups { Group }
import ./outcomes { VerdictKind, has_kind, kind_of }
import ./patches { Patch }
import ./record { Record }
import ./replay { advice_if_undecided }
import ./seconds
import ./vector { Axis }

table Section | title: Str  | kind: VerdictKind {
  surviving   | "SURVIVING" | :fits
  undecided   | "UNDECIDED" | :undecided
  ruled_out   | "RULED OUT" | :ruled_out
}

// Each key is listed in just one section.
spec fn Section.lists(self, key: Int) -> Bool {
  match self {
    :surviving => has_kind(key, :fits)
    :undecided => has_kind(key, :undecided)
    :ruled_out => has_kind(key, :ruled_out)
  }
}

fn Section.groups_of(self, finding: Finding) -> [Group] {
  claim identical(result, finding.groups.filter(group => @lists(group.patch.key)))

  // The groups are in order of key, and so in order of kind. A section's are therefore all
  // together.
  all = finding.groups[..]
  from = all.partition_point(group => Int(kind_of(group.patch.key)) < Int(@kind))
  to = all.partition_point(group => Int(kind_of(group.patch.key)) <= Int(@kind))

  proof only_between(self, all, from, to)
  all[from..to]
}

proof fn only_between(section: Section, all: [Group], from: Int, to: Int) {
  require 0 <= from <= to <= all.size
  require every i, group in all { section.lists(group.patch.key) == (from <= i < to) }

  claim identical(all[from..to], all.filter(group => section.lists(group.patch.key)))

  prove all[..from].filter(group => section.lists(group.patch.key)).is_empty()
  prove all[to..].filter(group => section.lists(group.patch.key)).is_empty()
}

pub fn write(findings: [Finding], record: Record, sigmas: F64, set_aside: [Glitch]) {
  io.write_stdout(opening(findings, record, sigmas, set_aside))
  for section in Section.all {
    if findings.all(finding => section.groups_of(finding).is_empty()) { continue }

    io.write_stdout("\n{section.title}\n")
    _ = cores.fold(
      findings,
      :in_order,
      0,
      finding => list(finding, record, section),
      (edit _, take text) => io.write_stdout(text),
    )
  }
}

fn opening(findings: [Finding], record: Record, sigmas: F64, set_aside: [Glitch]) -> Text {
  about = about_record(record, sigmas, findings[0].candidate.model.uncertain_count(), set_aside)
  "{conclusion(findings)}\n{tally_table(findings)}\n{about}"
}

fn conclusion(findings: [Finding]) -> Text {
  names = survivors(findings)
  var text: Text = match names.size {
    0 => "None of the cases that were tried is known to fit the record.\n"
    1 => "One explanation survives:\n"
    else => "{names.size} explanations survive, and this record can't tell them apart:\n"
  }

  for name in names { text += "  {name}\n" }

  warnings = about_errors(findings)
  if warnings.is_empty() { text } else { "{text}{warnings}{advice_if_undecided}\n" }
}

// Returns a whole line for each thing that the integrator's error leaves open.
fn about_errors(findings: [Finding]) -> Text {
  var text = ""
  undecided = findings.sum(each => each.undecided)
  if undecided > 0 {
    cases = undecided.with_noun("case", "cases")
    text += "The integrator's own error could be what decides {cases}.\n"
  }

  for finding in findings {
    if finding.between is :unclear {
      place = "between the cases of {finding.candidate.name}"
      text += "The integrator's own error could be why no fit was found {place}.\n"
    }
  }

  text
}

fn survivors(findings: [Finding]) -> List<Text> {
  // Each theory that has a fit is named, however many others do, and no other theory is.
  claim result.size == findings.count(has_fit)
  claim every i, finding in findings.filter(has_fit) {
    result[i].starts_with(finding.candidate.name)
  }

  findings.filter_map(as_survivor)
}

spec fn has_fit(finding: Finding) -> Bool { finding.surviving > 0 or finding.between is :fit(_) }

// Returns the theory's line in the list of those that survive.
fn as_survivor(finding: Finding) -> Text? {
  claim (result is not none) == has_fit(finding)
  claim if result is some(line) { line.starts_with(finding.candidate.name) }

  name = finding.candidate.name
  if finding.surviving > 0 { return name }

  :fit(fit) = finding.between else return none
  case = "size {figures.size(fit.size)} from {seconds.show(fit.onset)} s"
  "{name}, but only between its cases, as with {case}. Try finer ranges."
}

fn tally_table(findings: [Finding]) -> Text {
  var rows: List<List<Text>> = [["theory", "cases", "surviving", "undecided", "ruled out"]]
  for finding in findings {
    (cases, surviving, undecided) =
      (finding.candidate.grid.case_count(), finding.surviving, finding.undecided)
    counts = [cases, surviving, undecided, cases - surviving - undecided]
    rows.push([finding.candidate.name] + counts.map(count => count.with_commas()))
  }

  unicode.format_table(rows, [:left, :right, :right, :right, :right])
}

fn about_record(record: Record, sigmas: F64, uncertain_count: Size, set_aside: [Glitch]) -> Text {
  names = glitches.names(set_aside)
  [first, ..] =
    record.samples else return "The record has no readings, so it rules nothing out.\n{names}"
  last = record.samples[record.samples.size - 1]
  readings = record.samples.sum(sample => sample.reading_count())
  period = "from {seconds.show(first.time)} s to {seconds.show(last.time)} s"
  limits = "{limit(record, :x)}, {limit(record, :y)} or {limit(record, :z)} deg/s"
  """
    The record has {readings.with_noun("reading", "readings")}, {period}.
    {names}A reading rules a case out if it misses by more than {limits} on x, y or z.
    {about_allowance(uncertain_count)}{false_alarm_risk(readings, sigmas)}
    A verdict is about one size and onset. A fault between those that were tried may still fit.

    """
}

// Returns a whole line, or nothing.
fn about_allowance(uncertain_count: Size) -> Text {
  if uncertain_count == 0 { return "" }
  values = uncertain_count.with_noun("uncertain value", "uncertain values")
  "Each case also gets an allowance for {values}.\n"
}

expect about_allowance(1) == "Each case also gets an allowance for 1 uncertain value.\n"

// The tolerance doesn't adapt to the number of readings, or a gap would tighten it. So a long
// record can need more sigmas, and the board should know.
fn false_alarm_risk(readings: Int, sigmas: F64) -> Text {
  chance = F64(readings) * (sigmas / 2.0.sqrt()).erfc()
  if chance >= 1.0 {
    return "Noise alone is likely to rule out the true case. Allow more sigmas."
  }

  percent = max((chance * 10_000.0).ceil() / 100.0, 0.01)
  "The chance that normal noise alone rules out the true case is at most {percent}%."
}

// A reading is over 3 sigmas out 0.26998% of the time.
expect false_alarm_risk(10, 3.0).ends_with("at most 2.7%.")
expect false_alarm_risk(400, 3.0).ends_with("Allow more sigmas.")

fn limit(record: Record, axis: Axis) -> Text {
  tolerance = record.tolerance.along(axis)
  figures.rate(tolerance, tolerance).without_trailing_zeros()
}

// One theory's part of a section.
fn list(finding: Finding, record: Record, section: Section) -> List<u8> {
  (groups, is_cited) = (section.groups_of(finding), section is :ruled_out)
  if groups.is_empty() { return [] }

  var text = concat(["\n{finding.candidate.name}\n"])
  var headings: List<Str> = if is_cited {
    ["line", "time (s)", "axis", "measured", "predicted"]
  } else {
    []
  }

  has_allowance = is_cited and finding.candidate.model.is_uncertain()
  if has_allowance { headings.push("allowance") }

  size = size_heading(finding)
  if size is some(heading) { headings.extend(["onset (s)", heading, "cases"]) }
  if headings.is_empty() { return text }

  precisions = figures.precisions(record.tolerance)
  var columns = Columns(headings)
  for group in groups {
    if is_cited { add_citation(edit columns, group, record, precisions) }
    if has_allowance { add_allowances(edit columns, group, record) }
    if size is not none { add_cases(edit columns, group.patch, finding.candidate.grid) }
  }

  columns.lay_out(edit text)
  text
}

fn size_heading(finding: Finding) -> Str? {
  match try finding.candidate.fault {
    :stuck_thruster(_) => "throttle"
    :leak(_) => "torque (N m)"
    :seized_wheel(_) => "friction (N m)"
  }
}

fn add_citation(edit columns: Columns, group: Group, record: Record, precisions: [Precision; 3]) {
  key = group.patch.key
  (sample, axis) = (record.samples[outcomes.sample_of(key)], outcomes.axis_of(key))
  precision = precisions[Int(axis)]
  columns.text.add_int(sample.line)
  columns.end_cell()
  figures.add_decimal(edit columns.text, sample.time)
  columns.end_cell()
  columns.text.add(axis.name)
  columns.end_cell()
  precision.add_rate(edit columns.text, outcomes.measured(key, record))
  columns.end_cell()
  add_range(
    edit columns,
    group.lowest,
    group.highest,
    (edit text, rate) => precision.add_rate(edit text, rate),
  )
}

fn add_allowances(edit columns: Columns, group: Group, record: Record) {
  add_range(
    edit columns,
    group.least_allowance,
    group.most_allowance,
    (edit text, size) => text.add(figures.allowance(size, record.tolerance)),
  )
}

fn add_cases(edit columns: Columns, patch: Patch, grid: Grid) {
  (first, last) = (grid.onsets[patch.first_row], grid.onsets[patch.last_row])
  add_range(edit columns, first, last, (edit text, onset) => figures.add_decimal(edit text, onset))
  (least, most) = (grid.sizes[patch.first_column], grid.sizes[patch.last_column])
  add_range(edit columns, least, most, (edit text, size) => figures.add_decimal(edit text, size))
  count = patch.cell_count()
  if count < 1000 { columns.text.add_int(count) } else { columns.text.add(count.with_commas()) }
  columns.end_cell()
}

// Two ends that are written alike are written once.
inline fn add_range<T: Plain>(edit columns: Columns, low: T, high: T, add: fn(edit Text, T)) {
  edit text = columns.text
  start = text.size
  add(edit text, low)
  middle = text.size
  text.add(" to ")
  add(edit text, high)
  if text.bytes[start..middle] == text.bytes[middle + 4..] { text.truncate(middle) }
  columns.end_cell()
}
