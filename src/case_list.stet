// The verdicts as CSV, with a row for each case. It's worked out and written a piece at a time, so
// its memory doesn't grow with the number of cases.
import cores
import csv
import io
import ./figures { decimal_text }
import ./findings { Study }
import ./grid { Point }
import ./inquiry { Amount }
import ./outcomes { Outcomes, fits_key, has_kind, is_known, is_ruled_out, undecided_key }
import ./record { Record }
import ./refine { Lead }
import ./seconds { Time }

// Enough to fill the lanes when most of a piece's cases have left them.
const largest_piece = 1024

// A small inquiry is cut finer, so that it still keeps the cores busy.
const smallest_piece = 64
const fewest_pieces = 16

// A run of one study's cases.
data Piece { study: Size, first: Size, count: Size }

// What the search between cases needs to know of a theory's rows.
data Progress { has_fit: Bool = false, lead: Lead? = none }

data Rows {
  piece: Piece,
  text: Text,
  progress: Progress,
  outcomes: ProofOnly<Outcomes>,
  sharpened: ProofOnly<Outcomes>,
}

pub fn write(studies: [Study]) {
  share = studies.sum(
    study => min(study.candidate.grid.case_count(), fewest_pieces * largest_piece)
  ) / fewest_pieces
  write_pieces(studies, share.round_up(smallest_piece).clamp(smallest_piece, largest_piece))
}

fn write_pieces(studies: [Study], piece_size: Size) {
  last_heading = if studies[0].candidate.model.is_uncertain() { ",allowance" } else { "" }
  io.write_stdout("theory,size,onset,verdict,line,time,axis,measured,predicted{last_heading}\n")
  _ = cores.fold_stream(
    Piece { study: 0, first: 0, count: 0 },
    (edit last) => {
      last = try piece_after(last, studies, piece_size)
      last
    },
    :in_order,
    Progress {},
    piece => rows_of(studies[piece.study], piece),
    (edit progress, take rows) => {
      io.write_stdout(rows.text)
      progress.has_fit = progress.has_fit or rows.progress.has_fit
      progress.lead = refine.better(progress.lead, rows.progress.lead)
      study = studies[rows.piece.study]
      if rows.piece.first + rows.piece.count == study.candidate.grid.case_count() {
        if row_between(study, replace(edit progress, Progress {})) is some(row) {
          io.write_stdout(row)
        }
      }
    },
  )
}

fn piece_after(last: Piece, studies: [Study], size: Size) -> Piece? {
  // The pieces follow on from one another, through all of each study's cases in turn.
  claim if studies.get(last.study) is some(study) {
    (end, cases) = (last.first + last.count, study.candidate.grid.case_count())
    if end == cases and last.study + 1 == studies.size {
      result is none
    } else {
      result is some(next)
        and (if end == cases {
          next.study == last.study + 1 and next.first == 0
        } else {
          next.study == last.study and next.first == end
        })
        and next.count == min(size, studies[next.study].candidate.grid.case_count() - next.first)
    }
  }

  end = last.first + last.count
  is_over = end == (try studies.get(last.study)).candidate.grid.case_count()
  (study, first) = if is_over { (last.study + 1, 0) } else { (last.study, end) }
  Piece {
    study,
    first,
    count: min(size, (try studies.get(study)).candidate.grid.case_count() - first),
  }
}

fn rows_of(study: Study, piece: Piece) -> Rows {
  // There's a row for each of the piece's cases, in order, with that case's own verdict.
  claim result.piece == piece and study.has_outcomes(result.outcomes, piece.first, piece.count)
  claim result.text == rows_text(
    quoted(study.candidate.name),
    study,
    result.outcomes.keys,
    result.sharpened,
    piece.first,
  )

  (plan, grid) = (study.plan(), study.candidate.grid)
  var found = study.outcomes(piece.first, piece.count)
  spec original = found
  found.sharpen(plan, grid, List.filled_by(piece.count, i => i), batch_size: piece.count)
  progress = Progress {
    has_fit: found.keys.has(fits_key),
    lead: refine.lead(plan, grid, edit found),
  }

  Rows {
    piece,
    text: text_of(study, found),
    progress,
    outcomes: proof_only(original),
    sharpened: proof_only(found),
  }
}

spec fn rows_text(name: [u8], study: Study, keys: [Int], found: Outcomes, first: Int) -> [u8] {
  key = keys.last() else return []
  i = keys.size - 1
  predicted = found.predictions.get(i) else 0.0
  rows_text(name, study, keys[..i], found, first)
    + name
    + case_text(study, first + i)
    + verdict_text(key, study.record)
    + (if has_kind(key, :ruled_out) { figures.exact(predicted).bytes } else { [] })
    + allowance_text(study, key, found.allowances.get(i) else 0.0)
    + "\n".bytes
}

spec fn allowance_text(study: Study, key: Int, allowance: F64) -> [u8] {
  if study.candidate.model.variants.is_empty() { return [] }
  if not has_kind(key, :ruled_out) { return ",".bytes }
  ",".bytes + figures.allowance(allowance, study.record.tolerance).bytes
}

spec fn case_text(study: Study, number: Int) -> [u8] {
  grid = study.candidate.grid
  if study.candidate.fault is none { return ",,,".bytes }
  size = grid.sizes.get(number % grid.sizes.size) else return []
  onset = grid.onsets.get(number / grid.sizes.size) else return []
  size_and_onset(size, onset)
}

spec fn size_and_onset(size: Amount, onset: Time) -> [u8] {
  ",".bytes + decimal_text(size.units, 9) + ",".bytes + decimal_text(onset.units, 6) + ",".bytes
}

spec fn verdict_text(key: Int, record: Record) -> [u8] {
  if has_kind(key, :fits) { return "survives,,,,,".bytes }
  if has_kind(key, :undecided) { return "undecided,,,,,".bytes }

  sample = outcomes.cited_sample(key, record) else return []
  axis = outcomes.cited_axis(key)
  "ruled out,{sample.line},".bytes
    + decimal_text(sample.time.units, 6)
    + ",{axis.name},".bytes
    + figures.exact(sample.readings.along(axis)).bytes
    + ",".bytes
}

fn text_of(study: Study, found: Outcomes) -> Text {
  proved require every key in found.keys { is_known(key) }
  claim result == rows_text(quoted(study.candidate.name), study, found.keys, found, found.first)

  (name, grid) = (quoted(study.candidate.name), study.candidate.grid)
  var text = "", verdict = "", last_key: Int? = none
  text.reserve(found.keys.size * (name.size + 72))
  for i, key in found.keys {
    invariant text == rows_text(name, study, found.keys[..i], found, found.first)
    invariant if last_key is some(last) { verdict == verdict_text(last, study.record) }

    spec start = text
    text.add(name)
    if study.candidate.fault is none {
      text.add(",,,")
    } else {
      add_case(edit text, grid.size_of(found.first + i), grid.onset_of(found.first + i))
    }

    prove text == start + name + case_text(study, found.first + i)
    if replace(edit last_key, key) != key { verdict = verdict_cells(key, study.record) }
    text.add(verdict)
    if is_ruled_out(key) { text.add_f64(found.predictions[i]) }
    if study.candidate.model.is_uncertain() {
      text.push(',')
      if is_ruled_out(key) {
        text.add(figures.allowance(found.allowance(i), study.record.tolerance))
      }
    }

    text.push('\n')
  }

  text
}

fn add_case(edit text: Text, size: Amount, onset: Time) {
  claim text == old text + size_and_onset(size, onset)

  text.push(',')
  figures.add_decimal(edit text, size)
  text.push(',')
  figures.add_decimal(edit text, onset)
  text.push(',')
}

fn row_between(study: Study, progress: Progress) -> Text? {
  // The row has the very size and onset of a real fit.
  claim if result is some(row) {
    any fit: Point {
      refine.is_fit(fit, study.plan(), study.candidate.grid)
        and row
          == quoted(study.candidate.name).bytes
            + size_and_onset(fit.size, fit.onset)
            + "survives between cases,,,,,".bytes
            + allowance_text(study, fits_key, 0.0)
            + "\n".bytes
    }
  }

  if progress.has_fit { return none }

  :fit(fit) = study.fit_between(progress.lead) else return none
  var row = quoted(study.candidate.name)
  add_case(edit row, fit.size, fit.onset)
  row.add("survives between cases,,,,,")
  if study.candidate.model.is_uncertain() { row.push(',') }
  row + "\n"
}

// A name is the only cell that could need quotes, or run as a formula in a spreadsheet.
fn quoted(name: Str) -> Text {
  var writer = csv.Writer.for_people(',', line_ending: :lf)
  writer.write_cell(name)
  writer.take_text().trim_suffix("\n")
}

// Leaves out the prediction and the allowance, which come last.
fn verdict_cells(key: Int, record: Record) -> Text {
  claim if is_known(key) { result == verdict_text(key, record) }

  if key == fits_key { return "survives,,,,," }
  if key == undecided_key { return "undecided,,,,," }

  sample = record.samples[outcomes.sample_of(key)]
  var cells = "ruled out,{sample.line},"
  figures.add_decimal(edit cells, sample.time)
  (axis, measured) = (outcomes.axis_of(key), outcomes.measured(key, record))
  cells + ",{axis.name},{figures.exact(measured)},"
}

expect quoted(`A, "stuck"`) == `"A, ""stuck"""` and quoted("=1+1") == `"'=1+1"`
