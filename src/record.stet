// The measured spin rates, and what it takes for a prediction to miss one of them.
import csv
import math { pi }
import ./seconds { Interval, Seconds, Time }
import ./vector { Axis, Vector }

pub const degrees_per_radian = 180.0 / pi

// The work grows with the steps that a record spans, so a time on the wrong clock would never end.
const max_steps = 100_000_000

// One row of the record. Rates are in degrees a second. A gap is kept as a NaN, which takes less
// room than an optional, and which no rate is too far from.
pub data Sample { line: Size, time: Time, readings: Vector }

pub inline fn Sample.new(line: Size, time: Time, x: F64?, y: F64?, z: F64?) -> Sample {
  Sample { line, time, readings: Vector(x else F64.nan(), y else F64.nan(), z else F64.nan()) }
}

pub data Record {
  samples: List<Sample>,  // Each has at least one reading.
  tolerance: Vector,      // How far noise can put a reading from the truth, in degrees a second.
} where every i in 1..samples.size { samples[i - 1].time <= samples[i].time }

pub proof fn Record.is_in_order(self) {
  claim every j in 0..@samples.size {
    every i in 0..j { @samples[i].time <= @samples[j].time }
  }
}

pub data BadRecord { line: Size, problem: Text }

// Returns none for a gap.
pub fn Sample.reading(self, axis: Axis) -> F64? {
  if @readings.along(axis).is_nan() { none } else { @readings.along(axis) }
}

pub fn Sample.reading_count(self) -> Int { Axis.all.count(axis => @reading(axis) is not none) }

// `rate` is in radians a second. If either number is a NaN, this is false.
pub inline fn is_too_far(measured: F64, rate: F64, tolerance: F64) -> Bool {
  (rate * degrees_per_radian - measured).abs() > tolerance
}

// A gap misses nothing.
pub fn Sample.misses(self, axis: Axis, rate: Vector, tolerance: F64) -> Bool {
  is_too_far(@reading(axis) else return false, rate.along(axis), tolerance)
}

// Reads CSV with the columns time, x, y and z. Rows with no reading are left out, and the rest are
// sorted by time, with those at the same time staying in the file's order.
pub fn read_samples(text: Str, start: Time) -> List<Sample> {
  var samples = List<Sample>()
  {
    var reader = csv.reader(text, ',')
    layout = read_header(edit reader)
    while reader.next() {
      sample = read_sample(reader, layout) else continue
      if sample.time < start {
        problem = "the sample is from before the start, at {seconds.show(start)} s"
        fail BadRecord { line: sample.line, problem }
      }

      samples.push(sample)
    }
  } catch csv.ParseError(e) {
    fail BadRecord { line: e.line, problem: "{e.kind.message()}" }
  }

  in_order(samples)
}

pub fn in_order(take samples: List<Sample>) -> List<Sample> {
  // No sample is lost, and those at the same time stay in the file's order.
  claim is_permutation(result, old samples)
  claim every i in 1..result.size { result[i - 1].time <= result[i].time }
  claim if every j in 0..(old samples).size {
    every i in 0..j { (old samples)[i].line < (old samples)[j].line }
  } {
    every j in 0..result.size {
      every i in 0..j {
        result[i].time < result[j].time or result[i].line < result[j].line
      }
    }
  }

  if not every i in 1..samples.size { samples[i - 1].time <= samples[i].time } {
    samples.sort_by_int(sample => sample.time.units)
  }

  samples
}

// Fails with the first line in the file whose readings are too many steps after the start.
pub fn check_span(samples: [Sample], start: Time, step: Interval) {
  claim succeeds
    == every sample in samples { sample.time.units <= start.units + 100_000_000 * step.units }

  var first: Size? = none
  for sample in samples {
    if (sample.time - start).units > i128(step.units) * max_steps {
      first = min(sample.line, first else sample.line)
    }
  }

  if first is some(line) {
    late = "the reading is more than {max_steps.with_commas()} steps after the start"
    fail BadRecord { line, problem: "{late}: check its time, and the inquiry's start and step" }
  }
}

// How many cells a row has, and which of them are read.
data Layout { size: Size, time: Size, x: Size, y: Size, z: Size }

fn read_header(edit reader: csv.Reader) -> Layout {
  if not reader.next() { fail BadRecord { line: 1, problem: "there's no header" } }

  Layout {
    size: reader.row.size,
    time: find_column(reader, "time"),
    x: find_column(reader, "x"),
    y: find_column(reader, "y"),
    z: find_column(reader, "z"),
  }
}

// Only a column that's read needs a name of its own.
fn find_column(header: csv.Reader, name: Str) -> Size {
  names = header.row.map(each => each.trim().lower_ascii())
  if names.count(each => each == name) > 1 {
    fail BadRecord { line: header.line, problem: "two columns are named {name}" }
  }

  names.find(name) else fail BadRecord { line: header.line, problem: "no column is named {name}" }
}

fn read_sample(row: csv.Reader, layout: Layout) -> Sample? {
  if row.row.size != layout.size {
    fail csv.ParseError { line: row.line, kind: :wrong_cell_count }
  }

  (x, y, z) =
    (read_rate(row, layout.x, :x), read_rate(row, layout.y, :y), read_rate(row, layout.z, :z))
  if x is none and y is none and z is none { return none }

  time = read_time(cell(row, layout.time))
    else fail BadRecord { line: row.line, problem: "the time must be seconds, from -1e12 to 1e12" }
  Sample(row.line, time, x, y, z)
}

// This rounds, since programs often write a time such as 0.30000000000000004.
fn read_time(text: Str) -> Time? {
  Time.of(try (Seconds.read(text) else Seconds.from_float(try text.to_float(), :half_even)))
}

fn read_rate(row: csv.Reader, column: Size, axis: Axis) -> F64? {
  text = cell(row, column)
  if text.is_empty() or (text.to_inf_or_nan() is some(odd) and odd.is_nan()) { return none }
  if text.to_float() is some(rate) and rate.is_finite() { return rate }
  fail BadRecord { line: row.line, problem: "{axis.name} must be a number, or blank for a gap" }
}

fn cell(row: csv.Reader, column: Size) -> Str { row.row[column].trim() }
