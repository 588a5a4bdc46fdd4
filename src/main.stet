// The command line. This is the only module that reads files.
import cli
import io
import system
import unix { Stderr }
import ./audit
import ./case_list
import ./findings { Candidate }
import ./glitches { Glitch, Screened }
import ./inquiry { Amount }
import ./model { Case }
import ./quick_rows { QuickRows }
import ./record { Record, Sample }
import ./report
import ./seconds { Interval, Time }

// Replays possible faults against a spacecraft's recorded spin rates, and shows which survive.
type Command =
  | fit(inquiry: cli.File, record: cli.File, Fit)        // try every case of every theory
  | replay(inquiry: cli.File, record: cli.File, Replay)  // show one case, sample by sample

data Fit {
  brief: Bool,  // leave out the list of cases that were ruled out
  csv: Bool,    // print a row for each case, in place of the report
  plain: Bool,  // replay each case by itself, which is slow but gives the same verdicts
} where not (brief and csv), "--brief and --csv can't be used together"

data Replay {
  theory: Text,   // the theory's name, or "no fault"
  size: Amount?,  // the fault's size, which needn't be in the theory's range
  onset: Time?,   // when it begins, in seconds
}

Command is cli.Cli
Fit is cli.Cli

Replay is cli.Cli {
  theory as "--theory NAME", size as "--size SIZE", onset as "--onset TIME"
}

// A Text is the message for the user.
type Failure = bad_input(Text) | write_failed(Text) | reader_left

data Evidence { candidates: List<Candidate>, record: Record, sigmas: F64, set_aside: List<Glitch> }

fn read_file(file: cli.File) -> List<u8> {
  io.read(file.path()) catch e { fail Failure.bad_input("{e.unquoted()}") }
}

fn read_samples(file: cli.File, start: Time, step: Interval) -> List<Sample> {
  {
    samples = read_quickly(file, start) else record.read_samples(record_text(file), start)
    record.check_span(samples, start, step)
    samples
  } catch record.BadRecord(e) {
    fail Failure.bad_input("{file.text()}: line {e.line}: {e.problem}")
  }
}

// The cells that are read are all ASCII, so the others may be in any encoding that extends it.
fn record_text(file: cli.File) -> Text {
  bytes = read_file(file)
  if bytes.starts_with([0xFF, 0xFE]) or bytes.starts_with([0xFE, 0xFF]) {
    fail Failure.bad_input("{file.text()}: line 1: it's in UTF-16, so save it as UTF-8")
  }

  if may_be_cut_short(bytes.last()) { warn_of_cut(file, bytes.count(byte => byte == '\n') + 1) }
  bytes.utf8_lossy()
}

// Whatever goes wrong here is left for a second reading to report, so a pipe isn't touched.
fn read_quickly(file: cli.File, start: Time) -> List<Sample>? {
  var rows = QuickRows(start)
  last_byte = {
    if io.stat(file.path())?.kind != :file { return none }

    // Both reads stop at this size, even if the file is still being written.
    opened = io.open(file.path())
    size = opened.size()
    opened.reader(max_bytes: size).each_line(line => rows.add(line))
    if not rows.has_header() { return none }
    (try opened.read_exact(size - 1, 1))[0]
  } catch _ {
    return none
  }

  if may_be_cut_short(last_byte) { warn_of_cut(file, rows.line) }
  record.in_order(take rows.samples)
}

// CSV needs no line ending at the end, so this is only a suspicion.
fn may_be_cut_short(last_byte: u8?) -> Bool { last_byte is some(byte) and byte != '\n' }

fn warn_of_cut(file: cli.File, line: Size) {
  warning = "warning: {file.text()}: line {line} has no line ending, so it may be cut short"
  Log.line("tumble: {system.unquoted_line(warning)}")
}

fn load(inquiry_file: cli.File, record_file: cli.File) -> Evidence {
  entered = inquiry.read(read_file(inquiry_file)) catch e {
    fail Failure.bad_input("{inquiry_file.text()}: {e}")
  }

  candidates = findings.candidates(entered) catch e {
    fail Failure.bad_input("{inquiry_file.text()}: theory \"{e.name}\": {e.problem}")
  }

  // The whole record is checked first, so that one isn't accepted for losing a glitch.
  all = read_samples(record_file, entered.start, entered.step)
  Screened { samples, glitches: set_aside } = match entered.glitch {
    some(rule) => glitches.set_aside(all, rule)
    none => Screened { samples: all, glitches: [] }
  }

  Evidence {
    candidates,
    record: Record { samples, tolerance: entered.tolerance() },
    sigmas: entered.sigmas,
    set_aside,
  }
}

// For output that has no place for the names. Unlike a warning, they mustn't be lost unnoticed.
fn name_on_stderr(set_aside: [Glitch]) {
  if set_aside.is_empty() { return }
  if Stderr.write(glitches.names(set_aside)) is :failed(reason) {
    fail io.error("standard error", reason)
  }
}

fn fit(inquiry_file: cli.File, record_file: cli.File, options: Fit) {
  Evidence { candidates, record, sigmas, set_aside } = load(inquiry_file, record_file)
  studies = findings.studies(candidates, record, options.plain)
  if options.csv {
    name_on_stderr(set_aside)
    case_list.write(studies)
  } else {
    report.write(findings.investigate(studies, options.brief), record, sigmas, set_aside)
  }
}

fn replay(inquiry_file: cli.File, record_file: cli.File, options: Replay) {
  Evidence { candidates, record, set_aside, .. } = load(inquiry_file, record_file)
  candidate = candidates.first_where(each => each.name == options.theory)
    else fail Failure.bad_input("{inquiry_file.text()}: no theory is named {options.theory}")
  case = chosen_case(candidate, options)
  name_on_stderr(set_aside)
  io.with_stdout(add => add(audit.text(candidate.model, case, record)))
}

fn chosen_case(candidate: Candidate, options: Replay) -> Case {
  if candidate.fault is none {
    if options.size is none and options.onset is none { return model.healthy }
    fail Failure.bad_input("with no fault, there's no --size or --onset")
  }

  (some(size), some(onset)) = (options.size, options.onset)
    else fail Failure.bad_input("a fault needs a --size and an --onset")
  candidate.model.check(size, onset) catch e { fail Failure.bad_input(e.problem) }
  candidate.model.case(size, onset)
}

fn run(command: Command) {
  match command {
    :fit(inquiry_file, record_file, options) => fit(inquiry_file, record_file, options)
    :replay(inquiry_file, record_file, options) => replay(inquiry_file, record_file, options)
  } catch io.Error(e) {
    if e.reason is :closed { fail Failure.reader_left }
    fail Failure.write_failed("the output is incomplete: {e.text()}")
  }
}

// Prints the message on standard error, with any control characters escaped, and returns the code.
fn report_error(exit_code: u8, message: Str) -> u8 {
  io.report(exit_code, "tumble: {system.unquoted_line(message)}")
}

fn main() -> u8 {
  command = cli.read<Command>("tumble") catch e { return cli.report(e) }
  run(command) catch failure {
    return match failure {
      :bad_input(message) => report_error(2, message)
      :write_failed(message) => report_error(3, message)
      :reader_left => 141  // As a shell reports a program that a closed pipe has ended.
    }
  }

  0
}
