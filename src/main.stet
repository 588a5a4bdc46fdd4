// The command line. This is the only module that reads files or prints.
import cli
import io
import json
import system
import ./case_list
import ./findings { Candidate }
import ./inquiry
import ./record { Record }
import ./report

// Replays possible faults against a spacecraft's recorded spin rates, and shows which survive.
type Command =
  | fit(inquiry: cli.File, record: cli.File, Fit)  // try every case of every theory

data Fit {
  brief: Bool,  // leave out the list of cases that were ruled out
  csv: Bool,    // print a row for each case, in place of the report
  plain: Bool,  // replay each case by itself, which is slow but gives the same verdicts
} where not (brief and csv), "--brief and --csv can't be used together"

Command is cli.Cli
Fit is cli.Cli

// Each case holds the message for the user.
type Failure = bad_input(Text) | write_failed(Text)

fn read_file(file: cli.File) -> Text {
  io.read_text(file.path()) catch e { fail Failure.bad_input("{e.unquoted()}") }
}

fn load(inquiry_file: cli.File, record_file: cli.File) -> (List<Candidate>, Record) {
  entered = inquiry.read(read_file(inquiry_file)) catch json.Error(e) {
    fail Failure.bad_input("{inquiry_file.text()}: {e}")
  }

  candidates = findings.candidates(entered) catch e {
    fail Failure.bad_input("{inquiry_file.text()}: theory \"{e.name}\": {e.problem}")
  }

  samples = record.read_samples(read_file(record_file), entered.start) catch record.BadRecord(e) {
    fail Failure.bad_input("{record_file.text()}: line {e.line}: {e.problem}")
  }

  (candidates, Record { samples, tolerance: entered.tolerance() })
}

fn fit(inquiry_file: cli.File, record_file: cli.File, options: Fit) {
  (candidates, record) = load(inquiry_file, record_file)
  found = findings.investigate(candidates, record, options.plain)
  io.with_stdout(add => {
    if options.csv {
      case_list.write(found, record, add)
    } else {
      add(report.text(found, record, options.brief))
    }
  })
}

fn run(command: Command) {
  match command {
    :fit(inquiry_file, record_file, options) => fit(inquiry_file, record_file, options)
  } catch io.Error(e) {
    fail Failure.write_failed("the output is incomplete: {e.text()}")
  }
}

// Prints the message on standard error, with any control characters escaped, and returns the code.
fn report_error(exit_code: u8, message: Str) -> u8 {
  io.report(exit_code, "tumble: {system.unquoted_line(message)}")
}

fn main() -> u8 {
  command = cli.read<Command>("tumble") catch e { return cli.report(e) }
  run(command) catch failure {
    return match failure {
      :bad_input(message) => report_error(2, message)
      :write_failed(message) => report_error(3, message)
    }
  }

  0
}
