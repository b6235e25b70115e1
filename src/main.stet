// ballast FLOAT PROFILES [--dives]
//
// Reads a float's design and the water along its drift, and prints the ballast to fit.
import cli
import csv
import io
import parallel
import system
import ./archive
import ./design { Dbar, Design }
import ./drift { Drift }
import ./plan { Plan }
import ./profiles
import ./report

// Finds the ballast with which an ocean float reaches its target depth and still surfaces.
data Options {
  float: cli.File,           // the float, its mission and the available weights, as JSON
  profiles: cli.FileOrDash,  // the water, as CSV, or - for standard input
  dives: Bool,               // after the report, print each profile's dive as CSV
}

Options is cli.Cli { float as "FLOAT", profiles as "PROFILES" }

table Status  | code: u8 {
  success     | 0
  shortfall   | 1
  bad_input   | 2
  too_heavy   | 3
  output_lost | 4
}

data BadInput { message: Text }

fn read_design(file: cli.File) -> Design {
  source = io.read(file.path()) catch e { fail BadInput { message: "{e}" } }
  design.parse(source) catch e { fail BadInput { message: "{file}: {e}" } }
}

// A regular file is read in place. Anything else can only be read once, so it's read whole.
fn read_profiles(path: Path?, target: Dbar) -> Drift {
  opened = if path is some(name) { io.open(name) } else { io.open_stdin() }
  some(file) = take opened else return parse_bytes(io.stdin().read_all(), target)
  if file.stat().kind is not :file { return parse_bytes(file.into_reader().read_all(), target) }

  file.fail_if_changed(() => {
    archive.read(file.size(), target, archive.Sizes {}, (at, edit into) => {
      (file.read_at(at, edit into) catch _ { return false }) == into.size
    }) else parse_plainly(file.reader().read_all(), target)
  })
}

fn parse_bytes(bytes: [u8], target: Dbar) -> Drift {
  archive.read_bytes(bytes, target, archive.Sizes {}) else parse_plainly(bytes, target)
}

data NotUtf8 {}

fn parse_plainly(bytes: [u8], target: Dbar) -> Drift {
  :loose(profiles.parse(bytes.utf8() else fail NotUtf8 {}, target))
}

fn read_drift(file: cli.FileOrDash, float: Design) -> Drift {
  read_profiles(file.path(), float.mission.target_dbar) catch e {
    message = match e {
      io.Error(error) => "{error}"
      NotUtf8(_) => "{file}: it isn't UTF-8"
      profiles.Problem(problem) => "{file}: {problem}"
      csv.ParseError(error) => "{file}: {error}"
      csv.RecordError(error) => "{file}: {error}"
    }

    fail BadInput { message }
  }
}

// The rows of --dives are made on all cores, and only this many pieces are held at once.
const rows_per_piece = 512
const pieces_at_once = 16

fn print_dives<E>(float: Design, drift: Drift, chosen: Plan, print: fn([u8]) fails E) {
  print("\n{report.dives_header(float)}")
  count = chosen.dives.size
  for first in 0..count by rows_per_piece * pieces_at_once {
    pieces = parallel.filled_by(pieces_at_once, index => {
      start = min(first + index * rows_per_piece, count)
      report.dive_rows(float, drift, chosen, start, min(start + rows_per_piece, count))
    })

    print(pieces.join(""))
  }
}

fn run(options: Options) -> Status {
  float = read_design(options.float)
  drift = read_drift(options.profiles, float)
  chosen = plan.recommend(float, drift, with_details: options.dives) catch excess {
    io.with_stdout(print => print(report.too_heavy(drift, excess)))
    return :too_heavy
  }

  io.with_stdout(print => {
    print(report.summary(float, drift, chosen))
    if options.dives { print_dives(float, drift, chosen, print) }
  })

  if chosen.shortfall_count(float) == 0 { :success } else { :shortfall }
}

fn report_error(status: Status, message: Str) -> u8 {
  io.report(status.code, "ballast: {system.unquoted_line(message)}")
}

fn main() -> u8 {
  options = cli.read<Options>("ballast") catch e { return cli.report(e) }
  status = run(options) catch e {
    return match e {
      BadInput(bad) => report_error(:bad_input, bad.message)
      io.Error(error) => report_error(:output_lost, "the output is incomplete: {error.text()}")
    }
  }

  status.code
}
