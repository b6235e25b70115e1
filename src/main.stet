// ballast FLOAT PROFILES [--dives]
//
// Reads a float's design and the water along its drift, and prints the ballast to fit.
import cli
import io
import system
import ./design { Design }
import ./plan
import ./profiles { Profile }
import ./report

// Finds the ballast with which an ocean float reaches its target depth and still surfaces.
data Options {
  float: cli.File,           // the float, its mission and the available weights, as JSON
  profiles: cli.FileOrDash,  // the water, as CSV, or - for standard input
  dives: Bool,               // after the report, print each profile's dive as CSV
}

Options is cli.Cli { float as "FLOAT", profiles as "PROFILES" }

table Status  | code: u8 {
  success     | 0
  shortfall   | 1
  bad_input   | 2
  too_heavy   | 3
  output_lost | 4
}

data BadInput { message: Text }

fn read_design(file: cli.File) -> Design {
  source = io.read(file.path()) catch e { fail BadInput { message: "{e}" } }
  design.parse(source) catch e { fail BadInput { message: "{file}: {e}" } }
}

fn read_drift(file: cli.FileOrDash, float: Design) -> List<Profile> {
  bytes = io.reader_or_stdin(file.path()).read_all() catch e { fail BadInput { message: "{e}" } }
  text = bytes.utf8() else fail BadInput { message: "{file}: it isn't UTF-8" }
  profiles.parse(text, float.mission.target_dbar) catch e {
    fail BadInput { message: "{file}: {e}" }
  }
}

fn run(options: Options) -> (Status, Text) {
  float = read_design(options.float)
  drift = read_drift(options.profiles, float)
  chosen = plan.recommend(float, drift) catch excess {
    return (:too_heavy, report.too_heavy(drift, excess))
  }

  var output = report.summary(float, drift, chosen)
  if options.dives { output.add("\n{report.dives(float, drift, chosen)}") }
  (if chosen.short_count(float) == 0 { :success } else { :shortfall }, output)
}

fn report_error(status: Status, message: Str) -> u8 {
  io.report(status.code, "ballast: {system.unquoted_line(message)}")
}

fn main() -> u8 {
  options = cli.read<Options>("ballast") catch e { return cli.report(e) }
  (status, output) = run(options) catch e { return report_error(:bad_input, e.message) }
  io.with_stdout(printer => printer(output)) catch e {
    return report_error(:output_lost, "the output is incomplete: {e.text()}")
  }

  status.code
}
