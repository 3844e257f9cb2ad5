// pallets FILE
//
// Reads a factory file, and prints the smallest mix of pallets that meets its targets.
import cli
import io
import system
import ./parse { Mistake }
import ./plan
import ./report
import ./workload { Workload }

// Finds the fewest pallets that each product needs to meet its hourly target.
data Options {
  file: cli.FileOrDash,  // the stations, routes and targets, or - for standard input
}

Options is cli.Cli { file as "FILE" }

// The ways that a run can fail. Each one holds the message for the user.
type Failure = refused(Text) | bad_input(Text) | write_failed(Text)

fn run(options: Options) {
  input = io.reader_or_stdin(options.file.path()).read_all() catch e {
    fail Failure.bad_input("{e}")
  }

  factory = parse.read_factory(input) catch Mistake { line, message } {
    fail Failure.bad_input(if line is some(number) { "line {number}: {message}" } else { message })
  }

  work = Workload.of(factory)
  mix = plan.smallest_mix(work, factory.pallets) catch refusal {
    fail Failure.refused(report.describe_refusal(work, refusal, factory.pallets))
  }

  output = report.describe_plan(work, mix, factory.pallets)
  io.with_stdout(printer => printer(output)) catch e {
    fail Failure.write_failed("the output is incomplete: {e.text()}")
  }
}

// Prints the message on standard error, with any control characters escaped, and returns the code.
fn report_error(exit_code: u8, message: Str) -> u8 {
  io.report(exit_code, "pallets: {system.unquoted_line(message)}")
}

fn main() -> u8 {
  options = cli.read<Options>("pallets") catch e { return cli.report(e) }
  run(options) catch failure {
    return match failure {
      :refused(message) => report_error(1, message)
      :bad_input(message) => report_error(2, message)
      :write_failed(message) => report_error(3, message)
    }
  }

  0
}
