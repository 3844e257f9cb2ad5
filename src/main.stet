// pallets FILE [--speed-up STATION=PERCENT]...
//
// Reads a factory file, and prints the smallest mix of pallets that meets its targets.
import cli
import io
import system
import ./factory { Factory }
import ./mva { Outcome }
import ./parse { Mistake }
import ./plan { Refusal }
import ./quantity
import ./report
import ./workload { Workload }

// Finds the fewest pallets that each product needs to meet its hourly target.
data Options {
  file: cli.FileOrDash,          // the stations, routes and targets, or - for standard input
  speed_up: List<(Text, Text)>,  // plan for a faster machine, as in mill=20%
}

Options is cli.Cli { file as "FILE", speed_up as "--speed-up STATION=PERCENT" }

// The ways that a run can fail. Each one holds the message for the user.
type Failure = refused(Text) | bad_input(Text) | write_failed(Text)

fn read_factory(file: cli.FileOrDash) -> Factory {
  input = io.reader_or_stdin(file.path()).read_all() catch e { fail Failure.bad_input("{e}") }
  parse.read_factory(input) catch Mistake { line, message } {
    fail Failure.bad_input(if line is some(number) { "line {number}: {message}" } else { message })
  }
}

fn sped_up(today: Workload, speed_ups: [(Text, Text)]) -> Workload {
  var faster = today
  for (name, percent) in speed_ups {
    station = today.stations.find_where(each => each.name == name)
      else fail Failure.bad_input("--speed-up: there's no station named '{name}'")
    gain = quantity.share(percent)
      else fail Failure.bad_input("--speed-up: expected a percentage, as in {name}=20%")
    if speed_ups.count(((other, _)) => other == name) > 1 {
      fail Failure.bad_input("--speed-up: '{name}' is given more than once")
    }

    faster.speed_up(station, gain)
  }

  faster
}

// Many products with many pallets can take minutes, so this says how far it has got.
fn search(work: Workload, available: Size, goal: Str) -> Outcome {
  var last_note = Clock.monotonic()
  plan.smallest_mix(work, available, total => {
    if Clock.monotonic() - last_note >= 5s {
      io.print_error("pallets: still searching, since no mix of up to {total} meets {goal}")
      last_note = Clock.monotonic()
    }
  })
}

fn pallets_needed(today: Workload, available: Size) -> Int? {
  mix = search(today, available, "the targets at today's speeds") catch Refusal(_) { return none }
  mix.counts.sum()
}

fn print(text: Str) {
  io.with_stdout(printer => printer(text)) catch e {
    fail Failure.write_failed("the output is incomplete: {e.text()}")
  }
}

fn run(options: Options) {
  // A plan never waits for the comparison, whose search can be far longer.
  claim before report.describe_plan(_, _, _) { pallets_needed never called }

  factory = read_factory(options.file)
  today = Workload.of(factory)
  work = sped_up(today, options.speed_up)
  is_comparing = not options.speed_up.is_empty()
  if is_comparing {
    changes = options.speed_up.map(((name, percent)) => "{name} {percent} faster")
    print("{report.describe_change(changes, today, work)}\n")
  }

  mix = search(work, factory.pallets, "the targets") catch refusal {
    // Today's search is no longer than the one that has just failed.
    if is_comparing {
      print(report.describe_today(pallets_needed(today, factory.pallets)))
    }

    fail Failure.refused(report.describe_refusal(work, refusal, factory.pallets))
  }

  print(report.describe_plan(work, mix, factory.pallets))
  if is_comparing {
    print("\n{report.describe_today(pallets_needed(today, factory.pallets))}")
  }
}

// Prints the message on standard error, with any control characters escaped, and returns the code.
fn report_error(exit_code: u8, message: Str) -> u8 {
  io.report(exit_code, "pallets: {system.unquoted_line(message)}")
}

fn main() -> u8 {
  options = cli.read<Options>("pallets") catch e { return cli.report(e) }
  run(options) catch failure {
    return match failure {
      :refused(message) => report_error(1, message)
      :bad_input(message) => report_error(2, message)
      :write_failed(message) => report_error(3, message)
    }
  }

  0
}
