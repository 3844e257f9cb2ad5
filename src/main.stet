// pallets FILE [--speed-up STATION=PERCENT]... [--machines STATION=COUNT]...
//              [--pallets PRODUCT=COUNT]...
//
// Reads a factory file, and prints the smallest mix of pallets that meets its targets.
import cli
import io
import system
import ./factory { Factory }
import ./mva { Outcome }
import ./options { BadOption, Options }
import ./parse { Mistake }
import ./plan { Refusal }
import ./quantity
import ./report { Baseline }
import ./workload { Workload }

// The ways that a run can end without an answer. Each one holds the message for the user.
type Failure = bad_input(Text) | write_failed(Text)

fn read_factory(file: cli.FileOrDash) -> Factory {
  input = io.reader_or_stdin(file.path()).read_all() catch e { fail Failure.bad_input("{e}") }
  parse.read_factory(input) catch Mistake { line, message } {
    fail Failure.bad_input(if line is some(number) { "line {number}: {message}" } else { message })
  }
}

// Many products with many pallets can take minutes, so this says how far it has got.
fn search(work: Workload, available: Size, goal: Str) -> Outcome {
  var last_note = Clock.monotonic()
  plan.smallest_mix(work, available, total => {
    if Clock.monotonic() - last_note >= 5s {
      io.print_error("pallets: still searching, since no mix of up to {total} meets {goal}")
      last_note = Clock.monotonic()
    }
  })
}

fn pallets_needed(today: Workload, available: Size, baseline: Baseline) -> Int? {
  mix = search(today, available, "the targets {baseline.phrase}") catch Refusal(_) { return none }
  mix.counts.sum()
}

fn comparison(today: Workload, available: Size, baseline: Baseline) -> Text {
  report.describe_today(baseline, pallets_needed(today, available, baseline))
}

fn print(text: Str) {
  io.with_stdout(printer => printer(text)) catch e {
    fail Failure.write_failed("the output is incomplete: {e.text()}")
  }
}

// Returns the exit code of a plan or a refusal.
fn run(options: Options) -> u8 {
  // A plan never waits for the comparison, whose search can be far longer.
  claim before report.describe_plan(_, _, _) { pallets_needed never called }

  factory = read_factory(options.file)
  today = Workload.of(factory)
  changes = options.changes(today) catch BadOption { option, message } {
    fail Failure.bad_input("{option}: {message}")
  }

  work = changes.applied_to(today)
  baseline = report.baseline_for(changes)
  if baseline is not none { print("{report.describe_change(changes, today, work)}\n") }

  goal = if options.pallets.is_empty() { "the targets" } else { "the targets with your counts" }
  mix = search(work, factory.pallets, goal) catch refusal {
    // After speed-ups alone, today's search is no longer than the one that has just failed. But too
    // few machines or a set count can be refused at once, and that shouldn't wait for it.
    compares_first = baseline == :speeds and options.pallets.is_empty()
    if compares_first { print(comparison(today, factory.pallets, :speeds)) }
    exit_code = report_error(1, report.describe_refusal(work, refusal, factory.pallets))
    if report.refusal_caution(work, refusal) is some(caution) { io.print_error(caution) }
    if not compares_first and baseline is some(wording) {
      print(comparison(today, factory.pallets, wording))
    }

    return exit_code
  }

  print(report.describe_plan(work, mix, factory.pallets))
  if baseline is some(wording) { print("\n{comparison(today, factory.pallets, wording)}") }
  0
}

// Prints the message on standard error, with any control characters escaped, and returns the code.
fn report_error(exit_code: u8, message: Str) -> u8 {
  io.report(exit_code, "pallets: {system.unquoted_line(message)}")
}

pub fn main() -> u8 {
  options = cli.read<Options>("pallets") catch e { return cli.report(e) }
  run(options) catch failure {
    match failure {
      :bad_input(message) => report_error(2, message)
      :write_failed(message) => report_error(3, message)
    }
  }
}
