// pallets FILE [--speed-up STATION=PERCENT]... [--machines STATION=COUNT]...
//              [--pallets PRODUCT=COUNT]...
//
// Reads a factory file, and prints the smallest mix of pallets that meets its targets.
import cli
import io
import system
import ./factory { Factory }
import ./options { BadOption, Options }
import ./outcome { Outcome }
import ./parse { Mistake }
import ./plan { Refusal }
import ./report { Baseline }
import ./workload { Workload }

// The ways that a run can end without an answer. Each one holds the message for the user.
type Failure = bad_input(Text) | write_failed(Text)

fn read_factory(file: cli.FileOrDash) -> Factory {
  input = io.reader_or_stdin(file.path()).read_all() catch e { fail Failure.bad_input("{e}") }
  parse.read_factory(input) catch Mistake { line, message } {
    fail Failure.bad_input(if line is some(number) { "line {number}: {message}" } else { message })
  }
}

// Many products with many pallets can take minutes, so this says how far it has got.
fn search(work: Workload, available: Size, goal: Str) -> Outcome {
  var last_note = Clock.monotonic()
  plan.smallest_mix(work, available, total => {
    if Clock.monotonic() - last_note >= 5s {
      io.print_error("pallets: still searching, since no mix of up to {total} meets {goal}")
      last_note = Clock.monotonic()
    }
  })
}

fn pallets_needed(today: Workload, available: Size, baseline: Baseline) -> Int? {
  mix = search(today, available, "the targets {baseline.phrase}") catch Refusal(_) { return none }
  mix.counts.sum()
}

fn print(text: Str) {
  io.with_stdout(printer => printer(text)) catch e {
    fail Failure.write_failed("the output is incomplete: {e.text()}")
  }
}

// If there's no plan, it prints nothing and returns the reason.
fn print_plan(work: Workload, available: Size, goal: Str) -> Refusal? {
  mix = search(work, available, goal) catch refusal { return refusal }
  print(report.describe_plan(work, mix, available))
  none
}

fn print_refusal(work: Workload, refusal: Refusal, available: Size) {
  _ = report_error(1, report.describe_refusal(work, refusal, available))
  if report.refusal_caution(work, refusal) is some(caution) { io.print_error(caution) }
}

// Returns the exit code of a plan or a refusal.
fn run(options: Options) -> u8 {
  // A plan never waits for the comparison, whose search can be far longer.
  claim before report.describe_plan(_, _, _) { pallets_needed never called }

  factory = read_factory(options.file)
  today = Workload.of(factory)
  changes = options.changes(today) catch BadOption { option, message } {
    fail Failure.bad_input("{option}: {message}")
  }

  work = changes.applied_to(today)
  baseline = report.baseline_for(changes)
  if baseline is not none { print("{report.describe_change(changes, today, work)}\n") }

  goal = if changes.pallets.is_empty() { "the targets" } else { "the targets with your counts" }
  refusal = print_plan(work, factory.pallets, goal)

  // After speed-ups alone, today's search is no longer than one that has just failed. But too few
  // machines or a set count can be refused at once, and that shouldn't wait for it.
  refuses_last = baseline == :speeds and changes.pallets.is_empty()
  if not refuses_last and refusal is some(reason) { print_refusal(work, reason, factory.pallets) }
  if baseline is some(wording) {
    gap = if refusal is none { "\n" } else { "" }
    print(gap + report.describe_today(wording, pallets_needed(today, factory.pallets, wording)))
  }

  if refuses_last and refusal is some(reason) { print_refusal(work, reason, factory.pallets) }
  if refusal is none { 0 } else { 1 }
}

// Prints the message on standard error, with any control characters escaped, and returns the code.
fn report_error(exit_code: u8, message: Str) -> u8 {
  io.report(exit_code, "pallets: {system.unquoted_line(message)}")
}

pub fn main() -> u8 {
  options = cli.read<Options>("pallets") catch e { return cli.report(e) }
  run(options) catch failure {
    match failure {
      :bad_input(message) => report_error(2, message)
      :write_failed(message) => report_error(3, message)
    }
  }
}
