// Compares all that the command prints with the plain model, on random lines.
import server/scenarios { CommandResult, run_command }
import ../support/model { Line, Model, full_load, station_count }
import ../support/tool { row, with_tool }

fn shows(cell: Str, number: F64, last_place: F64) -> Bool {
  cell.to_float() is some(shown) and (shown - number).abs() <= 0.501 * last_place
}

fn shows_percent(cell: Str, share: F64) -> Bool {
  shows(if cell == ">99.9%" { "100" } else { cell.trim_suffix("%") }, 100.0 * share, 0.1)
}

fn machines_in(text: Str) -> List<Int> {
  List.filled_by(station_count + 1, at => at).filter(at => text.contains("m{at}"))
}

fn machines_where(line: Line, is_wanted: fn(Int) -> Bool) -> List<Int> {
  List.filled_by(station_count, at => at).filter(at => is_wanted(line.load(at)))
}

fn expect_best_plan(line: Line, report: Str) {
  rows = List.filled_by(line.jobs.size, at => row(report, "p{at}"))
  counts = rows.map(cells => cells[1].to_int() else panic("a count is a whole number"))
  total = counts.sum()
  expect row(report, "Circulate")[1] == "{total}" and total <= line.pallets
  expect line.allows(counts)

  var plain = Model(line)
  expect plain.lowest_output(counts) > max(1.0, plain.best_with(total)) - 1e-9
  for fewer in 0..total { expect plain.best_with(fewer) < 1.0 - 1e-9 }
  for at, output in plain.outputs(counts) {
    job = line.jobs[at]
    expect shows(rows[at][3], output * F64(job.target), 0.01)
    unit = if rows[at][6] == "s" { 1.0 } else if rows[at][6] == "min" { 60.0 } else { 3600.0 }
    expect shows(rows[at][5], job.lead_time(counts[at], output) / unit, 0.1)
  }

  expect_stations(line, plain.outputs(counts), total, report)
  for at, queue in plain.queues(counts) {
    expect shows(station_row(line, report, at)[3], queue, 0.01)
  }
}

// A station's row, without the count of machines that's there only if some station has several.
fn station_row(line: Line, report: Str, station: Int) -> List<Text> {
  var cells = row(report, "m{station}")
  if line.machines.any(count => count > 1) {
    expect cells.remove(1)
      == if line.machines.get(station) is some(count) { "{count}" } else { "-" }
  }

  expect cells.size == 4
  cells
}

fn expect_stations(line: Line, outputs: [F64], total: Int, report: Str) {
  rows = List.filled_by(station_count + 1, at => station_row(line, report, at))
  for station, machines in line.machines {
    busy = List
      .filled_by(outputs.size, at => outputs[at] * F64(line.jobs[at].load(station, machines)))
      .sum()
    expect shows_percent(rows[station][2], busy / F64(full_load))
  }

  placed = rows.map(cells => cells[3].to_float() else panic("a queue is a number")).sum()
  expect (placed - F64(total)).abs() <= 0.00501 * F64(rows.size)
}

fn expect_closest_mix(line: Line, message: Str) {
  (_, some(listing)) = message.cut_text("the closest mix has ") else return
  entries =
    listing.replace(" and ", ", ").split(',').map(entry => entry.words().map(word => "{word}"))
  expect entries.map(words => words[2]) == List.filled_by(line.jobs.size, at => "p{at}")

  counts = entries.map(words => words[0].to_int() else panic("a count is a whole number"))
  expect counts.sum() <= line.pallets and line.allows(counts)

  var plain = Model(line)
  for total in 0..=line.pallets {
    expect plain.best_with(total) < plain.lowest_output(counts) + 1e-9
  }

  for at, output in plain.outputs(counts) {
    expect shows_percent(entries[at][3].trim_prefix("("), output)
  }
}

fn expect_bottleneck(line: Line, report: Str) {
  loads = List.filled_by(station_count, at => line.load(at))
  for at, load in loads {
    expect shows_percent(station_row(line, report, at)[1], F64(load) / F64(full_load))
  }

  highest = loads.max() else 0
  if highest == 0 { return }
  named = row(report, "The").join(" ")
  expect machines_in(named) == machines_where(line, load => load == highest)

  next = loads.filter(load => 0 < load < highest).max() else return
  (gain, some(moved_to)) = row(report, "If").join(" ").cut('%') else panic("a gain is in percent")
  tenths = (1000 * (highest - next)).ceil_div(next)
  expect gain.ends_with(" {tenths / 10}.{tenths % 10}")
  expect machines_in(moved_to) == machines_where(line, load => load == next)
}

// Any two of the model's step times differ by more than 10%.
fn uneven_machines(line: Line) -> List<Int> {
  visits = line.jobs.flat_map(job => job.visits)
  List.filled_by(station_count, at => at).filter(at => {
    Set.of(visits.filter(visit => visit.station == at).map(visit => visit.seconds)).size > 1
  })
}

// Whatever gives a mix's outputs has to say where they're rough, and nothing else does.
fn expect_caution(line: Line, printed: Str) {
  has_outputs = printed.contains("Output/h") or printed.contains("of target")
  (_, caution) = printed.cut_text("Caution:")
  expect machines_in(caution else "") == if has_outputs { uneven_machines(line) } else { [] }
}

fn expect_right_answer(line: Line, result: CommandResult) {
  full = machines_where(line, load => load >= full_load)
  (refusal, _) = result.stderr.cut('\n')
  expect machines_in(refusal) == full
  expect_caution(line, result.stdout)
  expect_caution(line, result.stderr)
  if result.exit_code == 0 {
    expect_best_plan(line, result.stdout)
    expect_bottleneck(line, result.stdout)
    expect result.stderr == ""
    return
  }

  expect result.exit_code == 1 and not result.stdout.contains("Circulate")
  if full.is_empty() {
    expect_closest_mix(line, refusal)
    var plain = Model(line)
    for total in 0..=line.pallets { expect plain.best_with(total) < 1.0 - 1e-9 }
  }
}

test "what's printed matches a plain trial of every mix, for up to four products" (seed: u64)
    with scenarios {
  line = model.random_line(seed, each(1, 4))
  with_tool(() => expect_right_answer(line, run_command("-", input: line.text())))
}

test "a station that's half as fast, and then sped up by 100%, changes nothing" (seed: u64)
    with scenarios {
  line = model.random_line(seed, each(1, 4))
  station = Int(seed % 4)
  with_tool(() => {
    slowed = line.slowed(station).text()
    expect_right_answer(line, run_command("- --speed-up m{station}=100%", input: slowed))
  })
}

test "a what-if gets the answer for its own counts, whatever the file's are" (seed: u64)
    with scenarios {
  line = model.random_line(seed, 4)
  today = Line { ..line.slowed(1), machines: [line.machines[0], 2, 1] }
  options = "--machines m2={line.machines[2]} --speed-up m1=100% --machines m1={line.machines[1]}"
  with_tool(() => expect_right_answer(line, run_command("- {options}", input: today.text())))
}

test "with set counts, what's printed matches a plain trial of the mixes that have them" (seed: u64)
    with scenarios {
  line = model.random_line(seed, each(1, 4)).with_random_counts(seed)
  with_tool(() => {
    expect_right_answer(line, run_command("-{line.pallet_options()}", input: line.text()))
  })
}

test "set counts change a what-if's plan, but not its first and last lines" (seed: u64)
    with scenarios {
  line = model.random_line(seed, 4).with_random_counts(seed)
  today = Line { ..line.slowed(3), machines: line.machines[..2] + [4] }.text()
  what_if = "- --machines m2={line.machines[2]} --speed-up m3=100%"
  with_tool(() => {
    result = run_command(what_if + line.pallet_options(), input: today)
    expect_right_answer(line, result)

    without = run_command(what_if, input: today)
    expect result.stdout.lines().first() == without.stdout.lines().first()
    expect result.stdout.lines().last() == without.stdout.lines().last()
  })
}
