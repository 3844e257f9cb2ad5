// Words a plan, or a refusal, for the supervisor.
import unicode
import ./fraction { Fraction }
import ./options { Changes }
import ./outcome { Outcome }
import ./plan { Refusal, float }
import ./scoring { billionths, on_target }
import ./workload { Machine, StationLoad, Workload, seconds_per_hour }

pub fn describe_plan(work: Workload, mix: Outcome, available: Size) -> Text {
  headline = "Circulate {pallets(mix.counts.sum())}, of the {available.with_commas()} available.\n"
  sections = [
    headline,
    product_table(work, mix),
    station_table(work, mix),
    visit_table(work),
    describe_bottleneck(work.machines()),
  ]
  report = sections.join("\n")
  warning = caution(work) else return report
  "{report}\n{warning}\n"
    + "Outputs and lead times may be off by 10% or more, so leave a margin in the targets.\n"
}

fn caution(work: Workload) -> Text? {
  uneven = work.uneven_machines()
  if uneven.is_empty() { return none }
  "Caution: short and long steps share {listed(uneven)}."
}

// Only a closest mix rests on the analysis. The other refusals are exact.
pub fn refusal_caution(work: Workload, refusal: Refusal) -> Text? {
  if refusal is not :falls_short(_) { return none }
  "{try caution(work)}\nOutputs may be off by 10% or more, so these pallets might still do."
}

pub fn describe_refusal(work: Workload, refusal: Refusal, available: Size) -> Text {
  too_few = "the targets can't be met with {pallets(available)}{condition(work)}"
  match refusal {
    :overloaded(machines) => {
      loads = machines.map(machine => "{machine.name} to {load_percent(machine.load)}")
      "the targets are refused, since they would load {listed(loads)} of capacity"
    }
    :too_many_set => "--pallets asks for more than the {pallets(available)} available"
    :set_too_low(at, needed) => {
      "{too_few}: {work.products[at].name} would need {needed.to_fixed(0)} even with no queues"
    }
    :needs_at_least(fewest) => "{too_few}: they would need {fewest.to_fixed(0)} even with no queues"
    :falls_short(closest) => {
      shares = List.filled_by(work.products.size, at => {
        "{closest.counts[at]} for {work.products[at].name} ({percent(closest.outputs[at])} of target)"
      })

      "{too_few}: the closest mix has {listed(shares)}"
    }
  }
}

// The pallets might be enough without the set counts, so a refusal has to mention them.
fn condition(work: Workload) -> Text {
  counts = work.products.filter_map(product => {
    product.pallets.map(count => "{product.name} has exactly {count}")
  })

  if counts.is_empty() { "" } else { " if {listed(counts)}" }
}

// Compares the line as it is with the line after `changes`.
pub fn describe_change(changes: Changes, today: Workload, changed: Workload) -> Text {
  before = workload.bottlenecks(today.machines())
  after = workload.bottlenecks(changed.machines())
  effect = if before.is_empty() {
    "there's still no bottleneck"
  } else if before.map(machine => machine.name) == after.map(machine => machine.name) {
    "the bottleneck is still {with_load(after)}"
  } else {
    "the bottleneck moves from {with_load(before)} to {with_load(after)}"
  }

  phrases = changes.speed_ups.map(change => "{change.name} {change.text} faster")
    + changes.machines.map(
      change => "{change.value.with_noun("machine", "machines")} at {change.name}"
    )
  "With {listed(phrases)}, {effect}.\n"
}

// How a what-if speaks of the file's own line, at the start of a sentence and within one.
pub table Baseline | opening: Str            | phrase: Str {
  speeds           | "At today's speeds"     | "at today's speeds"
  machines         | "With today's machines" | "with today's machines"
}

// Returns none if there's no what-if. Set counts don't make one, since they leave the line as it
// is.
pub fn baseline_for(changes: Changes) -> Baseline? {
  if not changes.machines.is_empty() { return :machines }
  if changes.speed_ups.is_empty() { none } else { :speeds }
}

// `needed` is none if the line as it is can't meet the targets.
pub fn describe_today(baseline: Baseline, needed: Int?) -> Text {
  count = needed else return "{baseline.opening}, the targets can't be met.\n"
  "{baseline.opening}, the line needs {pallets(count)}.\n"
}

fn product_table(work: Workload, mix: Outcome) -> Text {
  var rows: List<List<Text>> = [
    ["Product", "Pallets", "Target/h", "Output/h", "Yield", "Lead time", "With no queues"],
  ]
  for at, product in work.products {
    target = float(product.target)
    starts_per_second = float(product.starts) / F64(seconds_per_hour)
    places = places_for(target)
    rows.push([
      product.name,
      "{mix.counts[at]}",
      target.to_fixed(places),
      hourly(target, mix.outputs[at]).to_fixed(places),
      percent(target / float(product.starts)),
      duration(F64(mix.counts[at]) / (starts_per_second * mix.outputs[at])),
      duration(float(work.pallets_in_process(at)) / starts_per_second),
    ])
  }

  aligned(rows)
}

// An output that's exactly on target mustn't be rounded the other way, and seem to miss it.
fn hourly(target: F64, share: F64) -> F64 {
  if billionths(share) == on_target { target } else { target * share }
}

fn station_table(work: Workload, mix: Outcome) -> Text {
  var rows: List<List<Text>> = [
    ["Station", "Machines", "Load at targets", "Use with this mix", "Pallets here"],
  ]
  machines = work.machines()
  var at = 0
  for station in work.stations {
    busy = pallets_being_served(station, mix)
    match station.kind {
      :machines(count) => {
        load = load_percent(machines[at].load)
        in_use = percent(busy / F64(count))
        rows.push([station.name, "{count}", load, in_use, mix.queues[at].to_fixed(2)])
        at += 1
      }
      :delay => rows.push([station.name, "-", "-", "-", busy.to_fixed(2)])
    }
  }

  // A line of single machines has no need of their counts.
  if not work.stations.any(station => station.kind is :machines(count) and count > 1) {
    for edit row in rows { _ = row.remove(1) }
  }

  aligned(rows)
}

fn pallets_being_served(station: StationLoad, mix: Outcome) -> F64 {
  var total = 0.0
  for product, load in station.loads { total += float(load) * mix.outputs[product] }
  total
}

fn visit_table(work: Workload) -> Text {
  var rows: List<List<Text>> = [["Visits per part"] + work.products.map(product => product.name)]
  for station in work.stations {
    cells = station.visits.map(visits => if visits.is_zero() { "-" } else { visits.to_fixed(3) })
    rows.push([station.name] + cells)
  }

  aligned(rows)
}

fn describe_bottleneck(machines: [Machine]) -> Text {
  busiest = workload.bottlenecks(machines)
  if busiest.is_empty() {
    return "There's no bottleneck, since no part visits a machine.\n"
  }

  today = "The bottleneck is {with_load(busiest)}.\n"
  shift = workload.next_shift(machines)
    else return "{today}No other machine has work, so there's none for it to move to.\n"

  // Rounded up, so that any gain above the one that's shown really does move it.
  gain = shift.gain.mul(Fraction(100)).to_fixed(1, :up)
  sped_up = if busiest.size == 1 { "{busiest[0].name} runs" } else { "each of those runs" }
  "{today}If {sped_up} more than {gain}% faster, it moves to {with_load(shift.to)}.\n"
}

// Names one machine, or several that have the same load.
fn with_load(tied: [Machine]) -> Text {
  load = load_percent(tied[0].load)
  if tied.size == 1 { return "{tied[0].name} ({load} load)" }
  "a tie between {listed(tied.map(machine => machine.name))} ({load} load)"
}

// The first column has names, and the others have numbers.
fn aligned(rows: [List<Text>]) -> Text {
  unicode.format_table(rows, List.filled_by(rows[0].size, at => {
    if at == 0 { unicode.Align.left } else { :right }
  }))
}

fn pallets(count: Int) -> Text { count.with_noun("pallet", "pallets") }

fn listed(items: [Text]) -> Text {
  if items.size <= 1 { return items.join("") }
  "{items[..items.size - 1].join(", ")} and {items[items.size - 1]}"
}

// Two decimal places, or enough to show two digits of a small number.
fn places_for(number: F64) -> Int {
  var places = 2
  while number * 10.0.powi(places) < 10.0 { places += 1 }
  places
}

fn duration(seconds: F64) -> Text {
  if seconds < 120.0 { return "{seconds.to_fixed(1)} s" }
  if seconds < 7200.0 { return "{(seconds / 60.0).to_fixed(1)} min" }
  "{(seconds / 3600.0).to_fixed(1)} h"
}

// Falling short of 100% decides the answer, so rounding mustn't hide it.
fn with_percent_sign(digits: Str, is_short: Bool) -> Text {
  if is_short and digits == "100.0" { ">99.9%" } else { "{digits}%" }
}

fn load_percent(load: Fraction) -> Text {
  with_percent_sign(load.mul(Fraction(100)).to_fixed(1), load.is_below(Fraction(1)))
}

fn percent(share: F64) -> Text {
  with_percent_sign((share * 100.0).to_fixed(1), billionths(share) < on_target)
}
