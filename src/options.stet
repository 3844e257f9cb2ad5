// The command line, and the changes that its options make to the file's line.
import cli
import ./factory { MachineCount, PalletCount, max_machines }
import ./fraction { Fraction }
import ./quantity
import ./workload { Workload }

// Finds the fewest pallets that each product needs to meet its hourly target.
pub data Options {
  file: cli.FileOrDash,          // the stations, routes and targets, or - for standard input
  speed_up: List<(Text, Text)>,  // plan for a faster machine, as in mill=20%
  machines: List<(Text, Text)>,  // plan for more or fewer machines, as in mill=3
  pallets: List<(Text, Text)>,   // give a product exactly this many pallets, as in housing=6
}

pub Options is cli.Cli {
  file as "FILE",
  speed_up as "--speed-up STATION=PERCENT",
  machines as "--machines STATION=COUNT",
  pallets as "--pallets PRODUCT=COUNT"
}

pub data BadOption { option: Text, message: Text }

// One NAME=VALUE. `at` is the index of the station or product, and `text` is the value as written.
pub data Change<T> { at: Size, name: Text, text: Text, value: T }

// Each list is in the order given.
pub data Changes {
  speed_ups: List<Change<Fraction>>,
  machines: List<Change<MachineCount>>,
  pallets: List<Change<PalletCount>>,
}

pub fn Options.changes(self, today: Workload) -> Changes {
  // A bad count of machines is reported ahead of any other mistake in the options.
  for (name, text) in @machines { _ = read_machines(name, text) }

  stations = today.stations.map(station => station.name)
  products = today.products.map(product => product.name)
  speed_ups = read_each("--speed-up", @speed_up, "station", stations, read_gain)
  machines = read_each("--machines", @machines, "station", stations, (name, text) => {
    if today.stations.any(station => station.name == name and station.kind == :delay) {
      fail BadOption { option: "--machines", message: "'{name}' is a delay, so it has no machines" }
    }

    read_machines(name, text)
  })

  pallets = read_each("--pallets", @pallets, "product", products, read_pallets)
  Changes { speed_ups, machines, pallets }
}

// Reads every use of one option. Each has to name a different one of `names`.
fn read_each<T>(
  option: Str,
  given: [(Text, Text)],
  noun: Str,
  names: [Text],
  read_value: fn(Str, Str) -> T fails BadOption,
) -> List<Change<T>> {
  given.map(((name, text)) => {
    at = names.find(name)
      else fail BadOption { option, message: "there's no {noun} named '{name}'" }
    value = read_value(name, text)
    if given.count(((other, _)) => other == name) > 1 {
      fail BadOption { option, message: "'{name}' is given more than once" }
    }

    Change { at, name, text, value }
  })
}

fn read_gain(name: Str, text: Str) -> Fraction {
  quantity.share(text) else fail expected("--speed-up", "a percentage", "{name}=20%")
}

fn read_machines(name: Str, text: Str) -> MachineCount {
  quantity.machines(text)
    else fail expected("--machines", "a count from 1 to {max_machines}", "{name}=3")
}

fn read_pallets(name: Str, text: Str) -> PalletCount {
  quantity.pallets(text) else fail expected("--pallets", "a whole number of at least 1", "{name}=6")
}

fn expected(option: Str, wanted: Str, example: Str) -> BadOption {
  BadOption { option, message: "expected {wanted}, as in {example}" }
}

pub fn Changes.applied_to(self, today: Workload) -> Workload {
  var work = today
  for change in @speed_ups { work.speed_up(change.at, change.value) }
  for change in @machines { work.set_machines(change.at, change.value) }
  for change in @pallets { work.set_pallets(change.at, change.value) }
  work
}
