// The exact load that the targets put on each station, which doesn't depend on the pallets.
import ./factory { Factory, Kind }
import ./fraction { Fraction }
import ./rational { whole }
import ./visits

pub const seconds_per_hour = 3600

// `target` is in good parts an hour, and `starts` adds the parts that will be scrapped.
pub data Demand { name: Text, target: Fraction, starts: Fraction }

// `visits`, `loads` and `in_hand` have an item for each product.
pub data StationLoad {
  name: Text,
  kind: Kind,
  visits: List<Fraction>,  // for one part that's started
  // the hours of work that an hour's target brings, so a machine is full at 1
  loads: List<Fraction>,
  in_hand: List<Fraction>,  // each step's load times its hours, which is what it makes others wait
  step_hours: List<Fraction>,  // the length of each step here that some part gets to
}

pub data Workload { products: List<Demand>, stations: List<StationLoad> }

pub fn Workload.of(factory: Factory) -> Workload {
  zeros = List.filled(factory.products.size, Fraction(0))
  var products = List<Demand>()
  var stations = factory.stations.map(station => {
    StationLoad {
      name: station.name,
      kind: station.kind,
      visits: zeros,
      loads: zeros,
      in_hand: zeros,
      step_hours: [],
    }
  })

  for index, product in factory.products {
    flow = visits.solve(product.route)
    starts = product.target.div(flow.good_share)
    products.push(Demand { name: product.name, target: product.target, starts })
    for at, step in product.route.steps {
      hours = step.seconds.div(Fraction(seconds_per_hour))
      load = starts.mul(flow.visits[at]).mul(hours)
      edit station = stations[step.station]
      station.visits[index] = station.visits[index].add(flow.visits[at])
      station.loads[index] = station.loads[index].add(load)
      station.in_hand[index] = station.in_hand[index].add(load.mul(hours))
      if not flow.visits[at].is_zero() { station.step_hours.push(hours) }
    }
  }

  Workload { products, stations }
}

// How many of a product's pallets are being worked on or carried, on average, at its target.
pub fn Workload.pallets_in_process(self, product: Size) -> Fraction {
  fraction.sum(@stations.map(station => station.loads[product]))
}

// Names the machines where one step is more than 10% longer than another. A quick pallet can't pass
// a slow one, which the analysis largely misses, so on a long line its error nears that difference.
pub fn Workload.uneven_machines(self) -> List<Text> {
  @stations
    .filter(station => station.kind == :machine and are_uneven(station.step_hours))
    .map(station => station.name)
}

fn are_uneven(lengths: [Fraction]) -> Bool {
  var shortest = lengths.first() else return false
  for length in lengths {
    if length.is_below(shortest) { shortest = length }
  }

  limit = shortest.mul(Fraction(11, 10))
  lengths.any(length => limit.is_below(length))
}

// A gain of 1/4 means that the station does a quarter more work in the same time.
pub fn Workload.speed_up(edit self, station: Size, gain: Fraction) {
  speed = Fraction(1).add(gain)
  for edit load in @stations[station].loads { load = load.div(speed) }
  for edit hours in @stations[station].in_hand { hours = hours.div(speed.mul(speed)) }
  for edit hours in @stations[station].step_hours { hours = hours.div(speed) }
}

// One machine's load from all of the products.
pub data Machine { name: Text, load: Fraction }

// Leaves out the delays, which can't fill up.
pub fn Workload.machines(self) -> List<Machine> {
  @stations
    .filter(station => station.kind == :machine)
    .map(station => Machine { name: station.name, load: fraction.sum(station.loads) })
}

pub spec fn Machine.is_full(self) -> Bool { not @load.value().is_below(whole(1)) }

pub fn overloaded(machines: [Machine]) -> List<Machine> {
  claim every machine in machines {
    if machine.is_full() { result.has(machine) }
  }

  claim every machine in result { machine.is_full() and machines.has(machine) }

  machines.filter(machine => not machine.load.is_below(Fraction(1)))
}

spec fn Machine.is_busier_than(self, other: Machine) -> Bool {
  other.load.value().is_below(@load.value())
}

// Returns the machine with the highest load, or all of them if there's a tie.
pub fn bottlenecks(machines: [Machine]) -> List<Machine> {
  claim every machine in machines {
    result.has(machine) == every other in machines { not other.is_busier_than(machine) }
  }

  claim every machine in result { machines.has(machine) }

  machines.filter(machine => machines.all(other => not machine.load.is_below(other.load)))
}

// Once the bottlenecks are faster by more than `gain`, the machines in `to` take their place.
pub data Shift { gain: Fraction, to: List<Machine> }

// Returns none if the bottlenecks are the only machines that have any work.
pub fn next_shift(machines: [Machine]) -> Shift? {
  busiest = bottlenecks(machines)
  others = machines.filter(machine => not busiest.has(machine) and not machine.load.is_zero())
  to = bottlenecks(others)
  next = try to.first()
  gain = busiest[0].load.div(next.load).checked_sub(Fraction(1))
    else panic("a bottleneck has the highest load")
  Shift { gain, to }
}
