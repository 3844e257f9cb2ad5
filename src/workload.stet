// The exact load that the targets put on each station, which doesn't depend on the pallets.
import ./factory { Factory, Kind, MachineCount, PalletCount, Product }
import ./fraction { Fraction, values }
import ./rational { Rational, whole }
import ./route { Step }
import ./visits { Flow }

pub const seconds_per_hour = 3600

// `target` is in good parts an hour, and `starts` adds the parts that will be scrapped.
// `pallets` is none unless the product's count is already decided.
pub data Demand { name: Text, target: Fraction, starts: Fraction, pallets: PalletCount? = none }

// `visits` and `loads` have an item for each product.
pub data StationLoad {
  name: Text,
  kind: Kind,
  visits: List<Fraction>,  // for one part that's started
  // the hours of work that an hour's target brings, so each 1 keeps a machine busy
  loads: List<Fraction>,
  step_hours: List<Fraction>,  // the length of each step here that some part gets to
}

pub data Workload { products: List<Demand>, stations: List<StationLoad> }

// What a product's figures at one station should be.
pub spec data Figures { visits: Rational, load: Rational }

pub spec fn starts_for(product: Product, flow: Flow) -> Rational {
  product.target.value().over(flow.good_share.value())
}

// Adds up the steps at `station`, given the parts started in an hour and each one's visits.
pub spec fn figures_for(
  steps: [Step],
  starts: Rational,
  visits: [Fraction],
  station: Int,
) -> Figures {
  nothing = Figures { visits: whole(0), load: whole(0) }
  last = steps.last() else return nothing
  passes = visits.get(steps.size - 1) else return nothing
  others = figures_for(steps[..steps.size - 1], starts, visits, station)
  if last.station != station { return others }
  hours = last.seconds.value().over(whole(3600))
  load = starts.times(passes.value()).times(hours)
  Figures { visits: others.visits.plus(passes.value()), load: others.load.plus(load) }
}

pub spec fn StationLoad.has(self, product: Int, figures: Figures) -> Bool {
  @visits.get(product) is some(visits)
    and visits.value() == figures.visits
    and @loads.get(product) is some(load)
    and load.value() == figures.load
}

pub spec fn Workload.counts(self, index: Int, product: Product, flow: Flow) -> Bool {
  starts = starts_for(product, flow)
  @products.get(index) is some(demand)
    and demand.name == product.name
    and demand.target == product.target
    and demand.pallets is none
    and demand.starts.value() == starts
    and every at, station in @stations {
      station.has(index, figures_for(product.route.steps, starts, flow.visits, at))
    }
}

pub fn Workload.of(factory: Factory) -> Workload {
  claim result.products.size == factory.products.size
  claim result.stations.size == factory.stations.size
  claim every at, station in result.stations {
    station.name == factory.stations[at].name
      and station.kind == factory.stations[at].kind
      and station.loads.size == factory.products.size
  }

  // Every pass through rework, and every scrapped part, is in the loads.
  claim every index, product in factory.products {
    result.counts(index, product, visits.solve(product.route))
  }

  flows = factory.products.map(product => visits.solve(product.route))
  products = List.filled_by(flows.size, index => {
    product = factory.products[index]
    starts = product.target.div(flows[index].good_share)
    Demand { name: product.name, target: product.target, starts }
  })

  stations = List.filled_by(factory.stations.size, at => load_at(factory, at, flows, products))
  Workload { products, stations }
}

fn load_at(factory: Factory, at: Size, flows: [Flow], demands: [Demand]) -> StationLoad {
  require at < factory.stations.size
  require flows.size == factory.products.size, demands.size == factory.products.size
  claim result.name == factory.stations[at].name and result.kind == factory.stations[at].kind
  claim result.loads.size == factory.products.size
  claim every index, product in factory.products {
    result.has(
      index,
      figures_for(product.route.steps, demands[index].starts.value(), flows[index].visits, at),
    )
  }

  usages = List.filled_by(flows.size, index => {
    usage_of(factory.products[index].route.steps, demands[index].starts, flows[index].visits, at)
  })

  StationLoad {
    name: factory.stations[at].name,
    kind: factory.stations[at].kind,
    visits: usages.map(each => each.visits),
    loads: usages.map(each => each.load),
    step_hours: usages.flat_map(each => each.step_hours),
  }
}

// One product's part of a StationLoad.
data Usage {
  visits: Fraction = Fraction(0),
  load: Fraction = Fraction(0),
  step_hours: List<Fraction> = [],
}

spec fn Usage.figures(self) -> Figures { Figures { visits: @visits.value(), load: @load.value() } }

fn usage_of(steps: [Step], starts: Fraction, visits: [Fraction], station: Size) -> Usage {
  require visits.size == steps.size
  claim result.figures() == figures_for(steps, starts.value(), visits, station)

  var usage = Usage {}
  for at, step in steps {
    invariant usage.figures() == figures_for(steps[..at], starts.value(), visits, station)

    if step.station != station { continue }
    hours = step.seconds.div(Fraction(seconds_per_hour))
    load = starts.mul(visits[at]).mul(hours)
    usage.visits = usage.visits.add(visits[at])
    usage.load = usage.load.add(load)
    if not visits[at].is_zero() { usage.step_hours.push(hours) }
  }

  usage
}

pub spec fn Workload.in_process(self, product: Int) -> Rational {
  rational.total(@stations.map(station => values(station.loads).get(product) else whole(0)))
}

// How many of a product's pallets are being worked on or carried, on average, at its target.
pub fn Workload.pallets_in_process(self, product: Size) -> Fraction {
  require every station in @stations { product < station.loads.size }
  claim result.value() == @in_process(product)

  fraction.sum(@stations.map(station => station.loads[product]))
}

// Names the stations where one step is more than 10% longer than another. A quick pallet can't pass
// a slow one, which the analysis largely misses, so on a long line its error nears that difference.
pub fn Workload.uneven_machines(self) -> List<Text> {
  @stations
    .filter(station => station.kind != :delay and are_uneven(station.step_hours))
    .map(station => station.name)
}

fn are_uneven(lengths: [Fraction]) -> Bool {
  var shortest = lengths.first() else return false
  for length in lengths {
    if length.is_below(shortest) { shortest = length }
  }

  limit = shortest.mul(Fraction(11, 10))
  lengths.any(length => limit.is_below(length))
}

// A gain of 1/4 means that the station does a quarter more work in the same time.
pub fn Workload.speed_up(edit self, station: Size, gain: Fraction) {
  require station < @stations.size
  claim @products == old @products and @stations.size == (old @stations).size
  claim every at, other in @stations {
    if at != station { other == (old @stations)[at] }
  }

  claim @stations[station].runs_at(whole(1).plus(gain.value()), (old @stations)[station])

  speed = Fraction(1).add(gain)
  edit faster = @stations[station]
  faster.loads = divided(faster.loads, speed)
  faster.step_hours = divided(faster.step_hours, speed)
}

// Whether this is the station `before`, doing the same work `speed` times as fast.
pub spec fn StationLoad.runs_at(self, speed: Rational, before: StationLoad) -> Bool {
  @name == before.name
    and @kind == before.kind
    and @visits == before.visits
    and values(@loads) == before.loads.map(load => load.value().over(speed))
    and values(@step_hours) == before.step_hours.map(hours => hours.value().over(speed))
}

fn divided(numbers: [Fraction], divisor: Fraction) -> List<Fraction> {
  claim values(result) == numbers.map(number => number.value().over(divisor.value()))

  numbers.map(number => number.div(divisor))
}

// The station has the same work to do, on more machines or fewer.
pub fn Workload.set_machines(edit self, station: Size, count: MachineCount) {
  require station < @stations.size and @stations[station].kind != :delay
  claim @products == old @products and @stations.size == (old @stations).size
  claim every at, other in @stations {
    if at != station { other == (old @stations)[at] }
  }

  claim @stations[station] == StationLoad { ..(old @stations)[station], kind: :machines(count) }

  @stations[station].kind = :machines(count)
}

pub fn Workload.set_pallets(edit self, product: Size, count: PalletCount) {
  require product < @products.size
  claim @stations == old @stations
  claim @products
    == (old @products).with_item_at(product, Demand { ..(old @products)[product], pallets: count })

  @products[product].pallets = count
}

// Whether the mix has a count for each product, and the right one wherever that's set.
pub spec fn Workload.allows(self, mix: [Int]) -> Bool {
  mix.size == @products.size and every at, product in @products {
    if product.pallets is some(count) { mix[at] == count }
  }
}

pub spec fn Workload.set_counts(self) -> [Int] { @products.map(product => product.pallets else 0) }

// The total of the counts that are already decided, which may not fit in an Int.
pub fn Workload.pallets_set(self) -> i128 {
  claim result == @set_counts().sum()

  @products.sum(product => i128(product.pallets else 0))
}

// A station's name, and the load from all of the products on each one of its machines.
pub data Machine { name: Text, load: Fraction }

pub spec fn Machine.stands_for(self, station: StationLoad) -> Bool {
  station.kind is :machines(count)
    and @name == station.name
    and @load.value() == rational.total(values(station.loads)).over(whole(count))
    and @is_full() != station.can_cope()
}

// Whether an hour's targets bring less work than the station's machines can do in an hour.
pub spec fn StationLoad.can_cope(self) -> Bool {
  if @kind is :machines(count) {
    rational.total(values(@loads)).is_below(whole(count))
  } else {
    true
  }
}

// Returns none for a delay.
pub fn StationLoad.machine(self) -> Machine? {
  claim (result is none) == (@kind == :delay)
  claim if result is some(machine) { machine.stands_for(self) }

  count = try @kind.count()
  work = fraction.sum(@loads)
  proof sharing_the_work(work.value(), count)
  Machine { name: @name, load: work.div(Fraction(count)) }
}

proof fn sharing_the_work(work: Rational, count: Int) {
  require work.top >= 0, work.bottom > 0, count > 0
  claim work.over(whole(count)).is_below(whole(1)) == work.is_below(whole(count))
}

// Leaves out the delays, which can't fill up.
pub fn Workload.machines(self) -> List<Machine> {
  claim every machine in result {
    any station in @stations { machine.stands_for(station) }
  }

  claim every station in @stations {
    if station.kind != :delay {
      any machine in result { machine.stands_for(station) }
    }
  }

  @stations.filter_map(station => station.machine())
}

pub spec fn Machine.is_full(self) -> Bool { not @load.value().is_below(whole(1)) }

pub fn overloaded(machines: [Machine]) -> List<Machine> {
  claim every machine in machines {
    if machine.is_full() { result.has(machine) }
  }

  claim every machine in result { machine.is_full() and machines.has(machine) }

  machines.filter(machine => not machine.load.is_below(Fraction(1)))
}

spec fn Machine.is_busier_than(self, other: Machine) -> Bool {
  other.load.value().is_below(@load.value())
}

// An idle machine holds nothing up, even if it's the only one.
pub spec fn Machine.is_bottleneck(self, machines: [Machine]) -> Bool {
  machines.has(self)
    and @load.value() != whole(0)
    and every other in machines { not other.is_busier_than(self) }
}

// Returns the machine with the highest load, or all of them if there's a tie.
pub fn bottlenecks(machines: [Machine]) -> List<Machine> {
  claim every machine in machines { result.has(machine) == machine.is_bottleneck(machines) }
  claim every machine in result { machines.has(machine) }

  // A line that has any work has a bottleneck.
  claim result.is_empty() == every machine in machines { machine.load.value() == whole(0) }

  proof one_is_busiest(machines)
  machines.filter(machine => {
    not machine.load.is_zero() and machines.all(other => not machine.load.is_below(other.load))
  })
}

// Once the bottlenecks are faster by more than `gain`, the machines in `to` take their place.
pub data Shift { gain: Fraction, to: List<Machine> }

pub spec fn without_bottlenecks(machines: [Machine]) -> [Machine] {
  machines.filter(machine => not machine.is_bottleneck(machines))
}

// Returns none if the bottlenecks are the only machines that have any work.
pub fn next_shift(machines: [Machine]) -> Shift? {
  spec rest = without_bottlenecks(machines)
  claim (result is none) == every machine in rest { machine.load.value() == whole(0) }
  claim if result is some(shift) {
    (every machine in shift.to { machine.is_bottleneck(rest) }) and every machine in rest {
      if machine.is_bottleneck(rest) { shift.to.has(machine) }
    }
  }

  // Any greater speed-up takes a bottleneck below the machines in `to`, and no other does.
  claim if result is some(shift) {
    every first in machines {
      every next in shift.to {
        if first.is_bottleneck(machines) { drops_below_after(shift.gain, first.load, next.load) }
      }
    }
  }

  busiest = bottlenecks(machines)
  others = machines.filter(machine => not busiest.has(machine))
  to = bottlenecks(others)
  next = try to.first()
  gain = busiest[0].load.div(next.load).checked_sub(Fraction(1))
    else panic("a bottleneck has the highest load")
  proof gain_is_threshold(gain, busiest[0].load, next.load)
  prove every first in machines {
    if first.is_bottleneck(machines) { first.load.value() == busiest[0].load.value() }
  } by {
    fraction.tie_is_equal(first.load, busiest[0].load)
  }

  prove every tied in to { tied.load.value() == next.load.value() } by {
    fraction.tie_is_equal(tied.load, next.load)
  }

  Shift { gain, to }
}

spec fn drops_below_after(threshold: Fraction, load: Fraction, other: Fraction) -> Bool {
  every gain: Fraction {
    load.value().over(whole(1).plus(gain.value())).is_below(other.value())
      == threshold.value().is_below(gain.value())
  }
}

proof fn gain_is_threshold(threshold: Fraction, load: Fraction, other: Fraction) {
  require other.value() != whole(0)
  require whole(1).plus(threshold.value()) == load.value().over(other.value())
  claim drops_below_after(threshold, load, other)

  prove every gain: Fraction {
    load.value().over(whole(1).plus(gain.value())).is_below(other.value())
      == threshold.value().is_below(gain.value())
  } by {
    rational.speed_needed(load.value(), other.value(), threshold.value(), gain.value())
  }
}

proof fn one_is_busiest(machines: [Machine]) {
  claim machines.size == 0 or any machine in machines {
    every other in machines { not other.is_busier_than(machine) }
  }

  if machines.size > 1 {
    earlier = machines[..machines.size - 1]
    last = machines[machines.size - 1]
    one_is_busiest(earlier)
    if earlier.first_where(machine => every other in earlier { not other.is_busier_than(machine) })
        is some(busiest) {
      if last.is_busier_than(busiest) {
        prove every other in machines { not other.is_busier_than(last) }
      }
    }
  }
}
