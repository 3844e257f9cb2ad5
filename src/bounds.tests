// The limits on how far other products can hold one up, on random lines with very uneven steps.
// These go from a factory file to its outputs, and don't depend on how the limits are kept.
import random
import ./factory { PalletCount }
import ./parse
import ./plan
import ./support/oracle
import ./workload { Workload }

// One part in `one_in` takes the step. A product has at most one at each station.
data UnevenStep { station: Int, seconds: Int, one_in: Int }
data UnevenProduct { steps: List<UnevenStep>, pallets: Int }
data UnevenLine { machines: List<Int>, products: List<UnevenProduct> }

fn random_uneven_line(seed: u64, most_machines: Int) -> UnevenLine {
  var rng = random.new(seed)
  machines = List.filled_by(rng.between(1, 4), _ => rng.between(1, most_machines))
  products = List.filled_by(rng.between(2, 4), _ => {
    var stations = List.filled_by(machines.size, at => at)
    rng.shuffle(edit stations)
    steps = List.filled_by(rng.between(1, machines.size), at => UnevenStep {
      station: stations[at],
      seconds: rng.between(10, 20) * 2.pow(rng.below(10)),
      one_in: if at > 0 and rng.below(3) == 0 { 10.pow(rng.between(1, 6)) } else { 1 },
    })

    UnevenProduct { steps, pallets: rng.between(1, if rng.below(3) == 0 { 12 } else { 3 }) }
  })

  UnevenLine { machines, products }
}

fn UnevenStep.text(self) -> Text { "m{@station} {@seconds}s" }

// The targets are so low that any counts get a plan.
fn UnevenLine.text(self) -> Text {
  var text = "pallets 99\n"
  for at, count in @machines { text.add("station m{at} x{count}\n") }
  for index, product in @products {
    text.add("product p{index} 0.001/h\n")
    usual = product.steps.filter(step => step.one_in == 1)
    rare = product.steps.filter(step => step.one_in > 1)
    branches = rare.map(step => "{(100.0 / F64(step.one_in)).to_fixed(10)}% m{step.station}, ")
    text.add(usual.map(step => step.text()).join("\n") + " -> {branches.join("")}done\n")
    for step in rare { text.add("{step.text()} -> done\n") }
  }

  text
}

fn hourly_outputs(text: Str, counts: [Int]) -> List<F64> {
  factory = parse.read_factory(text)
  var work = Workload.of(factory)
  for at, count in counts { work.set_pallets(at, PalletCount(count)) }
  shares = plan.smallest_mix(work, factory.pallets, _ => {}).outputs
  List.filled_by(counts.size, at => shares[at] * plan.float(factory.products[at].target))
}

fn UnevenLine.outputs(self) -> List<F64> {
  hourly_outputs(@text(), @products.map(product => product.pallets))
}

fn UnevenProduct.step_at(self, station: Int) -> UnevenStep? {
  @steps.first_where(step => step.station == station)
}

fn UnevenStep.hours(self) -> F64 { F64(@seconds) / 3600.0 }

// The hours that an average part needs at a station.
fn UnevenProduct.work(self, station: Int) -> F64 {
  @step_at(station).map(step => step.hours() / F64(step.one_in)) else 0.0
}

// The share of a station's time that goes to all but one of the products, or to all of them.
fn UnevenLine.use(self, outputs: [F64], station: Int, but: Int?) -> F64 {
  work = List.filled_by(outputs.size, at => if but == at {
    0.0
  } else {
    outputs[at] * @products[at].work(station)
  })

  work.sum() / F64(@machines[station])
}

fn is_at_least(output: F64, limit: F64) -> Bool { output >= limit * (1.0 - 1e-8) }

test "at worst, a visit waits for one step of every other pallet, and no station is overfull" (
  seed: u64,
) {
  line = random_uneven_line(seed, each(1, 4, 20))
  outputs = line.outputs()
  for station in 0..line.machines.size { expect line.use(outputs, station, none) < 1.0 + 1e-12 }
  for index, product in line.products {
    var round_trip = 0.0
    for step in product.steps {
      steps = line.products.map(
        other => F64(other.pallets) * (other.step_at(step.station)?.hours() else 0.0)
      )
      wait = (steps.sum() - step.hours()) / F64(line.machines[step.station])
      round_trip += (step.hours() + wait) / F64(step.one_in)
    }

    expect is_at_least(outputs[index], F64(product.pallets) / round_trip)
  }
}

// What a product makes with these machines to itself.
fn UnevenProduct.output_alone(self, machines: [Int]) -> F64 {
  stations = List.filled_by(machines.size, at => (machines[at], @work(at)))
  oracle.outputs_of_one(stations, @pallets)[@pallets]
}

test "a product with machines of its own loses nothing by a very rare rework" (seed: u64) {
  var line = random_uneven_line(seed, each(1, 4))
  shared = line.machines.size
  line.machines.extend([1, 2])
  product = UnevenProduct {
    steps: [
      UnevenStep { station: shared, seconds: 60, one_in: 1 },
      UnevenStep { station: shared + 1, seconds: 100, one_in: 1 },
      UnevenStep { station: each(0..shared), seconds: 60, one_in: 1_000_000_000_000 },
    ],
    pallets: each(1, 5),
  }

  line.products.insert(0, product)
  expect (line.outputs()[0] / product.output_alone(line.machines) - 1.0).abs() < 1e-6
}

test "other products hold one up only for as long as they work at its stations" (seed: u64) {
  line = random_uneven_line(seed, each(1, 4, 20))
  outputs = line.outputs()
  for index, product in line.products {
    lost = product.steps.map(step => line.use(outputs, step.station, index)).sum()
    expect is_at_least(outputs[index], product.output_alone(line.machines) * (1.0 - lost))
  }
}

test "other products hold one up only on the machines that their pallets can fill" (seed: u64) {
  var line = random_uneven_line(seed, each(2, 6, 20))

  // Few random lines have a product with the pallets to want a machine that's held.
  line.products[0].pallets = each(1, 2, 4, 12, 30)
  line.products.truncate(each(2, 4))
  outputs = line.outputs()
  for index, product in line.products {
    var left = copy line.machines, lost = 0.0
    for step in product.steps {
      visitors = line.products.filter(other => other.step_at(step.station) is not none)
      rivals = visitors.sum(other => other.pallets) - product.pallets
      if rivals < left[step.station] {
        left[step.station] -= rivals
      } else {
        lost += line.use(outputs, step.station, index)
      }
    }

    expect is_at_least(outputs[index], product.output_alone(left) * (1.0 - lost))
  }
}
