// Runs a factory pallet by pallet, with random times and machines that serve in order of arrival.
// It uses no visit rates, loads or formulas, so it shows whether a plan would hold on the floor.
import random
import ../factory { Factory }
import ./numbers { float }

data Pallet { product: Size, step: Size }

// Returns each product's good parts an hour.
pub fn hourly_output(factory: Factory, counts: [Int], moves: Int) -> List<F64> {
  routes = factory.products.map(product => product.route.steps)
  speeds = routes.map(steps => steps.map(step => 3600.0 / float(step.seconds)))
  shares = routes.map(steps => steps.map(step => step.branches.map(branch => float(branch.share))))

  // The pallets, in the order that they got to their current steps.
  var pallets = List<Pallet>()
  for product, count in counts { pallets.grow_by(count, Pallet { product, step: 0 }) }

  var rng = random.new(1), hours = 0.0, good = List.filled(counts.size, 0)
  for _ in 0..moves {
    var ahead = List.filled(factory.stations.size, 0), rates = List<F64>()
    for Pallet { product, step } in pallets {
      station = routes[product][step].station
      is_waiting = factory.stations[station].kind is :machines(count) and ahead[station] >= count
      rates.push(if is_waiting { 0.0 } else { speeds[product][step] })
      ahead[station] += 1
    }

    // With exponential times, each pallet is the next to finish in proportion to its rate.
    hours += 1.0 / rates.sum()
    Pallet { product, step } = pallets.remove(rng.weighted(rates) else panic("a pallet is moving"))
    branch = rng.weighted(shares[product][step]) else panic("a step has a branch")
    to = routes[product][step].branches[branch].to
    if to == :done { good[product] += 1 }
    pallets.push(Pallet { product, step: if to is :step(next) { next } else { 0 } })
  }

  good.map(parts => F64(parts) / hours)
}
