// The analysis of a single mix, as a plain recursion with no table and no shortcuts. Claims use it
// to speak of any mix, whether or not the search looked at it. None of this is built.
import math
import ./bounds { Mix }
import ./crowding { Crowding }
import ./factory { MachineCount }
import ./mixes { one_fewer }
import ./network { Loads, Network }
import ./solo { Solo }

spec fn item(figures: [F64], at: Int) -> F64 { figures.get(at) else 0.0 }

// The part of a mix's crowding that's due to the products before `end`, if they have any pallets.
// It shares its one step with the program.
pub spec fn crowding_of(network: Network, counts: [Int], end: Int) -> Crowding? {
  opaque

  decreases (max(counts.sum(), 0), end)

  if counts.sum() <= 0 { return Crowding(network.machines) }
  if not 0 < end <= min(counts.size, network.products.size) { return none }
  index = end - 1
  others = crowding_of(network, counts, index)
  if counts[index] == 0 { return others }
  found = try crowding_of(network, one_fewer(counts, index), network.products.size)
  product = network.products[index]
  crowding.with_product(others, network.machines, product.loads, product.in_delays, found)
}

// What a product's steps make others wait at each station, in this mix.
pub spec fn blocking_work(network: Network, counts: [Int], index: Int) -> [F64] {
  opaque

  product = network.products.get(index) else return []
  if every count in network.machines { count == 1 } { return product.in_hand }
  found = crowding_of(network, one_fewer(counts, index), network.products.size) else return []
  blocking_work_given(network.machines, product, counts.sum(), found)
}

pub spec fn blocking_work_given(
  machines: [MachineCount],
  product: Loads,
  total: Int,
  found: Crowding,
) -> [F64] {
  range_list(0, machines.size).map(at => {
    if machines[at] == 1 {
      item(product.in_hand, at)
    } else if total < machines[at] {
      0.0
    } else {
      item(product.in_hand, at) * found.chance_of_filling(at)
    }
  })
}

// The hours of waiting at each station that's due to the products before `end`.
pub spec fn backlogs(network: Network, counts: [Int], end: Int) -> [F64] {
  opaque

  decreases (max(counts.sum(), 0), end)
  claim result.size == network.machines.size

  stations = range_list(0, network.machines.size)
  if not 0 < end <= min(counts.size, network.products.size) or counts.sum() <= 0 {
    return stations.map(_ => 0.0)
  }

  index = end - 1
  others = backlogs(network, counts, index)
  if counts[index] == 0 { return others }
  found = backlogs(network, one_fewer(counts, index), network.products.size)
  with_product(
    others,
    network.products[index],
    blocking_work(network, counts, index),
    counts[index],
    found,
  )
}

pub spec fn with_product(
  others: [F64],
  product: Loads,
  in_hand: [F64],
  pallets: Int,
  found: [F64],
) -> [F64] {
  claim result.size == others.size

  output = output_given(product, pallets, found)
  range_list(0, others.size).map(at => {
    others[at] + output * (item(in_hand, at) + item(product.loads, at) * item(found, at))
  })
}

// `found` has the backlogs that one of the product's pallets finds when it arrives.
pub spec fn output_given(product: Loads, pallets: Int, found: [F64]) -> F64 {
  if not 0 < pallets <= Int.max_value() or found.size != product.arrivals.size { return 0.0 }
  F64(pallets) / (product.in_process + math.dot(product.arrivals, found))
}

pub spec fn estimate(network: Network, counts: [Int], index: Int) -> F64 {
  opaque

  if not 0 <= index < min(counts.size, network.products.size) { return 0.0 }
  found = backlogs(network, one_fewer(counts, index), network.products.size)
  output_given(network.products[index], counts[index], found)
}

// The backlogs that one of a product's pallets finds when it arrives.
pub spec fn found_by(network: Network, counts: [Int], index: Int) -> [F64] {
  claim result.size == network.machines.size

  if counts.get(index) == 0 { return range_list(0, network.machines.size).map(_ => 0.0) }
  backlogs(network, one_fewer(counts, index), network.products.size)
}

// The line with just this many pallets of one product. It shares its one step with the program.
pub spec fn solo(network: Network, product: Loads, pallets: Int) -> Solo {
  opaque

  decreases max(pallets, 0)

  if pallets <= 0 { return Solo(network.machines) }
  solo(network, product, pallets - 1).with_one_more(network.machines, product)
}

pub spec fn estimated_waits(network: Network, counts: [Int]) -> [List<F64>] {
  range_list(0, network.products.size).map(index => found_by(network, counts, index))
}

pub spec fn waits_alone(network: Network, counts: [Int]) -> [List<F64>] {
  range_list(0, network.products.size).map(index => {
    solo(network, network.products[index], max((counts.get(index) else 0) - 1, 0)).waits
  })
}

// Whether the program could hold this mix.
pub spec fn is_mix_for(network: Network, counts: [Int]) -> Bool {
  counts.size == network.products.size and every count in counts { 0 <= count <= Int.max_value() }
}

// The hours that each product's pallets wait at each station, each time that they come. It shares
// the corrections with the program.
pub spec fn waits(network: Network, counts: [Int]) -> [List<F64>] {
  opaque

  estimates = estimated_waits(network, counts)
  if not is_mix_for(network, counts) or network.is_even() { return estimates }

  // Nothing proves that the corrections can't crash, and a mix on which they would is no plan.
  mix = Mix { network, counts }
  if not mix.corrected(estimates, waits_alone(network, counts)) returns _ { return [] }
  mix.corrected(estimates, waits_alone(network, counts))
}

pub spec fn wait(network: Network, counts: [Int], index: Int, station: Int) -> F64 {
  item(waits(network, counts).get(index) else [], station)
}

// What a product makes with those waits, as a share of its target.
pub spec fn untrimmed(network: Network, counts: [Int], index: Int) -> F64 {
  product = network.products.get(index) else return 0.0
  own = waits(network, counts).get(index) else return 0.0
  output_given(product, counts.get(index) else 0, own)
}

// The share of a station's time that those outputs give to the products before `end`.
pub spec fn busy(network: Network, counts: [Int], station: Int, end: Int) -> F64 {
  decreases end

  if not 0 < end <= network.products.size { return 0.0 }
  index = end - 1
  others = busy(network, counts, station, index)
  others + untrimmed(network, counts, index) * item(network.products[index].loads, station)
}

// How far over capacity they put the stations before `end` that have one of these loads.
pub spec fn excess(network: Network, counts: [Int], loads: [F64], end: Int) -> F64 {
  decreases end
  claim not result < 1.0

  if end <= 0 { return 1.0 }
  station = end - 1
  others = excess(network, counts, loads, station)
  if not item(loads, station) > 0.0 { return others }
  max(others, busy(network, counts, station, network.products.size))
}

// A product's output, as a share of its target.
pub spec fn output(network: Network, counts: [Int], index: Int) -> F64 {
  product = network.products.get(index) else return 0.0
  untrimmed(network, counts, index) / excess(network, counts, product.loads, product.loads.size)
}

// The pallets at a station that belong to the products before `end`.
pub spec fn queue(network: Network, counts: [Int], station: Int, end: Int) -> F64 {
  opaque

  decreases end

  if not 0 < end <= network.products.size { return 0.0 }
  machines = network.machines.get(station) else return 0.0
  index = end - 1
  product = network.products[index]
  on_machines = item(product.loads, station) * F64(machines)
  waiting = item(product.arrivals, station) * wait(network, counts, index, station)
  queue(network, counts, station, index) + output(network, counts, index) * (on_machines + waiting)
}

pub spec fn billionths(share: F64) -> Int { (share * 1e9).round().to_int_clamped() }

// Whether some product makes no more than `score` billionths of its target.
pub spec fn scores_at_most(network: Network, counts: [Int], score: Int) -> Bool {
  any index in 0..network.products.size { billionths(output(network, counts, index)) <= score }
}

pub spec fn untrimmed_at_most(network: Network, counts: [Int], score: Int) -> Bool {
  any index in 0..network.products.size { billionths(untrimmed(network, counts, index)) <= score }
}
