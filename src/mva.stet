// Mean value analysis of a closed queueing network with several products.
//
// A pallet that arrives at a machine finds, on average, the queue that the line would have with
// that pallet left out. So the averages for every mix of n pallets follow from those for n - 1.
//
// Machines take pallets in order of arrival, so a queue is measured by its backlog: the hours of
// work that it holds. That's exact if all of the steps at a machine take equally long, and is
// otherwise Reiser's approximation (1979). Counting the pallets in the queue instead would be
// simpler, but it lets a short step overtake a long one, and promises output that never comes.
import math
import ./mixes { first_mix, is_mix_of, next_mix }

// What one product asks of the line at its target. Each list has an item for each machine.
pub data Loads {
  in_process: F64,      // the sum of its loads, at machines and delays alike
  arrivals: List<F64>,  // pallets an hour
  loads: List<F64>,
  in_hand: List<F64>,  // as in workload.StationLoad
}

// How a mix of pallets performs.
pub data Outcome {
  counts: List<Int>,   // each product's pallets
  outputs: List<F64>,  // each product's output, as a share of its target
  queues: List<F64>,   // the pallets at each machine, counting the one that's being worked on
  score: Int,          // the lowest of the outputs, in billionths
}

// Scores are rounded so that float error can't spoil an exact tie, whether with the target or
// between two mixes. Round numbers often make one.
pub const on_target = 1_000_000_000

pub type Analysis {
  pub readonly products: List<Loads>,
  pub readonly pallets: Size,
  machine_count: Size,
  // The backlog at each machine, for each mix of `pallets` in the order that `next_mix` gives.
  backlogs: List<F64>,
}
  claim @products.size > 0

// Starts with an empty line.
pub fn Analysis.new(take products: List<Loads>) -> Analysis {
  require products.size > 0
  claim result.pallets == 0 and result.products.size == (old products).size

  machine_count = products[0].loads.size
  Analysis { products, pallets: 0, machine_count, backlogs: List.filled(machine_count, 0.0) }
}

// Analyzes every mix that has one more pallet in total, and returns the one with the best score.
// In a tie, the earlier products get the pallets.
pub fn Analysis.add_pallet(edit self) -> Outcome {
  claim @pallets == old @pallets + 1 and @products.size == (old @products).size
  claim result.counts.size == @products.size and is_mix_of(result.counts, @pallets)

  @pallets += 1
  var counts = first_mix(@products.size, @pallets), outputs = List.filled(@products.size, 0.0)
  var best = Outcome { counts, outputs, queues: [], score: -1 }
  var backlogs = List<F64>()

  // Taking a pallet from one product keeps the mixes in order, so the smaller mixes that each
  // product needs are simply the previous ones, read from start to end.
  var read_at = List.filled(@products.size, 0)
  loop {
    invariant counts.size == @products.size and is_mix_of(counts, @pallets)

    start = backlogs.size
    backlogs.grow_by(@machine_count, 0.0)
    for product, loads in @products {
      outputs[product] = 0.0
      if counts[product] == 0 { continue }
      found = @backlogs[read_at[product]..][..@machine_count]
      outputs[product] = circulate(loads, counts[product], found, edit backlogs[start..])
    }

    // An outcome never scores higher than these outputs, so most mixes don't need one.
    if score_of(outputs) > best.score {
      outcome = @outcome(counts, outputs, read_at)
      if outcome.score > best.score { best = outcome }
    }

    for product, count in counts {
      if count > 0 { read_at[product] += @machine_count }
    }

    if not next_mix(edit counts) { break }
  }

  @backlogs = backlogs
  best
}

// Returns the output of a product's pallets, given the backlogs that one finds when it arrives, and
// adds their work to `backlogs`. Both steps are Little's law.
fn circulate(product: Loads, pallets: Int, found: [F64], edit backlogs: [F64]) -> F64 {
  require backlogs.size == found.size
  require product.loads.size == found.size, product.in_hand.size == found.size

  output = F64(pallets) / (product.in_process + math.dot(product.arrivals, found))
  for at, wait in found {
    backlogs[at] += output * (product.in_hand[at] + product.loads[at] * wait)
  }

  output
}

fn Analysis.outcome(self, counts: [Int], outputs: [F64], read_at: [Int]) -> Outcome {
  claim result.counts == counts

  var queues = List.filled(@machine_count, 0.0), busy = List.filled(@machine_count, 0.0)
  for index, product in @products {
    if counts[index] == 0 { continue }
    for at, wait in @backlogs[read_at[index]..][..@machine_count] {
      queues[at] += outputs[index] * (product.loads[at] + product.arrivals[at] * wait)
      busy[at] += outputs[index] * product.loads[at]
    }
  }

  // The approximation can keep a machine busy for more than all of the time. No machine does that,
  // so the products that visit it are slowed until it fits.
  var possible = copy outputs
  for index, product in @products {
    var excess = 1.0
    for at, load in product.loads {
      if load > 0.0 { excess = max(excess, busy[at]) }
    }

    possible[index] /= excess
  }

  Outcome { counts, score: score_of(possible), outputs: possible, queues }
}

// The score stops growing at billions of times the target, where there's nothing left to choose.
pub fn score_of(outputs: [F64]) -> Int {
  lowest = outputs.min() else panic("there's at least one product")
  (lowest * F64(on_target)).round().to_int_clamped()
}
