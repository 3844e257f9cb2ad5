// Mean value analysis of a closed queueing network with several products.
//
// A pallet that arrives at a machine finds, on average, the queue that the line would have with
// that pallet left out. So the averages for every mix of n pallets follow from those for n - 1.
//
// Each product's unit of time is the gap between two good parts at its target. In that unit a
// part's work at a station is the product's load there, and an output of 1 just meets the target.

// One product's loads. It has one for each machine, and one for all of the delays together.
pub data Loads { machines: List<F64>, delays: F64 }

// How a mix of pallets performs.
pub data Outcome {
  counts: List<Int>,   // each product's pallets
  outputs: List<F64>,  // each product's output, as a share of its target
  queues: List<F64>,   // the pallets at each machine, counting the one that's being worked on
  score: Int,          // the lowest of the outputs, in billionths
}

// Scores are rounded so that float error can't spoil an exact tie, whether with the target or
// between two mixes. Round numbers often make one.
pub const on_target = 1_000_000_000

pub type Analysis {
  pub readonly products: List<Loads>,
  pub readonly pallets: Size,
  // The queues at each machine, for each mix of `pallets` in the order that `next_mix` gives.
  queues: List<F64>,
}
  claim @products.size > 0

// Starts with an empty line.
pub fn Analysis.new(take products: List<Loads>) -> Analysis {
  require products.size > 0
  claim result.pallets == 0 and result.products.size == (old products).size

  Analysis { queues: List.filled(products[0].machines.size, 0.0), products, pallets: 0 }
}

// Analyzes every mix that has one more pallet in total, and returns the one with the best score.
// In a tie, the earlier products get the pallets.
pub fn Analysis.add_pallet(edit self) -> Outcome {
  claim @pallets == old @pallets + 1 and @products.size == (old @products).size
  claim result.counts.size == @products.size and is_mix_of(result.counts, @pallets)

  @pallets += 1
  machine_count = @products[0].machines.size
  var counts = List.filled(@products.size, 0), outputs = List.filled(@products.size, 0.0)
  counts[0] = @pallets
  var best = Outcome { counts, outputs, queues: [], score: -1 }
  var queues = List<F64>()

  // Taking a pallet from one product keeps the mixes in order, so the smaller mixes that each
  // product needs are simply the previous ones, read from start to end.
  var read_at = List.filled(@products.size, 0)
  loop {
    invariant counts.size == @products.size and is_mix_of(counts, @pallets)
    invariant best.counts.size == @products.size and is_mix_of(best.counts, @pallets)

    start = queues.size
    queues.grow_by(machine_count, 0.0)
    for product, loads in @products {
      outputs[product] = 0.0
      if counts[product] == 0 { continue }
      found = @queues[read_at[product]..read_at[product] + machine_count]
      outputs[product] = circulate(loads, counts[product], found, edit queues[start..])
      read_at[product] += machine_count
    }

    score = score_of(outputs)
    if score > best.score {
      best = Outcome { counts, outputs, queues: queues[start..], score }
    }

    if not next_mix(edit counts) { break }
  }

  @queues = queues
  best
}

// Returns the output of a product's pallets, given the queues that one finds when it arrives, and
// adds them to `queues`. Both steps are Little's law.
fn circulate(loads: Loads, pallets: Int, found: [F64], edit queues: [F64]) -> F64 {
  require found.size == loads.machines.size, queues.size == loads.machines.size

  var round_trip = loads.delays
  for at, load in loads.machines { round_trip += load * (1.0 + found[at]) }
  output = F64(pallets) / round_trip
  for at, load in loads.machines { queues[at] += output * load * (1.0 + found[at]) }
  output
}

// The score stops growing at billions of times the target, where there's nothing left to choose.
pub fn score_of(outputs: [F64]) -> Int {
  lowest = outputs.min() else panic("there's at least one product")
  (lowest * F64(on_target)).round().to_int_clamped()
}

pub spec fn is_mix_of(counts: [Int], total: Int) -> Bool {
  counts.sum() == total and every count in counts { count >= 0 }
}

// Steps through the mixes that have the same total, in falling dictionary order: [2, 0, 0],
// [1, 1, 0], [1, 0, 1], [0, 2, 0] and so on. Returns false at the last one.
fn next_mix(edit counts: [Int]) -> Bool {
  require counts.size > 0
  claim if is_mix_of(old counts, (old counts).sum()) { is_mix_of(counts, (old counts).sum()) }

  last = counts.size - 1
  giver = counts[..last].find_last_where(count => count > 0) else return false
  moved = counts[last] + 1
  counts[last] = 0
  counts[giver] -= 1
  counts[giver + 1] += moved
  true
}
