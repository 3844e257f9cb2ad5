// A mix's final figures, which follow from its waits.
import ./bounds { Mix }
import ./network { Network }
import ./scoring { Score, rounding_keeps_order, score_of }
import ./textbook

// How a mix of pallets performs.
pub data Outcome {
  counts: List<Int>,   // each product's pallets
  outputs: List<F64>,  // each product's output, as a share of its target
  queues: List<F64>,   // the pallets at each station, counting those on its machines
  score: Score,        // the lowest of the outputs, in billionths
}

// Whether these are the figures that the plain recursion gives for this mix.
pub spec fn Outcome.is_analysis_of(self, network: Network) -> Bool {
  @outputs.size == network.products.size
    and (every at, output in @outputs { identical(output, textbook.output(network, @counts, at)) })
    and are_queues(@queues, network, @counts, network.products.size)
    and (every output in @outputs { @score <= textbook.billionths(output) })
    and any output in @outputs { @score == textbook.billionths(output) }
}

spec fn are_queues(queues: [F64], network: Network, counts: [Int], end: Int) -> Bool {
  queues.size == network.machines.size
    and every at, queue in queues { identical(queue, textbook.queue(network, counts, at, end)) }
}

// Returns none unless the mix scores more than `to_beat`.
pub fn if_better(
  network: Network,
  counts: List<Int>,
  waits: [List<F64>],
  to_beat: Score?,
) -> Outcome? {
  proved require counts.size == network.products.size
    and identical(waits, textbook.waits(network, counts))
  claim if result is some(mix) {
    mix.counts == counts and mix.is_analysis_of(network) and mix.beats(to_beat)
  } else {
    textbook.scores_at_most(network, counts, to_beat else 0)
  }

  outputs = trimmed_outputs(network, counts, waits)
  score = try Score.of(score_of(outputs))  // An output that isn't a number has no score.
  if to_beat is some(bar) and score <= bar { return none }
  Outcome { counts, outputs, queues: queues_of(network, proof_only(counts), outputs, waits), score }
}

pub spec fn Outcome.beats(self, to_beat: Score?) -> Bool {
  if to_beat is some(bar) { @score > bar } else { true }
}

// Float error can put a full station a hair over 100%, so the outputs there are trimmed to fit.
// That decides which way a round figure, such as a lead time of 2.25 minutes, is shown.
fn trimmed_outputs(network: Network, counts: [Int], waits: [List<F64>]) -> List<F64> {
  proved require counts.size == network.products.size
    and identical(waits, textbook.waits(network, counts))
  claim result.size == network.products.size
  claim every at, output in result { identical(output, textbook.output(network, counts, at)) }

  untrimmed = Mix { network, counts }.outputs(waits)
  busy = List.filled_by(network.machines.size, at => busy_share(network, counts, untrimmed, at))
  var outputs = List<F64>()
  for index, product in network.products {
    var excess = 1.0
    for at, load in product.loads {
      invariant identical(excess, textbook.excess(network, counts, product.loads, at))

      if load > 0.0 { excess = max(excess, busy[at]) }
    }

    outputs.push(untrimmed[index] / excess)
  }

  outputs
}

fn busy_share(network: Network, counts: [Int], outputs: [F64], station: Size) -> F64 {
  proved require every at, output in outputs {
    identical(output, textbook.untrimmed(network, counts, at))
  }

  claim identical(result, textbook.busy(network, counts, station, network.products.size))

  var share = 0.0
  for index, product in network.products { share += outputs[index] * product.loads[station] }
  share
}

// The pallets at each station, on its machines or waiting for one.
fn queues_of(
  network: Network,
  counts: ProofOnly<List<Int>>,
  outputs: [F64],
  waits: [List<F64>],
) -> List<F64> {
  proved require identical(waits, textbook.waits(network, counts))
  proved require every at, output in outputs {
    identical(output, textbook.output(network, counts, at))
  }

  claim are_queues(result, network, counts, network.products.size)

  List.filled_by(network.machines.size, at => {
    var queue = 0.0
    for index, product in network.products {
      invariant identical(queue, textbook.queue(network, counts, at, index))

      on_machines = product.loads[at] * F64(network.machines[at])
      queue += outputs[index] * (on_machines + product.arrivals[at] * waits[index][at])
    }

    queue
  })
}

pub proof fn no_pallet_no_output(network: Network, counts: [Int], index: Int) {
  require 0 <= index < network.products.size,
    counts.size == network.products.size,
    counts[index] <= 0
  claim textbook.billionths(textbook.output(network, counts, index)) <= 0

  prove identical(textbook.untrimmed(network, counts, index), 0.0)
}

pub proof fn trimming_never_helps(network: Network, counts: [Int], score: Int) {
  require score >= 0, textbook.untrimmed_at_most(network, counts, score)
  claim textbook.scores_at_most(network, counts, score)

  prove every at, product in network.products {
    textbook.billionths(textbook.output(network, counts, at))
      <= max(textbook.billionths(textbook.untrimmed(network, counts, at)), 0)
  } by {
    dividing_never_helps(
      textbook.untrimmed(network, counts, at),
      textbook.excess(network, counts, product.loads, product.loads.size),
    )
  }
}

proof fn dividing_never_helps(share: F64, excess: F64) {
  require not excess < 1.0
  claim textbook.billionths(share / excess) <= max(textbook.billionths(share), 0)

  if share / excess > 0.0 { rounding_keeps_order(share / excess, share) }
}
