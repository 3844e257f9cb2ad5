// What a mix's score says about each of its products, and where none of its pallets waits.
part of plan

proof fn meets_every_target(network: Network, mix: Outcome) {
  require mix.is_analysis_of(network),
    mix.counts.size == network.products.size,
    mix.score >= on_target
  claim every count in mix.counts { count >= 1 }
  claim every output in mix.outputs { output >= 0.999_999_999 }

  prove every at, count in mix.counts { count >= 1 } by {
    if count <= 0 { outcome.no_pallet_no_output(network, mix.counts, at) }
  }

  prove every output in mix.outputs { output >= 0.999_999_999 } by { rounds_to_target(output) }
}

proof fn rounds_to_target(share: F64) {
  require textbook.billionths(share) >= on_target
  claim share >= 0.999_999_999
}

proof fn one_is_short(work: Workload, needed: [Rational], mix: [Int]) {
  require mix.size == needed.size, whole(mix.sum()).is_below(rational.total(needed))
  require work.allows(mix)
  require every at, pallets in needed { pallets.top >= 0 and is_fewest(work, at, pallets) }

  claim any at, count in mix { whole(count).is_below(work.in_process(at)) }

  wholes_add_up(needed, mix)
}

proof fn wholes_add_up(numbers: [Rational], counts: [Int]) {
  require counts.size == numbers.size,
    every number in numbers { number.top >= 0 and number.bottom == 1 }
  claim rational.total(numbers).bottom == 1 and rational.total(numbers).top >= 0
  claim if every at, count in counts { count >= numbers[at].top } {
    counts.sum() >= rational.total(numbers).top
  }

  if numbers.size > 0 {
    wholes_add_up(numbers[..numbers.size - 1], counts[..counts.size - 1])
  }
}

proof fn is_below_the_whole(number: Rational, amount: Rational, share: Rational) {
  require number.bottom == 1,
    amount.top >= 0,
    amount.bottom > 0,
    0 <= share.top <= share.bottom,
    share.bottom > 0
  claim if number.is_below(amount.times(share)) { number.is_below(amount) }
}

proof fn nobody_waits(network: Network, counts: [Int]) {
  require every count in counts { count >= 1 }
  require every product in network.products { product.loads.size == network.machines.size }
  claim has_no_needless_wait(network, counts)

  estimates = textbook.estimated_waits(network, counts)
  prove every product, waits in estimates {
    every station, machines in network.machines {
      if machines >= counts.sum() { not waits[station].abs() > 0.0 }
    }
  } by {
    if machines >= counts.sum() {
      no_backlog(network, mixes.one_fewer(counts, product), network.products.size, station)
    }
  }
}

proof fn no_backlog(network: Network, counts: [Int], end: Int, station: Int) {
  require 0 <= station < network.machines.size, counts.sum() < network.machines[station]
  claim not textbook.backlogs(network, counts, end)[station].abs() > 0.0
  decreases (max(counts.sum(), 0), end)

  if 0 < end <= min(counts.size, network.products.size) and counts.sum() > 0 {
    index = end - 1
    no_backlog(network, counts, index, station)
    if counts[index] != 0 {
      fewer = mixes.one_fewer(counts, index)
      no_backlog(network, fewer, network.products.size, station)
      in_hand = textbook.blocking_work(network, counts, index)
      prove identical(in_hand.get(station) else 0.0, 0.0)
      found = textbook.backlogs(network, fewer, network.products.size)
      product = network.products[index]
      zeros_stay_zero(
        textbook.backlogs(network, counts, index)[station],
        textbook.output_given(product, counts[index], found),
        product.loads.get(station) else 0.0,
        found[station],
      )
    }
  }
}

proof fn zeros_stay_zero(others: F64, output: F64, load: F64, wait: F64) {
  require not others.abs() > 0.0, not wait.abs() > 0.0
  claim not (others + output * (0.0 + load * wait)).abs() > 0.0
}
