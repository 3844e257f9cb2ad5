// What a mix's score says about each of its network.products.
part of plan

proof fn no_pallet_no_output(network: Network, counts: [Int], index: Int) {
  require 0 <= index < network.products.size,
    counts.size == network.products.size,
    counts[index] <= 0
  claim textbook.billionths(textbook.output(network, counts, index)) <= 0

  prove identical(textbook.estimate(network, counts, index), 0.0)
}

proof fn meets_every_target(network: Network, mix: Outcome) {
  require mix.is_analysis_of(network),
    mix.counts.size == network.products.size,
    mix.score >= mva.on_target
  claim every count in mix.counts { count >= 1 }
  claim every output in mix.outputs { output >= 0.999_999_999 }

  prove every at, count in mix.counts { count >= 1 } by {
    if count <= 0 { no_pallet_no_output(network, mix.counts, at) }
  }

  prove every output in mix.outputs { output >= 0.999_999_999 } by { rounds_to_target(output) }
}

proof fn rounds_to_target(share: F64) {
  require textbook.billionths(share) >= mva.on_target
  claim share >= 0.999_999_999
}

proof fn one_is_short(work: Workload, needed: [Rational], mix: [Int]) {
  require mix.size == needed.size, whole(mix.sum()).is_below(rational.total(needed))
  require every at, pallets in needed {
    pallets.top >= 0 and is_needed(pallets, work.in_process(at))
  }

  claim any at, count in mix { whole(count).is_below(work.in_process(at)) }

  wholes_add_up(needed, mix)
}

proof fn wholes_add_up(numbers: [Rational], counts: [Int]) {
  require counts.size == numbers.size,
    every number in numbers { number.top >= 0 and number.bottom == 1 }
  claim rational.total(numbers).bottom == 1 and rational.total(numbers).top >= 0
  claim if every at, count in counts { count >= numbers[at].top } {
    counts.sum() >= rational.total(numbers).top
  }

  if numbers.size > 0 {
    wholes_add_up(numbers[..numbers.size - 1], counts[..counts.size - 1])
  }
}

proof fn is_below_the_whole(number: Rational, amount: Rational, share: Rational) {
  require number.bottom == 1,
    amount.top >= 0,
    amount.bottom > 0,
    0 <= share.top <= share.bottom,
    share.bottom > 0
  claim if number.is_below(amount.times(share)) { number.is_below(amount) }
}
