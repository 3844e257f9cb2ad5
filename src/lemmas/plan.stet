// What a mix's score says about each of its products.
part of plan

proof fn no_pallet_no_output(products: [Loads], counts: [Int], index: Int) {
  require 0 <= index < products.size, counts.size == products.size, counts[index] <= 0
  claim textbook.billionths(textbook.output(products, counts, index)) <= 0

  prove identical(textbook.estimate(products, counts, index), 0.0)
}

proof fn empty_line_falls_short(products: [Loads]) {
  require products.size > 0
  claim none_will_do(products, 0)

  prove every mix: List<Int> {
    if mix.size == products.size and is_mix_of(mix, mix.sum()) and mix.sum() <= 0 {
      textbook.scores_at_most(products, mix, mva.on_target - 1)
    }
  } by {
    no_pallet_no_output(products, mix, 0)
  }
}

proof fn meets_every_target(products: [Loads], mix: Outcome) {
  require mix.is_analysis_of(products), mix.counts.size == products.size, mix.score >= mva.on_target
  claim every count in mix.counts { count >= 1 }
  claim every output in mix.outputs { output >= 0.999_999_999 }

  prove every at, count in mix.counts { count >= 1 } by {
    prove textbook.billionths(mix.outputs[at]) > 0
    if count <= 0 { no_pallet_no_output(products, mix.counts, at) }
  }

  prove every output in mix.outputs { output >= 0.999_999_999 } by { rounds_to_target(output) }
}

proof fn rounds_to_target(share: F64) {
  require textbook.billionths(share) >= mva.on_target
  claim share >= 0.999_999_999
}
