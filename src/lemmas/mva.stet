// Why the search misses no mix that would beat the one that it finds.
part of mva

// Whether this split of the added pallets, with the set counts, is either not allowed or does no
// better than `score`.
spec fn Analysis.scores_at_most(self, split: [Int], score: Int) -> Bool {
  counts = together(split, @tables.parts.whole())
  not textbook.is_mix_for(@tables.network, counts)
    or not @tables.network.allows(counts)
    or textbook.scores_at_most(@tables.network, counts, score)
}

proof fn cursors_find(analysis: Analysis, split: [Int], blocks: [Int]) {
  require mixes.is_mix_among(split, analysis.added + 1, analysis.tables.grows)
  require blocks.size == split.size, analysis.added < Int.max_value()
  require every product, at in blocks {
    mixes.is_cursor(analysis.tables.previous.splits, product, at, split, analysis.tables.grows)
  }

  claim analysis.tables.finds_smaller_splits(split, blocks)

  prove every product, at in blocks {
    if split[product] > 0 {
      0 <= at < analysis.tables.previous.splits.size
        and analysis.tables.previous.splits[at] == one_fewer(split, product)
    }
  } by {
    mixes.cursor_finds(
      analysis.tables.previous.splits,
      product,
      at,
      split,
      analysis.added + 1,
      analysis.tables.grows,
    )
  }
}

proof fn sums_add(split: [Int], part: [Int]) {
  require split.size == part.size
  claim together(split, part).sum() == split.sum() + part.sum()
}

proof fn splits_lose_nothing(analysis: Analysis, splits: [List<Int>], score: Int) {
  require mixes.lists_all(splits, analysis.added + 1, analysis.tables.grows)
  require analysis.added < Int.max_value()
  require every split in splits { analysis.scores_at_most(split, score) }
  claim none_beats(analysis.tables.network, analysis.pallets + 1, score)

  whole = analysis.tables.parts.whole()
  prove every mix: List<Int> {
    if analysis.tables.network.allows(mix) and is_mix_of(mix, analysis.pallets + 1) {
      textbook.scores_at_most(analysis.tables.network, mix, score)
    }
  } by {
    split = range_list(0, mix.size).map(at => mix[at] - whole[at])
    prove mix == together(split, whole)
    sums_add(split, whole)
    prove mixes.is_mix_among(split, analysis.added + 1, analysis.tables.grows)
    prove splits.has(split)
  }
}

proof fn a_growing_product_has_none(network: Network, start: [Int]) {
  require start.size == network.products.size, start.has(0)
  require every at, count in start { count == 0 or network.products[at].pallets == count }
  claim every total: Int {
    if total <= start.sum() { none_beats(network, total, 0) }
  }

  prove every mix: List<Int> {
    if network.allows(mix) and is_mix_of(mix, mix.sum()) and mix.sum() <= start.sum() {
      textbook.scores_at_most(network, mix, 0)
    }
  } by {
    if start.find_where(count => count == 0) is some(product) {
      outcome.no_pallet_no_output(network, mix, product)
    }
  }
}

proof fn ceiling_holds(network: Network, counts: List<Int>, estimates: List<F64>, score: Int) {
  require textbook.is_mix_for(network, counts), not network.is_even()
  require are_estimates(estimates, network, counts)
  require Mix { network, counts }.any_ceiling_at_most(
    estimates,
    textbook.waits_alone(network, counts),
    score,
  )
  claim textbook.untrimmed_at_most(network, counts, max(score, 0))

  mix = Mix { network, counts }
  outputs = mix.outputs_given(textbook.estimated_waits(network, counts))
  prove every product, estimate in estimates { identical(outputs[product], estimate) }
  prove identical(outputs, estimates)
  if mix.corrected(
    textbook.estimated_waits(network, counts),
    textbook.waits_alone(network, counts),
  ) returns waits {
    prove mix.has_score(waits, score)
    prove identical(waits, textbook.waits(network, counts))
    prove textbook.untrimmed_at_most(network, counts, score)
  }

  if not mix.corrected(
    textbook.estimated_waits(network, counts),
    textbook.waits_alone(network, counts),
  ) returns _ {
    prove textbook.waits(network, counts).size == 0
    prove textbook.billionths(textbook.untrimmed(network, counts, 0)) <= 0
  }
}
