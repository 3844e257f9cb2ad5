// Why the table of backlogs gives what the plain recursion does.
part of mva

spec fn row_of(backlogs: [F64], at: Int, width: Int) -> [F64] {
  if at < 0 or width < 0 or at * width + width > backlogs.size { return [] }
  backlogs[at * width..at * width + width]
}

spec fn is_table(backlogs: [F64], network: Network, rows: [List<Int>]) -> Bool {
  opaque

  width = network.machines.size
  backlogs.size == rows.size * width and every at, mix in rows {
    identical(row_of(backlogs, at, width), textbook.backlogs(network, mix, network.products.size))
  }
}

spec fn is_crowding(found: Crowding, network: Network, mix: [Int]) -> Bool {
  textbook.crowding_of(network, mix, network.products.size) is some(wanted)
    and identical(found, wanted)
}

spec fn are_crowdings(crowdings: [Crowding], network: Network, rows: [List<Int>]) -> Bool {
  opaque

  crowdings.size == rows.size and every at, mix in rows { is_crowding(crowdings[at], network, mix) }
}

spec fn Table.is_for(self, network: Network) -> Bool {
  @size == @rows.size
    and is_table(@backlogs, network, @rows)
    and (network.is_all_single() or are_crowdings(@crowdings, network, @rows))
}

spec fn whole_of(parts: Parts) -> [Int] { parts.mixes[parts.mixes.size - 1] }

// Whether each product either grows, with no pallets in any part, or has its set count.
spec fn is_start_for(grows: [Bool], parts: Parts, network: Network) -> Bool {
  grows.size == network.products.size
    and parts.strides.size == grows.size
    and every at, product in network.products {
      if grows[at] {
        every part in parts.mixes { part[at] == 0 }
      } else {
        product.pallets == whole_of(parts)[at]
      }
    }
}

spec fn together(split: [Int], part: [Int]) -> [Int] {
  range_list(0, split.size).map(at => split[at] + (part.get(at) else 0))
}

spec fn are_blocks(rows: [List<Int>], splits: [List<Int>], parts: [List<Int>]) -> Bool {
  opaque

  rows.size == splits.size * parts.size and every block, split in splits {
    every at, part in parts { rows[block * parts.size + at] == together(split, part) }
  }
}

spec fn are_estimates(outputs: [F64], network: Network, counts: [Int]) -> Bool {
  outputs.size == network.products.size
    and every at, output in outputs { identical(output, textbook.estimate(network, counts, at)) }
}

// Whether `rows` is `earlier`, and then a row for `split` with each of the parts.
spec fn is_block_after(
  rows: [List<Int>],
  earlier: [List<Int>],
  split: [Int],
  parts: [List<Int>],
) -> Bool {
  rows.size == earlier.size + parts.size
    and rows[..earlier.size] == earlier
    and every at, part in parts { rows[earlier.size + at] == together(split, part) }
}

spec fn Analysis.fits(self, draft: Draft) -> Bool {
  draft.counts.size == @network.products.size
    and draft.read_at.size == draft.counts.size
    and draft.outputs.size == draft.counts.size
}

// Whether this split of the open pallets, with the set counts, is either not allowed or does no
// better than `score`.
spec fn Analysis.scores_at_most(self, split: [Int], score: Int) -> Bool {
  counts = together(split, whole_of(@parts))
  not textbook.is_mix_for(@network, counts)
    or not @network.allows(counts)
    or textbook.scores_at_most(@network, counts, score)
}

// Whether each product's block is for this split with one of that product's pallets left out.
spec fn Analysis.finds_smaller_splits(self, split: [Int], blocks: [Int]) -> Bool {
  mixes.is_mix_among(split, @added + 1, @grows)
    and blocks.size == split.size
    and every product, count in split {
      if count > 0 {
        0 <= blocks[product] < @splits.size
          and @splits[blocks[product]] == one_fewer(split, product)
      }
    }
}

spec fn Analysis.smaller_row(self, blocks: [Int], rows: Int, part: Int, product: Int) -> Int {
  if @grows.get(product) == true {
    (blocks.get(product) else 0) * @parts.mixes.size + part
  } else {
    rows - (@parts.strides.get(product) else 0)
  }
}

spec fn is_reading(draft: Draft, products: Int) -> Bool {
  draft.counts.size == products
    and draft.read_at.size == products
    and every count in draft.counts { count >= 0 }
}

// Whether each product's row is for this mix with one of that product's pallets left out.
spec fn Analysis.finds_smaller_mixes(self, recent: [List<Int>], draft: Draft) -> Bool {
  is_reading(draft, @grows.size) and every product, count in draft.counts {
    if count > 0 {
      rows: [List<Int>] = if @grows[product] { @table.rows } else { recent }
      0 <= draft.read_at[product] < rows.size
        and rows[draft.read_at[product]] == one_fewer(draft.counts, product)
    }
  }
}

spec fn Analysis.finds_backlogs(self, recent: [F64], draft: Draft) -> Bool {
  is_reading(draft, @grows.size) and every product, count in draft.counts {
    if count > 0 {
      identical(
        row_of(
          if @grows[product] { @table.backlogs[..] } else { recent },
          draft.read_at[product],
          @station_count,
        ),
        textbook.backlogs(@network, one_fewer(draft.counts, product), @network.products.size),
      )
    }
  }
}

spec fn Analysis.finds_crowdings(self, recent: [Crowding], draft: Draft) -> Bool {
  is_reading(draft, @grows.size) and every product, count in draft.counts {
    if count > 0 {
      crowdings = if @grows[product] { @table.crowdings[..] } else { recent }
      crowdings.get(draft.read_at[product]) is some(found)
        and is_crowding(found, @network, one_fewer(draft.counts, product))
    }
  }
}

proof fn cursors_find(analysis: Analysis, split: [Int], blocks: [Int]) {
  require mixes.is_mix_among(split, analysis.added + 1, analysis.grows)
  require blocks.size == split.size, analysis.added < Int.max_value()
  require every product, at in blocks {
    mixes.is_cursor(analysis.splits, product, at, split, analysis.grows)
  }

  claim analysis.finds_smaller_splits(split, blocks)

  prove every product, at in blocks {
    if split[product] > 0 {
      0 <= at < analysis.splits.size and analysis.splits[at] == one_fewer(split, product)
    }
  } by {
    mixes.cursor_finds(analysis.splits, product, at, split, analysis.added + 1, analysis.grows)
  }
}

proof fn rows_are_found(
  analysis: Analysis,
  split: [Int],
  blocks: [Int],
  earlier: [List<Int>],
  rows: [List<Int>],
  at: Int,
  draft: Draft,
) {
  require analysis.finds_smaller_splits(split, blocks), analysis.fits(draft)
  require 0 <= at < analysis.parts.mixes.size
  require is_block_after(rows, earlier, split, analysis.parts.mixes[..at])
  require draft.counts == together(split, analysis.parts.mixes[at])
  require every product, row in draft.read_at {
    row == analysis.smaller_row(blocks, rows.size, at, product)
  }

  claim analysis.finds_smaller_mixes(rows, draft)
}

proof fn backlogs_are_found(analysis: Analysis, table: Table, draft: Draft) {
  require table.is_for(analysis.network), analysis.finds_smaller_mixes(table.rows, draft)
  claim analysis.finds_backlogs(table.backlogs, draft)
  claim if analysis.has_crowding { analysis.finds_crowdings(table.crowdings, draft) }
}

proof fn block_added(
  earlier: [List<Int>],
  rows: [List<Int>],
  splits: [List<Int>],
  split: List<Int>,
  parts: [List<Int>],
) {
  require are_blocks(earlier, splits, parts), is_block_after(rows, earlier, split, parts)
  claim are_blocks(rows, splits + [split], parts)
}

proof fn sums_add(split: [Int], part: [Int]) {
  require split.size == part.size
  claim together(split, part).sum() == split.sum() + part.sum()
}

proof fn splits_lose_nothing(analysis: Analysis, splits: [List<Int>], score: Int) {
  require mixes.lists_all(splits, analysis.added + 1, analysis.grows)
  require analysis.added < Int.max_value()
  require every split in splits { analysis.scores_at_most(split, score) }
  claim none_beats(analysis.network, analysis.pallets + 1, score)

  whole = whole_of(analysis.parts)
  prove every mix: List<Int> {
    if analysis.network.allows(mix) and is_mix_of(mix, analysis.pallets + 1) {
      textbook.scores_at_most(analysis.network, mix, score)
    }
  } by {
    split = range_list(0, mix.size).map(at => mix[at] - whole[at])
    prove mix == together(split, whole)
    sums_add(split, whole)
    prove mixes.is_mix_among(split, analysis.added + 1, analysis.grows)
    prove splits.has(split)
  }
}

proof fn a_growing_product_has_none(network: Network, set_counts: [Int]) {
  require set_counts.size == network.products.size, set_counts.has(0)
  require every at, count in set_counts { count == 0 or network.products[at].pallets == count }
  claim every total: Int {
    if total <= set_counts.sum() { none_beats(network, total, 0) }
  }

  prove every mix: List<Int> {
    if network.allows(mix) and is_mix_of(mix, mix.sum()) and mix.sum() <= set_counts.sum() {
      textbook.scores_at_most(network, mix, 0)
    }
  } by {
    if set_counts.find_where(count => count == 0) is some(open) {
      prove mix[open] == 0
      outcome.no_pallet_no_output(network, mix, open)
    }
  }
}

proof fn ceiling_holds(network: Network, counts: List<Int>, estimates: List<F64>, score: Int) {
  require textbook.is_mix_for(network, counts), not network.is_even()
  require are_estimates(estimates, network, counts)
  require Mix { network, counts }.any_ceiling_at_most(
    estimates,
    textbook.waits_alone(network, counts),
    score,
  )
  claim textbook.untrimmed_at_most(network, counts, max(score, 0))

  mix = Mix { network, counts }
  outputs = mix.outputs_given(textbook.estimated_waits(network, counts))
  prove every product, estimate in estimates { identical(outputs[product], estimate) }
  prove identical(outputs, estimates)
  if mix.corrected(
    textbook.estimated_waits(network, counts),
    textbook.waits_alone(network, counts),
  ) returns waits {
    prove mix.has_score(waits, score)
    prove identical(waits, textbook.waits(network, counts))
    prove textbook.untrimmed_at_most(network, counts, score)
  }

  if not mix.corrected(
    textbook.estimated_waits(network, counts),
    textbook.waits_alone(network, counts),
  ) returns _ {
    prove textbook.waits(network, counts).size == 0
    prove textbook.billionths(textbook.untrimmed(network, counts, 0)) <= 0
  }
}

proof fn row_added(backlogs: [F64], network: Network, rows: [List<Int>], mix: List<Int>) {
  require is_table(backlogs, network, rows)
  claim is_table(
    backlogs + textbook.backlogs(network, mix, network.products.size),
    network,
    rows + [mix],
  )
}
