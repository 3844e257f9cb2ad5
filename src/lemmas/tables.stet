// Why the tables of backlogs give what the plain recursion does.
part of tables

spec fn row_of(backlogs: [F64], at: Int, width: Int) -> [F64] {
  if at < 0 or width < 0 or at * width + width > backlogs.size { return [] }
  backlogs[at * width..at * width + width]
}

spec fn is_table(backlogs: [F64], network: Network, rows: [List<Int>]) -> Bool {
  opaque

  width = network.machines.size
  backlogs.size == rows.size * width and every at, mix in rows {
    identical(row_of(backlogs, at, width), textbook.backlogs(network, mix, network.products.size))
  }
}

spec fn is_crowding(found: Crowding, network: Network, mix: [Int]) -> Bool {
  textbook.crowding_of(network, mix, network.products.size) is some(wanted)
    and identical(found, wanted)
}

spec fn are_crowdings(crowdings: [Crowding], network: Network, rows: [List<Int>]) -> Bool {
  opaque

  crowdings.size == rows.size and every at, mix in rows { is_crowding(crowdings[at], network, mix) }
}

spec fn Table.is_for(self, network: Network) -> Bool {
  @size == @rows.size
    and is_table(@backlogs, network, @rows)
    and (network.is_all_single() or are_crowdings(@crowdings, network, @rows))
}

// Whether each product either grows, with no pallets in any part, or has its set count.
spec fn is_start_for(grows: [Bool], parts: Parts, network: Network) -> Bool {
  grows.size == network.products.size
    and parts.strides.size == grows.size
    and every at, product in network.products {
      if grows[at] {
        every part in parts.mixes { part[at] == 0 }
      } else {
        product.pallets == parts.whole()[at]
      }
    }
}

pub spec fn together(split: [Int], part: [Int]) -> [Int] {
  range_list(0, split.size).map(at => split[at] + (part.get(at) else 0))
}

spec fn are_blocks(rows: [List<Int>], splits: [List<Int>], parts: [List<Int>]) -> Bool {
  opaque

  rows.size == splits.size * parts.size and every block, split in splits {
    every at, part in parts { rows[block * parts.size + at] == together(split, part) }
  }
}

pub spec fn are_estimates(outputs: [F64], network: Network, counts: [Int]) -> Bool {
  outputs.size == network.products.size
    and every at, output in outputs { identical(output, textbook.estimate(network, counts, at)) }
}

// Whether `rows` is `earlier`, and then a row for `split` with each of the parts.
spec fn is_block_after(
  rows: [List<Int>],
  earlier: [List<Int>],
  split: [Int],
  parts: [List<Int>],
) -> Bool {
  rows.size == earlier.size + parts.size
    and rows[..earlier.size] == earlier
    and every at, part in parts { rows[earlier.size + at] == together(split, part) }
}

// Whether the table has a block for each of its splits, with the right figures in each row.
pub spec fn Tables.is_sound(self, table: Table) -> Bool {
  are_blocks(table.rows, table.splits, @parts.mixes) and table.is_for(@network)
}

// Whether the draft has its mix's estimates, and can still find the rows that they came from.
pub spec fn Tables.is_worked_out(self, table: Table, draft: Draft) -> Bool {
  table.is_for(@network)
    and @finds_smaller_mixes(table.rows, draft)
    and are_estimates(draft.outputs, @network, draft.counts)
}

spec fn Tables.source_of<T: Exact>(self, product: Int, previous: [T], recent: [T]) -> [T] {
  if @grows.get(product) == true { previous } else { recent }
}

pub spec fn Tables.fits(self, draft: Draft) -> Bool { draft.counts.size == @network.products.size }

// Whether each product's block is for this split with one of that product's pallets left out.
pub spec fn Tables.finds_smaller_splits(self, split: [Int], blocks: [Int]) -> Bool {
  mixes.is_mix_among(split, split.sum(), @grows)
    and blocks.size == split.size
    and every product, count in split {
      if count > 0 {
        0 <= blocks[product] < @previous.splits.size
          and @previous.splits[blocks[product]] == one_fewer(split, product)
      }
    }
}

spec fn Tables.smaller_row(self, blocks: [Int], rows: Int, part: Int, product: Int) -> Int {
  if @grows.get(product) == true {
    (blocks.get(product) else 0) * @parts.mixes.size + part
  } else {
    rows - (@parts.strides.get(product) else 0)
  }
}

spec fn is_reading(draft: Draft, products: Int) -> Bool {
  draft.counts.size == products
    and draft.read_at.size == products
    and every count in draft.counts { count >= 0 }
}

// Whether each product's row is for this mix with one of that product's pallets left out.
spec fn Tables.finds_smaller_mixes(self, recent: [List<Int>], draft: Draft) -> Bool {
  is_reading(draft, @grows.size) and every product, count in draft.counts {
    if count > 0 {
      rows = @source_of(product, @previous.rows, recent)
      0 <= draft.read_at[product] < rows.size
        and rows[draft.read_at[product]] == one_fewer(draft.counts, product)
    }
  }
}

spec fn Tables.finds_backlogs(self, recent: [F64], draft: Draft) -> Bool {
  is_reading(draft, @grows.size) and every product, count in draft.counts {
    if count > 0 {
      identical(
        row_of(
          @source_of(product, @previous.backlogs, recent),
          draft.read_at[product],
          @station_count,
        ),
        textbook.backlogs(@network, one_fewer(draft.counts, product), @network.products.size),
      )
    }
  }
}

spec fn Tables.finds_crowdings(self, recent: [Crowding], draft: Draft) -> Bool {
  is_reading(draft, @grows.size) and every product, count in draft.counts {
    if count > 0 {
      crowdings = @source_of(product, @previous.crowdings, recent)
      crowdings.get(draft.read_at[product]) is some(found)
        and is_crowding(found, @network, one_fewer(draft.counts, product))
    }
  }
}

proof fn rows_are_found(
  tables: Tables,
  split: [Int],
  blocks: [Int],
  earlier: [List<Int>],
  rows: [List<Int>],
  at: Int,
  draft: Draft,
) {
  require tables.finds_smaller_splits(split, blocks), tables.fits(draft)
  require 0 <= at < tables.parts.mixes.size
  require is_block_after(rows, earlier, split, tables.parts.mixes[..at])
  require draft.counts == together(split, tables.parts.mixes[at])
  require every product, row in draft.read_at {
    row == tables.smaller_row(blocks, rows.size, at, product)
  }

  claim tables.finds_smaller_mixes(rows, draft)
}
