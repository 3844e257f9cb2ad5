// Why the table of backlogs gives what the plain recursion does.
part of mva

spec fn row_of(backlogs: [F64], at: Int, width: Int) -> [F64] {
  if at < 0 or width < 0 or at * width + width > backlogs.size { return [] }
  backlogs[at * width..at * width + width]
}

spec fn is_table(backlogs: [F64], network: Network, rows: [List<Int>]) -> Bool {
  opaque

  width = network.machines.size
  backlogs.size == rows.size * width and every at, mix in rows {
    identical(row_of(backlogs, at, width), textbook.backlogs(network, mix, network.products.size))
  }
}

spec fn is_crowding(found: Crowding, network: Network, mix: [Int]) -> Bool {
  textbook.crowding_of(network, mix, network.products.size) is some(wanted)
    and identical(found, wanted)
}

spec fn are_crowdings(crowdings: [Crowding], network: Network, rows: [List<Int>]) -> Bool {
  opaque

  crowdings.size == rows.size and every at, mix in rows { is_crowding(crowdings[at], network, mix) }
}

spec fn are_limits(limits: [PalletCount], network: Network) -> Bool {
  limits.size == network.products.size and every at, product in network.products {
    limits[at] == (product.pallets else mixes.no_limit)
  }
}

spec fn are_marks(at_limit: [List<Bool>], rows: [List<Int>], limits: [PalletCount]) -> Bool {
  opaque

  at_limit.size == limits.size and every product, marks in at_limit {
    marks.size == rows.size
      and every at, mix in rows { marks[at] != mixes.has_room_for(mix, product, limits) }
  }
}

spec fn is_next_unmarked(marks: [Bool], from: Int, to: Int) -> Bool {
  from <= to and marks.get(to) != true and every at in from..to { marks.get(at) == true }
}

spec fn Network.is_all_single(self) -> Bool {
  every count in @machines { count == 1 }
}

spec fn are_estimates(outputs: [F64], network: Network, counts: [Int]) -> Bool {
  outputs.size == network.products.size
    and every at, output in outputs { identical(output, textbook.estimate(network, counts, at)) }
}

spec fn are_queues(queues: [F64], network: Network, counts: [Int], end: Int) -> Bool {
  queues.size == network.machines.size
    and every at, queue in queues { identical(queue, textbook.queue(network, counts, at, end)) }
}

// Whether each product's row is for this mix with one of that product's pallets left out.
spec fn Analysis.finds_smaller_mixes(self, counts: [Int], read_at: [Int]) -> Bool {
  counts.size == @network.products.size
    and read_at.size == counts.size
    and is_mix_of(counts, @pallets + 1)
    and every product, count in counts {
      if count > 0 {
        identical(
          row_of(@backlogs, read_at[product], @station_count),
          textbook.backlogs(@network, one_fewer(counts, product), @network.products.size),
        )
      }
    }
}

spec fn Analysis.finds_smaller_crowdings(
  self,
  counts: [Int],
  read_at: [Int],
  smaller: [Crowding],
) -> Bool {
  every product, count in counts {
    if count > 0 {
      read_at.get(product) is some(at)
        and smaller.get(at) is some(found)
        and is_crowding(found, @network, one_fewer(counts, product))
    }
  }
}

proof fn skipping_is_safe(
  at_limit: [List<Bool>],
  rows: [List<Int>],
  product: Int,
  from: Int,
  to: Int,
  counts: [Int],
  limits: [PalletCount],
) {
  require are_marks(at_limit, rows, limits), 0 <= product < at_limit.size
  require mixes.is_cursor(rows, product, from, counts, limits)
  require is_next_unmarked(at_limit[product], from, to)
  claim mixes.is_cursor(rows, product, to, counts, limits)
  claim mixes.has_skipped(rows, product, to, limits)
}

proof fn cursors_find(analysis: Analysis, counts: [Int], read_at: [Int]) {
  require mixes.is_mix_within(counts, analysis.pallets + 1, analysis.limits)
  require read_at.size == counts.size
  require every product, at in read_at {
    mixes.is_cursor(analysis.rows, product, at, counts, analysis.limits)
      and mixes.has_skipped(analysis.rows, product, at, analysis.limits)
  }

  claim analysis.finds_smaller_mixes(counts, read_at)
  claim if analysis.crowdings is some(smaller) {
    analysis.finds_smaller_crowdings(counts, read_at, smaller)
  }

  prove every product, at in read_at {
    if counts[product] > 0 {
      0 <= at < analysis.rows.size and analysis.rows[at] == one_fewer(counts, product)
    }
  } by {
    mixes.cursor_finds(analysis.rows, product, at, counts, analysis.pallets + 1, analysis.limits)
  }
}

proof fn limits_lose_nothing(
  network: Network,
  rows: [List<Int>],
  total: Int,
  limits: [PalletCount],
  score: Int,
) {
  require are_limits(limits, network), mixes.lists_all(rows, total, limits)
  require every mix in rows {
    if network.allows(mix) { textbook.scores_at_most(network, mix, score) }
  }

  claim none_beats(network, total, score)
}

proof fn row_added(backlogs: [F64], network: Network, rows: [List<Int>], mix: List<Int>) {
  require is_table(backlogs, network, rows)
  claim is_table(
    backlogs + textbook.backlogs(network, mix, network.products.size),
    network,
    rows + [mix],
  )
}

proof fn cutting_back_never_helps(network: Network, counts: [Int], estimates: [F64], score: Int) {
  require are_estimates(estimates, network, counts)
  require any estimate in estimates { score == billionths(estimate) }
  claim textbook.scores_at_most(network, counts, max(score, 0))

  if estimates.find_where(estimate => score == billionths(estimate)) is some(at) {
    loads = network.products[at].loads
    dividing_never_helps(estimates[at], textbook.excess(network, counts, loads, loads.size))
  }
}

proof fn dividing_never_helps(share: F64, excess: F64) {
  require not excess < 1.0
  claim billionths(share / excess) <= max(billionths(share), 0)

  if share / excess > 0.0 { rounding_keeps_order(share / excess, share) }
}

proof fn rounding_keeps_order(low: F64, high: F64) {
  require low <= high or low != low
  claim billionths(low) <= billionths(high)

  if low == low {
    a = low * 1e9
    b = high * 1e9
    prove a <= b
    prove if a <= -1e19 { a.round() <= -1e19 }
    prove if b >= 1e19 { b.round() >= 1e19 }
    prove if -1e19 <= a and b <= 1e19 { a.round() <= b.round() }
  }
}
