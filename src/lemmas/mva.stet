// Why the table of backlogs gives what the plain recursion does.
part of mva

spec fn row_of(backlogs: [F64], at: Int, width: Int) -> [F64] {
  if at < 0 or width < 0 or at * width + width > backlogs.size { return [] }
  backlogs[at * width..at * width + width]
}

spec fn is_table(backlogs: [F64], network: Network, rows: [List<Int>]) -> Bool {
  opaque

  width = network.machines.size
  backlogs.size == rows.size * width and every at, mix in rows {
    identical(row_of(backlogs, at, width), textbook.backlogs(network, mix, network.products.size))
  }
}

spec fn is_crowding(found: Crowding, network: Network, mix: [Int]) -> Bool {
  textbook.crowding_of(network, mix, network.products.size) is some(wanted)
    and identical(found, wanted)
}

spec fn are_crowdings(crowdings: [Crowding], network: Network, rows: [List<Int>]) -> Bool {
  opaque

  crowdings.size == rows.size and every at, mix in rows { is_crowding(crowdings[at], network, mix) }
}

spec fn Network.is_all_single(self) -> Bool {
  every count in @machines { count == 1 }
}

spec fn are_estimates(outputs: [F64], network: Network, counts: [Int]) -> Bool {
  outputs.size == network.products.size
    and every at, output in outputs { identical(output, textbook.estimate(network, counts, at)) }
}

// Whether each product's row is for this mix with one of that product's pallets left out.
spec fn Analysis.finds_smaller_mixes(self, counts: [Int], read_at: [Int]) -> Bool {
  counts.size == @network.products.size
    and read_at.size == counts.size
    and is_mix_of(counts, @pallets + 1)
    and every product, count in counts {
      if count > 0 {
        identical(
          row_of(@backlogs, read_at[product], @station_count),
          textbook.backlogs(@network, one_fewer(counts, product), @network.products.size),
        )
      }
    }
}

spec fn Analysis.finds_smaller_crowdings(
  self,
  counts: [Int],
  read_at: [Int],
  smaller: [Crowding],
) -> Bool {
  every product, count in counts {
    if count > 0 {
      read_at.get(product) is some(at)
        and smaller.get(at) is some(found)
        and is_crowding(found, @network, one_fewer(counts, product))
    }
  }
}

proof fn row_added(backlogs: [F64], network: Network, rows: [List<Int>], mix: List<Int>) {
  require is_table(backlogs, network, rows)
  claim is_table(
    backlogs + textbook.backlogs(network, mix, network.products.size),
    network,
    rows + [mix],
  )
}

proof fn cutting_back_never_helps(network: Network, counts: [Int], estimates: [F64], score: Int) {
  require are_estimates(estimates, network, counts)
  require any estimate in estimates { score == billionths(estimate) }
  claim textbook.scores_at_most(network, counts, max(score, 0))

  if estimates.find_where(estimate => score == billionths(estimate)) is some(at) {
    loads = network.products[at].loads
    dividing_never_helps(estimates[at], textbook.excess(network, counts, loads, loads.size))
  }
}

proof fn dividing_never_helps(share: F64, excess: F64) {
  require not excess < 1.0
  claim billionths(share / excess) <= max(billionths(share), 0)

  if share / excess > 0.0 { rounding_keeps_order(share / excess, share) }
}

proof fn rounding_keeps_order(low: F64, high: F64) {
  require low <= high or low != low
  claim billionths(low) <= billionths(high)

  if low == low {
    a = low * 1e9
    b = high * 1e9
    prove a <= b
    prove if a <= -1e19 { a.round() <= -1e19 }
    prove if b >= 1e19 { b.round() >= 1e19 }
    prove if -1e19 <= a and b <= 1e19 { a.round() <= b.round() }
  }
}
