// Why the table of backlogs gives what the plain recursion does.
part of mva

spec fn row_of(backlogs: [F64], at: Int, width: Int) -> [F64] {
  if at < 0 or width < 0 or at * width + width > backlogs.size { return [] }
  backlogs[at * width..at * width + width]
}

spec fn is_table(backlogs: [F64], network: Network, rows: [List<Int>]) -> Bool {
  opaque

  width = network.machines.size
  backlogs.size == rows.size * width and every at, mix in rows {
    identical(row_of(backlogs, at, width), textbook.backlogs(network, mix, network.products.size))
  }
}

spec fn is_crowding(found: Crowding, network: Network, mix: [Int]) -> Bool {
  textbook.crowding_of(network, mix, network.products.size) is some(wanted)
    and identical(found, wanted)
}

spec fn are_crowdings(crowdings: [Crowding], network: Network, rows: [List<Int>]) -> Bool {
  opaque

  crowdings.size == rows.size and every at, mix in rows { is_crowding(crowdings[at], network, mix) }
}

spec fn Table.is_for(self, network: Network) -> Bool {
  @size == @rows.size
    and is_table(@backlogs, network, @rows)
    and (network.is_all_single() or are_crowdings(@crowdings, network, @rows))
}

spec fn whole_of(parts: Parts) -> [Int] { parts.mixes[parts.mixes.size - 1] }

// Whether each product is either open, with no pallets in any part, or has its set count.
spec fn are_limits(limits: [Limit], parts: Parts, network: Network) -> Bool {
  limits.size == network.products.size
    and parts.strides.size == limits.size
    and every at, product in network.products {
      if limits[at] > 0 {
        limits[at] == mixes.no_limit and every part in parts.mixes { part[at] == 0 }
      } else {
        product.pallets == whole_of(parts)[at]
      }
    }
}

spec fn together(share: [Int], part: [Int]) -> [Int] {
  range_list(0, share.size).map(at => share[at] + (part.get(at) else 0))
}

spec fn are_blocks(rows: [List<Int>], shares: [List<Int>], parts: [List<Int>]) -> Bool {
  opaque

  rows.size == shares.size * parts.size and every block, share in shares {
    every at, part in parts { rows[block * parts.size + at] == together(share, part) }
  }
}

spec fn Network.is_all_single(self) -> Bool {
  every count in @machines { count == 1 }
}

spec fn are_queues(queues: [F64], network: Network, counts: [Int], end: Int) -> Bool {
  queues.size == network.machines.size
    and every at, queue in queues { identical(queue, textbook.queue(network, counts, at, end)) }
}

proof fn row_added(backlogs: [F64], network: Network, rows: [List<Int>], mix: List<Int>) {
  require is_table(backlogs, network, rows)
  claim is_table(
    backlogs + textbook.backlogs(network, mix, network.products.size),
    network,
    rows + [mix],
  )
}

proof fn rounding_keeps_order(low: F64, high: F64) {
  require low <= high or low != low
  claim textbook.billionths(low) <= textbook.billionths(high)

  if low == low {
    a = low * 1e9
    b = high * 1e9
    prove a <= b
    prove if a <= -1e19 { a.round() <= -1e19 }
    prove if b >= 1e19 { b.round() >= 1e19 }
    prove if -1e19 <= a and b <= 1e19 { a.round() <= b.round() }
  }
}
