// A mix is a list of pallet counts, one for each product. This puts the mixes of a total in order.
// `grows` says of each product whether it can have any of those pallets.
part lemmas/mixes

pub spec fn is_mix_of(counts: [Int], total: Int) -> Bool {
  counts.sum() == total and every count in counts { count >= 0 }
}

// Whether only the products that grow have pallets.
pub spec fn is_mix_among(counts: [Int], total: Int, grows: [Bool]) -> Bool {
  is_mix_of(counts, total)
    and counts.size == grows.size
    and every at, count in counts { grows[at] or count == 0 }
}

pub spec fn one_fewer(counts: [Int], product: Int) -> [Int] {
  if not 0 <= product < counts.size { return counts }
  counts.with_item_at(product, counts[product] - 1)
}

// Falling dictionary order: [2, 0, 0], [1, 1, 0], [1, 0, 1], [0, 2, 0] and so on.
pub spec fn comes_before(a: [Int], b: [Int]) -> Bool {
  opaque

  any at in 0..a.size { first_exceeds_at(a, b, at) }
}

spec fn first_exceeds_at(a: [Int], b: [Int], at: Int) -> Bool {
  0 <= at < a.size and a.size == b.size and a[at] > b[at] and every i in 0..at { a[i] == b[i] }
}

pub fn first_mix(grows: [Bool], total: Size) -> List<Int> {
  claim is_mix_among(result, total, grows)
  claim every mix: List<Int> {
    if is_mix_among(mix, total, grows) { not comes_before(mix, result) }
  }

  var counts = List.filled(grows.size, 0)
  fill_from(edit counts, grows, 0, total)
  counts
}

// Steps to the next mix that has the same total, among the products that grow.
// Returns false at the last one.
pub fn next_mix(edit counts: [Int], grows: [Bool]) -> Bool {
  require counts.size == grows.size
  proved require is_mix_among(counts, counts.sum(), grows)
  claim is_mix_among(counts, (old counts).sum(), grows)
  claim if result { comes_before(old counts, counts) } else { counts == old counts }
  claim every mix: List<Int> {
    if is_mix_among(mix, (old counts).sum(), grows) and comes_before(old counts, mix) {
      result and not comes_before(mix, counts)
    }
  }

  spec before = counts

  // The last product that can pass a pallet on to a later one does so. That's nearly always the
  // last but one, which is worth a shortcut.
  last = counts.size - 1
  if last > 0 and counts[last - 1] > 0 and grows[last] {
    counts[last - 1] -= 1
    counts[last] += 1
    return true
  }

  var later = 0, has_taker = false
  for giver in reverse 0..counts.size {
    invariant counts == before and later == counts[giver..].sum()
    invariant has_taker == any at in giver..counts.size { grows[at] }

    if has_taker and counts[giver] > 0 {
      counts[giver] -= 1
      fill_from(edit counts, grows, giver + 1, later + 1)
      proof none_between(before, counts, giver, grows)
      return true
    }

    later += counts[giver]
    if grows[giver] { has_taker = true }
  }

  false
}

// From `start` on, the first product that grows gets all of `pallets`, and the others get none.
inline fn fill_from(edit counts: [Int], grows: [Bool], start: Size, pallets: Int) {
  proved require start <= counts.size, counts.size == grows.size, pallets >= 0
  claim counts[..start] == (old counts)[..start] and counts.sum() == counts[..start].sum() + pallets
  claim every at in start..counts.size { counts[at] >= 0 and (grows[at] or counts[at] == 0) }
  claim is_packed_early(counts, start, grows)

  var left = pallets
  for at in start..counts.size {
    invariant left >= 0 and counts[..at].sum() + left == counts[..start].sum() + pallets
    invariant every later in start..at {
      (left == 0 or not grows[later])
        and every earlier in start..later { counts[later] == 0 or not grows[earlier] }
    }

    counts[at] = if grows[at] { left } else { 0 }
    left -= counts[at]
  }

  if left > 0 { panic("some product grows") }
}
