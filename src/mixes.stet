// A mix is a list of pallet counts, one for each product. This puts the mixes of a total in order.
part lemmas/mixes

pub spec fn is_mix_of(counts: [Int], total: Int) -> Bool {
  counts.sum() == total and every count in counts { count >= 0 }
}

pub spec fn one_fewer(counts: [Int], product: Int) -> [Int] {
  if not 0 <= product < counts.size { return counts }
  counts.with_item_at(product, counts[product] - 1)
}

// Falling dictionary order: [2, 0, 0], [1, 1, 0], [1, 0, 1], [0, 2, 0] and so on.
pub spec fn comes_before(a: [Int], b: [Int]) -> Bool {
  opaque

  any at in 0..a.size { first_exceeds_at(a, b, at) }
}

spec fn first_exceeds_at(a: [Int], b: [Int], at: Int) -> Bool {
  0 <= at < a.size and a.size == b.size and a[at] > b[at] and every i in 0..at { a[i] == b[i] }
}

pub fn first_mix(products: Size, total: Size) -> List<Int> {
  require products > 0
  claim result.size == products and is_mix_of(result, total)
  claim every mix: List<Int> {
    if is_mix_of(mix, total) { not comes_before(mix, result) }
  }

  var counts = List.filled(products, 0)
  counts[0] = total
  counts
}

// Steps to the next mix that has the same total, and skips none. Returns false at the last one.
pub fn next_mix(edit counts: [Int]) -> Bool {
  require counts.size > 0
  proved require is_mix_of(counts, counts.sum())
  claim is_mix_of(counts, (old counts).sum())
  claim if result { comes_before(old counts, counts) } else { counts == old counts }
  claim every mix: List<Int> {
    if is_mix_of(mix, (old counts).sum()) and comes_before(old counts, mix) {
      result and not comes_before(mix, counts)
    }
  }

  spec before = counts
  last = counts.size - 1
  giver = counts[..last].find_last_where(count => count > 0) else return false
  moved = counts[last] + 1
  counts[last] = 0
  counts[giver] -= 1
  counts[giver + 1] += moved
  prove every mix: List<Int> {
    if is_mix_of(mix, before.sum()) and comes_before(before, mix) { not comes_before(mix, counts) }
  } by {
    none_between(before, mix, counts, giver)
  }

  true
}
