// A mix is a list of pallet counts, one for each product. This puts the mixes of a total in order.
part lemmas/mixes

pub type Limit = Int where it >= 0

pub const no_limit = Int.max_value()

pub spec fn is_mix_of(counts: [Int], total: Int) -> Bool {
  counts.sum() == total and every count in counts { count >= 0 }
}

// `limits` has the most that each product may have.
pub spec fn is_mix_within(counts: [Int], total: Int, limits: [Limit]) -> Bool {
  is_mix_of(counts, total)
    and counts.size == limits.size
    and every at, count in counts { count <= limits[at] }
}

pub spec fn one_fewer(counts: [Int], product: Int) -> [Int] {
  if not 0 <= product < counts.size { return counts }
  counts.with_item_at(product, counts[product] - 1)
}

// Falling dictionary order: [2, 0, 0], [1, 1, 0], [1, 0, 1], [0, 2, 0] and so on.
pub spec fn comes_before(a: [Int], b: [Int]) -> Bool {
  opaque

  any at in 0..a.size { first_exceeds_at(a, b, at) }
}

spec fn first_exceeds_at(a: [Int], b: [Int], at: Int) -> Bool {
  0 <= at < a.size and a.size == b.size and a[at] > b[at] and every i in 0..at { a[i] == b[i] }
}

pub fn first_mix(limits: [Limit], total: Size) -> List<Int> {
  claim is_mix_within(result, total, limits)
  claim every mix: List<Int> {
    if is_mix_within(mix, total, limits) { not comes_before(mix, result) }
  }

  var counts = List.filled(limits.size, 0)
  fill_from(edit counts, limits, 0, total)
  counts
}

// Steps to the next mix that has the same total, and skips only those that are over a limit.
// Returns false at the last one.
pub fn next_mix(edit counts: [Int], limits: [Limit]) -> Bool {
  require counts.size == limits.size
  proved require is_mix_within(counts, counts.sum(), limits)
  claim is_mix_within(counts, (old counts).sum(), limits)
  claim if result { comes_before(old counts, counts) } else { counts == old counts }
  claim every mix: List<Int> {
    if is_mix_within(mix, (old counts).sum(), limits) and comes_before(old counts, mix) {
      result and not comes_before(mix, counts)
    }
  }

  spec before = counts

  // The last product that can pass a pallet on to a later one does so. That's nearly always the
  // last but one, which is worth a shortcut.
  last = counts.size - 1
  if last > 0 and counts[last - 1] > 0 and counts[last] < limits[last] {
    counts[last - 1] -= 1
    counts[last] += 1
    return true
  }

  var later = 0, has_room = false
  for giver in reverse 0..counts.size {
    invariant counts == before and later == counts[giver..].sum()
    invariant has_room == any at in giver..counts.size { counts[at] < limits[at] }

    if has_room and counts[giver] > 0 {
      counts[giver] -= 1
      fill_from(edit counts, limits, giver + 1, later + 1)
      proof none_between(before, counts, giver, limits)
      return true
    }

    later += counts[giver]
    if counts[giver] < limits[giver] { has_room = true }
  }

  false
}

// Shares out `pallets` among the products from `start` on. Each in turn takes all that it may.
inline fn fill_from(edit counts: [Int], limits: [Limit], start: Size, pallets: Int) {
  proved require start <= counts.size, counts.size == limits.size, pallets >= 0
  claim counts[..start] == (old counts)[..start] and counts.sum() == counts[..start].sum() + pallets
  claim every at in start..counts.size { 0 <= counts[at] <= limits[at] }
  claim is_packed_early(counts, start, limits)

  var left = pallets
  for at in start..counts.size {
    invariant left >= 0 and counts[..at].sum() + left == counts[..start].sum() + pallets
    invariant every later in start..at {
      (left == 0 or counts[later] == limits[later]) and every earlier in start..later {
        counts[later] == 0 or counts[earlier] == limits[earlier]
      }
    }

    counts[at] = min(left, limits[at])
    left -= counts[at]
  }

  if left > 0 { panic("the limits leave room for every pallet") }
}
