// Why no mix is skipped.
part of mixes

proof fn none_before_first(mix: [Int], first: [Int], total: Int) {
  require is_mix_of(mix, total), is_mix_of(first, total), first.size > 0, first[0] == total
  claim not comes_before(mix, first)

  prove every at in 0..mix.size { not first_exceeds_at(mix, first, at) } by {
    if first_exceeds_at(mix, first, at) { cant_exceed(mix, first, at, 0) }
  }
}

// If `b` has nothing after `end`, then a mix of the same total that matches it up to `at` can't
// have more there.
proof fn cant_exceed(a: [Int], b: [Int], at: Int, end: Int) {
  require is_mix_of(a, b.sum()), is_mix_of(b, b.sum()), 0 <= end <= at < b.size
  require b[..end + 1].sum() == b.sum()
  claim not first_exceeds_at(a, b, at)

  if first_exceeds_at(a, b, at) {
    prove a[..at] == b[..at]
    prove a.sum() == a[..at].sum() + a[at] + a[at + 1..].sum()
    prove a[at + 1..].sum() >= 0
    prove b[..at + 1].sum() == b[..end + 1].sum() + b[end + 1..at + 1].sum()
    prove b[end + 1..at + 1].sum() >= 0
    prove b[..at + 1].sum() == b[..at].sum() + b[at]
  }
}

// Two mixes of one total can't first differ at their last product.
proof fn not_at_last(a: [Int], b: [Int]) {
  require a.sum() == b.sum(), a.size > 0
  claim not first_exceeds_at(a, b, a.size - 1)

  if first_exceeds_at(a, b, a.size - 1) { prove a[..a.size - 1] == b[..a.size - 1] }
}

proof fn none_after_last(last: [Int], mix: [Int]) {
  require is_mix_of(mix, last.sum()), last.size > 0
  require every at in 0..last.size - 1 { last[at] <= 0 }
  claim not comes_before(last, mix)

  not_at_last(last, mix)
}

proof fn none_between(before: [Int], mix: [Int], after: [Int], giver: Int) {
  require is_mix_of(mix, before.sum()), is_mix_of(after, before.sum())
  require first_exceeds_at(before, after, giver), after[giver] == before[giver] - 1
  require giver + 1 < after.size
  require every at in giver + 1..before.size - 1 { before[at] <= 0 }
  require every at in giver + 2..after.size { after[at] == 0 }
  require comes_before(before, mix)
  claim not comes_before(mix, after)

  not_at_last(before, mix)
  prove after[giver + 2..].sum() == 0
  prove every at in giver + 1..mix.size { not first_exceeds_at(mix, after, at) } by {
    cant_exceed(mix, after, at, giver + 1)
  }
}
