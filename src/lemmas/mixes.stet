// Why no mix is skipped.
part of mixes

proof fn none_before_first(mix: [Int], first: [Int], total: Int) {
  require is_mix_of(mix, total), is_mix_of(first, total), first.size > 0, first[0] == total
  claim not comes_before(mix, first)

  prove every at in 0..mix.size { not first_exceeds_at(mix, first, at) } by {
    if first_exceeds_at(mix, first, at) { cant_exceed(mix, first, at, 0) }
  }
}

// If `b` has nothing after `end`, then a mix of the same total that matches it up to `at` can't
// have more there.
proof fn cant_exceed(a: [Int], b: [Int], at: Int, end: Int) {
  require is_mix_of(a, b.sum()), is_mix_of(b, b.sum()), 0 <= end <= at < b.size
  require b[..end + 1].sum() == b.sum()
  claim not first_exceeds_at(a, b, at)

  if first_exceeds_at(a, b, at) {
    prove a[..at] == b[..at]
    prove a.sum() == a[..at].sum() + a[at] + a[at + 1..].sum()
    prove a[at + 1..].sum() >= 0
    prove b[..at + 1].sum() == b[..end + 1].sum() + b[end + 1..at + 1].sum()
    prove b[end + 1..at + 1].sum() >= 0
    prove b[..at + 1].sum() == b[..at].sum() + b[at]
  }
}

// Two mixes of one total can't first differ at their last product.
proof fn not_at_last(a: [Int], b: [Int]) {
  require a.sum() == b.sum(), a.size > 0
  claim not first_exceeds_at(a, b, a.size - 1)

  if first_exceeds_at(a, b, a.size - 1) { prove a[..a.size - 1] == b[..a.size - 1] }
}

proof fn none_after_last(last: [Int], mix: [Int]) {
  require is_mix_of(mix, last.sum()), last.size > 0
  require every at in 0..last.size - 1 { last[at] <= 0 }
  claim not comes_before(last, mix)

  not_at_last(last, mix)
}

proof fn none_between(before: [Int], mix: [Int], after: [Int], giver: Int) {
  require is_mix_of(mix, before.sum()), is_mix_of(after, before.sum())
  require first_exceeds_at(before, after, giver), after[giver] == before[giver] - 1
  require giver + 1 < after.size
  require every at in giver + 1..before.size - 1 { before[at] <= 0 }
  require every at in giver + 2..after.size { after[at] == 0 }
  require comes_before(before, mix)
  claim not comes_before(mix, after)

  not_at_last(before, mix)
  prove after[giver + 2..].sum() == 0
  prove every at in giver + 1..mix.size { not first_exceeds_at(mix, after, at) } by {
    cant_exceed(mix, after, at, giver + 1)
  }
}

spec fn is_in_order(rows: [List<Int>], products: Int, total: Int) -> Bool {
  (every row in rows { row.size == products and is_mix_of(row, total) })
    and every later in 0..rows.size {
      every earlier in 0..later { comes_before(rows[earlier], rows[later]) }
    }
}

// Whether `rows` has every mix of this total, in order.
pub spec fn lists_all(rows: [List<Int>], products: Int, total: Int) -> Bool {
  opaque

  is_in_order(rows, products, total) and every mix: List<Int> {
    if mix.size == products and is_mix_of(mix, total) { rows.has(mix) }
  }
}

// Whether `rows` has just the mixes that come before `counts`, in order.
pub spec fn lists_before(rows: [List<Int>], counts: [Int], total: Int) -> Bool {
  opaque

  is_in_order(rows, counts.size, total)
    and (every row in rows { comes_before(row, counts) })
    and every mix: List<Int> {
      if is_mix_of(mix, total) and comes_before(mix, counts) { rows.has(mix) }
    }
}

spec fn is_next(current: [Int], next: [Int], total: Int) -> Bool {
  comes_before(current, next) and every mix: List<Int> {
    if is_mix_of(mix, total) and comes_before(current, mix) { not comes_before(mix, next) }
  }
}

spec fn one_more(counts: [Int], product: Int) -> [Int] {
  if not 0 <= product < counts.size { return counts }
  counts.with_item_at(product, counts[product] + 1)
}

// Whether the rows before `at` are just those that come before `counts` once `product` is given one
// more pallet.
pub spec fn is_cursor(rows: [List<Int>], product: Int, at: Int, counts: [Int]) -> Bool {
  opaque

  0 <= at <= rows.size
    and every index, row in rows { (index < at) == comes_before(one_more(row, product), counts) }
}

proof fn order_is_transitive(a: [Int], b: [Int], c: [Int]) {
  claim if comes_before(a, b) and comes_before(b, c) { comes_before(a, c) }

  prove every i in 0..a.size {
    every j in 0..b.size {
      if first_exceeds_at(a, b, i) and first_exceeds_at(b, c, j) {
        first_exceeds_at(a, c, min(i, j))
      }
    }
  }
}

proof fn order_is_total(a: [Int], b: [Int]) {
  require a.size == b.size
  claim a == b or comes_before(a, b) or comes_before(b, a)
  claim not comes_before(a, a)

  if range_list(0, a.size).find_where(at => a[at] != b[at]) is some(at) {
    prove first_exceeds_at(a, b, at) or first_exceeds_at(b, a, at)
  }
}

proof fn one_more_keeps_order(a: [Int], b: [Int], product: Int) {
  require comes_before(a, b)
  claim comes_before(one_more(a, product), one_more(b, product))

  prove every at in 0..a.size {
    if first_exceeds_at(a, b, at) {
      first_exceeds_at(one_more(a, product), one_more(b, product), at)
    }
  }
}

// What comes before the next mix is this one, and what comes before this one.
proof fn before_next(mix: [Int], current: [Int], next: [Int], total: Int) {
  require is_next(current, next, total), is_mix_of(mix, total), fits(mix.size, total)
  require mix.size == current.size
  claim comes_before(mix, next) == (mix == current or comes_before(mix, current))

  order_is_total(mix, current)
  order_is_transitive(mix, current, next)
  counts_are_within(mix, total)
}

// Whether a list in the program could hold such a mix.
spec fn fits(products: Int, total: Int) -> Bool { products <= 1 << 48 and total <= Int.max_value() }

proof fn counts_are_within(mix: [Int], total: Int) {
  require is_mix_of(mix, total)
  claim every count in mix { count <= total }
}

pub proof fn only_one_is_empty(empty: List<Int>) {
  require is_mix_of(empty, 0)
  claim lists_all([empty], empty.size, 0)

  counts_are_within(empty, 0)
  prove every mix: List<Int> {
    if mix.size == empty.size and is_mix_of(mix, 0) { mix == empty }
  } by {
    counts_are_within(mix, 0)
  }
}

pub proof fn listing_grows(
  rows: [List<Int>],
  current: List<Int>,
  next: [Int],
  has_next: Bool,
  total: Int,
) {
  require lists_before(rows, current, total), is_mix_of(current, total), fits(current.size, total)
  require next.size == current.size
  require if has_next {
    is_next(current, next, total)
  } else {
    every mix: List<Int> {
      if is_mix_of(mix, total) { not comes_before(current, mix) }
    }
  }

  claim if has_next {
    lists_before(rows + [current], next, total)
  } else {
    lists_all(rows + [current], current.size, total)
  }

  grown = rows + [current]
  prove is_in_order(grown, current.size, total)
  if has_next {
    prove every row in grown { comes_before(row, next) } by {
      order_is_transitive(row, current, next)
    }

    prove every mix: List<Int> {
      if is_mix_of(mix, total) and comes_before(mix, next) { grown.has(mix) }
    } by {
      before_next(mix, current, next, total)
    }
  } else {
    prove every mix: List<Int> {
      if mix.size == current.size and is_mix_of(mix, total) { grown.has(mix) }
    } by {
      order_is_total(mix, current)
    }
  }
}

pub proof fn cursor_starts(rows: [List<Int>], product: Int, first: [Int], total: Int) {
  require lists_all(rows, first.size, total - 1), 0 <= product < first.size, fits(first.size, total)
  require every mix: List<Int> {
    if is_mix_of(mix, total) { not comes_before(mix, first) }
  }

  claim is_cursor(rows, product, 0, first)

  prove every row in rows { not comes_before(one_more(row, product), first) } by {
    counts_are_within(one_more(row, product), total)
  }
}

pub proof fn cursor_finds(rows: [List<Int>], product: Int, at: Int, counts: [Int], total: Int) {
  require lists_all(rows, counts.size, total - 1), is_cursor(rows, product, at, counts)
  require is_mix_of(counts, total), fits(counts.size, total)
  require 0 <= product < counts.size, counts[product] > 0
  claim 0 <= at < rows.size and rows[at] == one_fewer(counts, product)

  fewer = one_fewer(counts, product)
  counts_are_within(fewer, total - 1)
  prove one_more(fewer, product) == counts
  prove rows.has(fewer)
  order_is_total(counts, counts)
  if rows.find_where(row => row == fewer) is some(index) {
    prove index >= at
    if index > at { one_more_keeps_order(rows[at], fewer, product) }
  }
}

pub proof fn cursor_moves(
  rows: [List<Int>],
  product: Int,
  at: Int,
  current: [Int],
  next: [Int],
  total: Int,
) {
  require lists_all(rows, current.size, total - 1), is_cursor(rows, product, at, current)
  require is_mix_of(current, total), fits(current.size, total), is_next(current, next, total)
  require 0 <= product < current.size
  claim is_cursor(rows, product, at + if current[product] > 0 { 1 } else { 0 }, next)

  if current[product] > 0 { cursor_finds(rows, product, at, current, total) }
  order_is_total(current, current)
  prove every index, row in rows {
    (one_more(row, product) == current) == (index == at and current[product] > 0)
  } by {
    if current[product] > 0 and index > at { one_more_keeps_order(rows[at], row, product) }
  }

  prove every row in rows {
    comes_before(one_more(row, product), next)
      == (one_more(row, product) == current or comes_before(one_more(row, product), current))
  } by {
    before_next(one_more(row, product), current, next, total)
  }
}
