// Why no mix is skipped.
part of mixes

proof fn none_between(before: [Int], mix: [Int], after: [Int], giver: Int) {
  require is_mix_of(mix, before.sum()), is_mix_of(after, before.sum())
  require first_exceeds_at(before, after, giver), after[giver] == before[giver] - 1
  require giver + 1 < after.size
  require every at in giver + 1..before.size - 1 { before[at] <= 0 }
  require every at in giver + 2..after.size { after[at] == 0 }
  require comes_before(before, mix)
  claim not comes_before(mix, after)
}

spec fn is_in_order(rows: [List<Int>], products: Int, total: Int) -> Bool {
  (every row in rows { row.size == products and is_mix_of(row, total) })
    and every later in 0..rows.size {
      every earlier in 0..later { comes_before(rows[earlier], rows[later]) }
    }
}

// Whether `rows` has every mix of this total, in order.
pub spec fn lists_all(rows: [List<Int>], products: Int, total: Int) -> Bool {
  opaque

  is_in_order(rows, products, total) and every mix: List<Int> {
    if mix.size == products and is_mix_of(mix, total) { rows.has(mix) }
  }
}

// Whether `rows` has just the mixes that come before `counts`, in order.
pub spec fn lists_before(rows: [List<Int>], counts: [Int], total: Int) -> Bool {
  opaque

  is_in_order(rows, counts.size, total)
    and (every row in rows { comes_before(row, counts) })
    and every mix: List<Int> {
      if is_mix_of(mix, total) and comes_before(mix, counts) { rows.has(mix) }
    }
}

spec fn is_next(current: [Int], next: [Int], total: Int) -> Bool {
  comes_before(current, next) and every mix: List<Int> {
    if is_mix_of(mix, total) and comes_before(current, mix) { not comes_before(mix, next) }
  }
}

spec fn one_more(counts: [Int], product: Int) -> [Int] {
  if not 0 <= product < counts.size { return counts }
  counts.with_item_at(product, counts[product] + 1)
}

// Whether the rows before `at` are just those that come before `counts` once `product` is given one
// more pallet.
pub spec fn is_cursor(rows: [List<Int>], product: Int, at: Int, counts: [Int]) -> Bool {
  opaque

  0 <= at <= rows.size
    and every index, row in rows { (index < at) == comes_before(one_more(row, product), counts) }
}

proof fn order_is_total(a: [Int], b: [Int]) {
  require a.size == b.size
  claim a == b or comes_before(a, b) or comes_before(b, a)
  claim not comes_before(a, a)
}

proof fn one_more_keeps_order(a: [Int], b: [Int], product: Int) {
  require comes_before(a, b)
  claim comes_before(one_more(a, product), one_more(b, product))
}

// What comes before the next mix is this one, and what comes before this one.
proof fn before_next(mix: [Int], current: [Int], next: [Int], total: Int) {
  require is_next(current, next, total), is_mix_of(mix, total), fits(mix.size, total)
  require mix.size == current.size
  claim comes_before(mix, next) == (mix == current or comes_before(mix, current))

  order_is_total(mix, current)
}

// Whether a list in the program could hold such a mix.
spec fn fits(products: Int, total: Int) -> Bool { products <= 1 << 48 and total <= Int.max_value() }

pub proof fn listing_grows(
  rows: [List<Int>],
  current: List<Int>,
  next: [Int],
  has_next: Bool,
  total: Int,
) {
  require lists_before(rows, current, total), is_mix_of(current, total), fits(current.size, total)
  require next.size == current.size
  require if has_next {
    is_next(current, next, total)
  } else {
    every mix: List<Int> {
      if is_mix_of(mix, total) { not comes_before(current, mix) }
    }
  }

  claim if has_next {
    lists_before(rows + [current], next, total)
  } else {
    lists_all(rows + [current], current.size, total)
  }

  grown = rows + [current]
  if has_next {
    prove every mix: List<Int> {
      if is_mix_of(mix, total) and comes_before(mix, next) { grown.has(mix) }
    } by {
      before_next(mix, current, next, total)
    }
  } else {
    prove every mix: List<Int> {
      if mix.size == current.size and is_mix_of(mix, total) { grown.has(mix) }
    } by {
      order_is_total(mix, current)
    }
  }
}

proof fn cursor_finds(rows: [List<Int>], product: Int, at: Int, counts: [Int], total: Int) {
  require lists_all(rows, counts.size, total - 1), is_cursor(rows, product, at, counts)
  require is_mix_of(counts, total), fits(counts.size, total)
  require 0 <= product < counts.size, counts[product] > 0
  claim 0 <= at < rows.size and rows[at] == one_fewer(counts, product)

  fewer = one_fewer(counts, product)
  if rows.find_where(row => row == fewer) is some(index) {
    if index > at { one_more_keeps_order(rows[at], fewer, product) }
  }
}

pub proof fn cursor_moves(
  rows: [List<Int>],
  product: Int,
  at: Int,
  current: [Int],
  next: [Int],
  total: Int,
) {
  require lists_all(rows, current.size, total - 1), is_cursor(rows, product, at, current)
  require is_mix_of(current, total), fits(current.size, total), is_next(current, next, total)
  require 0 <= product < current.size
  claim is_cursor(rows, product, at + if current[product] > 0 { 1 } else { 0 }, next)

  if current[product] > 0 { cursor_finds(rows, product, at, current, total) }
  prove every index, row in rows {
    (one_more(row, product) == current) == (index == at and current[product] > 0)
  } by {
    if current[product] > 0 and index > at { one_more_keeps_order(rows[at], row, product) }
  }

  prove every row in rows {
    comes_before(one_more(row, product), next)
      == (one_more(row, product) == current or comes_before(one_more(row, product), current))
  } by {
    before_next(one_more(row, product), current, next, total)
  }
}
