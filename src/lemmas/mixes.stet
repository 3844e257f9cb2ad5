// Why no mix is skipped.
part of mixes

// Whether, from `start` on, a product has pallets only if none before it grows.
spec fn is_packed_early(counts: [Int], start: Int, grows: [Bool]) -> Bool {
  start >= 0 and counts.size == grows.size and every later in start..counts.size {
    every earlier in start..later { counts[later] == 0 or not grows[earlier] }
  }
}

// Whether, from `start` on, a product has pallets only if none after it grows.
spec fn is_packed_late(counts: [Int], start: Int, grows: [Bool]) -> Bool {
  start >= 0 and counts.size == grows.size and every later in start..counts.size {
    every earlier in start..later { counts[earlier] == 0 or not grows[later] }
  }
}

proof fn none_between(before: [Int], after: [Int], giver: Int, grows: [Bool]) {
  require is_mix_among(before, before.sum(), grows), is_mix_among(after, before.sum(), grows)
  require first_exceeds_at(before, after, giver), after[giver] == before[giver] - 1
  require is_packed_late(before, giver + 1, grows), is_packed_early(after, giver + 1, grows)
  claim is_next(before, after, before.sum(), grows)
}

spec fn is_in_order(rows: [List<Int>], total: Int, grows: [Bool]) -> Bool {
  (every row in rows { is_mix_among(row, total, grows) }) and every later in 0..rows.size {
    every earlier in 0..later { comes_before(rows[earlier], rows[later]) }
  }
}

// Whether `rows` has every mix of this total, in order.
pub spec fn lists_all(rows: [List<Int>], total: Int, grows: [Bool]) -> Bool {
  opaque

  is_in_order(rows, total, grows) and every mix: List<Int> {
    if is_mix_among(mix, total, grows) { rows.has(mix) }
  }
}

// Whether `rows` has just the mixes that come before `counts`, in order.
pub spec fn lists_before(rows: [List<Int>], counts: [Int], total: Int, grows: [Bool]) -> Bool {
  opaque

  is_in_order(rows, total, grows)
    and (every row in rows { comes_before(row, counts) })
    and every mix: List<Int> {
      if is_mix_among(mix, total, grows) and comes_before(mix, counts) { rows.has(mix) }
    }
}

spec fn is_next(current: [Int], next: [Int], total: Int, grows: [Bool]) -> Bool {
  comes_before(current, next) and every mix: List<Int> {
    if is_mix_among(mix, total, grows) and comes_before(current, mix) {
      not comes_before(mix, next)
    }
  }
}

spec fn one_more(counts: [Int], product: Int) -> [Int] {
  if not 0 <= product < counts.size { return counts }
  counts.with_item_at(product, counts[product] + 1)
}

// For a product that grows, whether the rows before `at` are just those that come before `counts`
// once they have one more of its pallets.
pub spec fn is_cursor(
  rows: [List<Int>],
  product: Int,
  at: Int,
  counts: [Int],
  grows: [Bool],
) -> Bool {
  opaque

  0 <= at <= rows.size and every index, row in rows {
    if grows.get(product) == true { (index < at) == comes_before(one_more(row, product), counts) }
  }
}

proof fn order_is_total(a: [Int], b: [Int]) {
  require a.size == b.size
  claim a == b or comes_before(a, b) or comes_before(b, a)
  claim not comes_before(a, a)
}

proof fn one_more_keeps_order(a: [Int], b: [Int], product: Int) {
  require comes_before(a, b)
  claim comes_before(one_more(a, product), one_more(b, product))
}

// What comes before the next mix is this one, and what comes before this one.
proof fn before_next(mix: [Int], current: [Int], next: [Int], total: Int, grows: [Bool]) {
  require is_next(current, next, total, grows),
    is_mix_among(mix, total, grows),
    fits(mix.size, total)
  require mix.size == current.size
  claim comes_before(mix, next) == (mix == current or comes_before(mix, current))

  order_is_total(mix, current)
}

// Whether a list in the program could hold such a mix.
spec fn fits(products: Int, total: Int) -> Bool { products <= 1 << 48 and total <= Int.max_value() }

pub proof fn listing_grows(
  rows: [List<Int>],
  current: List<Int>,
  next: [Int],
  has_next: Bool,
  total: Int,
  grows: [Bool],
) {
  require lists_before(rows, current, total, grows),
    is_mix_among(current, total, grows),
    fits(current.size, total)
  require next.size == current.size
  require if has_next {
    is_next(current, next, total, grows)
  } else {
    every mix: List<Int> {
      if is_mix_among(mix, total, grows) { not comes_before(current, mix) }
    }
  }

  claim if has_next {
    lists_before(rows + [current], next, total, grows)
  } else {
    lists_all(rows + [current], total, grows)
  }

  grown = rows + [current]
  if has_next {
    prove every mix: List<Int> {
      if is_mix_among(mix, total, grows) and comes_before(mix, next) { grown.has(mix) }
    } by {
      before_next(mix, current, next, total, grows)
    }
  } else {
    prove every mix: List<Int> {
      if is_mix_among(mix, total, grows) { grown.has(mix) }
    } by {
      order_is_total(mix, current)
    }
  }
}

pub proof fn cursor_finds(
  rows: [List<Int>],
  product: Int,
  at: Int,
  counts: [Int],
  total: Int,
  grows: [Bool],
) {
  require lists_all(rows, total - 1, grows), is_cursor(rows, product, at, counts, grows)
  require is_mix_among(counts, total, grows), fits(counts.size, total)
  require 0 <= product < counts.size, counts[product] > 0
  claim 0 <= at < rows.size and rows[at] == one_fewer(counts, product)

  fewer = one_fewer(counts, product)
  if rows.find_where(row => row == fewer) is some(index) {
    if index > at { one_more_keeps_order(rows[at], fewer, product) }
  }
}

pub proof fn cursor_moves(
  rows: [List<Int>],
  product: Int,
  at: Int,
  current: [Int],
  next: [Int],
  total: Int,
  grows: [Bool],
) {
  require lists_all(rows, total - 1, grows), is_cursor(rows, product, at, current, grows)
  require is_next(current, next, total, grows)
  require is_mix_among(current, total, grows), fits(current.size, total)
  require 0 <= product < current.size
  claim is_cursor(rows, product, at + if current[product] > 0 { 1 } else { 0 }, next, grows)

  if current[product] > 0 { cursor_finds(rows, product, at, current, total, grows) }
  prove every index, row in rows {
    (one_more(row, product) == current) == (index == at and current[product] > 0)
  } by {
    if current[product] > 0 and index > at { one_more_keeps_order(rows[at], row, product) }
  }

  prove every row in rows {
    if grows.get(product) == true {
      comes_before(one_more(row, product), next)
        == (one_more(row, product) == current or comes_before(one_more(row, product), current))
    }
  } by {
    before_next(one_more(row, product), current, next, total, grows)
  }
}
