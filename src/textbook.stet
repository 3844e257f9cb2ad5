// The analysis of a single mix, as a plain recursion with no table and no shortcuts. Claims use it
// to speak of any mix, whether or not the search looked at it. None of this is built.
import math
import ./mixes { one_fewer }
import ./mva { Loads }

pub spec fn machine_count(products: [Loads]) -> Int {
  claim result >= 0

  first = products.first() else return 0
  first.loads.size
}

spec fn item(figures: [F64], at: Int) -> F64 { figures.get(at) else 0.0 }

// The hours of work at each machine that's due to the products before `end`.
pub spec fn backlogs(products: [Loads], counts: [Int], end: Int) -> [F64] {
  opaque

  decreases (max(counts.sum(), 0), end)
  claim result.size == machine_count(products)

  machines = range_list(0, machine_count(products))
  if not 0 < end <= min(counts.size, products.size) or counts.sum() <= 0 {
    return machines.map(_ => 0.0)
  }

  index = end - 1
  others = backlogs(products, counts, index)
  if counts[index] == 0 { return others }
  found = backlogs(products, one_fewer(counts, index), products.size)
  with_product(others, products[index], counts[index], found)
}

pub spec fn with_product(others: [F64], product: Loads, pallets: Int, found: [F64]) -> [F64] {
  claim result.size == others.size

  output = output_given(product, pallets, found)
  range_list(0, others.size).map(at => {
    others[at] + output * (item(product.in_hand, at) + item(product.loads, at) * item(found, at))
  })
}

// `found` has the backlogs that one of the product's pallets finds when it arrives.
pub spec fn output_given(product: Loads, pallets: Int, found: [F64]) -> F64 {
  if not 0 < pallets <= Int.max_value() or found.size != product.arrivals.size { return 0.0 }
  F64(pallets) / (product.in_process + math.dot(product.arrivals, found))
}

pub spec fn estimate(products: [Loads], counts: [Int], index: Int) -> F64 {
  opaque

  if not 0 <= index < min(counts.size, products.size) { return 0.0 }
  found = backlogs(products, one_fewer(counts, index), products.size)
  output_given(products[index], counts[index], found)
}

// The share of a machine's time that the estimates give to the products before `end`.
pub spec fn busy(products: [Loads], counts: [Int], machine: Int, end: Int) -> F64 {
  decreases end

  if not 0 < end <= min(counts.size, products.size) { return 0.0 }
  index = end - 1
  others = busy(products, counts, machine, index)
  if counts[index] == 0 { return others }
  others + estimate(products, counts, index) * item(products[index].loads, machine)
}

// How far over capacity the estimates put the machines before `end` that have one of these loads.
pub spec fn excess(products: [Loads], counts: [Int], loads: [F64], end: Int) -> F64 {
  decreases end
  claim not result < 1.0

  if end <= 0 { return 1.0 }
  machine = end - 1
  others = excess(products, counts, loads, machine)
  if not item(loads, machine) > 0.0 { return others }
  max(others, busy(products, counts, machine, products.size))
}

// A product's output, as a share of its target.
pub spec fn output(products: [Loads], counts: [Int], index: Int) -> F64 {
  product = products.get(index) else return 0.0
  estimate(products, counts, index) / excess(products, counts, product.loads, product.loads.size)
}

pub spec fn billionths(share: F64) -> Int { (share * 1e9).round().to_int_clamped() }

// Whether some product makes no more than `score` billionths of its target.
pub spec fn scores_at_most(products: [Loads], counts: [Int], score: Int) -> Bool {
  any index in 0..products.size { billionths(output(products, counts, index)) <= score }
}
