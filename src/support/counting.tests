// Plain ways to list mixes, which share nothing with mixes.stet or parts.stet.

// Every list that has, in each position, a count from 0 to the limit there.
pub fn all_up_to(limits: [Int]) -> List<List<Int>> {
  first = limits.first() else return [[]]
  var lists = List<List<Int>>()
  for rest in all_up_to(limits[1..]) {
    for count in 0..=first { lists.push([count] + rest) }
  }

  lists
}

pub fn mixes_of(total: Int, products: Int) -> List<List<Int>> {
  if products == 1 { return [[total]] }
  var mixes = List<List<Int>>()
  for first in 0..=total {
    for rest in mixes_of(total - first, products - 1) { mixes.push([first] + rest) }
  }

  mixes
}

pub fn without_one(counts: [Int], product: Int) -> List<Int> {
  var fewer = copy counts
  fewer[product] -= 1
  fewer
}
