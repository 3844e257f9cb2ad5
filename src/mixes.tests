import ./support/counting { mixes_of }

fn listed(limits: [Limit], total: Size) -> List<List<Int>> {
  var counts = first_mix(limits, total)
  var seen: List<List<Int>> = [counts]
  while next_mix(edit counts, limits) { seen.push(counts) }
  seen
}

test "the mixes come in falling dictionary order, each once" {
  (total, products) = (each(0..5), each(1..5))
  expect listed(List.filled(products, Limit(no_limit)), total)
    == mixes_of(total, products).sorted().reversed()
}

test "limits leave out just the mixes that are over one" {
  limits = List.filled_by(4, _ => Limit(each(0, 1, 2, no_limit)))
  for total in 0..=8 {
    within = mixes_of(total, 4).filter(mix => every at, count in mix { count <= limits[at] })
    if not within.is_empty() { expect listed(limits, total) == within.sorted().reversed() }
  }
}
