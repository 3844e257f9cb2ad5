import ./support/counting { mixes_of }

fn listed(grows: [Bool], total: Size) -> List<List<Int>> {
  var counts = first_mix(grows, total)
  var seen: List<List<Int>> = [counts]
  while next_mix(edit counts, grows) { seen.push(counts) }
  seen
}

test "the mixes come in falling dictionary order, each once" {
  (total, products) = (each(0..5), each(1..5))
  expect listed(List.filled(products, true), total) == mixes_of(total, products).sorted().reversed()
}

test "just the mixes with pallets for a product that doesn't grow are left out" {
  grows = List.filled_by(4, _ => each(false, true))
  for total in 0..=8 {
    within = mixes_of(total, 4).filter(mix => every at, count in mix { grows[at] or count == 0 })
    if not within.is_empty() { expect listed(grows, total) == within.sorted().reversed() }
  }
}
