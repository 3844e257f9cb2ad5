import ./oracle

test "the mixes come in falling dictionary order, each once" {
  (total, products) = (each(0..5), each(1..5))
  var counts = first_mix(products, total)
  var seen: List<List<Int>> = [counts]
  while next_mix(edit counts) { seen.push(counts) }
  expect seen == oracle.mixes_of(total, products).sorted().reversed()
}
