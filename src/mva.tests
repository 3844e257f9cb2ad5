import ./fraction { Fraction }
import ./oracle { Place, is_near }

test "the mixes come in falling dictionary order, each once" {
  (total, products) = (each(0..5), each(1..5))
  var counts = List.filled(products, 0)
  counts[0] = total
  var seen: List<List<Int>> = [counts]
  while next_mix(edit counts) { seen.push(counts) }
  expect seen == oracle.mixes_of(total, products).sorted().reversed()
}

test "a balanced line follows the textbook formula, however many pallets it has" {
  var analysis = Analysis([Loads { machines: [0.5, 0.5, 0.5], delays: 0.0 }])
  for n in 1..=2000 {
    expect is_near(analysis.add_pallet().outputs[0], Fraction(2 * n, n + 2))
  }
}

test "in a tie, the earlier product gets the pallet" {
  var analysis = Analysis(List.filled(3, Loads { machines: [0.1, 0.3, 0.07], delays: 0.7 }))
  for total in 1..=30 {
    // The product with the fewest sets the score, so it's the same wherever the spare ones go.
    share = total / 3
    expect analysis.add_pallet().counts == [total - 2 * share, share, share]
  }
}

type Tenths = Int where 0 <= it <= 9
type ProductCount = Int where 1 <= it <= 3

// Each row has a product's loads at two machines and a delay.
test "the best mix, its outputs and its queues match the exact distribution" (
  table_of_loads: [[Tenths; 3]; 3],
  product_count: ProductCount,
) {
  rows = table_of_loads[..product_count].map(row => if row.sum() == 0 { [1, 0, 0] } else { row })
  places = List.filled_by(3, at => {
    Place { is_delay: at == 2, loads: rows.map(row => Fraction(row[at], 10)) }
  })

  var analysis = Analysis(rows.map(row => {
    Loads { machines: [F64(row[0]) / 10.0, F64(row[1]) / 10.0], delays: F64(row[2]) / 10.0 }
  }))

  for total in 1..=5 {
    best = analysis.add_pallet()
    exact = oracle.outputs(places, best.counts)
    for at, output in best.outputs { expect is_near(output, exact[at]) }
    for at, queue in best.queues { expect is_near(queue, oracle.queue(places, best.counts, at)) }
    for other in oracle.mixes_of(total, product_count) {
      expect oracle.outputs(places, other)
        .any(output => exact.all(ours => not ours.is_below(output)))
    }
  }
}
