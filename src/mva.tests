import ./fraction { Fraction }
import ./oracle { Place, is_near }

// A product that visits each machine for one length of time.
fn loads_of(loads: [F64], hours: [F64], delay: F64) -> Loads {
  Loads {
    in_process: loads.sum() + delay,
    arrivals: List.filled_by(loads.size, at => loads[at] / hours[at]),
    loads,
    in_hand: List.filled_by(loads.size, at => loads[at] * hours[at]),
  }
}

test "a balanced line follows the textbook formula, however many pallets it has" {
  var analysis = Analysis([loads_of([0.5, 0.5, 0.5], [0.1, 0.1, 0.1], 0.0)])
  for n in 1..=2000 {
    expect is_near(analysis.add_pallet().outputs[0], Fraction(2 * n, n + 2))
  }
}

test "in a tie, the earlier product gets the pallet" {
  var analysis = Analysis(List.filled(3, loads_of([0.1, 0.3, 0.07], [0.1, 0.3, 0.07], 0.7)))
  for total in 1..=30 {
    // The product with the fewest sets the score, so it's the same wherever the spare ones go.
    share = total / 3
    expect analysis.add_pallet().counts == [total - 2 * share, share, share]
  }
}

type Tenths = Int where 0 <= it <= 9
type Hours = Int where 1 <= it <= 20
type ProductCount = Int where 1 <= it <= 3

// A product's loads at two machines and a delay, and the length of its visits to each.
data Row { tenths: [Tenths; 3], hours: [Hours; 3] }

fn Row.tenths_at(self, at: Size) -> Int {
  if @tenths.sum() == 0 and at == 0 { 1 } else { @tenths[at] }
}

fn places_of(rows: [Row]) -> List<Place> {
  List.filled_by(3, at => Place {
    is_delay: at == 2,
    loads: rows.map(row => Fraction(row.tenths_at(at), 10)),
    hours: rows.map(row => Fraction(row.hours[at])),
  })
}

fn analysis_of(rows: [Row]) -> Analysis {
  Analysis(rows.map(row => {
    loads = List.filled_by(3, at => F64(row.tenths_at(at)) / 10.0)
    loads_of(loads[..2], row.hours.map(hours => F64(hours)), loads[2])
  }))
}

fn is_no_better(other: [Fraction], best: [Fraction]) -> Bool {
  other.any(output => best.all(ours => not ours.is_below(output)))
}

test "with equal visits, the best mix, its outputs and its queues match the exact distribution" (
  three: [Row; 3],
  product_count: ProductCount,
) {
  rows = three[..product_count].map(row => Row { ..row, hours: three[0].hours })
  places = places_of(rows)
  var analysis = analysis_of(rows)
  for total in 1..=5 {
    best = analysis.add_pallet()
    exact = oracle.outputs(places, best.counts)
    for at, output in best.outputs { expect is_near(output, exact[at]) }
    for at, queue in best.queues { expect is_near(queue, oracle.queue(places, best.counts, at)) }
    for other in oracle.mixes_of(total, product_count) {
      expect is_no_better(oracle.outputs(places, other), exact)
    }
  }
}

test "with unequal visits, the best mix matches the plain recursion" (rows: [Row; 3]) {
  places = places_of(rows)
  var analysis = analysis_of(rows)
  for total in 1..=5 {
    best = analysis.add_pallet()
    plain = oracle.outputs_in_turn(places, best.counts)
    for at, output in best.outputs { expect is_near(output, plain[at]) }
    for other in oracle.mixes_of(total, 3) {
      expect is_no_better(oracle.outputs_in_turn(places, other), plain)
    }
  }
}

test "no machine is ever busy for more than all of the time" (rows: [Row; 3]) {
  var analysis = analysis_of(rows)
  for _ in 1..=20 {
    outputs = analysis.add_pallet().outputs
    for at in 0..2 {
      expect math.dot(outputs, analysis.products.map(product => product.loads[at])) < 1.0 + 1e-12
    }
  }
}

test "every pallet is at a machine or in the delay" (rows: [Row; 3]) {
  var analysis = analysis_of(rows)
  for total in 1..=20 {
    best = analysis.add_pallet()
    delayed = math.dot(best.outputs, rows.map(row => F64(row.tenths_at(2)) / 10.0))
    expect is_near(best.queues.sum() + delayed, Fraction(total))
  }
}
